// The rights that a probe may need to reach a link, and can't be given. The runtime clears a
// child's ambient capabilities, and has no option to keep them.
import codec
import io

pub table Capability | bit: Int | label: Str {
  net_admin          | 12       | "CAP_NET_ADMIN"
  net_raw            | 13       | "CAP_NET_RAW"
}

// Those that are ambient in this program. It's empty if the system doesn't say.
pub fn ambient() -> List<Capability> {
  mask = ambient_mask() else return []
  Capability.all.filter(capability => ((mask >> capability.bit) & 1) == 1)
}

fn ambient_mask() -> u64? {
  // It's read as bytes, since it has the program's name, which needn't be UTF-8.
  status = io.read("/proc/self/status") catch _ { return none }
  for line in status.split('\n') {
    if line.strip_prefix("CapAmb:\t") is some(digits) { return codec.from_hex(digits)?.be64(0) }
  }

  none
}
