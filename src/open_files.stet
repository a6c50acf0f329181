// What the system says of this program's open files.
import io
import unix { Process }

pub fn limit() -> Size {
  // A system that has no such limit may not answer.
  :ok(soft, _) = Process.resource_limit(:files) else return Size.largest()
  soft.clamp(0, Size.largest())
}

// Counts the files that the parent left open, apart from the three standard streams. The runtime's
// own can't be counted here, since another thread may still be opening them.
pub fn count_inherited() -> Size {
  numbers = io.list_names("/proc/self/fdinfo") catch io.Error { reason: :missing, .. } { return 0 }
  numbers.count(number => number is not "0" | "1" | "2" and is_inherited(number))
}

// The runtime's own files all have this flag, and a file that had it wouldn't have been inherited.
const close_on_exec = 0o2000000

fn is_inherited(number: Str) -> Bool {
  // The file that the listing was read through is gone by now.
  info = io.read_text("/proc/self/fdinfo/{number}") catch io.Error { reason: :missing, .. } {
    return false
  }

  not info.lines().any(line => {
    line.strip_prefix("flags:\t")?.parse_digits(8) is some(flags) and (flags & close_on_exec) != 0
  })
}
