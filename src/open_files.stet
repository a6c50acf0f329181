// The budget of open files: how many this program may have, and how the links share them.
import io
import unix { Process }
import ./running { Room }

// Measured: a probe holds three open files, and one more as it starts. The rest of the program
// holds up to 14 of its own.
const files_per_probe = 4
const own_files = 14

// This leaves two to spare if none were found to be inherited, since 14 is only a measurement, and
// a system with no /proc doesn't show what was. README.md gives users the same number.
const min_reserved_files = 16

fn reserved_files(inherited: Size) -> Int { max(own_files + inherited, min_reserved_files) }

// The lowest limit on open files that lets every link have `need` probes at once.
pub fn files_needed(inherited: Size, link_count: Size, need: Room) -> Int {
  claim every limit: Int {
    (limit >= result) == fits(limit, inherited, link_count, need)
  }

  reserved_files(inherited) + files_per_probe * link_count * need
}

// Shares the free files out equally, so that links that hang can't use up another link's. Returns
// none if there are too few.
pub fn room_per_link(limit: Size, inherited: Size, link_count: Size, need: Room) -> Room? {
  require link_count > 0

  // There are files for all the probes, even if every link hangs.
  claim if result is some(room) { need <= room and fits(limit, inherited, link_count, room) }

  // It's only refused if the links' needs don't fit.
  claim (result is none) == not fits(limit, inherited, link_count, need)

  room = (limit - reserved_files(inherited)) / files_per_probe / link_count
  if room < need { none } else { room }
}

spec fn fits(limit: Int, inherited: Size, link_count: Size, probes_per_link: Int) -> Bool {
  left = limit - 4 * link_count * probes_per_link
  left >= 16 and left >= 14 + inherited
}

pub fn limit() -> Size {
  // A system that has no such limit may not answer.
  :ok(soft, _) = Process.resource_limit(:files) else return Size.largest()
  soft.clamp(0, Size.largest())
}

// Counts the files that the parent left open, apart from the three standard streams. The runtime's
// own can't be counted here, since another thread may still be opening them.
pub fn count_inherited() -> Size {
  numbers = io.list_names("/proc/self/fdinfo") catch io.Error { reason: :missing, .. } { return 0 }
  numbers.count(number => number is not "0" | "1" | "2" and is_inherited(number))
}

// The runtime's own files all have this flag, and a file that had it wouldn't have been inherited.
const close_on_exec = 0o2000000

fn is_inherited(number: Str) -> Bool {
  // The file that the listing was read through is gone by now.
  info = io.read_text("/proc/self/fdinfo/{number}") catch io.Error { reason: :missing, .. } {
    return false
  }

  not info.lines().any(line => {
    line.strip_prefix("flags:\t")?.parse_digits(8) is some(flags) and (flags & close_on_exec) != 0
  })
}
