// Gets what the probes need from this machine, or says why it can't run them.
import exec
import io
import net
import ./capabilities
import ./open_files
import ./running { Room }

// Each link's room, and the two ends of the pipe for the probes' standard error.
pub data Resources { room: Room, read_end: net.Conn, write_end: net.Conn }

pub data Refusal { reasons: List<LogLine> }

// Only the first step that fails is reported, so changing their order changes what a user sees. The
// pipe comes last, since if it fails for lack of files, it can't say what limit would do.
pub fn prepare(link_count: Size, need: Room) -> Resources {
  require link_count > 0

  check_capabilities()
  room = share_out_files(link_count, need)
  :ok(read_end, write_end) = Exec.pipe() else refuse("can't make a pipe for the probes")
  Resources { room, read_end, write_end }
}

fn refuse(reason: LogLine) -> never { fail Refusal { reasons: [reason] } }

fn check_capabilities() {
  reasons = capabilities.ambient().map(why_not_ambient)
  if not reasons.is_empty() { fail Refusal { reasons } }
}

fn why_not_ambient(capability: capabilities.Capability) -> LogLine {
  var reason: LogLine =
    "the ambient capability {capability.label} can't be passed on to probes, so "
  reason.add(
    "remove it, and either run as root or use setcap to give it to the program that needs it"
  )
  reason
}

fn share_out_files(link_count: Size, need: Room) -> Room {
  require link_count > 0

  limit = open_files.limit()
  inherited = open_files.count_inherited() catch e {
    // Counting takes a few files itself, so the likely cause is that none are left.
    io.print_error("flapdamp: can't count the open files, so they're taken to fill the limit: {e}")
    limit
  }

  open_files.room_per_link(limit, inherited, link_count, need) else {
    enough = open_files.files_needed(inherited, link_count, need)
    refuse("the limit on open files is too low, and `ulimit -n {enough}` would do")
  }
}
