// flapdamp --probe PROGRAM --half-life DURATION --suppress POINTS --reuse POINTS LINK...
//
// Probes the links until it's stopped, and prints which of them to use and which to withdraw.
import cli
import exec
import io
import sockets
import tasks
import ./capabilities
import ./link { Link, Rows }
import ./messages { Backlog, ErrorStream, Messages, StandardError }
import ./monitor
import ./open_files
import ./penalty { Period, Points, Policy }
import ./probe_program { Pipe, ProbeProgram }
import ./probing { CannotProbe, Prober, Timing }
import ./row_option

// Probes uplinks, and announces which to use, keeping unstable ones out until they settle.
data Options {
  links: Names,            // the uplinks' names
  probe: cli.Setting,      // is given a link's name, and exits with 0 if the link answers
  half_life: Period,       // how long a penalty takes to halve
  suppress: Points,        // suppress a link whose penalty is above this
  reuse: Points,           // release it once its penalty is below this
  penalty: Points = 1000,  // what each drop adds
  interval: Period = 5s,   // how often to probe each link
  timeout: Period = 2s,    // how long a probe may take
  fall: List<Text>,        // failures in a row that make a link silent, 1 by default
  rise: List<Text>,        // replies in a row before it's used again, 1 by default
  standby: List<Name>,     // a link to keep out while an ordinary one can be used
} where reuse < suppress, "--reuse has to be below --suppress"

Options is cli.Cli {
  links as "LINK"
  probe as "--probe PROGRAM"
  half_life as "--half-life DURATION"
  suppress as "--suppress POINTS"
  reuse as "--reuse POINTS"
  penalty as "--penalty POINTS"
  interval as "--interval DURATION"
  timeout as "--timeout DURATION"
  fall as "--fall [LINK=]N"
  rise as "--rise [LINK=]N"
  standby as "--standby LINK"
}

type Name = Text where is_name(it), "has to be one word that doesn't begin with - or +"
type Names = List<Name> where it.size > 0

// A name is one field of an announcement, and mustn't look like an option to the probe.
fn is_name(text: Str) -> Bool {
  not text.is_empty()
    and text[0] is not '-' | '+'
    and text.char_list().all(c => not c.is_space() and not c.is_unsafe_to_print())
}

// With thousands, the probes overload the machine and announcements come minutes late.
const max_links = 250

// However many files there are, each probe also takes processes and memory.
const max_need = 64

// Long enough for an announcement that's being written to finish.
const shutdown_grace = 5s

fn report(exit_code: u8, message: LogLine) -> u8 {
  messages.log(message)
  exit_code
}

// A pipe takes all of a short write or none of it, so a shutdown can't leave half a line there.
fn write_lines(lines: Str) {
  for line in lines.lines() { io.write_stdout("{line}\n") }
}

fn read_links(options: Options) -> List<Link> {
  falls = row_option.read("--fall", options.fall, options.links)
  rises = row_option.read("--rise", options.rise, options.links)
  List.filled_by(options.links.size, i => {
    Link.new(Rows { fall: falls[i], rise: rises[i] }, options.standby.has(options.links[i]))
  })
}

fn watch(options: Options, links: [Link], timing: Timing, probe_errors: Pipe) -> u8 {
  // These would block every probe, and a shutdown, while their reader is behind.
  claim never uses Log
  claim never uses Stdout except [io.write_stdout]

  policy = Policy {
    per_drop: options.penalty,
    half_life: options.half_life,
    suppress_above: options.suppress,
    reuse_below: options.reuse,
  }

  with Prober = ProbeProgram { program: options.probe, errors: probe_errors } {
    monitor.run(options.links, links, policy, timing, write_lines) catch e {
      return match e {
        CannotProbe(problem) => report(2, "flapdamp: {problem}")
        io.Error { reason: :canceled, .. } => 0  // A signal came while nobody was reading.
        io.Error(problem) => report(1, "flapdamp: an announcement was lost: {problem}")
      }
    }
  }

  0
}

fn main() -> u8 {
  options = cli.read<Options>("flapdamp") catch e { return cli.report(e) }
  if options.links.size > max_links {
    return cli.report(
      cli.invalid("flapdamp", "there can be at most {max_links} links, standbys included")
    )
  }

  if Set.of(options.links).size < options.links.size {
    return cli.report(cli.invalid("flapdamp", "a link is listed twice"))
  }

  if not options.standby.all(name => options.links.has(name)) {
    return cli.report(cli.invalid("flapdamp", "--standby names a link that isn't listed"))
  }

  if options.links.all(name => options.standby.has(name)) {
    return cli.report(cli.invalid("flapdamp", "--standby has to leave at least one ordinary link"))
  }

  links = read_links(options) catch e {
    return cli.report(cli.invalid("flapdamp", "{e.option} {e.problem.message}"))
  }

  Options { interval, timeout, .. } = options
  need = probing.need(interval, timeout)
  if need > max_need {
    return cli.report(
      cli.invalid("flapdamp", "--timeout has to be less than {max_need} times --interval")
    )
  }

  lost = capabilities.ambient()
  for capability in lost {
    io.print_error(
      "flapdamp: the ambient capability {capability.label} can't be passed on to probes, so "
        + "remove it, and either run as root or use setcap to give it to the program that needs it"
    )
  }

  if not lost.is_empty() { return 2 }

  limit = open_files.limit()
  inherited = open_files.count_inherited() catch e {
    // Counting takes a few files itself, so the likely cause is that none are left.
    io.print_error("flapdamp: can't count the open files, so they're taken to fill the limit: {e}")
    limit
  }

  room = open_files.room_per_link(limit, inherited, options.links.size, need) else {
    enough = open_files.files_needed(inherited, options.links.size, need)
    return io.report(
      2,
      "flapdamp: the limit on open files is too low, and `ulimit -n {enough}` would do",
    )
  }

  timing = Timing { interval, timeout, room }

  :ok(read_end, write_end) =
    Exec.pipe() else return io.report(2, "flapdamp: can't make a pipe for the probes")
  probe_errors = Pipe { read_end: read_end.id(), write_end: write_end.id() }

  // A signal is the normal way to stop, so it exits with 0. The routes stay as they were announced.
  with Messages = Backlog.new(), ErrorStream = StandardError.open() {
    (exit_code, _) = messages.write_during(() => {
      sockets.until_signal(
        [:int, :term, :hup],
        shutdown_grace,
        () => tasks.cancel_when(
          () => watch(options, links, timing, probe_errors),
          () => messages.collect(read_end),
        ),
      )
    })

    exit_code
  }
}
