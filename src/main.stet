// flapdamp --probe PROGRAM --half-life DURATION --suppress POINTS --reuse POINTS LINK...
//
// Probes the links until it's stopped, and prints which of them to use and which to withdraw.
import cli
import io
import sockets
import tasks
import ./command_line { Settings }
import ./machine { Resources }
import ./messages { Backlog, ErrorStream, Messages, StandardError }
import ./monitor
import ./penalty { Policy }
import ./probe_program { Pipe, ProbeProgram }
import ./probing { CannotProbe, Prober, Timing }

// Long enough for an announcement that's being written to finish.
const shutdown_grace = 5s

fn report(exit_code: u8, message: LogLine) -> u8 {
  messages.log(message)
  exit_code
}

// A pipe takes all of a short write or none of it, so a shutdown can't leave half a line there.
fn write_lines(lines: Str) {
  for line in lines.lines() { io.write_stdout("{line}\n") }
}

fn watch(settings: Settings, resources: Resources) -> u8 {
  // These would block every probe, and a shutdown, while their reader is behind.
  claim never uses Log
  claim never uses Stdout except [io.write_stdout]

  Settings { options, links, .. } = settings
  timing = Timing { interval: options.interval, timeout: options.timeout, room: resources.room }
  policy = Policy {
    per_drop: options.penalty,
    half_life: options.half_life,
    suppress_above: options.suppress,
    reuse_below: options.reuse,
  }

  errors = Pipe { read_end: resources.read_end.id(), write_end: resources.write_end.id() }
  with Prober = ProbeProgram { program: options.probe, errors } {
    monitor.run(options.links, links, policy, timing, write_lines) catch e {
      return match e {
        CannotProbe(problem) => report(2, "flapdamp: {problem}")
        io.Error { reason: :canceled, .. } => 0  // A signal came while nobody was reading.
        io.Error(problem) => report(1, "flapdamp: an announcement was lost: {problem}")
      }
    }
  }

  0
}

// A signal is the normal way to stop, so it exits with 0. The routes stay as they were announced.
fn watch_until_signal(settings: Settings, resources: Resources) -> u8 {
  with Messages = Backlog.new(), ErrorStream = StandardError.open() {
    (exit_code, _) = messages.write_during(() => {
      sockets.until_signal(
        [:int, :term, :hup],
        shutdown_grace,
        () => tasks.cancel_when(
          () => watch(settings, resources),
          () => messages.collect(resources.read_end),
        ),
      )
    })

    exit_code
  }
}

fn main() -> u8 {
  // Only the first refusal is reported. The command line's go before the machine's, so that nobody
  // is told to raise a limit for settings that would then be refused anyway.
  settings = command_line.read() catch e { return cli.report(e) }
  resources = machine.prepare(settings.links.size, settings.need) catch e {
    for reason in e.reasons { Log.line("flapdamp: {reason}") }
    return 2
  }

  watch_until_signal(settings, resources)
}
