// Makes a probe by running the administrator's program, with the link's name as its one argument.
import cli
import exec
import net
import tasks
import ./probing { Prober }

pub data Pipe { read_end: net.ConnId, write_end: net.ConnId }

// The probes' standard error goes to `errors`. If they shared this program's, and that was blocked,
// a probe that printed anything would hang, and a link that answers would be withdrawn.
pub data ProbeProgram { program: cli.Setting, errors: Pipe }

pub ProbeProgram is Prober {
  fn probe(self, name: Str) -> Prober.probe {
    // Dropping a child that's still running would stop every other task until it had ended.
    claim after exec.start(_, _) returned :started(_) {
      exec.wait_for_end returned :exited(_) | :killed(_)
    }

    options = exec.Start {
      // Standard output is only for announcements, so the program's is discarded.
      error: :conn(@errors.write_end),
      // Its jobs inherit this end too, so that SIGPIPE doesn't kill them after a shutdown.
      extra_fds: [@errors.read_end],
      // That pipe isn't its standard input, and holds only what the probes themselves wrote.
      input_permit: exec.any_input(),
      // If it's killed, so is all that it started. If it exits, that's left alone and isn't waited
      // for. It also gets a session of its own, so there's no terminal that could stop it.
      group: :tree_until_exit,
    }

    child = match exec.start("{@program.setting()} {exec.any_argument(name)}", options) {
      :started(started) => started
      :not_runnable => return :not_made("{@program.text()} isn't a program")
      :failed(:canceled) => return :canceled  // It was stopped as it started.
      :failed(cause) => return :not_made("{@program.text()} didn't start: {cause}")
    }

    // A wait that reaps the child has the runtime log what was killed with it, which doesn't go
    // through our backlog. Dropping the child reaps it without a word.
    Exec.defer_reaping(child, true)

    match exec.wait_for_end(child) {
      :exited(0) => :answered
      :exited(_) | :killed(_) => :failed
      :timed_out => {
        kill(child)
        :canceled
      }
      :gone => panic("nothing else waits for a probe")
    }
  }
}

// Kills a probe with no grace period, and lets other tasks run until it has ended. That's at most a
// second even if it can't be killed, since the runtime then gives up on it.
fn kill(child: exec.Child) {
  _ = Exec.signal(child, :kill, true)  // This fails if it has just ended.
  :exited(_) | :killed(_) = tasks.uncanceled(forever, () => exec.wait_for_end(child))
    else panic("a wait that can't be canceled sees the probe end")
}
