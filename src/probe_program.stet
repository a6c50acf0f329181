// Makes a probe by running the administrator's program, with the link's name as its one argument.
import cli
import exec
import ./probing { Prober }

pub data ProbeProgram { program: cli.Setting }

pub ProbeProgram is Prober {
  fn probe(self, name: Str) -> Prober.probe {
    options = exec.Start {
      // Standard output is only for announcements, so the program's is discarded.
      error: :inherit,
      // Whatever a script started is killed along with it.
      group: :tree(0s),
    }

    child = match exec.start("{@program.setting()} {exec.any_argument(name)}", options) {
      :started(started) => started
      :not_runnable => return :not_made("{@program.text()} isn't a program")
      :failed(cause) => return :not_made("{@program.text()} didn't start: {cause}")
    }

    // After a cancel, dropping the child kills it. It gets no grace period, so it can't hold up a
    // shutdown.
    match exec.wait_for_end(child) {
      :exited(0) => :answered
      :exited(_) | :killed(_) => :no_answer
      :timed_out => :canceled
      :gone => panic("nothing else waits for a probe")
    }
  }
}
