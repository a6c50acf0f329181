// Probes every link at each interval, and records the verdicts on the board. Each probe has a task
// of its own, so it never waits for another's answer. Only its own timeout or a shutdown stops it.
import tasks
import ./board { Board }
import ./history { Outcome, Verdict }
import ./messages
import ./penalty { Period }
import ./running { Room }

// Even on an idle machine, a sleep can end this much too late.
const timer_precision = 1ms

// Tries one link. It may take any time, and is canceled when the answer is no longer wanted.
pub port Prober {
  probe(name: Str) within forever -> answered | failed | not_made(LogLine)
}

pub data Timing { interval: Period, timeout: Period, room: Room }

// How many probes of one link can be running at once, if each hangs until its timeout.
pub fn need(interval: Period, timeout: Period) -> Room {
  // The oldest of them has timed out before one more is due, and no fewer would do.
  claim (result - 1) * interval.micros() <= timeout.micros() < result * interval.micros()

  timeout / interval + 1
}

// A probe couldn't be made at all, which says nothing about its link.
pub data CannotProbe { name: Text, reason: LogLine }

CannotProbe is Shown {
  fn text(self) -> LogLine { "can't probe {@name}: {@reason}" }
}

// Runs until it's canceled. A probe that can't be made in the first round fails the call, since the
// setup is probably wrong, unless a later one has a result by then. Any other is only logged, and
// the next round tries again.
pub fn run(names: [Text], timing: Timing) {
  first_number = Board.begin_round()
  _ = tasks.all(
    () => tasks.each_index(names.size, i => {
      probe(i, names[i], first_number, timing.timeout) catch e {
        if Board.newest_with_result(i) <= first_number { fail e }
        messages.log("{e}")
      }
    }),
    () => tasks.workers(
      max_tasks: tasks.unlimited,
      () => if tasks.sleep(timing.interval) is :woke { :ok(Board.begin_round()) } else { :done },
      number => tasks.each_index(names.size, i => {
        probe(i, names[i], number, timing.timeout) catch e { messages.log("{e}") }
      }),
    ),
  )
}

fn probe(position: Int, name: Str, number: Int, timeout: Duration) {
  if not Board.begin_probe(position, number) { return }
  if not board.wait_for_room(position, number) {
    Board.end_probe(position, number)
    return
  }

  (reply, _) = tasks.race(() => Prober.probe(name), () => time_out(position, number, timeout))
  Board.end_probe(position, number)

  // A probe that was cut short by a shutdown says nothing about its link.
  if tasks.is_canceled() { return }

  // If it has timed out, that's recorded already, and this changes nothing.
  record(position, number, match reply {
    :answered => :answered
    :failed => :failed
    :not_made(_) | :malformed | :timed_out | :canceled => :passed_over
  })

  if reply is :not_made(reason) { fail CannotProbe { name, reason } }
  if reply is :malformed { fail CannotProbe { name, reason: "the probe broke" } }
}

// Returns when the probe should be stopped. It records a timeout itself, so a probe that's slow to
// stop can't hold that up.
fn time_out(position: Int, number: Int, timeout: Duration) {
  if wait_out(timeout) and not tasks.is_canceled() { record(position, number, :failed) }
}

// Waits until a probe has had its time. Returns false if the task is canceled first.
//
// The clock runs on while the program is paused, as by SIGSTOP, though the probe may not even have
// started. So this waits in short steps, and no step counts for more than a tenth of the timeout.
// It does count for that much, or a machine that's always behind would never time a link out.
fn wait_out(timeout: Duration) -> Bool {
  tenth = max(timeout / 10, 2 * timer_precision)
  var left = timeout, last_pause = MonotonicTime.distant_past()
  while left > 0s {
    start = Clock.monotonic()
    if tasks.sleep(min(left, tenth / 2)) is not :woke { return false }
    now = Clock.monotonic()
    left -= min(now - start, tenth)
    if now - start > tenth { last_pause = now }
  }

  // Replies that came during a pause take a while to read, if there are many.
  grace = tenth - (Clock.monotonic() - last_pause)
  grace <= 0s or tasks.sleep(grace) is :woke
}

fn record(position: Int, number: Int, outcome: Outcome) {
  Board.record(position, Verdict { number, outcome }, Clock.monotonic())
}
