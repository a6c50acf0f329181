// Plays the links for tests, in simulated time.
import sim
import tasks
import ./probing { Prober }

// What a link does with one probe. Those that end in `_after` ignore a cancel.
pub type Act =
  | answers
  | refuses
  | hangs
  | answers_slowly
  | fails_slowly
  | answers_after(Duration)
  | fails_after(Duration)
  | breaks
  | breaks_after(Duration)

// A link's name is its script, with a letter for each probe. The last letter repeats.
table act_of(letter: u8) -> Act {
  'u'  => :answers
  'd'  => :refuses
  's'  => :answers_slowly
  'f'  => :fails_slowly
  'U'  => :answers_after(1.5s)
  'D'  => :fails_after(1.5s)
  'L'  => :answers_after(4.25s)
  '!'  => :breaks
  'B'  => :breaks_after(1.5s)
  else => :hangs
}

pub shared port Probes = Counter { count, next, end, most_open, add_hanging, most_hanging }

pub data Counter {
  counts: Map<Text, Int> = Map(),
  open: Int = 0,
  open_peak: Int = 0,
  hanging: Int = 0,
  peak: Int = 0,
}

fn Counter.count(self, name: Str) -> Int { @counts.get(name) else 0 }

fn Counter.next(edit self, name: Str) -> Act {
  position = min(@count(name), name.size - 1)
  @counts.increment(name)
  @open += 1
  @open_peak = max(@open_peak, @open)
  act_of(name[position])
}

fn Counter.end(edit self) { @open -= 1 }

// The most probes that have started and not yet ended at one time, even if told to stop.
fn Counter.most_open(self) -> Int { @open_peak }

fn Counter.add_hanging(edit self, change: Int) {
  @hanging += change
  @peak = max(@peak, @hanging)
}

// The most probes that have hung at one time.
fn Counter.most_hanging(self) -> Int { @peak }

pub data FakeLinks {}

pub FakeLinks is Prober {
  fn probe(self, name: Str) -> Prober.probe {
    if sim.should_fail("probe") { return :not_made("no more processes") }
    reply: Prober.probe = match Probes.next(name) {
      :answers => :answered
      :refuses => :failed
      :breaks => :not_made("no more processes")
      :hangs => {
        Probes.add_hanging(1)
        _ = tasks.sleep(forever)
        Probes.add_hanging(-1)
        :canceled
      }
      :answers_slowly => if tasks.sleep(2.25s) is :woke { :answered } else { :canceled }
      :fails_slowly => if tasks.sleep(2.25s) is :woke { :failed } else { :canceled }
      :answers_after(delay) => {
        _ = tasks.uncanceled(forever, () => tasks.sleep(delay))
        :answered
      }
      :breaks_after(delay) => {
        _ = tasks.uncanceled(forever, () => tasks.sleep(delay))
        :not_made("no more processes")
      }
      :fails_after(delay) => {
        _ = tasks.uncanceled(forever, () => tasks.sleep(delay))
        :failed
      }
    }

    Probes.end()
    reply
  }
}
