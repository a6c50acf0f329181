// Plays the links for tests, in simulated time.
import sim
import tasks
import ./probing { Prober }

// What a link does with one probe. `answers_after` and `fails_after` ignore a cancel.
pub type Act = answers | refuses | hangs | answers_after(Duration) | fails_after(Duration) | breaks

// A link's name is its script, with a letter for each probe. The last letter repeats.
table act_of(letter: u8) -> Act {
  'u'  => :answers
  'd'  => :refuses
  'U'  => :answers_after(1.5s)
  'D'  => :fails_after(1.5s)
  'L'  => :answers_after(4.25s)
  '!'  => :breaks
  else => :hangs
}

pub shared port Probes = Counter { count, next }

pub type Counter { pub counts: Map<Text, Int> = Map() }

fn Counter.count(self, name: Str) -> Int { @counts.get(name) else 0 }

fn Counter.next(edit self, name: Str) -> Act {
  position = min(@count(name), name.size - 1)
  @counts.increment(name)
  act_of(name[position])
}

pub data FakeLinks {}

pub FakeLinks is Prober {
  fn probe(self, name: Str) -> Prober.probe {
    if sim.should_fail("probe") { return :not_made("no more processes") }
    match Probes.next(name) {
      :answers => :answered
      :refuses => :no_answer
      :breaks => :not_made("no more processes")
      :hangs => {
        _ = tasks.sleep(forever)
        :canceled
      }
      :answers_after(delay) => {
        _ = tasks.uncanceled(forever, () => tasks.sleep(delay))
        :answered
      }
      :fails_after(delay) => {
        _ = tasks.uncanceled(forever, () => tasks.sleep(delay))
        :no_answer
      }
    }
  }
}
