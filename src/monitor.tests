// A link's name is its script (see fake_links.tests). It's probed once a second, from 0s.
import sim
import ./fake_links { Counter, FakeLinks, Probes }
import ./messages { Backlog, Messages }
import ./probing { Timing }

// Two drops close together suppress a link, for about 13s.
const policy = Policy { per_drop: 1000, half_life: 10s, suppress_above: 1500, reuse_below: 750 }
const timing = Timing { interval: 1s, timeout: 2.5s, probes_per_link: 3 }

with Probes = Counter {}, probing.Prober = FakeLinks {}, Messages = Backlog.new()

// Returns the announcements, each with the seconds since the start in place of its timestamp.
fn announcements(names: [Text], duration: Duration, print_time: Duration = 0s) -> List<Text> {
  sim.set_max_delay(0ms)
  start = Clock.monotonic()
  var heard = List<Text>()
  tasks.limit_waits(duration, () => run(names, policy, timing, text => {
    seconds = (Clock.monotonic() - start).float_seconds().to_fixed(1)
    for line in text.lines() { heard.push("{seconds} {line.cut(' ').1 else ""}") }
    if print_time > 0s { _ = tasks.sleep(print_time) }
  }))

  heard
}

test "a flapping link stays out until the moment that it has cooled" {
  // The second drop, at 3s, brings it to 1,871, which takes 13.2s to decay to 750.
  expect announcements(["u", "ududu"], 1m) == [
    "0.0 use u answering penalty=0",
    "0.0 use ududu answering penalty=0",
    "1.0 withdraw ududu silent penalty=1000",
    "2.0 use ududu answering penalty=933",
    "3.0 withdraw ududu suppressed penalty=1871",
    "16.2 use ududu answering penalty=750",
  ]
}

test "drops that bring a link exactly to the upper threshold don't suppress it" {
  expect announcements(["u", "uduuuuuuuuudu"], 1m)[4..] == [
    "11.0 withdraw uduuuuuuuuudu silent penalty=1500",
    "12.0 use uduuuuuuuuudu answering penalty=1400",
  ]
}

test "a link that cools while it's silent stays out" {
  expect announcements(["udud"], 1m).last() == "3.0 withdraw udud suppressed penalty=1871"
}

test "the only link is used whenever it answers, and cooling changes nothing" {
  expect announcements(["ududu"], 1m)[3..]
    == ["3.0 withdraw ududu suppressed penalty=1871", "4.0 use ududu last-resort penalty=1745"]
}

test "a suppressed link stands in for as long as the good one is down" {
  expect announcements(["uuuuuuddu", "ududu"], 12s)[5..] == [
    "6.0 use ududu last-resort penalty=1519",
    "6.0 withdraw uuuuuuddu silent penalty=1000",
    "8.0 use uuuuuuddu answering penalty=871",
    "8.0 withdraw ududu suppressed penalty=1323",
  ]
}

test "a slow reader delays no probe, and then hears how things stand" {
  expect announcements(["u", "ududu"], 1m, print_time: 10s) == [
    "0.0 use u answering penalty=0",
    "0.0 use ududu answering penalty=0",
    "10.0 withdraw ududu suppressed penalty=1151",
    "20.0 use ududu answering penalty=576",
  ]
  expect Probes.count("u") >= 60
}

type Beat = up | down
data Beats { a: Beat, b: Beat, c: Beat }
type Timeline = List<Beats> where it.size <= 40

// Follows the spec's words half a second at a time, and shares no code with the program.
data ModelLink { answers: Bool = false, drop_ages: List<F64> = [], is_suppressed: Bool = false }

// Each drop decays separately, so that a whole half-life is exact.
fn ModelLink.points(self) -> F64 { @drop_ages.sum(age => 1000.0 * F64(0.5).pow(age / 10.0)) }

fn ModelLink.step(edit self, beat: Beat) {
  if @answers and beat is :down { @drop_ages.push(0.0) }
  @answers = beat is :up
  if @points() > 1500.0 { @is_suppressed = true }
}

fn ModelLink.wait_half_a_second(edit self) {
  for edit age in @drop_ages { age += 0.5 }
  if @points() < 750.0 { @is_suppressed = false }
}

fn expect_allowed(model: [ModelLink], in_use: [Bool]) {
  healthy = model.map(link => link.answers and not link.is_suppressed)
  if healthy.has(true) or not model.any(link => link.answers) {
    expect in_use == healthy
    return
  }

  expect in_use.count(is_used => is_used) == 1
  chosen = model[in_use.find(true) else panic("one link is in use")]
  expect chosen.answers and model.all(link => not link.answers or chosen.points() <= link.points())
}

test "links that flap together are routed as a model of the spec says" (timeline: Timeline) {
  // The quiet end gives the links time to cool.
  beats = timeline + List.filled(40, timeline.last() else Beats { a: :up, b: :up, c: :up })
  scripts = [beats.map(all => all.a), beats.map(all => all.b), beats.map(all => all.c)]

  // Links with the same script need different names. The run ends before a digit is played.
  names = List.filled_by(3, i => {
    "{scripts[i].map(beat => if beat is :up { "u" } else { "d" }).join("")}{i}"
  })

  sim.set_max_delay(0ms)
  start = Clock.monotonic()
  var heard = List<(Duration, Text)>()
  simulate(only: [], () => tasks.limit_waits(1s * beats.size - 250ms, () => {
    run(names, policy, timing, text => {
      for line in text.lines() { heard.push((Clock.monotonic() - start, line)) }
    })
  }))

  var model = List.filled(3, ModelLink {})
  for second in 0..beats.size {
    for i in 0..3 {
      model[i].step(scripts[i][second])
      model[i].wait_half_a_second()
    }

    expect_allowed(model, names.map(name => {
      latest = heard.last_where(((at, line)) => at <= 1s * second + 500ms and line.contains(name))
      latest is some((_, line)) and line.contains(" use ")
    }))

    for edit link in model { link.wait_half_a_second() }
  }
}

test "with lost and late replies, a dead link is never used and nothing is announced twice" {
  names: List<Text> = ["u", "udhuU", "dh"]
  var actions = Map<Text, Text>()
  simulate(() => tasks.limit_waits(8.75s, () => run(names, policy, timing, text => {
    for line in text.lines() {
      [_, action, name, ..] = line.words().list() else panic("a line has five fields")
      expect actions.get(name) != action
      expect (action, name) != ("use", "dh")
      actions[name] = action
    }
  }))) catch probing.CannotProbe(_) {
    // A probe that can't be made ends the run, but only in the first round.
    expect Probes.count("u") <= 1
  }
}
