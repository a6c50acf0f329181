// A link's name is its script (see fake_links.tests). It's probed once a second, from 0s.
import sim
import ./fake_links { Counter, FakeLinks, Probes }
import ./link { Rows }
import ./messages { Backlog, Messages }
import ./probing { Timing }
import ./running

// Two drops close together suppress a link, for about 13s.
const policy = Policy { per_drop: 1000, half_life: 10s, suppress_above: 1500, reuse_below: 750 }
const timing = Timing { interval: 1s, timeout: 2.5s, room: 16 }

with Probes = Counter {}, probing.Prober = FakeLinks {}, Messages = Backlog.new()

// Returns the announcements, each with the seconds since the start in place of its timestamp.
fn announcements(
  names: [Text],
  duration: Duration,
  print_time: Duration = 0s,
  rows: Rows = Rows {},
  standby: Str = "",
) -> List<Text> {
  sim.set_max_delay(0ms)
  start = Clock.monotonic()
  var heard = List<Text>()
  links = names.map(name => Link.new(rows, name == standby))
  tasks.limit_waits(duration, () => run(names, links, policy, timing, text => {
    seconds = (Clock.monotonic() - start).float_seconds().to_fixed(1)
    for line in text.lines() { heard.push("{seconds} {line.cut(' ').1 else ""}") }
    if print_time > 0s { _ = tasks.sleep(print_time) }
  }))

  heard
}

test "a flapping link stays out until the moment that it has cooled" {
  // The second drop, at 3s, brings it to 1,871, which takes 13.2s to decay to 750.
  expect announcements(["u", "ududu"], 1m) == [
    "0.0 use u answering penalty=0",
    "0.0 use ududu answering penalty=0",
    "1.0 withdraw ududu silent penalty=1000",
    "2.0 use ududu answering penalty=933",
    "3.0 withdraw ududu suppressed penalty=1871",
    "16.2 use ududu answering penalty=750",
  ]
}

test "drops that bring a link exactly to the upper threshold don't suppress it" {
  expect announcements(["u", "uduuuuuuuuudu"], 1m)[4..] == [
    "11.0 withdraw uduuuuuuuuudu silent penalty=1500",
    "12.0 use uduuuuuuuuudu answering penalty=1400",
  ]
}

test "a link that cools while it's silent stays out" {
  expect announcements(["udud"], 1m).last() == "3.0 withdraw udud suppressed penalty=1871"
}

test "the only link is used whenever it answers, and cooling changes nothing" {
  expect announcements(["ududu"], 1m)[3..]
    == ["3.0 withdraw ududu suppressed penalty=1871", "4.0 use ududu last-resort penalty=1745"]
}

test "a suppressed link stands in for as long as the good one is down" {
  expect announcements(["uuuuuuddu", "ududu"], 12s)[5..] == [
    "6.0 use ududu last-resort penalty=1519",
    "6.0 withdraw uuuuuuddu silent penalty=1000",
    "8.0 use uuuuuuddu answering penalty=871",
    "8.0 withdraw ududu suppressed penalty=1323",
  ]
}

test "a slow reader delays no probe, and then hears how things stand" {
  expect announcements(["u", "ududu"], 1m, print_time: 10s) == [
    "0.0 use u answering penalty=0",
    "0.0 use ududu answering penalty=0",
    "10.0 withdraw ududu suppressed penalty=1151",
    "20.0 use ududu answering penalty=576",
  ]
  expect Probes.count("u") >= 60
}

test "a late reply doesn't bring a suppressed link back as the last resort" {
  // The probe at 5s answers after the one at 6s has failed.
  expect announcements(["uuuuud", "ududuUd"], 1m)[5..] == [
    "5.0 use ududuUd last-resort penalty=1628",
    "5.0 withdraw uuuuud silent penalty=1000",
    "6.0 withdraw ududuUd suppressed penalty=2519",
  ]
}

test "a last resort that hangs is replaced when it times out" {
  // Both are suppressed by 3s. The second drops again at 6s, and the first hangs from 8s.
  expect announcements(["ududuuuuh", "ududuudu"], 14s)[8..] == [
    "4.0 use ududuuuuh last-resort penalty=1745",
    "10.5 use ududuudu last-resort penalty=1844",
    "10.5 withdraw ududuuuuh suppressed penalty=2112",
  ]
}

const threes = Rows { fall: 3, rise: 3 }

test "a lossy link is withdrawn after a row of failures, and used after a row of replies" {
  expect announcements(["u", "udduddduuduuu"], 1m, rows: threes)[1..] == [
    "0.0 use udduddduuduuu answering penalty=0",
    "6.0 withdraw udduddduuduuu silent penalty=1000",
    "12.0 use udduddduuduuu answering penalty=660",
  ]
}

test "alone, it's used at its first reply, and its rise isn't announced" {
  expect announcements(["udduddduuduuu"], 1m, rows: threes) == [
    "0.0 use udduddduuduuu answering penalty=0",
    "6.0 withdraw udduddduuduuu silent penalty=1000",
    "7.0 use udduddduuduuu last-resort penalty=933",
  ]
}

test "a slow probe among failures breaks their row if it answers, and is the drop if it times out" {
  expect announcements(["udsddu"], 1m, rows: threes) == ["0.0 use udsddu answering penalty=0"]
  expect announcements(["udhdd"], 1m, rows: threes)[1..]
    == ["4.5 withdraw udhdd silent penalty=1000"]
}

test "a suppressed link has to both cool and rise, in either order" {
  // It cools at 16.2s, and answers from 4s.
  (rise, line) =
    each((5, "16.2 use ududu answering penalty=750"), (20, "23.0 use ududu answering penalty=468"))
  expect announcements(["u", "ududu"], 1m, rows: Rows { rise })[3..] == [line]
}

test "a slow reader hears of a fall, even if the link has answered since" {
  expect announcements(["u", "udu"], 1m, print_time: 10s, rows: Rows { rise: 30 })[2..]
    == ["10.0 withdraw udu silent penalty=536", "31.0 use udu answering penalty=125"]
}

test "a standby covers each outage and a suppression, and standing by costs it nothing" {
  expect announcements(["ududu", "u"], 1m, standby: "u") == [
    "0.0 use ududu answering penalty=0",
    "0.0 withdraw u standby penalty=0",
    "1.0 use u answering penalty=0",
    "1.0 withdraw ududu silent penalty=1000",
    "2.0 use ududu answering penalty=933",
    "2.0 withdraw u standby penalty=0",
    "3.0 use u answering penalty=0",
    "3.0 withdraw ududu suppressed penalty=1871",
    "16.2 use ududu answering penalty=750",
    "16.2 withdraw u standby penalty=0",
  ]
}

test "a standby that's out is probed, penalized and suppressed, with no further line" {
  expect announcements(["uuuuuddu", "ududu"], 1m, standby: "ududu")[1..] == [
    "0.0 withdraw ududu standby penalty=0",
    "5.0 use ududu last-resort penalty=1628",
    "5.0 withdraw uuuuuddu silent penalty=1000",
    "7.0 use uuuuuddu answering penalty=871",
    "7.0 withdraw ududu suppressed penalty=1418",
  ]
}

test "a standby that's silent from the start is announced as silent, and only once" {
  expect announcements(["u", "du"], 1m, standby: "du")[1..] == ["0.0 withdraw du silent penalty=0"]
}

test "a healthy standby is used until the ordinary link has risen" {
  expect announcements(["udu", "u"], 1m, rows: Rows { rise: 3 }, standby: "u")[4..]
    == ["4.0 use udu answering penalty=812", "4.0 withdraw u standby penalty=0"]
}

test "a recovering standby gives way at an ordinary link's first reply" {
  expect announcements(["ddddu", "udu"], 1m, rows: Rows { rise: 9 }, standby: "udu")[3..] == [
    "2.0 use udu last-resort penalty=933",
    "4.0 use ddddu last-resort penalty=0",
    "4.0 withdraw udu standby penalty=812",
  ]
}

test "a slow reader hears that a standby fell, unless it has risen since" {
  (rise, reason) = each((30, "silent"), (3, "standby"))
  expect announcements(["su", "udu"], 1m, 10s, Rows { rise }, "udu")[1..]
    == ["10.0 use su answering penalty=0", "10.0 withdraw udu {reason} penalty=536"]
}

// This model follows the words of SPEC.md, README.md and NOTES.md, an eighth of a second at a time,
// and shares no code with the program.
const tick = 125ms

// What a probe would find, and how many ticks after it starts. With the timeouts below, no two of a
// link's probes end together, so the order of tasks can't matter.
table Beat   | letter: Str | answers: Bool | ticks: Int {
  up         | "u"         | true          | 0
  down       | "d"         | false         | 0
  hung       | "h"         | false         | 1000
  slow_up    | "s"         | true          | 18
  slow_down  | "f"         | false         | 18
  late_up    | "U"         | true          | 12
  late_down  | "D"         | false         | 12
  after_time | "L"         | true          | 34
}

data Pace { timeout_ticks: Int, room: running.Room }

const roomy = Pace { timeout_ticks: 22, room: 16 }
const crowded = Pace { timeout_ticks: 46, room: 6 }  // There's room for just a link's need.

data Beats { a: Beat, b: Beat, c: Beat }
type Timeline = List<Beats> where it.size <= 40

type Prompt = up | down
data Prompts { a: Prompt, b: Prompt, c: Prompt }
type PromptTimeline = List<Prompts> where it.size <= 40

data ModelProbe { ends_at: Int, answers: Bool }

data ModelLink {
  rows: Rows,
  is_standby: Bool,
  probes: List<ModelProbe> = [],  // all that have started, oldest first
  answers: Bool = false,
  is_recovering: Bool = false,
  has_fallen: Bool = false,
  drop_ages: List<F64> = [],
  is_suppressed: Bool = false,
}

// Each drop decays separately, so that a whole half-life is exact.
fn ModelLink.points(self) -> F64 { @drop_ages.sum(age => 1000.0 * F64(0.5).pow(age / 10.0)) }

fn ModelLink.begin_probe(edit self, beat: Beat, now: Int, pace: Pace) {
  @probes.push(ModelProbe {
    ends_at: now + min(beat.ticks, pace.timeout_ticks),
    answers: beat.answers and beat.ticks < pace.timeout_ticks,
  })
}

fn ModelLink.take_result(edit self, now: Int) {
  if not @probes.any(probe => probe.ends_at == now) { return }
  letters = @probes
    .map(probe => {
      if probe.ends_at > now { "." } else if probe.answers { "A" } else { "F" }
    })
    .join("")

  since_reply = letters.cut_last('A').1 else letters
  since_failure = letters.cut_last('F').1 else letters
  if since_reply.contains("F".repeat(@rows.fall)) {
    if @answers { @drop_ages.push(0.0) }
    @answers = false
    @has_fallen = true
  }

  if not @answers and since_failure.contains("A") {
    @answers = true
    @is_recovering = @has_fallen
  }

  if since_failure.contains("A".repeat(@rows.rise)) { @is_recovering = false }
  if @points() > 1500.0 { @is_suppressed = true }
}

fn ModelLink.wait_a_tick(edit self) {
  for edit age in @drop_ages { age += 0.125 }
  if @points() < 750.0 { @is_suppressed = false }
}

type Standing = silent | suppressed | recovering | healthy

fn ModelLink.standing(self) -> Standing {
  if not @answers { return :silent }
  if @is_suppressed { return :suppressed }
  if @is_recovering { :recovering } else { :healthy }
}

// What was last compared: how each link stood, and whether it was in use.
data Seen { standings: List<Standing>, in_use: List<Bool> }

// Whether a link answers, and neither rule 4 nor rule 5 of NOTES.md keeps it out.
fn is_available(model: [ModelLink], i: Int, has_stayed: Bool) -> Bool {
  match model[i].standing() {
    :silent => false
    :healthy => true
    :recovering => has_stayed or model.all(other => other.standing() is not :healthy)
    :suppressed => model.all(other => {
      not other.answers or (other.is_suppressed and model[i].points() <= other.points())
    })
  }
}

// `used_ordinary` says whether an ordinary link has been put into use since `before`.
fn expect_allowed(model: [ModelLink], before: Seen, seen: Seen, used_ordinary: Bool) {
  in_use = seen.in_use
  var standings = copy seen.standings
  links = [0, 1, 2]
  var due = standings.map(standing => standing is :healthy)
  for i in links {
    if model[i].is_standby and used_ordinary { continue }
    if standings[i] is :recovering and before.standings[i] is :recovering and before.in_use[i] {
      due[i] = true
    }
  }

  // If links change together, a recovering one may have been the last resort in between, and
  // stayed.
  early = links.filter(i => standings[i] is :recovering and in_use[i])
  expect early.size <= 1
  if links.count(i => standings[i] != before.standings[i]) > 1 {
    for i in early { due[i] = true }
  }

  // While an ordinary link is available, it's as if the standbys were silent.
  if links.any(i => not model[i].is_standby and is_available(model, i, due[i])) {
    for i in links.filter(i => model[i].is_standby) {
      standings[i] = :silent
      due[i] = false
    }
  }

  if due.has(true) or standings.all(standing => standing is :silent) {
    expect in_use == due
    return
  }

  expect in_use.count(is_used => is_used) == 1
  chosen = in_use.find(true) else panic("one link is in use")
  best: Standing = if standings.has(:recovering) { :recovering } else { :suppressed }
  expect standings[chosen] == best
  for rival in links.filter(i => standings[i] == best) {
    expect model[chosen].points() <= model[rival].points()
    if best is :recovering and rival < chosen {
      expect model[chosen].points() < model[rival].points()
    }
  }
}

fn expect_as_modeled(
  timeline: [Beats],
  pace: Pace,
  rows: [Rows] = [Rows {}, Rows {}, Rows {}],
  standbys: [Bool] = [false, false, false],
) {
  // The quiet end gives the links time to cool.
  beats = timeline + List.filled(40, timeline.last() else Beats { a: :up, b: :up, c: :up })
  scripts = [beats.map(all => all.a), beats.map(all => all.b), beats.map(all => all.c)]

  // Links with the same script need different names. The run ends before a digit is played.
  names = List.filled_by(3, i => "{scripts[i].map(beat => beat.letter).join("")}{i}")

  paced = Timing { interval: 1s, timeout: tick * pace.timeout_ticks, room: pace.room }

  sim.set_max_delay(0ms)
  start = Clock.monotonic()
  var heard = List<(Duration, Int, Bool)>()
  simulate(only: [], () => tasks.limit_waits(1s * beats.size - 100ms, () => {
    run(names, List.filled_by(3, i => Link.new(rows[i], standbys[i])), policy, paced, text => {
      for line in text.lines() {
        [_, action, name, ..] = line.words().list() else panic("a line has five fields")
        link = names.find_where(each => each == name) else panic("it names one of the links")
        heard.push((Clock.monotonic() - start, link, action == "use"))
      }
    })
  }))

  var model = List.filled_by(3, i => ModelLink { rows: rows[i], is_standby: standbys[i] })
  var before = Seen { standings: List.filled(3, Standing.silent), in_use: List.filled(3, false) }
  for now in 0..beats.size * 8 - 1 {
    // Probes begin and end at even ticks, and the routes are compared in between.
    if now % 2 == 1 {
      in_use = List.filled_by(3, i => {
        heard.last_where(((at, link, _)) => at <= tick * now and link == i) is some((_, _, true))
      })

      seen = Seen { standings: model.map(link => link.standing()), in_use }
      used_ordinary = heard.any(((at, link, is_use)) => {
        is_use and not standbys[link] and tick * (now - 2) < at <= tick * now
      })

      expect_allowed(model, before, seen, used_ordinary)
      before = seen
    }

    for i in 0..3 {
      if now % 8 == 0 { model[i].begin_probe(scripts[i][now / 8], now, pace) }

      model[i].take_result(now)
      model[i].wait_a_tick()
    }
  }
}

test "links that flap together are routed as a model of the spec says" (timeline: PromptTimeline) {
  expect_as_modeled(
    timeline.map(all => Beats { a: as_beat(all.a), b: as_beat(all.b), c: as_beat(all.c) }),
    roomy,
  )
}

fn as_beat(prompt: Prompt) -> Beat {
  if prompt is :up { :up } else { :down }
}

// Two quick drops suppress all three links, so what follows decides the last resort.
const all_flap: List<Beats> =
  [Beat.up, :down, :up, :down].map(beat => Beats { a: beat, b: beat, c: beat })

test "hung probes and late replies are routed as the model says" (
  timeline: Timeline,
  has_flapped: Bool,
) {
  expect_as_modeled(if has_flapped { all_flap + timeline } else { timeline }, roomy)
}

// With this timeout, `after_time` would be in time, and could end together with a later probe.
fn without_ties(beat: Beat) -> Beat {
  if beat is :after_time { :hung } else { beat }
}

test "links with no room to spare are routed as the model says" (
  timeline: Timeline,
  has_flapped: Bool,
) {
  beats = timeline.map(all => Beats {
    a: without_ties(all.a),
    b: without_ties(all.b),
    c: without_ties(all.c),
  })

  expect_as_modeled(if has_flapped { all_flap + beats } else { beats }, crowded)
}

type Short = Int where 1 <= it <= 4
data ShortRows { fall: Short, rise: Short }

// Every link falls twice, whatever its rows.
const two_outages: List<Beats> = List.filled_by(10, i => all_flap[if i % 5 == 0 { 0 } else { 1 }])

test "links with rows of their own are routed as the model says" (
  timeline: Timeline,
  lengths: [ShortRows; 3],
  has_flapped: Bool,
) {
  rows = lengths.map(each => Rows { fall: each.fall, rise: each.rise })
  expect_as_modeled(if has_flapped { two_outages + timeline } else { timeline }, roomy, rows)
}

type Standbys = [Bool; 3] where it.has(true) and it.has(false)

test "standbys are routed as the model says" (
  timeline: Timeline,
  lengths: [ShortRows; 3],
  standbys: Standbys,
  has_flapped: Bool,
) {
  rows = lengths.map(each => Rows { fall: each.fall, rise: each.rise })
  beats = if has_flapped { two_outages + timeline } else { timeline }
  expect_as_modeled(beats, roomy, rows, standbys)
}

test "with lost and late replies, a dead link is never used and nothing is announced twice" {
  names: List<Text> = ["u", "udhuU", "dh"]
  rows = each(Rows {}, Rows { fall: 2, rise: 2 })
  links = names.map(_ => Link.new(rows))
  var actions = Map<Text, Text>()
  simulate(() => tasks.limit_waits(8.75s, () => run(names, links, policy, timing, text => {
    for line in text.lines() {
      [_, action, name, ..] = line.words().list() else panic("a line has five fields")
      expect actions.get(name) != action
      expect (action, name) != ("use", "dh")
      actions[name] = action
    }
  }))) catch probing.CannotProbe(problem) {
    // A probe that can't be made ends the run, but only if it's the link's first.
    first = probing.Prober.probe.calls.first_where(call => call.args.name == problem.name)
    expect first?.result is some(:not_made(_) | :malformed)
  }
}
