// Runs the monitor on generated links, and compares what it announces with model.tests.
import sim
import tasks
import ./fake_links { Counter, FakeLinks, Probes }
import ./link { Link, Rows }
import ./messages { Backlog, Messages }
import ./model { Beat, Heard, Played, tick, ticks_per_interval }
import ./monitor
import ./penalty { Policy }
import ./probing { Prober, Timing }
import ./running { Room }

// The model has the same numbers.
const policy = Policy { per_drop: 1000, half_life: 10s, suppress_above: 1500, reuse_below: 750 }
const interval = tick * ticks_per_interval

with Probes = Counter {}, Prober = FakeLinks {}, Messages = Backlog.new()

// With these timeouts, no two of a link's probes end together, so the order of tasks can't matter.
data Pace { timeout_ticks: Int, room: Room }

const roomy = Pace { timeout_ticks: 22, room: 16 }
const crowded = Pace { timeout_ticks: 46, room: 6 }  // There's room for just a link's need.

data Beats { a: Beat, b: Beat, c: Beat }
type Timeline = List<Beats> where it.size <= 40

type Prompt = up | down
data Prompts { a: Prompt, b: Prompt, c: Prompt }
type PromptTimeline = List<Prompts> where it.size <= 40

// Runs the program until just before the links' scripts run out, and returns its announcements.
fn announcements(played: [Played], pace: Pace) -> List<Heard> {
  // Links with the same script need different names. The run ends before a digit is played.
  names = List.filled_by(3, i => "{played[i].script.map(beat => beat.letter).join("")}{i}")
  links = played.map(link => Link.new(link.rows, link.is_standby))
  timing = Timing { interval, timeout: tick * pace.timeout_ticks, room: pace.room }

  sim.set_max_delay(0ms)
  start = Clock.monotonic()
  var heard = List<Heard>()
  simulate(only: [], () => tasks.limit_waits(interval * played[0].script.size - 100ms, () => {
    monitor.run(names, links, policy, timing, text => {
      for line in text.lines() {
        [_, action, name, ..] = line.words().list() else panic("a line has five fields")
        position = names.find_where(each => each == name) else panic("it names one of the links")
        heard.push(Heard { at: Clock.monotonic() - start, position, is_use: action == "use" })
      }
    })
  }))

  heard
}

fn expect_as_modeled(
  timeline: [Beats],
  pace: Pace,
  rows: [Rows] = [Rows {}, Rows {}, Rows {}],
  standbys: [Bool] = [false, false, false],
) {
  // The quiet end gives the links time to cool.
  beats = timeline + List.filled(40, timeline.last() else Beats { a: :up, b: :up, c: :up })
  scripts = [beats.map(all => all.a), beats.map(all => all.b), beats.map(all => all.c)]
  played =
    List.filled_by(3, i => Played { script: scripts[i], rows: rows[i], is_standby: standbys[i] })
  model.expect_allowed_throughout(played, pace.timeout_ticks, announcements(played, pace))
}

test "links that flap together are routed as a model of the spec says" (timeline: PromptTimeline) {
  expect_as_modeled(
    timeline.map(all => Beats { a: as_beat(all.a), b: as_beat(all.b), c: as_beat(all.c) }),
    roomy,
  )
}

fn as_beat(prompt: Prompt) -> Beat {
  if prompt is :up { :up } else { :down }
}

// Two quick drops suppress all three links, so what follows decides the last resort.
const all_flap: List<Beats> =
  [Beat.up, :down, :up, :down].map(beat => Beats { a: beat, b: beat, c: beat })

test "hung probes and late replies are routed as the model says" (
  timeline: Timeline,
  has_flapped: Bool,
) {
  expect_as_modeled(if has_flapped { all_flap + timeline } else { timeline }, roomy)
}

// With this timeout, `after_time` would be in time, and could end together with a later probe.
fn without_ties(beat: Beat) -> Beat {
  if beat is :after_time { :hung } else { beat }
}

test "links with no room to spare are routed as the model says" (
  timeline: Timeline,
  has_flapped: Bool,
) {
  beats = timeline.map(all => Beats {
    a: without_ties(all.a),
    b: without_ties(all.b),
    c: without_ties(all.c),
  })

  expect_as_modeled(if has_flapped { all_flap + beats } else { beats }, crowded)
}

type Short = Int where 1 <= it <= 4
data ShortRows { fall: Short, rise: Short }

// Every link falls twice, whatever its rows.
const two_outages: List<Beats> = List.filled_by(10, i => all_flap[if i % 5 == 0 { 0 } else { 1 }])

test "links with rows of their own are routed as the model says" (
  timeline: Timeline,
  lengths: [ShortRows; 3],
  has_flapped: Bool,
) {
  rows = lengths.map(each => Rows { fall: each.fall, rise: each.rise })
  expect_as_modeled(if has_flapped { two_outages + timeline } else { timeline }, roomy, rows)
}

type Standbys = [Bool; 3] where it.has(true) and it.has(false)

test "standbys are routed as the model says" (
  timeline: Timeline,
  lengths: [ShortRows; 3],
  standbys: Standbys,
  has_flapped: Bool,
) {
  rows = lengths.map(each => Rows { fall: each.fall, rise: each.rise })
  beats = if has_flapped { two_outages + timeline } else { timeline }
  expect_as_modeled(beats, roomy, rows, standbys)
}
