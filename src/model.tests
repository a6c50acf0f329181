// A model of three links and their routes, for modeled_runs.tests. It follows the words of SPEC.md,
// README.md and NOTES.md, a tick at a time, and shares no code with the program.
//
// A drop adds 1000, the half-life is 10s, and the thresholds are 1500 and 750.
import ./link { Rows }

pub const tick = 125ms
pub const ticks_per_interval = 8

// Probes begin and end only at multiples of this, and the routes are compared in between.
const ticks_per_step = 2

// What a probe would find, and how many ticks after it starts. The letter plays the same in
// fake_links.tests.
pub table Beat | letter: Str | answers: Bool | ticks: Int {
  up           | "u"         | true          | 0
  down         | "d"         | false         | 0
  hung         | "h"         | false         | 1000
  slow_up      | "s"         | true          | 18
  slow_down    | "f"         | false         | 18
  late_up      | "U"         | true          | 12
  late_down    | "D"         | false         | 12
  after_time   | "L"         | true          | 34
}

// What a link does with each of its probes, and how it's set up.
pub data Played { script: List<Beat>, rows: Rows, is_standby: Bool }

// An announcement, with the time since the start.
pub data Heard { at: Duration, position: Int, is_use: Bool }

data ModelProbe { ends_at: Int, answers: Bool }

data ModelLink {
  rows: Rows,
  is_standby: Bool,
  probes: List<ModelProbe> = [],  // all that have started, oldest first
  answers: Bool = false,
  is_recovering: Bool = false,
  has_fallen: Bool = false,
  drop_ages: List<F64> = [],
  is_suppressed: Bool = false,
}

// Each drop decays separately, so that a whole half-life is exact.
fn ModelLink.points(self) -> F64 { @drop_ages.sum(age => 1000.0 * F64(0.5).pow(age / 10.0)) }

fn ModelLink.begin_probe(edit self, beat: Beat, now: Int, timeout_ticks: Int) {
  @probes.push(ModelProbe {
    ends_at: now + min(beat.ticks, timeout_ticks),
    answers: beat.answers and beat.ticks < timeout_ticks,
  })
}

fn ModelLink.take_result(edit self, now: Int) {
  if not @probes.any(probe => probe.ends_at == now) { return }
  letters = @probes
    .map(probe => {
      if probe.ends_at > now { "." } else if probe.answers { "A" } else { "F" }
    })
    .join("")

  since_reply = letters.cut_last('A').1 else letters
  since_failure = letters.cut_last('F').1 else letters
  if since_reply.contains("F".repeat(@rows.fall)) {
    if @answers { @drop_ages.push(0.0) }
    @answers = false
    @has_fallen = true
  }

  if not @answers and since_failure.contains("A") {
    @answers = true
    @is_recovering = @has_fallen
  }

  if since_failure.contains("A".repeat(@rows.rise)) { @is_recovering = false }
  if @points() > 1500.0 { @is_suppressed = true }
}

fn ModelLink.wait_a_tick(edit self) {
  for edit age in @drop_ages { age += tick.float_seconds() }
  if @points() < 750.0 { @is_suppressed = false }
}

type Standing = silent | suppressed | recovering | healthy

fn ModelLink.standing(self) -> Standing {
  if not @answers { return :silent }
  if @is_suppressed { return :suppressed }
  if @is_recovering { :recovering } else { :healthy }
}

// What was last compared: how each link stood, and whether it was in use.
data Seen { standings: List<Standing>, in_use: List<Bool> }

// Whether a link answers, and neither rule 4 nor rule 5 of NOTES.md keeps it out.
fn is_available(model: [ModelLink], i: Int, has_stayed: Bool) -> Bool {
  match model[i].standing() {
    :silent => false
    :healthy => true
    :recovering => has_stayed or model.all(other => other.standing() is not :healthy)
    :suppressed => model.all(other => {
      not other.answers or (other.is_suppressed and model[i].points() <= other.points())
    })
  }
}

// `used_ordinary` says whether an ordinary link has been put into use since `before`.
fn expect_allowed(model: [ModelLink], before: Seen, seen: Seen, used_ordinary: Bool) {
  in_use = seen.in_use
  var standings = copy seen.standings
  links = [0, 1, 2]
  var due = standings.map(standing => standing is :healthy)
  for i in links {
    if model[i].is_standby and used_ordinary { continue }
    if standings[i] is :recovering and before.standings[i] is :recovering and before.in_use[i] {
      due[i] = true
    }
  }

  // If links change together, a recovering one may have been the last resort in between, and
  // stayed.
  early = links.filter(i => standings[i] is :recovering and in_use[i])
  expect early.size <= 1
  if links.count(i => standings[i] != before.standings[i]) > 1 {
    for i in early { due[i] = true }
  }

  // While an ordinary link is available, it's as if the standbys were silent.
  if links.any(i => not model[i].is_standby and is_available(model, i, due[i])) {
    for i in links.filter(i => model[i].is_standby) {
      standings[i] = :silent
      due[i] = false
    }
  }

  if due.has(true) or standings.all(standing => standing is :silent) {
    expect in_use == due
    return
  }

  expect in_use.count(is_used => is_used) == 1
  chosen = in_use.find(true) else panic("one link is in use")
  best: Standing = if standings.has(:recovering) { :recovering } else { :suppressed }
  expect standings[chosen] == best
  for rival in links.filter(i => standings[i] == best) {
    expect model[chosen].points() <= model[rival].points()
    if best is :recovering and rival < chosen {
      expect model[chosen].points() < model[rival].points()
    }
  }
}

// Steps the model through the links' scripts, and checks at each step that it allows the routes
// that had been announced by then.
pub fn expect_allowed_throughout(played: [Played], timeout_ticks: Int, heard: [Heard]) {
  var model = played.map(link => ModelLink { rows: link.rows, is_standby: link.is_standby })
  var before = Seen { standings: List.filled(3, Standing.silent), in_use: List.filled(3, false) }
  for now in 0..played[0].script.size * ticks_per_interval - 1 {
    if now % ticks_per_step == 1 {
      seen = Seen { standings: model.map(link => link.standing()), in_use: in_use_at(now, heard) }
      used_ordinary = heard.any(line => {
        line.is_use
          and not played[line.position].is_standby
          and tick * (now - ticks_per_step) < line.at <= tick * now
      })

      expect_allowed(model, before, seen, used_ordinary)
      before = seen
    }

    for i in 0..3 {
      if now % ticks_per_interval == 0 {
        model[i].begin_probe(played[i].script[now / ticks_per_interval], now, timeout_ticks)
      }

      model[i].take_result(now)
      model[i].wait_a_tick()
    }
  }
}

fn in_use_at(now: Int, heard: [Heard]) -> List<Bool> {
  List.filled_by(3, i => {
    heard.last_where(line => line.at <= tick * now and line.position == i)?.is_use else false
  })
}
