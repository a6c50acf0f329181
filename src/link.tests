import ./history { Outcome }

const policy = Policy { per_drop: 1000, half_life: 1m, suppress_above: 2000, reuse_below: 750 }

// Starts the probes, records the verdicts in this order, all at one instant, and returns the status
// and the penalty.
fn outcome(verdicts: [(Int, Bool)], rows: Rows = Rows {}) -> (Status, F64) {
  now = Clock.monotonic()
  var link = Link.new(rows)
  for number in 1..=10 { link.begin_probe(number) }
  for (number, answered) in verdicts {
    ending: Outcome = if answered { :answered } else { :failed }
    link.record(Verdict { number, outcome: ending }, policy, now)
  }

  (link.status, link.penalty.points(policy, now))
}

test "each drop is penalized once, however long the outage" {
  expect outcome([(1, true), (2, false), (3, false), (4, false)]) == (:silent, 1000.0)
  expect outcome([(1, true), (2, false), (3, true), (4, false), (5, true)]) == (:answering, 2000.0)
}

test "a link that has never answered hasn't dropped" {
  expect outcome([]) == (:unknown, 0.0)
  expect outcome([(1, false), (2, false)]) == (:silent, 0.0)
}

test "a late reply doesn't override a newer result" {
  expect outcome([(2, false), (1, true)]) == (:silent, 0.0)
}

test "a reply doesn't override its own probe's timeout" {
  expect outcome([(1, false), (1, true)]) == (:silent, 0.0)
}

test "an old probe's timeout isn't a drop" {
  expect outcome([(2, true), (1, false)]) == (:answering, 0.0)
}

const patient = Rows { fall: 3 }

test "only a row of failures is a drop" {
  lossy = [(1, true), (2, false), (3, false), (4, true), (5, false), (6, false)]
  expect outcome(lossy, patient) == (:answering, 0.0)
  expect outcome(lossy + [(7, false), (8, false)], patient) == (:silent, 1000.0)
}

test "a running probe leaves a gap, and its result decides" {
  gapped = [(1, true), (2, false), (4, false), (5, false)]
  expect outcome(gapped, patient) == (:answering, 0.0)
  expect outcome(gapped + [(3, true)], patient) == (:answering, 0.0)
  expect outcome(gapped + [(3, false)], patient) == (:silent, 1000.0)
  expect outcome(gapped + [(6, true), (3, false)], patient) == (:answering, 0.0)
}

test "at the start, a link is unknown until it answers or falls" {
  expect outcome([(1, false), (2, false)], patient) == (:unknown, 0.0)
  expect outcome([(1, false), (2, false), (3, true)], patient) == (:answering, 0.0)
  expect outcome([(1, false), (2, false), (3, false)], patient) == (:silent, 0.0)
  expect outcome([(2, false), (1, true)], patient) == (:unknown, 0.0)
}

const wary = Rows { fall: 2, rise: 3 }
const fallen: List<(Int, Bool)> = [(1, true), (2, false), (3, false)]

test "a silent link recovers until it has a row of replies, but a new one needs only one" {
  expect outcome([(1, true)], wary) == (:answering, 0.0)
  expect outcome([(1, false), (2, false), (3, true)], wary) == (:recovering, 0.0)
  expect outcome(fallen + [(4, true), (5, true)], wary) == (:recovering, 1000.0)
  expect outcome(fallen + [(4, true), (5, true), (6, true)], wary) == (:answering, 1000.0)
}

test "one failure restarts a recovery, and a row of them is another drop" {
  expect outcome(fallen + [(4, true), (5, false), (6, true), (7, true)], wary)
    == (:recovering, 1000.0)
  expect outcome(fallen + [(4, true), (5, false), (6, false)], wary) == (:silent, 2000.0)
}

test "a late reply counts toward a recovery only if no later probe has failed" {
  expect outcome(fallen + [(5, false), (4, true)], wary) == (:silent, 1000.0)
  gapped = fallen + [(5, true), (6, true)]
  expect outcome(gapped + [(4, true)], wary) == (:answering, 1000.0)
  expect outcome(gapped + [(7, false), (4, true)], wary) == (:recovering, 1000.0)
}

// README.md's rules for rows, on a letter for every probe that has started: A, F, a dot while it's
// running, and a dash if it was passed over. It forgets nothing, and shares no code with the
// program.
data Model { rows: Rows, letters: List<u8> = [], status: Status = :unknown, drops: Int = 0 }

fn Model.end(edit self, number: Int, outcome: Outcome) {
  if @letters[number] != '.' { return }
  @letters[number] = match outcome {
    :answered => 'A'
    :failed => 'F'
    :passed_over => '-'
  }

  letters = @letters.filter(letter => letter != '-')
  since_reply = letters.cut_last('A').1 else letters
  since_failure = letters.cut_last('F').1 else letters
  if since_reply.contains("F".repeat(@rows.fall)) {
    if @status is :answering | :recovering { @drops += 1 }
    @status = :silent
  }

  if @status is :unknown and since_failure.has('A') { @status = :answering }
  if @status is :silent and since_failure.has('A') { @status = :recovering }
  if @status is :recovering and since_failure.contains("A".repeat(@rows.rise)) {
    @status = :answering
  }
}

// Some probes that start one after another and end alike, each once `delay` more have started.
data Burst { count: Count, outcome: Outcome, delay: Delay }
type Count = Int where 1 <= it <= 4
type Delay = Int where 0 <= it <= 7
type Bursts = List<Burst> where it.size <= 20

// Each probe gets a second verdict too, as one that has timed out may.
fn expect_as_modeled(bursts: [Burst], rows: Rows, scale: Int) {
  now = Clock.monotonic()
  probes = bursts.flat_map(burst => List.filled((burst.count - 1) * scale + 1, burst))
  var link = Link.new(rows), model = Model { rows }
  for step in 0..probes.size + 9 {
    if step < probes.size {
      link.begin_probe(step)
      model.letters.push('.')
    }

    for number in max(step - 8, 0)..min(step + 1, probes.size) {
      overdue = step - number - probes[number].delay
      if overdue is not 0 | 1 { continue }
      outcome = if overdue == 0 { probes[number].outcome } else { Outcome.all[step % 3] }
      link.record(Verdict { number, outcome }, policy, now)
      model.end(number, outcome)
      expect link.status == model.status
      expect link.penalty.points(policy, now) == 1000.0 * F64(model.drops)
    }

    expect link.history.probes.size <= max(rows.fall, rows.rise) + 8
  }
}

test "short rows agree with a model, however probes end" (
  bursts: Bursts,
  fall: Count,
  rise: Count,
) {
  expect_as_modeled(bursts, Rows { fall, rise }, 1)
}

test "rows of any length agree with the model" (bursts: Bursts, rows: Rows) {
  expect_as_modeled(bursts, rows, 33)
}
