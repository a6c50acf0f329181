const policy = Policy { per_drop: 1000, half_life: 1m, suppress_above: 2000, reuse_below: 750 }

// Starts the probes, records the verdicts in this order, all at one instant, and returns the status
// and the penalty.
fn outcome(verdicts: [(Int, Bool)], rows: Rows = Rows {}) -> (Status, F64) {
  now = Clock.monotonic()
  var link = Link.new(rows)
  for probe in 1..=10 { link.begin_probe(probe) }
  for (probe, answered) in verdicts {
    link.record(Verdict { probe, outcome: if answered { :answered } else { :failed } }, policy, now)
  }

  (link.status, link.penalty.points(policy, now))
}

test "each drop is penalized once, however long the outage" {
  expect outcome([(1, true), (2, false), (3, false), (4, false)]) == (:silent, 1000.0)
  expect outcome([(1, true), (2, false), (3, true), (4, false), (5, true)]) == (:answering, 2000.0)
}

test "a link that has never answered hasn't dropped" {
  expect outcome([]) == (:unknown, 0.0)
  expect outcome([(1, false), (2, false)]) == (:silent, 0.0)
}

test "a late reply doesn't override a newer result" {
  expect outcome([(2, false), (1, true)]) == (:silent, 0.0)
}

test "a reply doesn't override its own probe's timeout" {
  expect outcome([(1, false), (1, true)]) == (:silent, 0.0)
}

test "an old probe's timeout isn't a drop" {
  expect outcome([(2, true), (1, false)]) == (:answering, 0.0)
}

const patient = Rows { fall: 3 }

test "only a row of failures is a drop" {
  lossy = [(1, true), (2, false), (3, false), (4, true), (5, false), (6, false)]
  expect outcome(lossy, patient) == (:answering, 0.0)
  expect outcome(lossy + [(7, false), (8, false)], patient) == (:silent, 1000.0)
}

test "a running probe leaves a gap, and its result decides" {
  gapped = [(1, true), (2, false), (4, false), (5, false)]
  expect outcome(gapped, patient) == (:answering, 0.0)
  expect outcome(gapped + [(3, true)], patient) == (:answering, 0.0)
  expect outcome(gapped + [(3, false)], patient) == (:silent, 1000.0)
  expect outcome(gapped + [(6, true), (3, false)], patient) == (:answering, 0.0)
}

test "at the start, a link is unknown until it answers or falls" {
  expect outcome([(1, false), (2, false)], patient) == (:unknown, 0.0)
  expect outcome([(1, false), (2, false), (3, true)], patient) == (:answering, 0.0)
  expect outcome([(1, false), (2, false), (3, false)], patient) == (:silent, 0.0)
  expect outcome([(2, false), (1, true)], patient) == (:unknown, 0.0)
}

const wary = Rows { fall: 2, rise: 3 }
const fallen: List<(Int, Bool)> = [(1, true), (2, false), (3, false)]

test "a silent link recovers until it has a row of replies, but a new one needs only one" {
  expect outcome([(1, true)], wary) == (:answering, 0.0)
  expect outcome([(1, false), (2, false), (3, true)], wary) == (:recovering, 0.0)
  expect outcome(fallen + [(4, true), (5, true)], wary) == (:recovering, 1000.0)
  expect outcome(fallen + [(4, true), (5, true), (6, true)], wary) == (:answering, 1000.0)
}

test "one failure restarts a recovery, and a row of them is another drop" {
  expect outcome(fallen + [(4, true), (5, false), (6, true), (7, true)], wary)
    == (:recovering, 1000.0)
  expect outcome(fallen + [(4, true), (5, false), (6, false)], wary) == (:silent, 2000.0)
}

test "a late reply counts toward a recovery only if no later probe has failed" {
  expect outcome(fallen + [(5, false), (4, true)], wary) == (:silent, 1000.0)
  gapped = fallen + [(5, true), (6, true)]
  expect outcome(gapped + [(4, true)], wary) == (:answering, 1000.0)
  expect outcome(gapped + [(7, false), (4, true)], wary) == (:recovering, 1000.0)
}
