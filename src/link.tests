const policy = Policy { per_drop: 1000, half_life: 1m, suppress_above: 2000, reuse_below: 750 }

// Records the verdicts in this order, all at one instant, and returns the status and the penalty.
fn outcome(verdicts: [(Int, Bool)]) -> (Status, F64) {
  now = Clock.monotonic()
  var link = Link.new()
  for (probe, answered) in verdicts { link.record(Verdict { probe, answered }, policy, now) }
  (link.status, link.penalty.points(policy, now))
}

test "each drop is penalized once, however long the outage" {
  expect outcome([(1, true), (2, false), (3, false), (4, false)]) == (:silent, 1000.0)
  expect outcome([(1, true), (2, false), (3, true), (4, false), (5, true)]) == (:answering, 2000.0)
}

test "a link that has never answered hasn't dropped" {
  expect outcome([]) == (:unknown, 0.0)
  expect outcome([(1, false), (2, false)]) == (:silent, 0.0)
}

test "a late reply doesn't override a newer result" {
  expect outcome([(2, false), (1, true)]) == (:silent, 0.0)
}

test "a reply doesn't override its own probe's timeout" {
  expect outcome([(1, false), (1, true)]) == (:silent, 0.0)
}

test "an old probe's timeout isn't a drop" {
  expect outcome([(2, true), (1, false)]) == (:answering, 0.0)
}
