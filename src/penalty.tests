const policy = Policy { per_drop: 1000, half_life: 1m, suppress_above: 2000, reuse_below: 750 }

fn after_drops(count: Int, rules: Policy, now: MonotonicTime) -> Penalty {
  var penalty = Penalty.new()
  for _ in 0..count { penalty.add_drop(rules, now) }
  penalty
}

test "a penalty halves in each half-life" {
  start = Clock.monotonic()
  penalty = after_drops(1, policy, start)
  expect penalty.points(policy, start) == 1000.0
  expect penalty.points(policy, start + 30s).to_fixed(1) == "707.1"
  expect penalty.points(policy, start + 1m) == 500.0
  expect penalty.points(policy, start + 3m) == 125.0
  expect penalty.points(policy, start + 24h * 365) == 0.0
}

test "a penalty has to pass the upper threshold, and not just reach it" {
  start = Clock.monotonic()
  expect not after_drops(2, policy, start).is_suppressed(start)
  expect after_drops(3, policy, start).is_suppressed(start)
}

test "a link is suppressed until its penalty is below the lower threshold" {
  start = Clock.monotonic()
  penalty = after_drops(3, policy, start)
  expect penalty.points(policy, start + 2m) == 750.0
  expect penalty.is_suppressed(start + 2m)
  expect not penalty.is_suppressed(start + 2m + 1us)
}

test "a drop between the thresholds extends a suppression, but doesn't begin one" {
  start = Clock.monotonic()
  var still_hot = after_drops(3, policy, start), cooled = after_drops(3, policy, start)
  still_hot.add_drop(policy, start + 2m)
  cooled.add_drop(policy, start + 2m + 1us)
  expect still_hot.points(policy, start + 2m) == 1750.0
  expect still_hot.is_suppressed(start + 3m)
  expect not cooled.is_suppressed(start + 2m + 1us)
}

test "the largest numbers still suppress a link" {
  start = Clock.monotonic()
  most = Int.max_value()
  huge = Policy { per_drop: most, half_life: forever, suppress_above: 2, reuse_below: 1 }
  expect after_drops(3, huge, start).is_suppressed(start + 24h * 365_000)
}

test "any policy can take any drops" (rules: Policy, gaps_in_ms: List<u32>) {
  var penalty = Penalty.new(), now = Clock.monotonic()
  for gap in gaps_in_ms {
    now += Duration.from_ms(gap)
    penalty.add_drop(rules, now)
    expect F64(rules.per_drop) <= penalty.points(rules, now) < F64.infinity()
  }
}

// The model decays a second at a time, and compares with the thresholds as the spec words it.
test "agrees with a model that decays second by second" (gaps_in_seconds: List<u8>) {
  // No sum of drops lands on these thresholds, where the model's own rounding would decide.
  rules = Policy { per_drop: 1000, half_life: 1m, suppress_above: 1901, reuse_below: 743 }
  var penalty = Penalty.new(), now = Clock.monotonic()
  var points = 0.0, is_suppressed = false
  for gap in gaps_in_seconds {
    penalty.add_drop(rules, now)
    points += 1000.0
    if points > 1901.0 { is_suppressed = true }
    for _ in 0..Int(gap) {
      now += 1s
      points *= F64(0.5).pow(1.0 / 60.0)
      if points < 743.0 { is_suppressed = false }
      expect (penalty.points(rules, now) - points).abs() < 0.000001
      expect penalty.is_suppressed(now) == is_suppressed
    }
  }
}

type HalfLifeSeconds = Int where 1 <= it <= 30 * 24 * 3600

test "whatever the thresholds, a link is released as its penalty crosses the lower one" (
  rules: Policy,
  seconds: HalfLifeSeconds,
  gaps_in_seconds: List<u16>,
) {
  // Rounding blurs the moment of release by more than a millisecond if the half-life is centuries.
  usual = Policy { ..rules, half_life: 1s * seconds }
  var penalty = Penalty.new(), now = Clock.monotonic()
  for gap in gaps_in_seconds {
    now += 1s * Int(gap)
    penalty.add_drop(usual, now)
    if penalty.suppressed_until is some(end) and end >= now {
      expect penalty.points(usual, end - 1ms) > F64(usual.reuse_below)
      expect penalty.points(usual, end + 1ms) < F64(usual.reuse_below)
    }
  }
}
