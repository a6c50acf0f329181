// A link's penalty: how drops raise it, how it decays, and when it suppresses the link.

pub type Points = Int where it >= 1, "has to be at least 1"
pub type Period = Duration where it > 0s, "has to be longer than 0s"

// The administrator's numbers.
pub data Policy { per_drop: Points, half_life: Period, suppress_above: Points, reuse_below: Points }
  where reuse_below < suppress_above

// A penalty only changes at a drop. Its decay is worked out from there, so that rounding errors
// don't add up with each probe.
pub type Penalty {
  pub readonly points_at_last_drop: F64 = 0.0,
  pub readonly last_drop: MonotonicTime = MonotonicTime.distant_past(),
  // The last instant of the latest suppression. All penalties decay at the same rate, so of two
  // suppressed links, the one that's released sooner has the lower penalty.
  pub readonly suppressed_until: MonotonicTime? = none,
}

pub fn Penalty.new() -> Penalty {
  claim result.suppressed_until is none and result.points_at_last_drop == 0.0

  Penalty {}
}

pub fn Penalty.points(self, policy: Policy, now: MonotonicTime) -> F64 {
  half_lives = (now - @last_drop).float_seconds() / policy.half_life.float_seconds()
  @points_at_last_drop * (-half_lives).exp2()
}

pub fn Penalty.is_suppressed(self, now: MonotonicTime) -> Bool {
  @suppressed_until is some(end) and now <= end
}

pub fn Penalty.add_drop(edit self, policy: Policy, now: MonotonicTime) {
  claim is_after_drop(self, old self, policy, now)

  // A drop is never free, however long ago the last one was. (That decay never takes a penalty
  // below 0 is only tested, since the prover can't follow `exp2`.)
  claim if (old self).points(policy, now) >= 0.0 { @points_at_last_drop >= F64(policy.per_drop) }

  @points_at_last_drop = @points(policy, now) + F64(policy.per_drop)
  @last_drop = now
  if @is_suppressed(now) or @points_at_last_drop > F64(policy.suppress_above) {
    // Rounding could otherwise put the new end before the old one, or in the past.
    earliest = max(@suppressed_until else now, now)
    @suppressed_until = max(earliest, now + time_to_cool(@points_at_last_drop, policy))
  }
}

// How long these points take to decay to the lower threshold.
fn time_to_cool(points: F64, policy: Policy) -> Duration {
  half_lives = (points / F64(policy.reuse_below)).log2()

  // A time that doesn't fit in a Duration is tens of thousands of years.
  Duration.from_float_seconds(half_lives * policy.half_life.float_seconds()) else forever
}

// The spec's rules for a drop at `now`.
pub spec fn is_after_drop(
  after: Penalty,
  before: Penalty,
  policy: Policy,
  now: MonotonicTime,
) -> Bool {
  // It adds to what's left of the penalty, and the sum decays from now.
  adds = identical(after.points_at_last_drop, before.points(policy, now) + F64(policy.per_drop))
    and after.last_drop == now

  // Only a penalty above the upper threshold begins a suppression, and it always does.
  suppresses = lasts_until(after, now)
    == (lasts_until(before, now) or after.points_at_last_drop > F64(policy.suppress_above))

  // Dropping again never gets a link released sooner.
  keeps_out = if before.suppressed_until is some(end) { lasts_until(after, end) } else { true }

  adds and suppresses and keeps_out
}

spec fn lasts_until(penalty: Penalty, time: MonotonicTime) -> Bool {
  penalty.suppressed_until is some(end) and time <= end
}
