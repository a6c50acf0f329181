// A link's penalty: how drops raise it, how it decays, and when it suppresses the link.

pub type Points = Int where it >= 1, "has to be at least 1"
pub type Period = Duration where it > 0s, "has to be longer than 0s"

// The administrator's numbers.
pub data Policy { per_drop: Points, half_life: Period, suppress_above: Points, reuse_below: Points }
  where reuse_below < suppress_above

// A penalty only changes at a drop. Its decay is worked out from there, so that rounding errors
// don't add up with each probe.
pub type Penalty {
  points_at_last_drop: F64 = 0.0,
  last_drop: MonotonicTime = MonotonicTime.distant_past(),
  // The last instant of the latest suppression. All penalties decay at the same rate, so of two
  // suppressed links, the one that's released sooner has the lower penalty.
  pub readonly suppressed_until: MonotonicTime? = none,
}

pub fn Penalty.new() -> Penalty {
  claim result.suppressed_until is none

  Penalty {}
}

pub fn Penalty.points(self, policy: Policy, now: MonotonicTime) -> F64 {
  half_lives = (now - @last_drop).float_seconds() / policy.half_life.float_seconds()
  @points_at_last_drop * (-half_lives).exp2()
}

pub fn Penalty.is_suppressed(self, now: MonotonicTime) -> Bool {
  @suppressed_until is some(end) and now <= end
}

pub fn Penalty.add_drop(edit self, policy: Policy, now: MonotonicTime) {
  // Only a penalty above the upper threshold begins a suppression, and it always does.
  claim @is_suppressed(now)
    == ((old self).is_suppressed(now) or @points_at_last_drop > F64(policy.suppress_above))

  // Dropping again never gets a link released sooner.
  claim if (old @suppressed_until) is some(before) {
    @suppressed_until is some(after) and after >= before
  }

  @points_at_last_drop = @points(policy, now) + F64(policy.per_drop)
  @last_drop = now
  if @is_suppressed(now) or @points_at_last_drop > F64(policy.suppress_above) {
    // Rounding could otherwise put the new end before the old one, or in the past.
    earliest = max(@suppressed_until else now, now)
    @suppressed_until = max(earliest, now + time_to_cool(@points_at_last_drop, policy))
  }
}

// How long these points take to decay to the lower threshold.
fn time_to_cool(points: F64, policy: Policy) -> Duration {
  half_lives = (points / F64(policy.reuse_below)).log2()

  // A time that doesn't fit in a Duration is tens of thousands of years.
  Duration.from_float_seconds(half_lives * policy.half_life.float_seconds()) else forever
}
