// What the probes have shown about one link.
import ./penalty { Penalty, Policy }

pub type Status = unknown | answering | silent

// Probes are numbered from 1 in the order that they start. They may end in any order.
pub data Verdict { probe: Int, answered: Bool }

pub type Link {
  pub readonly status: Status = :unknown,
  pub readonly newest_probe: Int = 0,
  pub readonly penalty: Penalty = Penalty.new(),
}

pub fn Link.new() -> Link {
  claim result.status is :unknown and result.newest_probe == 0
  claim result.penalty.suppressed_until is none and result.penalty.points_at_last_drop == 0.0

  Link {}
}

pub fn Link.record(edit self, verdict: Verdict, policy: Policy, now: MonotonicTime) {
  // A verdict changes nothing if that probe, or a later one, already has one. Any other decides
  // the status.
  claim if verdict.probe <= old @newest_probe {
    identical(self, old self)
  } else {
    @newest_probe == verdict.probe
      and @status == if verdict.answered { Status.answering } else { Status.silent }
  }

  // Every drop is penalized, exactly once.
  claim if old @status == :answering and @status == :silent {
    penalty.is_after_drop(@penalty, old @penalty, policy, now)
  }

  // Only a drop is penalized, so neither an answer nor a long outage changes the penalty.
  claim identical(@penalty, old @penalty) or (old @status == :answering and @status == :silent)

  if verdict.probe <= @newest_probe { return }
  if @status is :answering and not verdict.answered { @penalty.add_drop(policy, now) }
  @status = if verdict.answered { :answering } else { :silent }
  @newest_probe = verdict.probe
}

pub fn Link.answers(self) -> Bool { @status is :answering }

// Whether the link may be used without needing an exception.
pub fn Link.is_healthy(self, now: MonotonicTime) -> Bool {
  @answers() and not @penalty.is_suppressed(now)
}

// However two verdicts arrive, the link ends up with the status that the later probe found.
pub proof fn later_probe_decides(
  link: Link,
  earlier: Verdict,
  later: Verdict,
  policy: Policy,
  now: MonotonicTime,
) {
  require link.newest_probe < earlier.probe < later.probe
  claim after_both(link, earlier, later, policy, now).answers() == later.answered
  claim after_both(link, later, earlier, policy, now).answers() == later.answered
}

spec fn after_both(
  link: Link,
  first: Verdict,
  second: Verdict,
  policy: Policy,
  now: MonotonicTime,
) -> Link {
  var changed = link
  changed.record(first, policy, now)
  changed.record(second, policy, now)
  changed
}
