// What the probes have shown about one link.
import ./history { History, Probe, RowLength, Verdict, shows_row }
import ./penalty { Penalty, Policy }

// A recovering link answers too, but hasn't had its row of replies since it was silent.
pub type Status = unknown | answering | recovering | silent

// How many failures in a row make a link silent, and how many replies end its recovery.
pub data Rows { fall: RowLength = 1, rise: RowLength = 1 }

pub type Link {
  pub readonly rows: Rows,
  pub readonly is_standby: Bool,  // Only the routes go by this. Any other link is called ordinary.
  pub readonly status: Status = :unknown,
  // The number of the latest probe that has a result, or 0 if none has.
  pub readonly newest_with_result: Int = 0,
  pub readonly drops: Int = 0,
  pub readonly penalty: Penalty = Penalty.new(),
  pub readonly history: History = History.new(),
}
  // A row takes effect at once.
  claim if shows_row(@history.probes, :failed, @rows.fall) { @status is :silent }
  claim if shows_row(@history.probes, :answered, 1) { @status is :answering | :recovering }
  claim if shows_row(@history.probes, :answered, @rows.rise) { @status is :answering }

pub fn Link.new(rows: Rows = Rows {}, is_standby: Bool = false) -> Link {
  claim result.rows == rows and result.is_standby == is_standby
  claim result.status is :unknown and result.newest_with_result == 0
  claim result.penalty.suppressed_until is none and result.penalty.points_at_last_drop == 0.0

  Link { rows, is_standby }
}

// Every probe that's begun has to get a verdict, or it leaves a gap in the rows forever.
pub fn Link.begin_probe(edit self, number: Int) {
  claim identical(self, Link { ..old self, history: @history })

  @history.begin(number, max(@rows.fall, @rows.rise))
}

pub fn Link.record(edit self, verdict: Verdict, policy: Policy, now: MonotonicTime) {
  claim @rows == old @rows and @is_standby == old @is_standby
  claim history.is_after_end(@history.probes, old @history.probes, verdict)

  // Only a row changes the status, and only a link that has been silent has to rise.
  claim @status == old @status or match @status {
    :unknown => false
    :silent => shows_row(@history.probes, :failed, @rows.fall)
    :recovering => old @status is :silent and shows_row(@history.probes, :answered, 1)
    :answering =>
      shows_row(@history.probes, :answered, if old @status is :unknown { 1 } else { @rows.rise })
  }

  // A late result never overrides a newer one.
  claim if verdict.outcome is :answered
      and history.is_overtaken(old @history.probes, verdict.number, :failed) {
    @status == old @status
  }

  claim if verdict.outcome is :failed
      and history.is_overtaken(old @history.probes, verdict.number, :answered) {
    @status == old @status
  }

  // Nor does a probe's second verdict change anything.
  claim if not (old @history.probes).has(Probe { number: verdict.number, state: :running }) {
    @status == old @status
  }

  // A reply never costs a link anything.
  claim if verdict.outcome is :answered { not is_drop(old @status, @status) }

  // Every drop is counted and penalized, exactly once.
  claim if is_drop(old @status, @status) {
    @drops == old @drops + 1 and penalty.is_after_drop(@penalty, old @penalty, policy, now)
  }

  // Only a drop is, so neither an answer nor a long outage changes the penalty.
  claim is_drop(old @status, @status)
    or (@drops == old @drops and identical(@penalty, old @penalty))

  was_answering = @answers()
  @history.end(verdict)
  if verdict.outcome is not :passed_over {
    @newest_with_result = max(@newest_with_result, verdict.number)
  }

  if @history.has_row(:failed, @rows.fall) {
    if was_answering {
      @drops += 1
      @penalty.add_drop(policy, now)
    }

    @status = :silent
  } else if @history.has_row(:answered, 1) {
    must_rise = @status is :silent | :recovering and not @history.has_row(:answered, @rows.rise)
    @status = if must_rise { :recovering } else { :answering }
  }
}

spec fn is_drop(before: Status, after: Status) -> Bool {
  before is :answering | :recovering and after is :silent
}

pub fn Link.answers(self) -> Bool { @status is :answering | :recovering }

// Whether the link may be used without needing an exception.
pub fn Link.is_healthy(self, now: MonotonicTime) -> Bool {
  @status is :answering and not @penalty.is_suppressed(now)
}

pub fn Link.is_only_recovering(self, now: MonotonicTime) -> Bool {
  @status is :recovering and not @penalty.is_suppressed(now)
}

// If one probe is a row, then however two verdicts arrive, the link ends up with the status that
// the later probe found.
pub proof fn later_probe_decides(
  link: Link,
  earlier: Verdict,
  later: Verdict,
  policy: Policy,
  now: MonotonicTime,
) {
  require link.rows.fall == 1 and later.outcome is not :passed_over
  require history.starts_in_order(link.history.probes, earlier.number, later.number)
  claim after_both(link, earlier, later, policy, now).answers() == (later.outcome is :answered)
  claim after_both(link, later, earlier, policy, now).answers() == (later.outcome is :answered)
}

// Only claims call this. As a spec function, it would have to be proved to return.
fn after_both(
  link: Link,
  first: Verdict,
  second: Verdict,
  policy: Policy,
  now: MonotonicTime,
) -> Link {
  var changed = link
  changed.record(first, policy, now)
  changed.record(second, policy, now)
  changed
}
