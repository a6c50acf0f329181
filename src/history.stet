// A link's recent probes, in the order that they started, and the rows that their results make.

// How many probes in a row have to agree.
pub type RowLength = Int where 1 <= it <= 100

pub type State = running | answered | failed
pub data Probe { number: Int, state: State }

// A probe that couldn't be made says nothing about its link, and is passed over.
pub type Outcome = answered | failed | passed_over

// How a probe ended. Probes may end in any order.
pub data Verdict { probe: Int, outcome: Outcome }

pub type History { pub readonly probes: List<Probe> = [] }

pub fn History.new() -> History {
  claim result.probes.is_empty()

  History {}
}

// Adds a probe that has started, and forgets those that are too old to be part of a new row.
pub fn History.begin(edit self, number: Int, longest_row: RowLength) {
  @probes.push(Probe { number, state: :running })
  first_gap = @probes.find_where(probe => probe.state is :running) else panic("one has just begun")
  @probes.remove_range(0, max(first_gap - longest_row, 0))
}

// Only a probe's first verdict counts, so a reply can't undo its own timeout.
pub fn History.end(edit self, verdict: Verdict) {
  at = @probes.find(Probe { number: verdict.probe, state: :running }) else return
  match verdict.outcome {
    :answered => @probes[at].state = :answered
    :failed => @probes[at].state = :failed
    :passed_over => _ = @probes.remove(at)
  }
}

// Whether this many probes in a row have had this result, and no later one has had the opposite.
pub fn History.has_row(self, state: State, length: RowLength) -> Bool {
  require state is not :running

  var row = 0
  for probe in reverse @probes {
    if probe.state != state and probe.state is not :running { return false }
    row = if probe.state == state { row + 1 } else { 0 }
    if row == length { return true }
  }

  false
}

// Whether two probes are running, in this order, and none after the first of them has a result.
pub spec fn starts_in_order(probes: [Probe], earlier: Int, later: Int) -> Bool {
  probes.find(Probe { number: earlier, state: :running }) is some(first)
    and probes.find(Probe { number: later, state: :running }) is some(second)
    and first < second
    and every i in first..probes.size { probes[i].state is :running }
}
