// A link's recent probes, in the order that they started, and the rows that their results make.

// How many probes in a row have to agree.
pub type RowLength = Int where 1 <= it <= 100

pub type State = running | answered | failed

// A link's probes are numbered in the order that they start.
pub data Probe { number: Int, state: State }

// A probe that couldn't be made says nothing about its link, and is passed over.
pub type Outcome = answered | failed | passed_over

// How a probe ended. Probes may end in any order.
pub data Verdict { number: Int, outcome: Outcome }

pub type History { pub readonly probes: List<Probe> = [] }

pub fn History.new() -> History {
  claim result.probes.is_empty()

  History {}
}

// Adds a probe that has started, and forgets those that are too old to be part of a new row.
pub fn History.begin(edit self, number: Int, longest_row: RowLength) {
  claim is_enough_of(@probes, old @probes + [Probe { number, state: :running }], longest_row)

  // It makes no row.
  claim every length: RowLength {
    (not shows_row(@probes, :failed, length) or shows_row(old @probes, :failed, length))
      and (not shows_row(@probes, :answered, length) or shows_row(old @probes, :answered, length))
  }

  spec before = @probes
  @probes.push(Probe { number, state: :running })
  first_gap = @probes.find_where(probe => probe.state is :running) else panic("one has just begun")
  forgotten = max(first_gap - longest_row, 0)
  @probes.remove_range(0, forgotten)
  prove every state: State {
    every length: RowLength {
      every start in 0..@probes.size {
        if state is not :running and is_row(@probes, start, state, length) {
          is_row(before, start + forgotten, state, length)
        }
      }
    }
  }
}

// Only a probe's first verdict counts, so a reply can't undo its own timeout.
pub fn History.end(edit self, verdict: Verdict) {
  claim is_after_end(@probes, old @probes, verdict)

  at = @probes.find(Probe { number: verdict.number, state: :running }) else return
  match verdict.outcome {
    :answered => @probes[at].state = :answered
    :failed => @probes[at].state = :failed
    :passed_over => _ = @probes.remove(at)
  }
}

// Whether this many probes in a row have had this result, and no later one has had the opposite.
pub fn History.has_row(self, state: State, length: RowLength) -> Bool {
  require state is not :running
  claim result == shows_row(@probes, state, length)

  var row = 0
  for at, probe in reverse @probes {
    invariant 0 <= row < length and at + row <= @probes.size
    invariant every i in at..at + row { @probes[i].state == state }
    invariant at + row == @probes.size or @probes[at + row].state is :running

    if probe.state != state and probe.state is not :running { return false }
    row = if probe.state == state { row + 1 } else { 0 }
    if row == length {
      prove is_row(@probes, at, state, length)
      return true
    }
  }

  false
}

// A row counts if its probes all had this result, with no gap, and no later one had the opposite.
pub spec fn shows_row(probes: [Probe], state: State, length: Int) -> Bool {
  any start in 0..probes.size { is_row(probes, start, state, length) }
}

spec fn is_row(probes: [Probe], start: Int, state: State, length: Int) -> Bool {
  0 <= start and start + length <= probes.size and every i in start..probes.size {
    probes[i].state == state or (i >= start + length and probes[i].state is :running)
  }
}

// Only the oldest probes are left out, and a whole row's length is kept before every gap.
spec fn is_enough_of(kept: [Probe], all: [Probe], longest_row: Int) -> Bool {
  forgotten = all.size - kept.size
  forgotten >= 0 and kept == all[forgotten..] and every i in 0..all.size {
    if forgotten > 0 and all[i].state is :running { i >= forgotten + longest_row }
  }
}

// A verdict fills its own probe's gap or closes it, and changes nothing if there's none.
pub spec fn is_after_end(after: [Probe], before: [Probe], verdict: Verdict) -> Bool {
  number = verdict.number
  at = before.find(Probe { number, state: :running }) else return after == before
  match verdict.outcome {
    :answered => after == before[..at] + [Probe { number, state: :answered }] + before[at + 1..]
    :failed => after == before[..at] + [Probe { number, state: :failed }] + before[at + 1..]
    :passed_over => after == before[..at] + before[at + 1..]
  }
}

// Whether a probe is running, and one that started after it has had this result.
pub spec fn is_overtaken(probes: [Probe], number: Int, by_state: State) -> Bool {
  probes.find(Probe { number, state: :running }) is some(at)
    and any later in at + 1..probes.size { probes[later].state == by_state }
}

// Whether two probes are running, in this order, and none after the first of them has a result.
pub spec fn starts_in_order(probes: [Probe], earlier: Int, later: Int) -> Bool {
  probes.find(Probe { number: earlier, state: :running }) is some(first)
    and probes.find(Probe { number: later, state: :running }) is some(second)
    and first < second
    and every i in first..probes.size { probes[i].state is :running }
}
