// The probes of one link that are still running. Each holds processes and open files, so there's a
// limit on them, or a link that hangs would leave none for the others.

// One place is for the probe that's being given its whole timeout, and one is for the newest.
pub type Limit = Int where it >= 2

pub type Running {
  pub readonly limit: Limit,
  pub readonly probes: List<Int> = [],     // in the order that they began
  pub readonly displaced: List<Int> = [],  // told to stop, and not yet ended
}
  claim @probes.size <= @limit

pub fn Running.new(limit: Limit) -> Running {
  claim result.limit == limit and result.probes.is_empty()

  Running { limit }
}

// Adds a probe. If there's no room, an earlier one is displaced and has to be stopped.
// `newest_result` is the number of the latest probe that has a result.
pub fn Running.begin(edit self, probe: Int, newest_result: Int) {
  // A new probe never has to wait, and it displaces just one other, and only at the limit.
  claim @limit == old @limit and @probes.last() == probe
  claim if old @probes.size < @limit {
    @probes == old @probes + [probe]
  } else {
    @probes.size == @limit
  }

  // The oldest probe whose result would still count is never displaced. If it could be, a link
  // that hangs might never time out, and a slow one might never be heard.
  claim if (old @probes).first_where(each => each > newest_result) is some(oldest) {
    @probes.has(oldest)
  }

  // No probe is lost track of.
  claim every each in old @probes { @probes.has(each) or @displaced.has(each) }

  if @probes.size == @limit {
    position = if @probes[0] <= newest_result { 0 } else { 1 }
    @displaced.push(@probes.remove(position))
  }

  @probes.push(probe)
}

pub fn Running.end(edit self, probe: Int) {
  claim @limit == old @limit and @probes == (old @probes).filter(each => each != probe)

  @probes.retain(each => each != probe)
  @displaced.retain(each => each != probe)
}
