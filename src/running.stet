// The probes of one link that are still running. Each holds processes and open files, so there's a
// limit on them, or a link that hangs would leave none for the others.

// One place is for the probe that's being given its whole timeout, and one is for the newest.
pub type Limit = Int where it >= 2

pub type Room = Int where it >= 1

// A link may have `limit` probes that are wanted, and has the files for `room`. A probe that has
// been told to stop keeps its files until it has really ended.
pub data Share { limit: Limit, room: Room }

pub type Running {
  pub readonly limit: Limit,
  pub readonly room: Room,
  pub readonly probes: List<Int> = [],     // in the order that they began
  pub readonly displaced: List<Int> = [],  // told to stop, and not yet ended
  pub readonly admitted: List<Int> = [],   // allowed to open files, and not yet ended
}
  claim @probes.size <= @limit and @admitted.size <= @room

  // A probe waits only while its own link's room is full.
  claim @admitted.size == @room or every probe in @probes { @admitted.has(probe) }

pub fn Running.new(share: Share) -> Running {
  claim result.limit == share.limit and result.room == share.room
  claim result.probes.is_empty() and result.displaced.is_empty()

  Running { limit: share.limit, room: share.room }
}

// Adds a probe. At the limit, an earlier one is displaced and has to be stopped.
// `newest_result` is the number of the latest probe that has a result.
pub fn Running.begin(edit self, probe: Int, newest_result: Int) {
  // A new probe is always taken, and it displaces just one other, and only at the limit.
  claim @limit == old @limit and @room == old @room and @probes.last() == probe
  claim if old @probes.size < @limit {
    @probes == old @probes + [probe]
  } else {
    @probes.size == @limit
  }

  // The oldest probe whose result would still count is never displaced. If it could be, a link
  // that hangs might never time out, and a slow one might never be heard.
  claim if (old @probes).first_where(each => each > newest_result) is some(oldest) {
    @probes.has(oldest)
  }

  // Only a probe that has left the list is told to stop, and it's one that was on it.
  claim if old @probes.size < @limit {
    @displaced == old @displaced
  } else {
    any i in 0..@limit {
      @displaced == old @displaced + [(old @probes)[i]]
        and @probes == (old @probes)[..i] + (old @probes)[i + 1..] + [probe]
    }
  }

  // No probe is lost track of.
  claim every each in old @probes { @probes.has(each) or @displaced.has(each) }
  claim every each in old @admitted { @admitted.has(each) }

  if @probes.size == @limit {
    position = if @probes[0] <= newest_result { 0 } else { 1 }
    @displaced.push(@probes.remove(position))
  }

  @probes.push(probe)
  admit(edit @admitted, @probes, @room)
}

pub fn Running.end(edit self, probe: Int) {
  claim @limit == old @limit and @room == old @room
  claim @probes == (old @probes).filter(each => each != probe)
  claim @displaced == (old @displaced).filter(each => each != probe)

  // Its files are given back, and no other probe's are.
  claim not @admitted.has(probe)
  claim every each in old @admitted { each == probe or @admitted.has(each) }

  @probes.retain(each => each != probe)
  @displaced.retain(each => each != probe)
  @admitted.retain(each => each != probe)
  admit(edit @admitted, @probes, @room)
}

// Fills the room with the probes that have waited longest, so that they start in order.
fn admit(edit admitted: List<Int>, probes: [Int], room: Room) {
  for probe in probes {
    if admitted.size < room { admitted.push_unique(probe) }
  }
}
