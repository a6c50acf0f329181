// The probes of one link that hold open files, or are waiting to. A link has only its own share of
// the files, or one that hangs would leave none for the others.

// How many probes a link has the files for. A probe that's being killed keeps its files until it
// has really ended.
pub type Room = Int where it >= 1

// A probe is known by its number.
pub type Running {
  pub readonly room: Room,
  pub readonly admitted: List<Int> = [],  // allowed to open files, and not yet ended
  pub readonly waiting: Int? = none,      // the next to be admitted
}
  claim @admitted.size <= @room

  // A probe waits only while its own link's room is full.
  claim @waiting is none or @admitted.size == @room

pub fn Running.new(room: Room) -> Running {
  claim result.room == room and result.admitted.is_empty() and result.waiting is none

  Running { room }
}

// Admits a probe, or has it wait for room. Returns false if it's to be skipped, since another is
// waiting already and will find out the same.
pub fn Running.begin(edit self, number: Int) -> Bool {
  claim @room == old @room and result == (old @waiting is none)

  // It never takes another probe's place.
  claim if old @admitted.size < @room {
    @admitted == old @admitted + [number] and @waiting is none
  } else {
    @admitted == old @admitted and @waiting == (old @waiting else number)
  }

  if @waiting is not none { return false }
  if @admitted.size < @room { @admitted.push(number) } else { @waiting = number }
  true
}

pub fn Running.end(edit self, number: Int) {
  claim @room == old @room

  // Its files are given back, and no other probe's are.
  claim not @admitted.has(number) and @waiting != number
  claim every each in old @admitted { each == number or @admitted.has(each) }

  // A probe that's waiting isn't lost track of.
  claim if old @waiting is some(next) and next != number { @waiting == next or @admitted.has(next) }

  @admitted.retain(each => each != number)
  if @waiting == number { @waiting = none }
  if @waiting is some(next) and @admitted.size < @room {
    @admitted.push(next)
    @waiting = none
  }
}
