import sim
import ./board { Links }
import ./fake_links { Counter, FakeLinks, Probes }
import ./link { Link, Rows }
import ./messages { Backlog, Messages }
import ./open_files
import ./penalty { Policy }

const policy = Policy { per_drop: 1000, half_life: 1m, suppress_above: 2000, reuse_below: 750 }
const timing = Timing { interval: 1s, timeout: 2.5s, room: 16 }

// A link that hangs has eleven probes running, and there's room for no more.
const crowded = Timing { interval: 1s, timeout: 10.5s, room: 11 }

// There's room for a link's need, but probes that are slow to stop can fill it.
const tight = Timing { interval: 1s, timeout: 1.5s, room: 2 }

with Probes = Counter {}, Prober = FakeLinks {}, Messages = Backlog.new()

// Probes the links, and returns what the board says of each at 0.75s, 1.75s and so on.
fn statuses(
  names: [Text],
  seconds: Int,
  pace: Timing = timing,
  rows: Rows = Rows {},
) -> List<Text> {
  sim.set_max_delay(0ms)
  var seen: List<Text> = List.filled(names.size, "")
  with Board = Links.new(names.map(_ => Link.new(rows)), policy, pace.room) {
    _ = tasks.all(
      () => for second in 0..seconds {
        _ = tasks.sleep(if second == 0 { 750ms } else { 1s })
        for i, link in Board.read_links() {
          seen[i].add(match link.status {
            :unknown => "?"
            :answering => "u"
            :recovering => "r"
            :silent => "d"
          })
        }
      },
      () => tasks.limit_waits(1s * seconds - 100ms, () => run(names, pace)),
    )
  }

  seen
}

test need {
  5s, 2s        => 1
  1s, 1s        => 2
  200ms, 700ms  => 4
  100ms, 6399ms => 64
  100ms, 6400ms => 65
}

test "each link is probed at every interval" {
  expect statuses(["uddu", "du"], 5) == ["udduu", "duuuu"]
}

test "a silent link times out, and is tried again" { expect statuses(["uhhhhu"], 7) == ["uuudduu"] }

test "a hung probe delays neither another link nor its own link's next probe" {
  expect statuses(["h", "udud", "hu"], 4) == ["??dd", "udud", "?uuu"]
  expect Probes.count("h") == 4
}

test "hung probes don't pile up, and each new one still starts on time" {
  expect statuses(["h", "udud"], 30, crowded)[1].starts_with("udud")
  expect Probes.count("h") == 30 and Probes.most_hanging() == 11
}

test "a link with no room to spare times out no sooner and no later" {
  expect statuses(["uh"], 13, crowded) == ["uuuuuuuuuuudd"]

  // The first probe is still hanging when the third begins its wait.
  expect statuses(["huh"], 14, crowded) == ["?uuuuuuuuuuudd"]
}

test "a link with no room to spare is heard as soon as it answers" {
  expect statuses(["hhhhhu"], 7, crowded) == ["?????uu"]
}

test "a link whose every reply is slow is heard" {
  expect statuses(["s"], 20, crowded) == ["??uuuuuuuuuuuuuuuuuu"]
}

test "a probe that can't be stopped doesn't hold up the next one, if there are files" {
  expect statuses(["LLu"], 3, Timing { ..tight, room: 3 }) == ["?du"]
}

test "if there are none, one probe starts as soon as an earlier one has ended, and none piles up" {
  // The first probe ends at 4.25s. The third has waited since 2s, so those at 3s and 4s are
  // skipped.
  expect statuses(["LLu"], 5, tight) == ["?dddu"]
  expect Probes.count("LLu") == 3
}

test "a probe that has waited for room still gets its whole timeout" {
  // The second probe starts at 4.25s and answers at 6.5s. Those that follow it hang.
  pace = Timing { interval: 2s, timeout: 2.5s, room: 1 }
  expect statuses(["Lsh"], 7, pace) == ["??ddddu"]
}

table Trouble  | letter: Str {
  hung         | "h"
  slow         | "s"
  slow_to_stop | "U"
  stuck        | "L"
  down         | "d"
}

type Troubles = List<Trouble> where 1 <= it.size <= 12
type FileLimit = Int where 28 <= it <= 120
type Quarters = Int where 1 <= it <= 24

test "however probes hang or resist a stop, they fit in the files and delay no other link" (
  first: Troubles,
  second: Troubles,
  file_limit: FileLimit,
  quarters: Quarters,
) {
  timeout = 250ms * quarters
  room = open_files.room_per_link(file_limit, 0, 3, need(1s, timeout)) else return
  names = [first, second].map(script => script.map(trouble => trouble.letter).join(""))
  pace = Timing { interval: 1s, timeout, room }
  expect statuses(names + ["ud".repeat(7)], 14, pace)[2] == "ud".repeat(7)
  expect 16 + 4 * Probes.most_open() <= file_limit
}

test "a slow reply counts if nothing newer has come" { expect statuses(["U"], 3) == ["?uu"] }

test "a late reply doesn't override a newer result" {
  expect statuses(["Udh", "Duh"], 4) == ["?ddd", "?uuu"]
}

test "a probe that can't be stopped still times out, and its reply is ignored" {
  expect statuses(["L"], 6) == ["??dddd"]
}

test "a probe that can't be made leaves its link as it was" {
  expect statuses(["u!!!!d"], 6) == ["uuuuud"]
  expect Messages.unwritten().utf8() == "can't probe \"u!!!!d\": no more processes\n".repeat(4)
}

test "a row passes over probes that can't be made, however late they say so" {
  expect statuses(["ud!d!du"], 7, rows: Rows { fall: 3 }) == ["uuuuudu"]

  // The third probe is a gap until 3.5s.
  expect statuses(["udBdh"], 4, rows: Rows { fall: 2 }) == ["uuud"]
}

test "a row passes over probes that are skipped" {
  // The third probe waits until 4.25s and fails, and those at 3s and 4s are skipped.
  expect statuses(["LLd"], 6, tight, Rows { fall: 4 }) == ["?????d"]
}

test "a probe that has timed out stays in its row, even if it turns out not to have started" {
  expect statuses(["uBddu"], 5, Timing { ..timing, timeout: 1.25s }, Rows { fall: 3 }) == ["uuudu"]
}

test "a first probe that can't be made fails the run, even while another hangs" {
  expect statuses(["h", "!u"], 5) fails CannotProbe { name: "!u", .. }
}

test "a first probe that's late to say it can't be made fails the run only if nothing is newer" {
  expect statuses(["Bu"], 3) == ["?uu"]
  expect Messages.unwritten().utf8() == "can't probe Bu: no more processes\n"
  expect statuses(["Bh"], 3) fails CannotProbe { name: "Bh", .. }
}

test "stopping ends hung probes at once, and isn't a drop" {
  sim.set_max_delay(0ms)
  start = Clock.monotonic()
  with Board = Links.new([Link.new()], policy, timing.room) {
    tasks.limit_waits(2.5s, () => run(["uh"], timing))
    expect Board.read_links()[0].answers()
  }

  expect Clock.monotonic() - start == 2.5s
}

test "stopping doesn't close a gap, and so doesn't complete a row" {
  sim.set_max_delay(0ms)
  with Board = Links.new([Link.new(Rows { fall: 2 })], policy, timing.room) {
    tasks.limit_waits(3.5s, () => run(["udhd"], timing))
    expect Board.read_links()[0].answers()
  }
}
