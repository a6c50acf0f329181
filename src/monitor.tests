// Worked examples. Generated runs are compared with a model in modeled_runs.tests.
//
// A link's name is its script (see fake_links.tests). It's probed once a second, from 0s.
import sim
import ./fake_links { Counter, FakeLinks, Probes }
import ./link { Rows }
import ./messages { Backlog, Messages }
import ./probing { Timing }

// Two drops close together suppress a link, for about 13s.
const policy = Policy { per_drop: 1000, half_life: 10s, suppress_above: 1500, reuse_below: 750 }
const timing = Timing { interval: 1s, timeout: 2.5s, room: 16 }

with Probes = Counter {}, probing.Prober = FakeLinks {}, Messages = Backlog.new()

// Returns the announcements, each with the seconds since the start in place of its timestamp.
fn announcements(
  names: [Text],
  duration: Duration,
  print_time: Duration = 0s,
  rows: Rows = Rows {},
  standby: Str = "",
) -> List<Text> {
  sim.set_max_delay(0ms)
  start = Clock.monotonic()
  var heard = List<Text>()
  links = names.map(name => Link.new(rows, name == standby))
  tasks.limit_waits(duration, () => run(names, links, policy, timing, text => {
    seconds = (Clock.monotonic() - start).float_seconds().to_fixed(1)
    for line in text.lines() { heard.push("{seconds} {line.cut(' ').1 else ""}") }
    if print_time > 0s { _ = tasks.sleep(print_time) }
  }))

  heard
}

test "a flapping link stays out until the moment that it has cooled" {
  // The second drop, at 3s, brings it to 1,871, which takes 13.2s to decay to 750.
  expect announcements(["u", "ududu"], 1m) == [
    "0.0 use u answering penalty=0",
    "0.0 use ududu answering penalty=0",
    "1.0 withdraw ududu silent penalty=1000",
    "2.0 use ududu answering penalty=933",
    "3.0 withdraw ududu suppressed penalty=1871",
    "16.2 use ududu answering penalty=750",
  ]
}

test "drops that bring a link exactly to the upper threshold don't suppress it" {
  expect announcements(["u", "uduuuuuuuuudu"], 1m)[4..] == [
    "11.0 withdraw uduuuuuuuuudu silent penalty=1500",
    "12.0 use uduuuuuuuuudu answering penalty=1400",
  ]
}

test "a link that cools while it's silent stays out" {
  expect announcements(["udud"], 1m).last() == "3.0 withdraw udud suppressed penalty=1871"
}

test "the only link is used whenever it answers, and cooling changes nothing" {
  expect announcements(["ududu"], 1m)[3..]
    == ["3.0 withdraw ududu suppressed penalty=1871", "4.0 use ududu last-resort penalty=1745"]
}

test "a suppressed link stands in for as long as the good one is down" {
  expect announcements(["uuuuuuddu", "ududu"], 12s)[5..] == [
    "6.0 use ududu last-resort penalty=1519",
    "6.0 withdraw uuuuuuddu silent penalty=1000",
    "8.0 use uuuuuuddu answering penalty=871",
    "8.0 withdraw ududu suppressed penalty=1323",
  ]
}

test "a slow reader delays no probe, and then hears how things stand" {
  expect announcements(["u", "ududu"], 1m, print_time: 10s) == [
    "0.0 use u answering penalty=0",
    "0.0 use ududu answering penalty=0",
    "10.0 withdraw ududu suppressed penalty=1151",
    "20.0 use ududu answering penalty=576",
  ]
  expect Probes.count("u") >= 60
}

test "a late reply doesn't bring a suppressed link back as the last resort" {
  // The probe at 5s answers after the one at 6s has failed.
  expect announcements(["uuuuud", "ududuUd"], 1m)[5..] == [
    "5.0 use ududuUd last-resort penalty=1628",
    "5.0 withdraw uuuuud silent penalty=1000",
    "6.0 withdraw ududuUd suppressed penalty=2519",
  ]
}

test "a last resort that hangs is replaced when it times out" {
  // Both are suppressed by 3s. The second drops again at 6s, and the first hangs from 8s.
  expect announcements(["ududuuuuh", "ududuudu"], 14s)[8..] == [
    "4.0 use ududuuuuh last-resort penalty=1745",
    "10.5 use ududuudu last-resort penalty=1844",
    "10.5 withdraw ududuuuuh suppressed penalty=2112",
  ]
}

const threes = Rows { fall: 3, rise: 3 }

test "a lossy link is withdrawn after a row of failures, and used after a row of replies" {
  expect announcements(["u", "udduddduuduuu"], 1m, rows: threes)[1..] == [
    "0.0 use udduddduuduuu answering penalty=0",
    "6.0 withdraw udduddduuduuu silent penalty=1000",
    "12.0 use udduddduuduuu answering penalty=660",
  ]
}

test "alone, it's used at its first reply, and its rise isn't announced" {
  expect announcements(["udduddduuduuu"], 1m, rows: threes) == [
    "0.0 use udduddduuduuu answering penalty=0",
    "6.0 withdraw udduddduuduuu silent penalty=1000",
    "7.0 use udduddduuduuu last-resort penalty=933",
  ]
}

test "a slow probe among failures breaks their row if it answers, and is the drop if it times out" {
  expect announcements(["udsddu"], 1m, rows: threes) == ["0.0 use udsddu answering penalty=0"]
  expect announcements(["udhdd"], 1m, rows: threes)[1..]
    == ["4.5 withdraw udhdd silent penalty=1000"]
}

test "a suppressed link has to both cool and rise, in either order" {
  // It cools at 16.2s, and answers from 4s.
  (rise, line) =
    each((5, "16.2 use ududu answering penalty=750"), (20, "23.0 use ududu answering penalty=468"))
  expect announcements(["u", "ududu"], 1m, rows: Rows { rise })[3..] == [line]
}

test "a slow reader hears of a fall, even if the link has answered since" {
  expect announcements(["u", "udu"], 1m, print_time: 10s, rows: Rows { rise: 30 })[2..]
    == ["10.0 withdraw udu silent penalty=536", "31.0 use udu answering penalty=125"]
}

test "a standby covers each outage and a suppression, and standing by costs it nothing" {
  expect announcements(["ududu", "u"], 1m, standby: "u") == [
    "0.0 use ududu answering penalty=0",
    "0.0 withdraw u standby penalty=0",
    "1.0 use u answering penalty=0",
    "1.0 withdraw ududu silent penalty=1000",
    "2.0 use ududu answering penalty=933",
    "2.0 withdraw u standby penalty=0",
    "3.0 use u answering penalty=0",
    "3.0 withdraw ududu suppressed penalty=1871",
    "16.2 use ududu answering penalty=750",
    "16.2 withdraw u standby penalty=0",
  ]
}

test "a standby that's out is probed, penalized and suppressed, with no further line" {
  expect announcements(["uuuuuddu", "ududu"], 1m, standby: "ududu")[1..] == [
    "0.0 withdraw ududu standby penalty=0",
    "5.0 use ududu last-resort penalty=1628",
    "5.0 withdraw uuuuuddu silent penalty=1000",
    "7.0 use uuuuuddu answering penalty=871",
    "7.0 withdraw ududu suppressed penalty=1418",
  ]
}

test "a standby that's silent from the start is announced as silent, and only once" {
  expect announcements(["u", "du"], 1m, standby: "du")[1..] == ["0.0 withdraw du silent penalty=0"]
}

test "a healthy standby is used until the ordinary link has risen" {
  expect announcements(["udu", "u"], 1m, rows: Rows { rise: 3 }, standby: "u")[4..]
    == ["4.0 use udu answering penalty=812", "4.0 withdraw u standby penalty=0"]
}

test "a recovering standby gives way at an ordinary link's first reply" {
  expect announcements(["ddddu", "udu"], 1m, rows: Rows { rise: 9 }, standby: "udu")[3..] == [
    "2.0 use udu last-resort penalty=933",
    "4.0 use ddddu last-resort penalty=0",
    "4.0 withdraw udu standby penalty=812",
  ]
}

test "a slow reader hears that a standby fell, unless it has risen since" {
  (rise, reason) = each((30, "silent"), (3, "standby"))
  expect announcements(["su", "udu"], 1m, 10s, Rows { rise }, "udu")[1..]
    == ["10.0 use su answering penalty=0", "10.0 withdraw udu {reason} penalty=536"]
}

test "with lost and late replies, a dead link is never used and nothing is announced twice" {
  names: List<Text> = ["u", "udhuU", "dh"]
  rows = each(Rows {}, Rows { fall: 2, rise: 2 })
  links = names.map(_ => Link.new(rows))
  var actions = Map<Text, Text>()
  simulate(() => tasks.limit_waits(8.75s, () => run(names, links, policy, timing, text => {
    for line in text.lines() {
      [_, action, name, ..] = line.words().list() else panic("a line has five fields")
      expect actions.get(name) != action
      expect (action, name) != ("use", "dh")
      actions[name] = action
    }
  }))) catch probing.CannotProbe(problem) {
    // A probe that can't be made ends the run, but only if it's the link's first.
    first = probing.Prober.probe.calls.first_where(call => call.args.name == problem.name)
    expect first?.result is some(:not_made(_) | :malformed)
  }
}
