// These tests run the real main on a simulated machine, with a fake probe program.
import exec { Script }
import server/scenarios { CommandResult, HostProcess, run_command, start_command, wait }

with scenarios

const numbers = "--half-life 1m --suppress 1500 --reuse 750"
const answers = Script {}
const refuses = Script { code: 1 }
const hangs = Script { steps: [:sleep(24h)], ignores_signals: true }

fn with_tool(scene: fn()) { scenarios.run(main, autostart: false, scene) }
fn play(link: Str, script: Script) { Exec.register("check", script, [link]) }
fn start(links: Str) -> HostProcess { start_command("--probe check {numbers} {links}") }

fn answers_after(delay: Duration) -> Script { Script { steps: [:sleep(delay)] } }

// Gives a link's next probes a script each.
fn play_in_turn(link: Str, scripts: [Script]) {
  for script in scripts { Exec.register_once("check", script, [link]) }
}

// Has a link answer a probe for each A, and fail one for each F.
fn play_letters(link: Str, letters: Str) {
  play_in_turn(link, letters.bytes.map(letter => if letter == 'A' { answers } else { refuses }))
}

// Lists that many links, as aa, ab and so on.
fn many_links(count: Size) -> Text {
  letters = "abcdefghijklmnopqrstuvwxyz".char_list()
  List.filled_by(count, i => "{letters[i / 26]}{letters[i % 26]}").join(" ")
}

// By their numbers in capabilities(7), where 12 is CAP_NET_ADMIN and 13 is CAP_NET_RAW.
type Capability = Int where 0 <= it <= 63

fn mask(held: [Capability]) -> Text {
  var bits: u64 = 0
  for number in held { bits |= u64(1) << number }
  bits.hex(16)
}

// The program's name comes first, and needn't be UTF-8.
fn write_status(ambient: [Capability], others: [Capability]) {
  var status = concat(["Name:\tCapAmb:\t3000", [0xc3], "\n"])
  for set in ["Inh", "Prm", "Eff", "Bnd"] { status.extend("Cap{set}:\t{mask(ambient + others)}\n") }
  status.extend("CapAmb:\t{mask(ambient)}\nNoNewPrivs:\t0\n")
  scenarios.write_file("/proc/self/status", status)
}

// The announcements so far, without their timestamps and penalties.
fn heard(tool: HostProcess) -> List<Text> {
  tool.stdout().lines().map(line => line.words().list()[1..4].join(" "))
}

fn expect_started(tool: HostProcess) {
  wait(1s)
  expect heard(tool) == ["use fiber answering"] and tool.stderr() == ""
}

fn expect_refused(arguments: Str, message: Str) {
  result = run_command("--probe check {arguments}")
  expect result.exit_code == 2 and result.stdout == "" and result.stderr.contains(message)
}

// The settings get as far as the probe program, which is missing.
fn expect_accepted(settings: Str) {
  Exec.only_scripts = true
  result = run_command("--probe check {numbers} {settings}")
  expect result.exit_code == 2 and result.stdout == ""
  expect result.stderr.contains("didn't start: no such file or folder")
}

// A timeout of up to 64 intervals, and how much of it each probe takes, where none is a hang.
type Intervals = Int where 0 <= it <= 63
type Percent = Int where 0 <= it <= 95
type Replies = List<Percent?> where 1 <= it.size <= 6

type Millis = Int where 0 <= it <= 3000
data Pause { after: Millis, length: Millis }
type Pauses = List<Pause> where it.size <= 6

type LinkCount = Int where 1 <= it <= 12

// Which links are used.

test "a flapping link is sidelined, stands in during an outage, and returns" {
  with_tool(() => {
    play("fiber", answers)
    play("lte", refuses)
    tool = start("fiber lte")
    wait(2.5s)
    expect heard(tool).sorted() == ["use fiber answering", "withdraw lte silent"]

    for script in [answers, refuses, answers, hangs, answers] {
      play("lte", script)
      wait(5s)
    }

    for script in [refuses, answers] {
      play("fiber", script)
      wait(5s)
    }

    wait(2m)
    expect heard(tool)[2..] == [
      "use lte answering",
      "withdraw lte silent",
      "use lte answering",
      "withdraw lte suppressed",
      "use lte last-resort",
      "withdraw fiber silent",
      "use fiber answering",
      "withdraw lte suppressed",
      "use lte answering",
    ]
    expect tool.stderr() == ""
  })
}

test "each of the administrator's numbers has its own effect" {
  with_tool(() => {
    play("fiber", answers)
    play("lte", answers)
    tool = start_command(
      "--probe check --half-life 100s --suppress 299 --reuse 150 --penalty 300 "
        + "--interval 10s --timeout 7s fiber lte"
    )

    // The probe at 10s times out at 17s, and the penalty has halved by 117s.
    wait(5s)
    play("lte", hangs)
    wait(11.5s)
    expect heard(tool).size == 2
    play("lte", answers)
    wait(1s)
    expect tool.stdout().ends_with(" withdraw lte suppressed penalty=300\n")
    wait(99s)
    expect heard(tool).size == 3
    wait(1s)
    expect tool.stdout().ends_with(" use lte answering penalty=150\n")
    expect Exec.calls.size == 2 * 12
  })
}

test "each link is withdrawn after its own row of failures" {
  with_tool(() => {
    for link in ["fiber", "lte"] { play_letters(link, "AFAFFFF") }
    tool = start("--interval 1s --fall lte=4 --fall 2 fiber lte")
    wait(3.5s)
    expect heard(tool).sorted() == ["use fiber answering", "use lte answering"]
    wait(2s)
    expect heard(tool)[2..] == ["withdraw fiber silent"]
    wait(1s)
    expect tool.stdout().ends_with(" withdraw lte silent penalty=1000\n")
  })
}

test "each link is used again after its own row of replies" {
  with_tool(() => {
    play("dsl", answers)
    for link in ["fiber", "lte"] { play_letters(link, "AFAAAAAA") }
    tool = start("--interval 1s --rise 2 --rise lte=4 dsl fiber lte")
    wait(2.5s)
    expect heard(tool).size == 5
    wait(2s)
    expect heard(tool)[5..] == ["use fiber answering"]
    wait(1s)
    expect heard(tool)[6..] == ["use lte answering"]
  })
}

test "a standby is used while the ordinary link is down, and is never penalized for standing by" {
  with_tool(() => {
    play_letters("fiber", "AFAA")
    play("lte", answers_after(100ms))
    tool = start("--interval 1s {each("", "--standby lte")} --standby lte fiber lte")
    wait(3.5s)
    expect heard(tool) == [
      "use fiber answering",
      "withdraw lte standby",
      "use lte answering",
      "withdraw fiber silent",
      "use fiber answering",
      "withdraw lte standby",
    ]
    expect tool.stdout().ends_with(" withdraw lte standby penalty=0\n")
  })
}

test "at the start, a standby that answers first is used until an ordinary link answers" {
  with_tool(() => {
    play("lte", answers)
    play("fiber", answers_after(500ms))
    play("sat", answers_after(1s))
    tool = start("--standby lte --standby sat lte fiber sat")
    wait(1m)
    expect heard(tool) == [
      "use lte answering",
      "use fiber answering",
      "withdraw lte standby",
      "withdraw sat standby",
    ]
  })
}

// Probes that are slow, hung or stopped.

test "the only link stays in use if every third probe hangs and the others are slow" {
  // A real reply takes a little over its 2s.
  slow = answers_after(each(2s, 2.05s, 2.15s))
  with_tool(() => {
    play_in_turn("fiber", List.filled_by(450, i => if i % 3 == 2 { hangs } else { slow }))
    tool = start("--interval {each("100ms", "400ms")} --timeout 5s fiber")
    wait(40s)
    expect heard(tool) == ["use fiber answering"]
  })
}

test "a first probe that's stopped as it starts doesn't stop the program" {
  with_tool(() => {
    play("fiber", answers)
    Exec.spawn.answer_next(:canceled)
    tool = start("fiber")
    wait(6s)
    expect heard(tool) == ["use fiber answering"] and tool.stderr() == ""
  })
}

test "a probe that's stopped as it starts leaves no gap in a row" {
  with_tool(() => {
    play_letters("fiber", "AFF")
    tool = start("--interval 1s --fall 2 fiber")
    wait(1.5s)
    Exec.spawn.answer_next(:canceled)
    wait(2s)
    expect heard(tool) == ["use fiber answering", "withdraw fiber silent"]
  })
}

test "at any pace, a probe is killed when its timeout is over, and never sooner" (
  intervals: Intervals,
  replies: Replies,
) {
  with_tool(() => {
    timeout = 1s * intervals + 500ms
    played = List.filled_by(71, i => replies[i % replies.size])
    play_in_turn("fiber", played.map(reply => {
      if reply is some(percent) { answers_after(timeout * percent / 100) } else { hangs }
    }))

    _ = start("--interval 1s --timeout {timeout.ms()}ms fiber")
    wait(250ms)
    for second in 0..70 {
      overdue = played[..max(second - intervals, 0)]
      expect Exec.calls.size == second + 1
      expect Exec.signals.size == overdue.count(reply => reply is none)
      wait(1s)
    }
  })
}

// These pauses freeze the probes too, so no probe gets any of that time.
test "pauses are never blamed on a link that answers, and don't excuse one that hangs" (
  percent: Percent,
  pauses: Pauses,
  overlaps: Bool,
) {
  with_tool(() => {
    // Each pause may use up a tenth of the timeout, and the reply comes within the rest.
    play("fiber", answers_after((1s - 100ms * pauses.size) * percent / 100))
    play("lte", hangs)
    tool = start("--interval {if overlaps { "300ms" } else { "2s" }} --timeout 1s fiber lte")
    var running_time = 0s
    for pause in pauses {
      wait(1ms * pause.after)
      running_time += 1ms * pause.after
      if running_time > 1.2s { expect heard(tool).has("withdraw lte silent") }
      scenarios.main_host().pause(1ms * pause.length)
      wait(1ms * pause.length)
    }

    wait(1.2s)
    expect heard(tool).sorted() == ["use fiber answering", "withdraw lte silent"]
  })
}

test "a signal stops it promptly while probes hang, and withdraws nothing" {
  with_tool(() => {
    play("fiber", answers)
    tool = start("--timeout 5m fiber")
    wait(1s)
    play("fiber", hangs)
    wait(1m)
    tool.signal(each(:term, :int, :hup))
    expect tool.wait_for_exit(500ms) == 0
    expect heard(tool) == ["use fiber answering"] and tool.stderr() == ""
  })
}

// Standard output and standard error.

test "an announcement has the time, and the probe's own output is left out" {
  with_tool(() => {
    play("fiber", Script { steps: [:stdout("64 bytes from somewhere\n")] })
    tool = start("fiber")
    wait(1s)
    (stamp, rest) = tool.stdout().cut(' ')
    expect stamp.starts_with("2027-03-01T09:00:") and stamp.ends_with("Z")
    expect rest == "use fiber answering penalty=0\n"
    expect Exec.calls == [["check", "fiber"]]
  })
}

// A pipe takes all of a short write or none of it, so this is what keeps a line from being cut.
test "however many links change together, each write is one whole line" (count: LinkCount) {
  with_tool(() => {
    links = List.filled_by(count, i => "link{i}")
    for link in links { play(link, hangs) }
    tool = start(links.join(" "))
    wait(3s)
    expect heard(tool).size == count
    expect Stdout.write_unbuffered.calls.map(call => call.args.data.utf8_lossy())
      == tool.stdout().lines().map(line => "{line}\n")
  })
}

test "a probe's standard error is passed on" {
  with_tool(() => {
    play("fiber", Script { steps: [:stderr("no route to host\n")], code: 1 })
    tool = start("fiber")
    wait(1s)
    expect tool.stderr() == "no route to host\n"
  })
}

test "it stops if nobody can hear its announcements" {
  with_tool(() => {
    play("fiber", answers)
    tool = start("fiber")
    wait(1s)
    tool.close_output()
    play("fiber", refuses)
    expect tool.wait_for_exit(10s) == 1
    expect tool.stderr().contains("an announcement was lost")
  })
}

// Starting, and refusing to.

test "good numbers, rows and standbys, a need of up to 64 and up to 250 links are accepted" {
  settings = each(
    "--suppress 2 --reuse 1 --penalty 1 fiber",
    "--fall 3 --rise 5 fiber lte",
    "--fall lte=100 --fall 1 --rise vlan=7=2 --rise 100 fiber lte vlan=7",
    "--fall 2 --fall 3 --rise lte=2 --rise lte=4 fiber lte",
    "--standby lte fiber lte",
    "--standby lte --standby sat --fall 3 --rise lte=5 lte fiber sat",
    "--standby vlan=7 --standby vlan=7 fiber vlan=7",
    "--interval 100ms --timeout 6399ms fiber",
    "--interval 32ms fiber",
    "--interval 100ms --timeout 5s fiber lte",
    many_links(250),
    "--standby lte --standby lte --fall lte=3 {many_links(249)} lte",
  )
  with_tool(() => expect_accepted(settings))
}

test "a probe program that can't be run stops it, and withdraws nothing" {
  with_tool(() => {
    Exec.only_scripts = true
    expect run_command("--probe check {numbers} fiber") == CommandResult {
      exit_code: 2,
      stderr: "flapdamp: can't probe fiber: \"check\" didn't start: no such file or folder\n",
    }

    play("fiber", Script { runnable: false })
    expect run_command("--probe check {numbers} fiber") == CommandResult {
      exit_code: 2,
      stderr: "flapdamp: can't probe fiber: \"check\" isn't a program\n",
    }
  })
}

test "a wrong command line is refused before any probe" {
  with_tool(() => {
    expect_refused(numbers, "LINK")
    expect_refused("{numbers} a b a", "a link is listed twice")
    expect_refused("{numbers} +a", "one word")
    expect_refused("{numbers} 'fiber lte'", "one word")
    expect_refused("--suppress 2 --reuse 1 a", "--half-life is needed")
    expect_refused("{numbers} --reuse 1500 a", "--reuse has to be below --suppress")
    expect_refused("{numbers} --reuse 0 a", "at least 1")
    expect_refused("{numbers} --penalty -5 a", "at least 1")
    for option in ["--half-life", "--interval", "--timeout"] {
      expect_refused("{numbers} {option} 0s a", "longer than 0s")
    }

    expect Exec.calls.is_empty()
  })
}

test "a bad row is refused before any probe" {
  with_tool(() => {
    bad_number = "has to be a whole number from 1 to 100"
    expect_refused("{numbers} --fall 0 fiber lte", "--fall {bad_number}")
    expect_refused("{numbers} --fall 0 --fall 3 fiber", "--fall {bad_number}")
    expect_refused("{numbers} --rise lte=101 fiber lte", "--rise {bad_number}")
    expect_refused("{numbers} --rise lte= fiber lte", "--rise {bad_number}")
    expect_refused("{numbers} --rise 3 --fall 2.5 fiber lte", "--fall {bad_number}")
    expect_refused("{numbers} --rise dsl=5 fiber lte", "--rise names a link that isn't listed")
    expect_refused(
      "{numbers} --fall 3 --fall dsl=5 fiber lte",
      "--fall names a link that isn't listed",
    )
    expect Exec.calls.is_empty()
  })
}

test "a standby that isn't listed, or leaves no ordinary link, is refused before any probe" {
  with_tool(() => {
    expect_refused("{numbers} --standby dsl fiber lte", "--standby names a link that isn't listed")
    for name in ["+lte", "-lte", ""] {
      expect_refused("{numbers} --standby={name} fiber lte", "--standby: has to be one word")
    }

    for settings in ["--standby lte --standby fiber fiber lte", "--standby lte lte"] {
      expect_refused("{numbers} {settings}", "--standby has to leave at least one ordinary link")
    }

    expect Exec.calls.is_empty()
  })
}

test "a link that would need more than 64 probes at once is refused before any probe" {
  with_tool(() => {
    settings = each(
      "--interval 100ms --timeout 6400ms fiber",
      "--interval 31ms fiber",
      "--timeout 320s fiber lte",
      "--interval 1us --timeout 100000h fiber",
    )
    expect_refused("{numbers} {settings}", "--timeout has to be less than 64 times --interval")
    expect Exec.calls.is_empty()
  })
}

test "more than 250 links are refused before any probe, standbys included" {
  with_tool(() => {
    Exec.only_scripts = true
    settings = each(
      many_links(251),
      "--standby lte {many_links(250)} lte",
      "--interval 1h {many_links(251)}",
      "--interval 100ms --timeout 6s {many_links(251)}",  // These have too few files as well.
    )
    expect_refused("{numbers} {settings}", "at most 250 links")
    expect Exec.calls.is_empty()
  })
}

test "inherited files count against the limit, and the runtime's own aren't counted twice" {
  with_tool(() => {
    for number in 0..40 {
      flags = if number < 35 { "0100002" } else { "02004002" }
      scenarios.write_file("/proc/self/fdinfo/{number}", "pos:\t0\nflags:\t{flags}\nmnt_id:\t17\n")
    }

    // That's 14 + 32 files, and 4 for each of 64 probes of 32 links. The limit here is 8,192.
    links = List.filled_by(32, i => "link{i}").join(" ")
    expect_refused(
      "{numbers} --interval 32ms --timeout 2020ms {links}",
      "`ulimit -n 8238` would do",
    )
    expect Exec.calls.is_empty()
  })
}

test "it refuses to start exactly when a network capability is ambient, and names it" (
  drawn: List<Capability>,
  others: List<Capability>,
) {
  var ambient = copy drawn
  for number in [12, 13] {
    if each(false, true) { ambient.push(number) }
  }

  with_tool(() => {
    write_status(ambient, others + [12, 13])
    play("fiber", answers)
    tool = start("fiber")
    if ambient.has(12) or ambient.has(13) {
      expect tool.wait_for_exit(1s) == 2 and tool.stdout() == "" and Exec.calls.is_empty()
      expect tool.stderr().contains("CAP_NET_ADMIN") == ambient.has(12)
      expect tool.stderr().contains("CAP_NET_RAW") == ambient.has(13)
    } else {
      expect_started(tool)
    }
  })
}

test "it starts if it can't tell whether a capability is ambient" {
  with_tool(() => {
    match each("missing", "unreadable", "", "CapEff:\t3000\n", "CapAmb:\n", "CapAmb:\tsome\n") {
      "missing" => {}
      "unreadable" => scenarios.write_file("/proc/self/status/inside", "")
      status => scenarios.write_file("/proc/self/status", status)
    }

    play("fiber", answers)
    expect_started(start("fiber"))
  })
}

test "of several reasons to refuse, the first is given" {
  faults: List<(Text, Text)> = [
    ("--reuse 1500", "--reuse has to be below --suppress"),
    (many_links(251), "at most 250 links"),
    ("aa", "a link is listed twice"),
    ("--standby dsl", "--standby names a link that isn't listed"),
    (many_links(32).words().map(link => "--standby {link}").join(" "), "one ordinary link"),
    ("--fall 0", "--fall has to be"),
    ("--rise 0", "--rise has to be"),
    ("--timeout 1h", "--timeout has to be less than"),
  ]
  with_tool(() => {
    // These links need more open files than there are.
    settings = "{numbers} --interval 32ms --timeout 2020ms {many_links(32)}"
    expect_refused(settings, "would do")
    write_status([13], [])
    expect_refused(settings, "CAP_NET_RAW")

    // Each fault that's added goes before all those that are there already.
    var arguments = copy settings
    for (fault, message) in reverse faults {
      arguments.add(" {fault}")
      expect_refused(arguments, message)
    }
  })
}
