import sim

// A reader that takes nothing until `stalled_until`.
shared type FakeReader { stalled_until: MonotonicTime, heard: List<u8> = [] }

shared port Reader = FakeReader { stall, stall_left, take_bytes, text }

fn FakeReader.stall(edit self, time: Duration) { @stalled_until = Clock.monotonic() + time }
fn FakeReader.stall_left(self) -> Duration { @stalled_until - Clock.monotonic() }
fn FakeReader.take_bytes(edit self, bytes: [u8]) { @heard.extend(bytes) }
fn FakeReader.text(self) -> Text { @heard.utf8_lossy() }

data FakeStream {}

FakeStream is ErrorStream {
  fn write(self, bytes: [u8]) -> ErrorStream.write {
    if tasks.sleep(max(Reader.stall_left(), 0s)) is not :woke { return :canceled }
    Reader.take_bytes(bytes)
    :sent
  }
}

with Reader = FakeReader { stalled_until: MonotonicTime.distant_past() },
  ErrorStream = FakeStream {},
  Messages = Backlog.new()

test "messages from several tasks are each written once and in order, even the last" {
  // Longer delays can add up to the 250ms after which the last messages are given up on.
  sim.set_max_delay(5ms)
  simulate(only: [], () => write_during(() => tasks.each_index(3, task => {
    for line in 0..3 {
      _ = tasks.sleep(0s)
      log("task {task} line {line}")
    }
  })))

  for task in 0..3 {
    expect Reader.text().lines().filter(line => line.starts_with("task {task}"))
      == ["task {task} line 0", "task {task} line 1", "task {task} line 2"]
  }
}

test "a stalled reader doesn't hold up the work, and delays the end only briefly" {
  sim.set_max_delay(0ms)
  start = Clock.monotonic()
  Reader.stall(1h)
  write_during(() => {
    for _ in 0..10 {
      log("again")
      _ = tasks.sleep(1s)
    }

    expect Clock.monotonic() - start == 10s
  })

  expect Clock.monotonic() - start == 10.25s
}

test "a reader that fell far behind hears the oldest messages, and then how much it missed" {
  Reader.stall(1m)
  filler = "x".repeat(1024 * 1024 - 10)
  write_during(() => {
    Messages.add(filler)
    log("too long to fit")
    log("short")
    _ = tasks.sleep(2m)
    log("later")
  })

  expect Reader.text().strip_prefix(filler)
    == "flapdamp: 22 bytes of messages were dropped\nlater\n"
}
