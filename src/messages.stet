// Writes to standard error without ever holding up the probes. `Log` won't do, since it blocks the
// whole program while nobody is reading.
import exec
import net
import tasks

const backlog_changed = tasks.Notify.new()

const max_backlog_bytes = 1024 * 1024

// How long the last messages may delay an exit.
const last_write_limit = 250ms

pub shared port Messages = Backlog { add, unwritten, is_empty, mark_written }

// What standard error hasn't taken yet.
pub type Backlog { bytes: List<u8> = [], dropped_bytes: Size = 0 }
  claim @bytes.size <= max_backlog_bytes

pub fn Backlog.new() -> Backlog { Backlog {} }

// Once something has been dropped, so is the rest until the backlog has been written. That leaves
// one gap, which is reported in its place.
fn Backlog.add(edit self, message: [u8]) {
  if @dropped_bytes > 0 or @bytes.size + message.size > max_backlog_bytes {
    @dropped_bytes += message.size
  } else {
    @bytes.extend(message)
  }

  backlog_changed.wake_all()
}

fn Backlog.is_empty(self) -> Bool { @bytes.is_empty() and @dropped_bytes == 0 }

fn Backlog.unwritten(edit self) -> List<u8> {
  if @bytes.is_empty() and @dropped_bytes > 0 {
    @bytes.extend("flapdamp: {@dropped_bytes} bytes of messages were dropped\n")
    @dropped_bytes = 0
  }

  @bytes
}

fn Backlog.mark_written(edit self, count: Size) {
  @bytes.remove_range(0, count)
  backlog_changed.wake_all()
}

pub fn log(line: LogLine) { Messages.add("{line}\n") }

// Adds what comes from a pipe to the messages, until the task is canceled.
pub fn collect(pipe: net.Conn) {
  var chunk = List<u8>()
  while Net.read(pipe, edit chunk, 64 * 1024) is :ok(_) {
    Messages.add(chunk)
    chunk.clear()
  }

  // A pipe that broke mustn't end the caller's other work.
  _ = tasks.sleep(forever)
}

// Runs `work`, and meanwhile writes the messages out. A cancel would stop the writing too, so catch
// signals inside `work`.
pub fn write_during<R>(work: fn() -> R) -> R {
  tasks.cancel_when(() => {
    outcome = work()
    _ = backlog_changed.wait_until(last_write_limit, () => Messages.is_empty())
    outcome
  }, keep_writing)
}

fn keep_writing() {
  while tasks.may_wait() and backlog_changed.wait_until(forever, () => not Messages.is_empty()) {
    bytes = Messages.unwritten()
    _ = ErrorStream.write(bytes)  // If that fails, there's nowhere left to say so.
    Messages.mark_written(bytes.size)
  }
}

pub port ErrorStream {
  write(bytes: [u8]) within forever -> sent | closed
}

pub type StandardError { conn: net.ConnId? }

pub fn StandardError.open() -> StandardError {
  StandardError { conn: if Exec.standard_stream(:error) is :ok(conn) { conn } else { none } }
}

pub StandardError is ErrorStream {
  fn write(self, bytes: [u8]) -> ErrorStream.write {
    // If the system won't give a stream that can be waited on, a write that blocks is all there is.
    conn = @conn else return if Stderr.write(bytes) is :done { :sent } else { :closed }
    match Net.write(conn, bytes) {
      :sent => :sent
      :closed | :malformed => :closed
      :timed_out | :canceled => :canceled
    }
  }
}
