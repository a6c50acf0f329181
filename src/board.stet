// The links' state, which the probes write and the announcer reads. Neither waits for the other.
import tasks
import ./link { Link, Verdict }
import ./penalty { Policy }

const status_changed = tasks.Notify.new()

pub shared port Board = Links { begin_round, record, read_links, has_news }

pub type Links { policy: Policy, links: List<Link>, rounds: Int = 0, is_unread: Bool = false }

pub fn Links.new(count: Size, policy: Policy) -> Links {
  Links { policy, links: List.filled(count, Link.new()) }
}

// Returns the number for a new round of probes.
fn Links.begin_round(edit self) -> Int {
  @rounds += 1
  @rounds
}

fn Links.record(edit self, position: Int, verdict: Verdict, now: MonotonicTime) {
  edit link = @links[position]
  before = link.status
  link.record(verdict, @policy, now)
  if link.status != before {
    @is_unread = true
    status_changed.wake_all()
  }
}

fn Links.read_links(edit self) -> List<Link> {
  @is_unread = false
  @links
}

fn Links.has_news(self) -> Bool { @is_unread }

// Waits until a status has changed since the links were last read, or until the time is up.
pub fn wait_for_news(timeout: Duration) {
  _ = status_changed.wait_until(timeout, () => Board.has_news())
}
