// The links' state, which the probes write and the announcer reads. Neither waits for the other.
import tasks
import ./history { Verdict }
import ./link { Link }
import ./penalty { Policy }
import ./running { Room, Running }

const status_changed = tasks.Notify.new()
const probes_changed = tasks.Notify.new()  // Each link has a key that's derived from this one.

pub shared port Board = Links {
  begin_round,
  begin_probe,
  is_admitted,
  end_probe,
  record,
  newest_with_result,
  read_links,
  has_news,
}

pub type Links {
  policy: Policy,
  links: List<Link>,
  running: List<Running>,
  rounds: Int = 0,
  is_unread: Bool = false,
}

pub fn Links.new(links: [Link], policy: Policy, room: Room) -> Links {
  Links { policy, links, running: List.filled(links.size, Running.new(room)) }
}

// A round is one probe of each link. Returns the number that those probes share, counting from 1.
fn Links.begin_round(edit self) -> Int {
  @rounds += 1
  @rounds
}

// Returns false if the probe is to be skipped.
fn Links.begin_probe(edit self, position: Int, number: Int) -> Bool {
  if not @running[position].begin(number) { return false }
  @links[position].begin_probe(number)
  true
}

fn Links.is_admitted(self, position: Int, number: Int) -> Bool {
  @running[position].admitted.has(number)
}

fn Links.end_probe(edit self, position: Int, number: Int) {
  @running[position].end(number)
  probes_changed.derive(position).wake_all()
}

fn Links.record(edit self, position: Int, verdict: Verdict, now: MonotonicTime) {
  edit link = @links[position]
  before = link.status
  link.record(verdict, @policy, now)
  if link.status != before {
    @is_unread = true
    status_changed.wake_all()
  }
}

fn Links.newest_with_result(self, position: Int) -> Int { @links[position].newest_with_result }

fn Links.read_links(edit self) -> List<Link> {
  @is_unread = false
  @links
}

fn Links.has_news(self) -> Bool { @is_unread }

// Waits until a status has changed since the links were last read, or until the time is up.
pub fn wait_for_news(timeout: Duration) {
  _ = status_changed.wait_until(timeout, () => Board.has_news())
}

// Waits until the link has the files for this probe. Returns false if the task is canceled first.
pub fn wait_for_room(position: Int, number: Int) -> Bool {
  probes_changed.derive(position).wait_until(forever, () => Board.is_admitted(position, number))
}
