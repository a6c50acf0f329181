// Runs the probes, and announces the route changes that follow from them.
import tasks
import time
import ./board { Board, Links }
import ./link { Link }
import ./penalty { Policy }
import ./probing { Timing }
import ./routes { Change, Routes }

// Runs until it's canceled. `print` is given whole lines. If it's slow, the probes go on, and the
// next announcements are of the routes as they should be by then.
pub fn run<E>(
  names: [Text],
  links: [Link],
  policy: Policy,
  timing: Timing,
  print: fn(Str) fails E,
) {
  require links.size == names.size

  with Board = Links.new(links, policy, timing.room) {
    _ = tasks.all(() => announce_changes(names, policy, print), () => probing.run(names, timing))
  }
}

fn announce_changes<E>(names: [Text], policy: Policy, print: fn(Str) fails E) {
  var announced = Routes.new(names.size)
  while not tasks.is_canceled() {
    links = Board.read_links()
    now = Clock.monotonic()
    stamp = time.format_ms(Clock.now())
    var lines = ""
    for change in announced.update(links, policy, now) {
      (name, link) = (names[change.position], links[change.position])
      lines.add("{stamp} {describe(change, name, link, policy, now)}\n")
    }

    if not lines.is_empty() { print(lines) }

    // A link may have been released while that was being printed.
    board.wait_for_news(routes.time_to_next_release(links, now) - (Clock.monotonic() - now))
  }
}

fn describe(change: Change, name: Str, link: Link, policy: Policy, now: MonotonicTime) -> Text {
  is_suppressed = link.penalty.is_suppressed(now)
  (action, reason) = match change.route {
    :in_use => ("use", if link.is_healthy(now) { "answering" } else { "last-resort" })
    :withdrawn if change.is_standing_by => ("withdraw", "standby")
    :withdrawn => ("withdraw", if is_suppressed { "suppressed" } else { "silent" })
    :undecided => panic("a link's status never goes back to unknown")
  }

  "{action} {name} {reason} penalty={link.penalty.points(policy, now).to_fixed(0)}"
}
