// Decides which links should be in use. A link is known by its position in the list of links.
import ./link { Link }
import ./penalty { Policy }

// A link's route is undecided until it first answers or falls.
pub type Route = undecided | in_use | withdrawn

pub data Change {
  position: Int,
  route: Route,
  is_standing_by: Bool = false,  // whether it's withdrawn only for being a standby
}

// The routes as they were last announced, and how many drops each link had had by then. A link can
// fall and answer again between two updates, and only its count shows that.
pub type Routes { announced: List<Route>, drops: List<Int> }
  claim @drops.size == @announced.size

pub fn Routes.new(link_count: Size) -> Routes {
  claim result.announced.size == link_count
    and every route in result.announced { route is :undecided }

  Routes { announced: List.filled(link_count, Route.undecided), drops: List.filled(link_count, 0) }
}

// Brings the routes up to date, and returns the changes in the order to announce them.
pub fn Routes.update(edit self, links: [Link], policy: Policy, now: MonotonicTime) -> List<Change> {
  require @announced.size == links.size
  claim are_right(@announced, old self, links, policy, now)
  claim if uses_standby(@announced, links) { needs_standby(links, now) }
  claim every i in 0..links.size { @drops[i] == links[i].drops }

  // The office is never cut off while a link answers.
  claim if links.any(link => link.status is :answering | :recovering) {
    any i in 0..links.size { @announced[i] is :in_use }
  }

  // The last link that answers is never withdrawn.
  claim every change in result {
    if change.route is :withdrawn and answers(links[change.position]) {
      any other in 0..links.size { other != change.position and answers(links[other]) }
    }
  }

  // A link that carries traffic and answers loses it only for a drop or a suppression, or if it's a
  // standby, to an ordinary link.
  claim every i in 0..links.size {
    if has_stayed_in_use(i, old self, links[i]) and answers(links[i]) {
      @announced[i] is :in_use
        or is_suppressed(links[i], now)
        or (links[i].is_standby and uses_ordinary(@announced, links))
    }
  }

  // The office never pays for a standby while an ordinary link carries its traffic.
  claim not (uses_standby(@announced, links) and uses_ordinary(@announced, links))

  // Nor is it ever left on a flapping link to save a standby that's steady.
  claim if links.any(link => answers(link) and not is_suppressed(link, now)) {
    every i in 0..links.size {
      @announced[i] is not :in_use or not is_suppressed(links[i], now)
    }
  }

  // Standing by is given as the reason exactly when a standby would otherwise be in use.
  claim every change in result {
    change.is_standing_by
      == (change.route is :withdrawn
        and links[change.position].is_standby
        and has_earned_use(change.position, old self, links[change.position], now))
  }

  // Every change is announced, and nothing else is.
  claim every i in 0..links.size {
    if @announced[i] != (old @announced)[i] {
      any change in result { change.position == i }
    }
  }

  claim every change in result {
    0 <= change.position < links.size
      and change.route == @announced[change.position]
      and change.route != (old @announced)[change.position]
  }

  // Each is announced once. Links are put into use before any is withdrawn, so that whoever applies
  // the changes one by one isn't left without a route in between.
  claim every later in 0..result.size {
    every earlier in 0..later {
      result[earlier].position != result[later].position
        and (result[earlier].route is :in_use or result[later].route is not :in_use)
    }
  }

  chosen = @choose(links, policy, now)
  var added = List<Change>(), removed = List<Change>()
  for position, route in chosen {
    invariant every change in added { change.position < position and change.route is :in_use }
    invariant every change in removed { change.position < position and change.route is not :in_use }
    invariant every change in removed {
      0 <= change.position and chosen[change.position] is not :in_use
    }

    invariant every i in 0..position {
      if chosen[i] != @announced[i] {
        added.any(change => change.position == i) or removed.any(change => change.position == i)
      }
    }

    if route == @announced[position] { continue }
    if route is :in_use {
      added.push(Change { position, route })
    } else {
      // A link that's due and isn't used can only be a standby that an ordinary link keeps out.
      is_standing_by = @is_due(position, links[position], now)
      removed.push(Change { position, route, is_standing_by })
    }
  }

  @announced = chosen
  @drops = links.map(link => link.drops)
  added + removed
}

// How long it is until a suppressed link is released, which may change the routes with no probe.
pub fn time_to_next_release(links: [Link], now: MonotonicTime) -> Duration {
  // Sleeping for this long misses no release, and ends just at one.
  claim result > 0s
  claim every link in links {
    if is_suppressed(link, now) and link.penalty.suppressed_until is some(end) {
      result <= end - now + 1us
    }
  }

  claim result == forever or any link in links {
    link.penalty.suppressed_until is some(end) and result == end - now + 1us
  }

  var soonest = forever
  for link in links {
    // A suppression includes its last instant.
    if link.penalty.is_suppressed(now) { soonest = min(soonest, release_time(link) - now + 1us) }
  }

  soonest
}

// Returns the route that each link should have now.
fn Routes.choose(self, links: [Link], policy: Policy, now: MonotonicTime) -> List<Route> {
  require @announced.size == links.size
  claim are_right(result, self, links, policy, now)
  claim if uses_standby(result, links) { needs_standby(links, now) }

  // The office is never cut off while a link answers.
  claim if links.any(link => link.status is :answering | :recovering) {
    any i in 0..links.size { result[i] is :in_use }
  }

  can_use_ordinary = @can_use_ordinary(links, now)
  is_used = List.filled_by(links.size, i => {
    @is_due(i, links[i], now) and not (links[i].is_standby and can_use_ordinary)
  })

  fallback = if is_used.has(true) {
    none
  } else {
    first_recovering(links, policy, now) else steadiest_suppressed(links, @announced)
  }

  List.filled_by(links.size, i => {
    if links[i].status is :unknown {
      Route.undecided
    } else if is_used[i] or fallback == i {
      Route.in_use
    } else {
      Route.withdrawn
    }
  })
}

// Whether an ordinary link that isn't suppressed may be used, which keeps every standby out. It
// isn't enough that one answers: a recovering link isn't put into use while any link is healthy,
// even a standby.
fn Routes.can_use_ordinary(self, links: [Link], now: MonotonicTime) -> Bool {
  must_rise = links.any(link => link.is_healthy(now))
  for i, link in links {
    if link.is_standby { continue }
    if @is_due(i, link, now) or (link.is_only_recovering(now) and not must_rise) { return true }
  }

  false
}

// Whether a link is due to be used on its own record: it's healthy, or is only recovering and
// hasn't fallen since it was last announced as in use. An ordinary link that's due is always used.
// A standby that's due is used unless an ordinary link can be.
fn Routes.is_due(self, position: Int, link: Link, now: MonotonicTime) -> Bool {
  has_stayed = @announced[position] is :in_use and @drops[position] == link.drops
  link.is_healthy(now) or (link.is_only_recovering(now) and has_stayed)
}

// Of the links that are only recovering, returns the one that goes first. That's an ordinary link
// before a standby, then the steadiest, and then the one listed first.
fn first_recovering(links: [Link], policy: Policy, now: MonotonicTime) -> Int? {
  claim is_first_recovering(result, links, policy, now)

  var best: Int? = none
  for i, link in links {
    if not link.is_only_recovering(now) { continue }
    if best is some(rival) {
      is_better = if link.is_standby == links[rival].is_standby {
        link.penalty.points(policy, now) < links[rival].penalty.points(policy, now)
      } else {
        links[rival].is_standby
      }

      if not is_better { continue }
    }

    best = i
  }

  best
}

// Returns the steadiest link that answers, if all that do are suppressed. Only a tie goes to an
// ordinary link before a standby, and then to one that the `current` routes use.
fn steadiest_suppressed(links: [Link], current: [Route]) -> Int? {
  claim if result is some(b) {
    0 <= b < links.size and links[b].answers() and every j in 0..links.size {
      if links[j].answers() {
        if links[b].is_standby and not links[j].is_standby {
          release_time(links[b]) < release_time(links[j])
        } else {
          release_time(links[b]) <= release_time(links[j])
        }
      }
    }
  } else {
    every j in 0..links.size { not links[j].answers() }
  }

  var best: Int? = none
  for i, link in links {
    if not link.answers() { continue }
    if best is some(rival) {
      is_better = if release_time(link) != release_time(links[rival]) {
        release_time(link) < release_time(links[rival])
      } else if link.is_standby != links[rival].is_standby {
        links[rival].is_standby
      } else {
        current[i] is :in_use and current[rival] is not :in_use
      }

      if not is_better { continue }
    }

    best = i
  }

  best
}

// Of two suppressed links, the one with the lower penalty is released sooner. Unlike a decaying
// float, this time stays the same between drops, so rounding can't make two links swap places.
fn release_time(link: Link) -> MonotonicTime {
  link.penalty.suppressed_until else MonotonicTime.distant_past()
}

// The spec's rules for routes, in terms of the links' fields alone.
spec fn are_right(
  routes: [Route],
  before: Routes,
  links: [Link],
  policy: Policy,
  now: MonotonicTime,
) -> Bool {
  routes.size == links.size and every i in 0..links.size {
    match links[i].status {
      :unknown => routes[i] is :undecided
      :silent => routes[i] is :withdrawn
      :answering | :recovering if is_suppressed(links[i], now) =>
        routes[i] is :withdrawn or (routes[i] is :in_use and may_be_brought_back(i, routes, links))
      :answering | :recovering if links[i].is_standby and uses_ordinary(routes, links) =>
        routes[i] is :withdrawn
      :answering => routes[i] is :in_use
      :recovering if has_stayed_in_use(i, before, links[i]) => routes[i] is :in_use
      :recovering => routes[i] is :withdrawn
        or (routes[i] is :in_use and may_be_used_early(i, routes, links, policy, now))
    }
  }
}

spec fn has_stayed_in_use(i: Int, before: Routes, link: Link) -> Bool {
  before.announced.get(i) == :in_use and before.drops.get(i) == link.drops
}

spec fn has_earned_use(i: Int, before: Routes, link: Link, now: MonotonicTime) -> Bool {
  not is_suppressed(link, now)
    and (link.status is :answering or (answers(link) and has_stayed_in_use(i, before, link)))
}

spec fn uses_ordinary(routes: [Route], links: [Link]) -> Bool {
  any i in 0..links.size { not links[i].is_standby and routes.get(i) == :in_use }
}

spec fn uses_standby(routes: [Route], links: [Link]) -> Bool {
  any i in 0..links.size { links[i].is_standby and routes.get(i) == :in_use }
}

// Each ordinary link that answers is suppressed, or has to rise because a healthy link answers.
spec fn needs_standby(links: [Link], now: MonotonicTime) -> Bool {
  every link in links {
    if not link.is_standby and answers(link) and not is_suppressed(link, now) {
      link.status is :recovering
        and any other in links { other.status is :answering and not is_suppressed(other, now) }
    }
  }
}

// A link that's only recovering may be put into use only if no other is in use, and every other
// that answers is suppressed, or is recovering and doesn't go before it.
spec fn may_be_used_early(
  i: Int,
  routes: [Route],
  links: [Link],
  policy: Policy,
  now: MonotonicTime,
) -> Bool {
  every other in 0..links.size {
    if other != i and answers(links[other]) {
      routes[other] is :withdrawn
        and (is_suppressed(links[other], now)
          or (links[other].status is :recovering and not goes_before(other, i, links, policy, now)))
    }
  }
}

// Whether `best` goes before the others that are only recovering, or is none because no link is.
spec fn is_first_recovering(best: Int?, links: [Link], policy: Policy, now: MonotonicTime) -> Bool {
  first = best else return every i in 0..links.size { not links[i].is_only_recovering(now) }
  0 <= first < links.size and links[first].is_only_recovering(now) and every i in 0..links.size {
    if links[i].is_only_recovering(now) { not goes_before(i, first, links, policy, now) }
  }
}

// An ordinary link goes before a standby, then a lower penalty, and then the one listed first.
spec fn goes_before(a: Int, b: Int, links: [Link], policy: Policy, now: MonotonicTime) -> Bool {
  if links[a].is_standby != links[b].is_standby { return links[b].is_standby }
  (ours, theirs) = (links[a].penalty.points(policy, now), links[b].penalty.points(policy, now))
  if a < b { ours <= theirs } else { ours < theirs }
}

// A suppressed link may be used only if every other link that answers is suppressed for at least as
// long, and isn't in use. A standby has to be steadier than any ordinary link that answers.
spec fn may_be_brought_back(i: Int, routes: [Route], links: [Link]) -> Bool {
  every other in 0..links.size {
    if other != i and answers(links[other]) {
      routes[other] is :withdrawn
        and links[i].penalty.suppressed_until is some(end)
        and is_suppressed(links[other], end)
        and (links[other].is_standby
          or not links[i].is_standby
          or links[other].penalty.suppressed_until != end)
    }
  }
}

spec fn answers(link: Link) -> Bool { link.status is :answering | :recovering }

spec fn is_suppressed(link: Link, time: MonotonicTime) -> Bool {
  link.penalty.suppressed_until is some(end) and time <= end
}
