// Decides which links should be in use. A link is known by its position in the list of links.
import ./link { Link }

// A link's route is undecided until its first probe has ended.
pub type Route = undecided | in_use | withdrawn

pub data Change { link: Int, route: Route }

// The routes as they were last announced.
pub type Routes { announced: List<Route> }

pub fn Routes.new(link_count: Size) -> Routes {
  claim result.announced.size == link_count
    and every route in result.announced { route is :undecided }

  Routes { announced: List.filled(link_count, Route.undecided) }
}

// Brings the routes up to date, and returns the changes in the order to announce them.
pub fn Routes.update(edit self, links: [Link], now: MonotonicTime) -> List<Change> {
  require @announced.size == links.size
  claim are_right(@announced, links, now)

  // The office is never cut off while a link answers.
  claim if links.any(link => link.status is :answering) {
    any i in 0..links.size { @announced[i] is :in_use }
  }

  // The last link that answers is never withdrawn.
  claim every change in result {
    if change.route is :withdrawn and links[change.link].status is :answering {
      any other in 0..links.size { other != change.link and links[other].status is :answering }
    }
  }

  // Every change is announced, and nothing else is.
  claim every i in 0..links.size {
    if @announced[i] != (old @announced)[i] {
      any change in result { change.link == i }
    }
  }

  claim every change in result {
    0 <= change.link < links.size
      and change.route == @announced[change.link]
      and change.route != (old @announced)[change.link]
  }

  // Each is announced once. Links are put into use before any is withdrawn, so that whoever applies
  // the changes one by one isn't left without a route in between.
  claim every later in 0..result.size {
    every earlier in 0..later {
      result[earlier].link != result[later].link
        and (result[earlier].route is :in_use or result[later].route is not :in_use)
    }
  }

  chosen = choose(links, @announced, now)
  var added = List<Change>(), removed = List<Change>()
  for link, route in chosen {
    if route == @announced[link] { continue }
    if route is :in_use {
      added.push(Change { link, route })
    } else {
      removed.push(Change { link, route })
    }
  }

  @announced = chosen
  added + removed
}

// How long it is until a suppressed link is released, which may change the routes with no probe.
pub fn time_to_next_release(links: [Link], now: MonotonicTime) -> Duration {
  // Sleeping for this long misses no release, and ends just at one.
  claim result > 0s
  claim every link in links {
    if is_suppressed(link, now) and link.penalty.suppressed_until is some(end) {
      result <= end - now + 1us
    }
  }

  claim result == forever or any link in links {
    link.penalty.suppressed_until is some(end) and result == end - now + 1us
  }

  var soonest = forever
  for link in links {
    // A suppression includes its last instant.
    if link.penalty.is_suppressed(now) { soonest = min(soonest, release_time(link) - now + 1us) }
  }

  soonest
}

// Returns the route that each link should have now. The `current` routes only break ties.
fn choose(links: [Link], current: [Route], now: MonotonicTime) -> List<Route> {
  require current.size == links.size
  claim are_right(result, links, now)

  // The office is never cut off while a link answers.
  claim if links.any(link => link.status is :answering) {
    any i in 0..links.size { result[i] is :in_use }
  }

  fallback = last_resort(links, current, now)
  List.filled_by(links.size, i => {
    if links[i].status is :unknown {
      Route.undecided
    } else if links[i].is_healthy(now) or fallback == i {
      Route.in_use
    } else {
      Route.withdrawn
    }
  })
}

// If only suppressed links answer, returns the steadiest of them.
fn last_resort(links: [Link], current: [Route], now: MonotonicTime) -> Int? {
  if links.any(link => link.is_healthy(now)) { return none }
  var best: Int? = none
  for i, link in links {
    invariant if best is some(b) {
      0 <= b < i and links[b].answers() and every j in 0..i {
        if links[j].answers() { release_time(links[b]) <= release_time(links[j]) }
      }
    } else {
      every j in 0..i { not links[j].answers() }
    }

    if not link.answers() { continue }
    if best is some(rival) {
      is_steadier = release_time(link) < release_time(links[rival])
      wins_tie = release_time(link) == release_time(links[rival])
        and current[i] is :in_use
        and current[rival] is not :in_use
      if not is_steadier and not wins_tie { continue }
    }

    best = i
  }

  best
}

// Of two suppressed links, the one with the lower penalty is released sooner. Unlike a decaying
// float, this time stays the same between drops, so rounding can't make two links swap places.
fn release_time(link: Link) -> MonotonicTime {
  link.penalty.suppressed_until else MonotonicTime.distant_past()
}

// The spec's rules for routes, in terms of the links' fields alone.
spec fn are_right(routes: [Route], links: [Link], now: MonotonicTime) -> Bool {
  routes.size == links.size and every i in 0..links.size {
    match links[i].status {
      :unknown => routes[i] is :undecided
      :silent => routes[i] is :withdrawn
      :answering => routes[i] is :in_use and may_be_used(i, routes, links, now)
        or routes[i] is :withdrawn and is_suppressed(links[i], now)
    }
  }
}

// A suppressed link may be used only if every other link that answers is suppressed for at least as
// long, and isn't in use.
spec fn may_be_used(i: Int, routes: [Route], links: [Link], now: MonotonicTime) -> Bool {
  if not is_suppressed(links[i], now) { return true }
  every other in 0..links.size {
    if other != i and links[other].status is :answering {
      routes[other] is :withdrawn
        and links[i].penalty.suppressed_until is some(end)
        and is_suppressed(links[other], end)
    }
  }
}

spec fn is_suppressed(link: Link, time: MonotonicTime) -> Bool {
  link.penalty.suppressed_until is some(end) and time <= end
}
