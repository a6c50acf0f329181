import ./history { Verdict }
import ./penalty { Policy }

const policy = Policy { per_drop: 1000, half_life: 1m, suppress_above: 2000, reuse_below: 750 }

fn Link.probe(edit self, answers: Bool, at: MonotonicTime) {
  probe = @newest_probe + 1
  @begin_probe(probe)
  @record(Verdict { probe, outcome: if answers { :answered } else { :failed } }, policy, at)
}

// A link that dropped this many times at one instant. Three drops suppress it for two minutes.
fn flapped(drops: Int, at: MonotonicTime, answers: Bool = true) -> Link {
  var link = Link.new()
  for probe in 1..=drops * 2 { link.probe(probe % 2 == 1, at) }
  link.probe(answers, at)
  link
}

// The positions of the links to use, if none is in use yet.
fn used(links: [Link], now: MonotonicTime) -> List<Int> {
  routes = choose(links, List.filled(links.size, Route.withdrawn), now)
  List.filled_by(links.size, i => i).filter(i => routes[i] is :in_use)
}

test "every link that answers is used, unless it's suppressed" {
  now = Clock.monotonic()
  links = [flapped(0, now), flapped(3, now), flapped(0, now, false), Link.new(), flapped(2, now)]
  expect used(links, now) == [0, 4]
  expect used(links, now + 2m) == [0, 4]
  expect used(links, now + 2m + 1us) == [0, 1, 4]
}

test "the last link that answers is used, whatever its penalty" {
  now = Clock.monotonic()
  expect used([flapped(0, now, false), flapped(500, now)], now) == [1]
}

test "of the suppressed links, the steadiest one that answers is brought back" {
  now = Clock.monotonic()
  links = [flapped(5, now), flapped(3, now, false), flapped(4, now), flapped(6, now)]
  expect used(links, now) == [2]
}

test "steadiness goes by the penalty now, and not by the number of drops" {
  now = Clock.monotonic()
  expect used([flapped(3, now + 2m), flapped(8, now)], now + 2m) == [1]
}

test "a tie goes to the link in use, or else to the first" {
  now = Clock.monotonic()
  links = [flapped(3, now), flapped(3, now)]
  expect choose(links, [:withdrawn, :in_use], now) == [:withdrawn, :in_use]
  expect choose(links, [:withdrawn, :withdrawn], now) == [:in_use, :withdrawn]
  expect choose(links, [:in_use, :in_use], now) == [:in_use, :withdrawn]
}

test "nothing is used if nothing answers" {
  now = Clock.monotonic()
  expect used([], now) == []
  expect used([flapped(1, now, false), flapped(3, now, false), Link.new()], now) == []
}

test "a link's first result is announced, and after that only changes are" {
  now = Clock.monotonic()
  var routes = Routes.new(2)
  expect routes.update([Link.new(), Link.new()], now) == []

  links = [flapped(0, now, false), flapped(0, now)]
  expect routes.update(links, now)
    == [Change { link: 1, route: :in_use }, Change { link: 0, route: :withdrawn }]
  expect routes.update(links, now + 1h) == []
}

test "a link that was brought back leaves once another has cooled, and returns when it cools" {
  now = Clock.monotonic()
  var routes = Routes.new(2)
  _ = routes.update([flapped(6, now), flapped(3, now, false)], now)

  links = [flapped(6, now), flapped(3, now)]
  expect routes.update(links, now + 150s)
    == [Change { link: 1, route: :in_use }, Change { link: 0, route: :withdrawn }]
  expect routes.update(links, now + 181s) == [Change { link: 0, route: :in_use }]
}

test "the next release is the soonest one that hasn't happened" {
  now = Clock.monotonic()
  links = [flapped(6, now), flapped(3, now), flapped(1, now)]
  expect time_to_next_release(links, now) == 2m + 1us
  expect time_to_next_release(links, now + 2m) == 1us
  expect time_to_next_release(links, now + 150s) == 30s + 1us
  expect time_to_next_release(links, now + 1h) == forever
}
