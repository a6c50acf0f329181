import ./history { Verdict }
import ./link { Rows }
import ./penalty { Policy }

const policy = Policy { per_drop: 1000, half_life: 1m, suppress_above: 2000, reuse_below: 750 }

fn Link.probe(edit self, answers: Bool, at: MonotonicTime) {
  number = @newest_with_result + 1
  @begin_probe(number)
  @record(Verdict { number, outcome: if answers { :answered } else { :failed } }, policy, at)
}

// A link that dropped this many times at one instant. Three drops suppress it for two minutes.
fn flapped(
  drops: Int,
  at: MonotonicTime,
  answers: Bool = true,
  rows: Rows = Rows {},
  is_standby: Bool = false,
) -> Link {
  var link = Link.new(rows, is_standby)
  for number in 1..=drops * 2 { link.probe(number % 2 == 1, at) }
  link.probe(answers, at)
  link
}

// The same, but it needs two more replies to rise.
fn recovering(drops: Int, at: MonotonicTime) -> Link { flapped(drops, at, rows: Rows { rise: 3 }) }

fn standby(drops: Int, at: MonotonicTime) -> Link { flapped(drops, at, is_standby: true) }

fn recovering_standby(drops: Int, at: MonotonicTime) -> Link {
  flapped(drops, at, rows: Rows { rise: 3 }, is_standby: true)
}

// The routes that follow the announced ones, if no link has dropped since.
fn chosen(links: [Link], announced: [Route], now: MonotonicTime) -> List<Route> {
  Routes { announced, drops: links.map(link => link.drops) }.choose(links, policy, now)
}

// The positions of the links to use, if none is in use yet.
fn used(links: [Link], now: MonotonicTime) -> List<Int> {
  routes = chosen(links, List.filled(links.size, Route.withdrawn), now)
  List.filled_by(links.size, i => i).filter(i => routes[i] is :in_use)
}

test "every link that answers is used, unless it's suppressed" {
  now = Clock.monotonic()
  links = [flapped(0, now), flapped(3, now), flapped(0, now, false), Link.new(), flapped(2, now)]
  expect used(links, now) == [0, 4]
  expect used(links, now + 2m) == [0, 4]
  expect used(links, now + 2m + 1us) == [0, 1, 4]
}

test "the last link that answers is used, whatever its penalty" {
  now = Clock.monotonic()
  expect used([flapped(0, now, false), flapped(500, now)], now) == [1]
}

test "of the suppressed links, the steadiest one that answers is brought back" {
  now = Clock.monotonic()
  links = [flapped(5, now), flapped(3, now, false), flapped(4, now), flapped(6, now)]
  expect used(links, now) == [2]
}

test "steadiness goes by the penalty now, and not by the number of drops" {
  now = Clock.monotonic()
  expect used([flapped(3, now + 2m), flapped(8, now)], now + 2m) == [1]
}

test "a tie goes to the link in use, or else to the first" {
  now = Clock.monotonic()
  links = [flapped(3, now), flapped(3, now)]
  expect chosen(links, [:withdrawn, :in_use], now) == [:withdrawn, :in_use]
  expect chosen(links, [:withdrawn, :withdrawn], now) == [:in_use, :withdrawn]
  expect chosen(links, [:in_use, :in_use], now) == [:in_use, :withdrawn]
}

test "a recovering link stays out while a healthy one answers, even once it has cooled" {
  now = Clock.monotonic()
  expect used([recovering(1, now), flapped(2, now), recovering(3, now)], now + each(0s, 1h)) == [1]
}

test "a link that's only recovering goes before a suppressed one, even a steadier one in use" {
  // The suppressed link's penalty is down to 1,061 by then.
  now = Clock.monotonic()
  links = [flapped(3, now), recovering(2, now + 90s)]
  expect chosen(links, [:in_use, :withdrawn], now + 90s) == [:withdrawn, :in_use]
}

test "of the recovering links, the steadiest is used, or in a tie the first" {
  now = Clock.monotonic()
  expect used([recovering(2, now), recovering(1, now), recovering(1, now)], now) == [1]
  expect used([recovering(1, now + 2m), recovering(2, now)], now + 2m) == [1]
}

test "a recovering link that's in use stays, whatever the others do" {
  now = Clock.monotonic()
  current = [Route.withdrawn, :in_use]
  expect chosen([recovering(1, now), recovering(2, now)], current, now) == current
  expect chosen([flapped(3, now), recovering(2, now)], current, now) == current
  expect chosen([flapped(0, now), recovering(2, now)], current, now) == [:in_use, :in_use]
}

test "if all are suppressed, it makes no difference which are recovering" {
  now = Clock.monotonic()
  expect chosen([flapped(4, now), recovering(3, now)], [:in_use, :withdrawn], now)
    == [:withdrawn, :in_use]
  expect chosen([flapped(3, now), recovering(4, now)], [:withdrawn, :in_use], now)
    == [:in_use, :withdrawn]
}

test "a recovering link that was brought back stays only if it has cooled" {
  now = Clock.monotonic()
  links = [flapped(0, now), recovering(3, now)]
  expect chosen(links, [:withdrawn, :in_use], now + 2m) == [:in_use, :withdrawn]
  expect chosen(links, [:withdrawn, :in_use], now + 2m + 1us) == [:in_use, :in_use]
}

test "a link that fell and answered again between two updates has to rise" {
  now = Clock.monotonic()
  var routes = Routes.new(2)
  _ = routes.update([flapped(0, now), recovering(0, now)], policy, now)
  expect routes.update([flapped(0, now), recovering(1, now)], policy, now)
    == [Change { position: 1, route: :withdrawn }]
}

test "if that link is the last resort, it stays in use from then on" {
  now = Clock.monotonic()
  var routes = Routes.new(2)
  _ = routes.update([flapped(0, now, false), recovering(0, now)], policy, now)
  expect routes.update([flapped(0, now, false), recovering(1, now)], policy, now) == []
  expect routes.update([flapped(0, now), recovering(1, now)], policy, now)
    == [Change { position: 0, route: :in_use }]
}

test "a standby stays out while an ordinary link can be used, even a less steady one" {
  now = Clock.monotonic()
  expect used([standby(0, now), flapped(2, now), standby(1, now), flapped(0, now)], now) == [1, 3]
}

test "when no ordinary link answers, the standbys are chosen as any links would be" {
  now = Clock.monotonic()
  out = each(flapped(0, now, false), Link.new())
  expect used([out, standby(0, now), standby(3, now), standby(2, now)], now) == [1, 3]
  expect used([out, recovering_standby(1, now), standby(2, now)], now) == [2]
  expect used([out, standby(3, now), recovering_standby(2, now), recovering_standby(1, now)], now)
    == [3]
  expect used([out, standby(4, now), standby(3, now)], now) == [2]
}

test "a recovering standby that's in use stays for another standby, but not for an ordinary link" {
  now = Clock.monotonic()
  (ours, current) = (recovering_standby(1, now), [Route.in_use, :withdrawn])
  expect chosen([ours, standby(0, now)], current, now) == [:in_use, :in_use]
  expect chosen([ours, each(flapped(2, now), recovering(2, now))], current, now)
    == [:withdrawn, :in_use]
}

test "a recovering ordinary link goes before a recovering standby, even a steadier one" {
  now = Clock.monotonic()
  expect used([recovering_standby(1, now), recovering(2, now)], now) == [1]
  expect used([recovering(2, now), recovering_standby(1, now), recovering(1, now)], now) == [2]
}

test "a recovering ordinary link doesn't replace healthy standbys, but keeps them out once in use" {
  now = Clock.monotonic()
  links = [recovering(1, now), standby(0, now), standby(2, now)]
  expect used(links, now) == [1, 2]
  expect chosen(links, [:in_use, :withdrawn, :withdrawn], now) == [:in_use, :withdrawn, :withdrawn]
}

test "a suppressed ordinary link stays out until it has cooled, if a standby isn't suppressed" {
  now = Clock.monotonic()
  links = [flapped(3, now), each(standby(0, now), recovering_standby(1, now))]
  expect chosen(links, [:in_use, :withdrawn], now + 2m) == [:withdrawn, :in_use]
  expect chosen(links, [:withdrawn, :in_use], now + 2m + 1us) == [:in_use, :withdrawn]
}

test "of suppressed links, a standby is brought back only if it's steadier than the ordinary ones" {
  now = Clock.monotonic()
  expect used([flapped(4, now), standby(3, now)], now) == [1]
  expect used([standby(4, now), flapped(3, now)], now) == [1]
  expect chosen([standby(3, now), flapped(3, now)], [:in_use, :withdrawn], now)
    == [:withdrawn, :in_use]
  expect chosen([flapped(3, now), standby(3, now)], [:withdrawn, :in_use], now)
    == [:in_use, :withdrawn]
}

test "nothing is used if nothing answers" {
  now = Clock.monotonic()
  expect used([], now) == []
  expect used([flapped(1, now, false), flapped(3, now, false), Link.new()], now) == []
}

test "a link's first result is announced, and after that only changes are" {
  now = Clock.monotonic()
  var routes = Routes.new(2)
  expect routes.update([Link.new(), Link.new()], policy, now) == []

  links = [flapped(0, now, false), flapped(0, now)]
  expect routes.update(links, policy, now)
    == [Change { position: 1, route: :in_use }, Change { position: 0, route: :withdrawn }]
  expect routes.update(links, policy, now + 1h) == []
}

test "a link that was brought back leaves once another has cooled, and returns when it cools" {
  now = Clock.monotonic()
  var routes = Routes.new(2)
  _ = routes.update([flapped(6, now), flapped(3, now, false)], policy, now)

  links = [flapped(6, now), flapped(3, now)]
  expect routes.update(links, policy, now + 150s)
    == [Change { position: 1, route: :in_use }, Change { position: 0, route: :withdrawn }]
  expect routes.update(links, policy, now + 181s) == [Change { position: 0, route: :in_use }]
}

test "the next release is the soonest one that hasn't happened" {
  now = Clock.monotonic()
  links = [flapped(6, now), flapped(3, now), flapped(1, now)]
  expect time_to_next_release(links, now) == 2m + 1us
  expect time_to_next_release(links, now + 2m) == 1us
  expect time_to_next_release(links, now + 150s) == 30s + 1us
  expect time_to_next_release(links, now + 1h) == forever
}
