// A stray changes nothing in a route but the numbers of later points. These tests slip strays into
// a trip, and compare its replies with those of the trip alone.
import random
import ./calls { Calls }
import ./geometry { Point, Position }
import ./protocol { Match, Open, Points, RouteStep, Skip, Update }
import ./route { MaxSkips }
import ./streets { StreetMap }
import ./town
import ./trips

// Some trips begin with a wait that's long enough to reach the limit on provisional steps.
fn make_trip(map: StreetMap, edit rng: random.Rng) -> List<Point> {
  drive = trips.drive(map, edit rng, trips.Receiver { wobble: 5.0 }).points
  wait = if rng.chance(0.1) { 260 } else { rng.below(30) }
  List.filled_by(wait, i => Point { ..drive[0], t: i - wait }) + drive
}

// Makes up points that are all strays, if they follow the part of a trip that's `done`.
fn make_strays(map: StreetMap, edit rng: random.Rng, done: [Point]) -> List<Point> {
  match rng.below(3) {
    0 => [Point { t: rng.between(-300, 300), x: rng.below(800), y: 2_000 }]
    1 => {
      Position { x, y } = map.spots[rng.below(map.spots.size)].position
      [Point { t: rng.between(-300, 300), x, y, accuracy: 100 + (1 << rng.below(20)) }]
    }
    else => done[..max(done.size - 1, 0)].last_items(rng.below(60))
  }
}

// Sends a new journey the points, split at random, and adds up its updates.
fn total_update(
  map: Frozen<StreetMap>,
  edit rng: random.Rng,
  open: Open,
  points: [Point],
) -> Update {
  var calls = Calls(map), sent = 0
  var total = Update { journey: open.journey, confirmed: [], provisional: [], strays: [] }
  _ = calls.answer(:open(open))
  while sent < points.size {
    batch = Points { journey: open.journey, points: points[sent..].first_items(rng.below(40)) }
    sent += batch.points.size
    :update(update) = calls.answer(:points(batch)) else panic("no update")
    total.confirmed += update.confirmed
    total.provisional = update.provisional
    total.strays += update.strays
    total.forced = total.forced or update.forced
  }

  total
}

fn renumbered(steps: [RouteStep], numbers: [Size]) -> List<RouteStep> {
  steps.map(step => match step {
    :matched(found) => RouteStep.matched(Match { ..found, point: numbers[found.point] })
    :skipped(skip) => :skipped(Skip { point: numbers[skip.point] })
    :street(_) | :break_off => step
  })
}

test "strays of any kind only renumber a route" (seed: u16, max_skips: MaxSkips, precise: Bool) {
  map = Frozen.of(StreetMap(town.all_streets))
  var rng = random.new(seed), feed = List<Point>(), numbers = List<Size>(), strays = List<Size>()
  trip = make_trip(map.value, edit rng)
  for i in 0..=trip.size {
    while rng.chance(0.1) {
      for stray in make_strays(map.value, edit rng, trip[..i]) {
        strays.push(feed.size)
        feed.push(stray)
      }
    }

    numbers.push(feed.size)
    feed.push(trip.get(i) else break)
  }

  open = Open { journey: "van", max_skips, precise }
  alone = total_update(map, edit rng, open, trip)
  expect total_update(map, edit rng, open, feed) == Update {
    ..alone,
    confirmed: renumbered(alone.confirmed, numbers),
    provisional: renumbered(alone.provisional, numbers),
    strays,
  }
}
