// Sends the same points to a plain journey and a precise one. A model works out the precise replies
// from the plain ones and README.md's rule, and calls none of the code that slides a match.
import random
import ./calls { Calls }
import ./protocol { Block, Call, Open, Points }
import ./route { MaxSkips }
import ./town

fn square(place: Position, x: Int, y: Int) -> Int { (place.x - x).pow(2) + (place.y - y).pow(2) }

fn places_of(block: Block) -> List<Position> {
  Block { from, to, .. } = block
  length = square(from, to.x, to.y).isqrt()
  List.filled_by(length + 1, number => Position {
    x: from.x + (2 * (to.x - from.x) * number + length).floor_div(2 * length),
    y: from.y + (2 * (to.y - from.y) * number + length).floor_div(2 * length),
  })
}

fn model_route(plain: [RouteStep], points: [Point]) -> List<RouteStep> {
  var route = List<RouteStep>(), ahead = List<Position>()
  for step in plain {
    if step is :street(block) { ahead = places_of(block) }
    :matched(Match { point, at: spot }) = step else {
      route.push(step)
      continue
    }

    close = ahead.filter(place => square(place, spot.x, spot.y) <= 25)
    at = close.min_by(place => square(place, points[point].x, points[point].y))
      else panic("point {point} has no place")
    route.push(:matched(Match { point, at }))
    ahead.remove_range(0, ahead.find(at) else panic("a place was lost"))
  }

  route
}

// A slow wander from some spot in town, with a few strays, jumps and earlier times.
fn wander(map: StreetMap, edit rng: random.Rng) -> List<Point> {
  var points = List<Point>(), x = 0, y = 0, t = 0
  spread = rng.between(0, 20)
  for i in 0..60 {
    if i == 0 or rng.chance(0.03) {
      spot = map.spots[rng.below(map.spots.size)].position
      x = spot.x
      y = spot.y
    }

    x += rng.between(-8, 8)
    y += rng.between(-8, 8)
    t += if rng.chance(0.02) { -5 } else { rng.below(4) }
    north = if rng.chance(0.1) { 2_000_000 } else { rng.between(-spread, spread) }
    accuracy = rng.between(-2, 60)
    points.push(Point { t, x: x + rng.between(-spread, spread), y: y + north, accuracy })
  }

  points
}

test "each precise reply is the plain one, with its matches slid as the model says" (
  seed: u16,
  max_skips: MaxSkips,
) {
  map = Frozen.of(StreetMap(town.all_streets))
  var rng = random.new(seed), calls = Calls(map)
  points = wander(map.value, edit rng)
  _ = calls.answer(:open(Open { journey: "plain", max_skips }))
  _ = calls.answer(:open(Open { journey: "precise", max_skips, precise: true }))
  var sent = 0, told = List<RouteStep>(), provisional = List<RouteStep>()
  while sent < points.size {
    batch = points[sent..].first_items(rng.below(8))
    sent += batch.size
    :update(plain) =
      calls.answer(:points(Points { journey: "plain", points: batch })) else panic("no update")
    :update(precise) =
      calls.answer(:points(Points { journey: "precise", points: batch })) else panic("no update")
    expected = model_route(told + plain.confirmed + plain.provisional, points)[told.size..]
    expect precise.confirmed == expected[..plain.confirmed.size]
    expect precise.provisional == expected[plain.confirmed.size..]
    expect precise.strays == plain.strays
    told += plain.confirmed
    provisional = precise.provisional
  }

  :finished(end) = calls.answer(:finish(Call { journey: "precise" })) else panic("not finished")
  expect end.confirmed == provisional
}
