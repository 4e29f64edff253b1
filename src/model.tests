// Compares the matcher with a slow, plain model of README.md's scoring, on small random maps. The
// model takes the map's lanes and spots as given, and calls nothing else of the matcher's.
import graph
import random
import ./geometry { Point, Position }
import ./journey { Journey }
import ./route { MaxSkips, Step }
import ./streets { Spot, Street, StreetMap }
import ./town

// Corners are on a grid of four by four, so that streets often meet, cross and overlap.
type GridLine = Int where 0 <= it <= 3
data Block { from: (GridLine, GridLine), to: (GridLine, GridLine), is_one_way: Bool }

// A round's work is the square of the spots in range, so hundreds of overlapping blocks take
// minutes.
type Blocks = List<Block> where it.size <= 40

// A reading's time is relative to the one before. It may go backward, or be off the map. It may be
// followed by a copy of the point that's `resends` before it.
type Seconds = Int where -1 <= it <= 12
type Meters = Int where -70 <= it <= 250
type Accuracy = Int where -2 <= it <= 110
type PointsBack = Int where 0 <= it <= 5

data Reading {
  after: Seconds,
  x: Meters,
  y: Meters,
  accuracy: Accuracy?,
  resends: PointsBack?,
  ends_message: Bool,
}

fn map_of(blocks: [Block]) -> Frozen<StreetMap> {
  real_blocks = blocks.filter(block => block.from != block.to)
  Frozen.of(StreetMap(real_blocks.map(block => Street {
    name: "Any Street",
    is_one_way: block.is_one_way,
    corners: [block.from, block.to].map(((x, y)) => Position { x: 60 * x, y: 60 * y }),
  })))
}

fn points_of(readings: [Reading]) -> List<Point> {
  var points = List<Point>(), t = 0
  for reading in readings {
    t += reading.after
    points.push(Point { t, x: reading.x, y: reading.y, accuracy: reading.accuracy })
    if reading.resends is some(back) and back < points.size {
      points.push(points[points.size - 1 - back])
    }
  }

  points
}

fn squared_distance(position: Position, x: Int, y: Int) -> Int {
  (position.x - x).pow(2) + (position.y - y).pow(2)
}

// The cost of a drive in which `between` meters separate the two spots' lanes, if it's plausible.
fn drive_cost(map: StreetMap, from: Spot, to: Spot, between: Int?, seconds: Int) -> Int? {
  first = map.lanes[from.lane]
  last = map.lanes[to.lane]
  (meters, cost) = if from.lane == to.lane and to.offset >= from.offset {
    (to.offset - from.offset, 0)
  } else if (first.start, first.end) == (last.end, last.start) {
    ((first.length - from.offset - to.offset).abs(), 1500)
  } else {
    driven = first.length - from.offset + (try between) + to.offset
    line = squared_distance(from.position, to.position.x, to.position.y).isqrt()
    (driven, 300 + 10 * (driven - line).abs())
  }

  if seconds >= 0 and meters <= 40 * (seconds + 1) { cost } else { none }
}

fn is_near(spot: Spot, point: Point) -> Bool {
  squared_distance(spot.position, point.x, point.y) <= 50 * 50
}

// The indexes of the points that aren't strays.
fn kept_indexes(map: StreetMap, points: [Point]) -> List<Size> {
  var kept = List<Size>()
  for i, point in points {
    recent = kept.last_items(60).map(j => (points[j].t, points[j].x, points[j].y))
    is_resent = recent.has((point.t, point.x, point.y)) and point.t < recent[recent.size - 1].0
    is_worthless = point.accuracy is some(meters) and meters >= 101
    if is_resent or is_worthless { continue }
    if map.spots.any(spot => is_near(spot, point)) { kept.push(i) }
  }

  kept
}

fn closeness(spot: Spot, point: Point) -> Int {
  accuracy = match point.accuracy else 0 {
    1..=4 => 5
    given if given > 50 => 50
    given if given > 0 => given
    else => 10
  }

  100 * squared_distance(spot.position, point.x, point.y) / accuracy.pow(2)
}

// `before` is all the points before this one, apart from strays.
fn is_standing(before: [Point], point: Point) -> Bool {
  before.last_items(60).any(earlier => {
    (earlier.x - point.x).pow(2) + (earlier.y - point.y).pow(2) <= 25 * 25
      and point.t - earlier.t >= 20
  })
}

// The most that a point costs if it stays. Only a standing point has such a limit.
fn staying_limit(map: StreetMap, before: [Point], point: Point) -> Int? {
  if not is_standing(before, point) { return none }
  map.spots.map(spot => closeness(spot, point) + 10).min()
}

fn match_cost(spot: Spot, point: Point, stays: Bool, limit: Int?) -> Int {
  cost = closeness(spot, point)
  if stays and limit is some(most) { min(cost, most) } else { cost }
}

// The lowest cost of any route, worked out with the whole journey in hand. Each match is the
// route's first, or follows an earlier point's, and the points that it passes over are skipped.
fn lowest_cost(map: StreetMap, points: [Point], max_skips: Int) -> Int {
  edges: List<(Int, Int)> = map.lanes.map(lane => (Int(lane.start), Int(lane.end)))
  network = graph.Network.from_edges(map.junctions.size, edges) else panic("a bad junction")
  lengths = map.lanes.map(lane => u32(lane.length))
  from_lane = map.lanes.map(lane => network.shortest_paths([lane.end], lengths))

  kept = kept_indexes(map, points).map(i => points[i])
  var ends = List<List<(Spot, Int)>>()  // the lowest cost of getting to each point's spots
  var finals: List<Int> = if kept.size <= max_skips { [2_000 * kept.size] } else { [] }
  for i, point in kept {
    limit = staying_limit(map, kept[..i], point)
    lowest = map.spots.filter(spot => is_near(spot, point)).map(to => {
      afresh = closeness(to, point)
      var totals: List<Int> = if i <= max_skips { [2_000 * i + afresh] } else { [] }
      for j in max(i - 1 - max_skips, 0)..i {
        for (from, earlier) in ends[j] {
          total = earlier + 2_000 * (i - 1 - j)
          totals.push(total + 10_000 + afresh)
          between = from_lane[from.lane].cost(map.lanes[to.lane].start)
          drive = drive_cost(map, from, to, between, point.t - kept[j].t) else continue
          totals.push(total + drive + match_cost(to, point, from == to, limit))
        }
      }

      (to, totals.min() else panic("no route matches point {i}"))
    })

    rest = kept.size - 1 - i
    if rest <= max_skips { finals += lowest.map(((_, total)) => total + 2_000 * rest) }
    ends.push(lowest)
  }

  finals.min() else panic("there's no route")
}

// The cost of a route, going by the lanes that it lists.
fn cost_of(map: StreetMap, points: [Point], steps: [Step]) -> Int {
  var total = 0, previous: (Spot, Int)? = none, entered = List<Int>(), before = List<Point>()
  for step in steps {
    match step {
      :break_off => {
        total += 10_000
        previous = none
      }
      :skipped(index) => {
        total += 2_000
        before.push(points[index])
      }
      :enter(lane) => entered.push(map.lanes[lane].length)
      :matched(index, id) => {
        spot = map.spots[id]
        point = points[index]
        stays = entered.is_empty() and previous is some((from, _)) and from == spot
        total += match_cost(spot, point, stays, staying_limit(map, before, point))
        if previous is some((from, time)) {
          _ = entered.pop()
          total += drive_cost(map, from, spot, entered.sum(), point.t - time)
            else panic("the drive to point {index} isn't plausible")
        }

        previous = (spot, point.t)
        entered.clear()
        before.push(point)
      }
    }
  }

  total
}

// Returns the final route and the strays.
fn run(
  map: Frozen<StreetMap>,
  messages: [List<Point>],
  max_skips: MaxSkips = 0,
) -> (List<Step>, List<Size>) {
  var journey = Journey(map, max_skips), steps = List<Step>(), strays = List<Size>()
  for points in messages {
    progress = journey.add_points(points)
    steps += progress.confirmed
    strays += progress.strays
  }

  (steps + journey.provisional(), strays)
}

test "confirming early loses nothing: the final route is the cheapest of all" (
  blocks: Blocks,
  readings: List<Reading>,
  max_skips: MaxSkips,
) {
  map = map_of(blocks)
  points = points_of(readings)
  (steps, _) = run(map, points.map(point => [point]), max_skips)
  expect cost_of(map.value, points, steps) == lowest_cost(map.value, points, max_skips)
}

// Readings that are drawn from the whole map seldom stand. These wander around one place in town,
// at anything from four a second to one in five seconds, with a few strays, resends and earlier
// times. Half of the stops have an accuracy for each point.
test "a stop is priced as the model prices it" (seed: u16, max_skips: MaxSkips) {
  map = Frozen.of(StreetMap(town.all_streets))
  var rng = random.new(seed), points = List<Point>(), clock = -50  // in quarter seconds
  Position { x, y } = map.spots[rng.below(map.spots.size)].position
  pace = [1, 2, 4, 20][rng.below(4)]
  spread = rng.between(5, 45)
  has_accuracy = rng.chance(0.5)
  for _ in 0..90 {
    clock += if rng.chance(0.02) { -rng.below(100) } else { rng.between(0, 2 * pace) }
    north = if rng.chance(0.05) { 2_000 } else { rng.between(-spread, spread) }
    accuracy: Int? = if has_accuracy { rng.between(-2, 110) } else { none }
    points.push(Point { t: clock / 4, x: x + rng.between(-spread, spread), y: y + north, accuracy })
    if rng.chance(0.1) { points.push(points[rng.below(points.size)]) }
  }

  (steps, _) = run(map, [points], max_skips)
  expect cost_of(map.value, points, steps) == lowest_cost(map.value, points, max_skips)
}

// The grid is too small for a detour that costs as much as a break, and even the town has few. A
// street that winds over itself without junctions has detours of every length. The points jump
// about on it, mostly with time for a long way around, on a clock that passes zero partway.
test "long detours are weighed against breaks as the model weighs them" {
  var rng = random.new(each(0..10))
  corners = List.filled_by(9, i => Position { x: rng.below(500), y: i % 2 * 300 + rng.below(200) })
  map = Frozen.of(StreetMap([
    Street { name: "Winding Way", is_one_way: each(false, true), corners },
  ]))
  var points = List<Point>(), t = -2_000
  for _ in 0..100 {
    Position { x, y } = map.spots[rng.below(map.spots.size)].position
    t += rng.between(-2, 90)
    points.push(Point { t, x: x + rng.between(-30, 30), y: y + rng.between(-30, 30) })
  }

  max_skips: MaxSkips = each(0, 2)
  (steps, _) = run(map, [copy points], max_skips)
  expect cost_of(map.value, points, steps) == lowest_cost(map.value, points, max_skips)
}

// Two points face each other across a one-way hairpin, and each has just one spot in range. The
// drive between them costs 300, and 20 for each meter that they are from the bend.
test "a drive is chosen over a break until it costs more than 10,000" {
  corners = [(0, 0), (800, 0), (800, 200), (0, 200)].map(((x, y)) => Position { x, y })
  map = Frozen.of(StreetMap([Street { name: "Hairpin", is_one_way: true, corners }]))
  start = each(Int.min_value(), -1_000, -30, 0, Int.max_value() - 60)
  for from_bend in 55..800 by 10 {
    x = 800 - from_bend
    points = [Point { t: start, x, y: -50 }, Point { t: start + 60, x, y: 250 }]
    (steps, _) = run(map, [copy points[..]])
    expect steps.has(:break_off) == (from_bend > 485)
    expect cost_of(map.value, points, steps) == 2 * 2_500 + min(300 + 20 * from_bend, 10_000)
  }
}

test "each point is matched or skipped once and in order, unless it's a stray" (
  blocks: Blocks,
  readings: List<Reading>,
  max_skips: MaxSkips,
) {
  map = map_of(blocks)
  points = points_of(readings)
  (steps, strays) = run(map, [points], max_skips)
  indexes = List.filled_by(points.size, i => Size(i))
  kept = kept_indexes(map.value, points)
  expect strays == indexes.filter(i => not kept.has(i))
  expect steps.filter_map(step => if step is :matched(i, _) | :skipped(i) { i } else { none })
    == indexes.filter(i => not strays.has(i))

  // Each row of skips is within the limit, and comes before any street or break.
  for row in steps.split_where(step => step is :matched(_, _)) {
    skips = row.count(step => step is :skipped(_))
    expect skips <= max_skips and row[..skips].all(step => step is :skipped(_))
  }
}

test "how the points are split changes nothing" (
  blocks: Blocks,
  readings: List<Reading>,
  max_skips: MaxSkips,
) {
  map = map_of(blocks)
  points = points_of(readings)
  var messages: List<List<Point>> = [[]]
  for i, point in points {
    messages[messages.size - 1].push(point)
    if readings[i % readings.size].ends_message { messages.push([]) }
  }

  expect run(map, messages, max_skips) == run(map, [points], max_skips)
}
