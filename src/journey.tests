import ./geometry { Position }
import ./streets { Street }
import ./town

fn town_map() -> Frozen<StreetMap> { Frozen.of(StreetMap(town.all_streets)) }

// Makes points that are five seconds apart.
fn track(positions: [(Int, Int)]) -> List<Point> {
  List.filled_by(positions.size, i => Point { t: 5 * i, x: positions[i].0, y: positions[i].1 })
}

fn route_of(map: Frozen<StreetMap>, points: [Point]) -> List<Step> {
  var journey = Journey(map)
  confirmed = journey.add_points(points).confirmed
  confirmed + journey.provisional()
}

// Lists the streets and breaks among some steps, without repeats.
fn street_names(map: StreetMap, steps: [Step]) -> Text {
  var names = steps.filter_map(step => match step {
    :enter(lane) => map.streets[map.lanes[lane].street].name
    :matched(_, _) | :skipped(_) => none
    :break_off => "BREAK"
  })

  names.dedup()
  names.join(", ")
}

fn streets_of(points: [Point]) -> Text {
  map = town_map()
  street_names(map.value, route_of(map, points))
}

expect streets_of([]) == ""
expect streets_of(track([(60, 12)])) == "Harbor Road"

test "a wobble toward a side street doesn't leave the road" {
  expect streets_of(track([(128, 24)])) == "Mill Lane"
  expect streets_of(track([(40, -8), (85, 10), (128, 24), (180, -5), (215, 6)])) == "Harbor Road"
}

test "streets that have no point on them are filled in" {
  points = [Point { t: 0, x: 170, y: 235 }, Point { t: 20, x: 245, y: 300 }]
  expect streets_of(points) == "Market Street, The Circus, North Parade"
}

test "direction decides between two roads that are side by side" {
  positions = [(821, 400), (819, 350), (822, 300), (818, 250), (820, 210)]
  expect streets_of(track(positions)) == "Depot Lane"
  expect streets_of(track(positions.reversed())) == "Station Road"
}

test "a track that goes the wrong way along a one-way street breaks" {
  positions = [(670, 420), (670, 360)]
  expect streets_of(track(positions)) == "Garden Lane"
  expect streets_of([Point { t: 0, x: 670, y: 60 }, Point { t: 5, x: 670, y: 400 }])
    == "Garden Lane, BREAK, Garden Lane"
}

test "an ordinary drive along a one-way street breaks only if it's the wrong way" {
  positions = List.filled_by(14, i => (670, 430 - 30 * i))
  expect streets_of(track(positions)) == "Garden Lane"
  expect streets_of(track(positions.reversed())).contains("BREAK")
}

test "crossing the river takes a bridge if there's time, and otherwise a break" {
  west = Point { t: 0, x: 375, y: 80 }
  expect streets_of([west, Point { t: 30, x: 520, y: 90 }]) == "River Walk, Old Bridge, Quay Street"
  expect streets_of([west, Point { t: 1, x: 520, y: 90 }]) == "River Walk, BREAK, Quay Street"
}

test "a ferry's points are strays, and the route breaks between the piers" {
  points = track([(380, -30), (382, -58), (405, -120), (430, -170), (458, -240), (460, -265)])
  var journey = Journey(town_map())
  expect journey.add_points(points).strays == [2, 3]
  expect streets_of(points) == "Ferry Pier, BREAK, Island Pier"
}

test "a stray doesn't break the route, however wild it is" {
  wild = each(Int.min_value(), -500, 1_000_000, Int.max_value())
  stray = Point { t: wild, x: wild, y: wild }
  expect streets_of([Point { t: 0, x: 40, y: 3 }, stray, Point { t: 9, x: 90, y: -4 }])
    == "Harbor Road"
}

test "a time that goes backward breaks the route once, and the journey carries on" {
  var points = track([(20, 0), (50, 0), (80, 0), (110, 0), (170, 0)])
  points[1].t = Int.max_value()
  expect streets_of(points) == "Harbor Road, BREAK, Harbor Road"
}

test "a later point overturns a provisional street, which was never confirmed" {
  map = town_map()
  var journey = Journey(map)
  points = track([(40, -8), (85, 10), (128, 24), (180, -5), (215, 6), (290, 0), (340, 9)])
  early = journey.add_points(points[..3]).confirmed
  expect street_names(map.value, early + journey.provisional()) == "Harbor Road, Mill Lane"
  expect not street_names(map.value, early).contains("Mill Lane")

  later = journey.add_points(points[3..]).confirmed
  expect street_names(map.value, early + later) == "Harbor Road"
  expect street_names(map.value, early + later + journey.provisional()) == "Harbor Road"
}

test "rivals that tie forever hold up only a bounded number of steps" {
  map = town_map()
  var journey = Journey(map), confirmed = List<Step>()
  for t in 0..600 {
    // This is between two of the bridge's spots, so a vehicle could face either way.
    confirmed += journey.add_points([Point { t, x: 460, y: 10 }]).confirmed
    expect journey.provisional().size <= 256
    expect confirmed.is_empty() == (t < 255)
  }

  expect confirmed.size + journey.provisional().size == 601
  expect street_names(map.value, confirmed) == "Old Bridge"
}

test "the limit drops only the rivals that dispute the oldest step" {
  var journey = Journey(town_map())
  parked = List.filled_by(256, t => Point { t, x: 655, y: 150 })
  expect journey.add_points(parked[..255]).confirmed.is_empty()
  route = journey.provisional()

  // Rivals that part from the best route at the last two points are left, so those stay in doubt.
  expect journey.add_points(parked[255..]).confirmed == route[..255]
  expect journey.provisional().size == 2
  expect journey.survivors.size > 1
}

test "passing the limit forces nothing if no rival disputes the oldest steps" {
  corners = List.filled_by(301, i => Position { x: 20 * i, y: 0 })
  var journey = Journey(Frozen.of(StreetMap([Street { name: "Long", is_one_way: true, corners }])))
  progress = journey.add_points([Point { t: 0, x: 5, y: 0 }, Point { t: 600, x: 5_995, y: 0 }])
  expect progress.confirmed.size + journey.provisional().size > 256
  expect not progress.is_forced
}

test "skips count toward the limit on provisional steps, and are confirmed like other steps" {
  var journey = Journey(town_map(), max_skips: 1), confirmed = List<Step>()
  for t in 0..600 {
    // The vehicle could face either way on the bridge, and every third reading is on the island.
    confirmed += journey.add_points([
      Point { t, x: 460, y: if t % 3 == 1 { -260 } else { 10 } },
    ]).confirmed
    expect journey.provisional().size <= 256
    expect confirmed.is_empty() == (t < 255)
  }

  expect confirmed.has(:skipped(1))
  expect (confirmed + journey.provisional()).filter(step => step is :skipped(_) | :break_off)
    == List.filled_by(200, i => Step.skipped(3 * i + 1))
}

test "the streets toward a point can be confirmed before its match, and aren't repeated" {
  map = town_map()
  var journey = Journey(map)

  // These are only near Baker Street, and the second is near more than one of its spots.
  early = journey.add_points([Point { t: 0, x: 65, y: 160 }, Point { t: 20, x: 315, y: 166 }])
  expect early.confirmed is [:enter(_), :matched(0, _), :enter(_), :enter(_)]
  expect journey.provisional() is [:matched(1, _)]

  later = journey.add_points([Point { t: 40, x: 375, y: 120 }])
  expect (later.confirmed + journey.provisional()) is [:matched(1, _), :matched(2, _)]
}

// Whether the last of these points is standing.
fn ends_standing(points: [(Int, Int, Int)]) -> Bool {
  readings = points.map(((t, x, y)) => Point { t, x, y })
  var journey = Journey(town_map())
  _ = journey.add_points(readings[..readings.size - 1])
  standing.is_standing(journey.recent, readings[readings.size - 1])
}

test "a stray makes no point stand, even one that's right beside it" {
  expect ends_standing([(0, 85, -50), (20, 85, -45)])
  expect not ends_standing([(0, 85, -51), (20, 85, -45)])
}

test "standing goes by the readings, and not their spots" {
  expect not ends_standing([(0, 85, -13), (20, 85, 13)])
  expect ends_standing([(0, 65, 45), (20, 80, 65)])
}

test "a point can stand after a break, or after a time that goes backward" {
  expect ends_standing([(0, 85, 0), (5, 460, -260), (20, 85, 0)])
  expect ends_standing([(0, 85, 0), (99, 85, 0), (20, 85, 0)])
  expect not ends_standing([(99, 85, 0), (20, 85, 0)])
}

test "any two times can be compared for standing" {
  expect ends_standing([(Int.min_value(), 85, 0), (Int.max_value(), 85, 0)])
  expect not ends_standing([(Int.max_value(), 85, 0), (Int.min_value(), 85, 0)])
}
