import ./town

// Returns the spot in town at a position, on the lane that leads to the junction at `heading`.
fn spot_at(map: StreetMap, x: Int, y: Int, heading: (Int, Int)) -> Spot {
  map.spots.first_where(spot => {
    end = map.junctions[map.lanes[spot.lane].end]
    spot.position.x == x and spot.position.y == y and (end.x, end.y) == heading
  }) else panic("no spot at {x},{y}")
}

test "driving straight on only costs at a junction, as far as the vehicle can reach" {
  map = StreetMap(town.all_streets)
  from = spot_at(map, 105, 0, (130, 0))
  expect travel_cost(map, from, from, 0) == 0
  expect travel_cost(map, from, spot_at(map, 125, 0, (130, 0)), 20) == 0
  expect travel_cost(map, from, spot_at(map, 125, 0, (130, 0)), 19) is none
  expect travel_cost(map, from, spot_at(map, 145, 0, (250, 0)), 40) == 300
  expect travel_cost(map, from, spot_at(map, 145, 0, (250, 0)), 39) is none
}

test "a corner costs its detour, and a U-turn has a price of its own" {
  map = StreetMap(town.all_streets)
  from = spot_at(map, 85, 0, (130, 0))

  // The drive is 45 + 45 meters, and the line is 63.
  expect travel_cost(map, from, spot_at(map, 130, 45, (130, 110)), 90) == 300 + 270
  expect travel_cost(map, from, spot_at(map, 65, 0, (0, 0)), 20) == 1_500
  expect travel_cost(map, from, spot_at(map, 65, 0, (0, 0)), 19) is none
}

test "a longer drive only turns around at a junction, and pays just its detour" {
  map = StreetMap(town.all_streets)
  from = spot_at(map, 145, 0, (250, 0))
  behind = spot_at(map, 115, 0, (0, 0))

  // The drive is 105 + 120 + 15 meters, and the line is 30.
  expect travel_cost(map, from, behind, 240) == 300 + 2_100
  expect travel_cost(map, from, behind, 239) is none
}

test "going back along a one-way street means driving around the block" {
  map = StreetMap(town.all_streets)
  from = spot_at(map, 65, 110, (130, 110))
  behind = spot_at(map, 55, 110, (130, 110))
  expect travel_cost(map, from, behind, 489) is none
  expect travel_cost(map, from, behind, 490) == 300 + 4_800
}

test "no drive reaches the island" {
  map = StreetMap(town.all_streets)
  pier = spot_at(map, 380, -55, (380, -60))
  expect travel_cost(map, pier, spot_at(map, 460, -235, (460, -280)), 1_000_000) is none
}

test "reach grows with time, and any two times are safe" {
  expect reach(7, 7) == 40
  expect reach(7, 10) == 160
  expect reach(7, 6) is none
  expect reach(-10, -7) == 160
  expect reach(-7, -10) is none
  expect reach(Int.min_value(), Int.max_value()) == i128(40) << 64
  expect reach(Int.max_value(), Int.min_value()) is none
}

test "an accuracy counts as 5 to 50, or as 10 if it's unknown" {
  known = [(1, 5), (4, 5), (5, 5), (6, 6), (50, 50), (51, 50), (Int.max_value(), 50)]
  for (accuracy, counted) in known {
    expect accuracy_of(Point { t: 0, x: 0, y: 0, accuracy }) == counted
  }

  unknown: List<Int?> = [none, 0, -1, Int.min_value()]
  for accuracy in unknown {
    expect accuracy_of(Point { t: 0, x: 0, y: 0, accuracy }) == 10
  }
}

test "closeness is scaled by the accuracy, and rounded down" {
  spot = spot_at(StreetMap(town.all_streets), 65, 0, (130, 0))
  reading = Position { x: 65, y: -45 }
  expect closeness_cost(spot, reading, 10) == 2_025
  expect closeness_cost(spot, reading, 11) == 1_673
  expect closeness_cost(spot, reading, 5) == 8_100
  expect closeness_cost(spot, reading, 50) == 81
}
