import graph
import ./town

fn StreetMap.describe(self, id: LaneId) -> Text {
  lane = @lanes[id]
  "{@streets[lane.street].name} to {@junctions[lane.end].x},{@junctions[lane.end].y}"
}

fn StreetMap.lane_called(self, description: Str) -> LaneId? {
  List.filled_by(@lanes.size, id => @describe(id)).find(description)
}

fn way_in_town(from: Str, to: Str) -> List<Text>? {
  map = StreetMap(town.all_streets)
  start = map.lane_called(from) else panic("no lane {from}")
  end = map.lane_called(to) else panic("no lane {to}")
  _ = try map.distance_between(start, end)
  map.lanes_toward(start, end).map(id => map.describe(id))
}

test "a one-way street has a lane in one direction, and another street has both" {
  map = StreetMap(town.all_streets)
  expect map.lane_called("Baker Street to 380,120") is not none
  expect map.lane_called("Baker Street to 0,110") is none
  expect map.lane_called("Old Bridge to 380,10") is not none
  expect map.lane_called("Old Bridge to 540,10") is not none
}

test "a left turn at the roundabout goes three quarters of the way around" {
  expect way_in_town("Market Street to 220,230", "North Parade to 250,470") == [
    "The Circus to 229,209",
    "The Circus to 250,200",
    "The Circus to 271,209",
    "The Circus to 280,230",
    "The Circus to 271,251",
    "The Circus to 250,260",
    "North Parade to 250,345",
    "North Parade to 250,470",
  ]
}

test "the way back to a one-way lane goes around the block" {
  expect way_in_town("Baker Street to 130,110", "Baker Street to 130,110") == [
    "Mill Lane to 130,230",
    "Market Street to 0,230",
    "West Street to 0,110",
    "Baker Street to 130,110",
  ]
}

expect way_in_town("Ferry Pier to 380,-60", "Island Pier to 460,-280") is none

// A corner that's off by a meter would leave two streets unjoined, though they'd seem to meet.
test "no two of the town's junctions nearly meet, and only the water cuts a lane off" {
  map = StreetMap(town.all_streets)
  for i, junction in map.junctions {
    for other in map.junctions[..i] { expect junction.distance(other) >= 20 }
  }

  on_island = map.lanes.map(lane => map.junctions[lane.start].y < -200)
  for from in 0..map.lanes.size {
    for to in 0..map.lanes.size {
      expect (map.distance_between(from, to) is none) == (on_island[from] != on_island[to])
    }
  }
}

test "every way in town is joined up, and is as short as Dijkstra's algorithm finds" {
  map = StreetMap(town.all_streets)
  edges: List<(Int, Int)> = map.lanes.map(lane => (Int(lane.start), Int(lane.end)))
  network = graph.Network.from_edges(map.junctions.size, edges) else panic("a bad junction")
  for from, first in map.lanes {
    shortest = network.shortest_paths([first.end], map.lanes.map(lane => u32(lane.length)))
    for to, last in map.lanes {
      expect map.distance_between(from, to) == shortest.cost(last.start)
      distance = shortest.cost(last.start) else continue
      path = map.lanes_toward(from, to).map(id => map.lanes[id])
      expect path.sum(lane => lane.length) == distance + last.length
      expect path.map(lane => lane.start) + [last.end] == [first.end] + path.map(lane => lane.end)
    }
  }
}

test "spots are spread evenly along both lanes of a block" {
  corners = [Position { x: 0, y: 0 }, Position { x: -24, y: 18 }]
  map = StreetMap([Street { name: "Short Street", is_one_way: false, corners }])
  expect map.spots.map(spot => (spot.lane, spot.offset, spot.position.x, spot.position.y)) == [
    (0, 5, -4, 3),
    (0, 15, -12, 9),
    (0, 25, -20, 15),
    (1, 5, -20, 15),
    (1, 15, -12, 9),
    (1, 25, -4, 3),
  ]
  expect map.spots_near(Position { x: -4, y: 3 }, 9) == [0, 5]
  expect map.spots_near(Position { x: -4, y: 3 }, 10) == [0, 1, 4, 5]
}

type Meters = Int where -400 <= it <= 400

test "spots lie along their lanes, about 10 meters apart and never on a junction" (
  x: Meters,
  y: Meters,
) {
  corners = [Position { x: 7, y: -3 }, Position { x: 7 + x, y: y - 3 }]

  // A shorter block has no whole meter between its junctions.
  if corners[0].distance(corners[1]) < 2 { return }
  map = StreetMap([Street { name: "Any Street", is_one_way: false, corners }])
  expect map.lanes.size == 2
  for id, lane in map.lanes {
    (start, end) = (map.junctions[lane.start], map.junctions[lane.end])
    spots = map.spots.filter(spot => spot.lane == id)
    expect spots.size == (lane.length + 9) / 10
    for i, spot in spots {
      // Rounding to whole meters moves a spot a little from the middle of its piece.
      share = (F64(i) + 0.5) / F64(spots.size)
      expect (F64(spot.position.x - start.x) - share * F64(end.x - start.x)).abs() < 0.501
      expect (F64(spot.position.y - start.y) - share * F64(end.y - start.y)).abs() < 0.501
      expect -0.001 < share * F64(lane.length) - F64(spot.offset) < 1.0
      expect 0 < spot.offset < lane.length
    }
  }
}
