import ./streets { Street }
import ./town

fn one_block(from: Position, to: Position) -> StreetMap {
  StreetMap([Street { name: "Any Street", is_one_way: false, corners: [from, to] }])
}

// Slides from the spot at (25, 0), on an eastbound lane.
fn slid_x(reading: Position, earliest: Size) -> Int? {
  map = one_block(Position { x: 0, y: 0 }, Position { x: 130, y: 0 })
  nearest_place(map, map.spots[2], reading, earliest)?.position.x
}

test slid_x {
  Position { x: 23, y: -40 }, 0 => 23
  Position { x: 0, y: 0 }, 0    => 20
  Position { x: 60, y: 3 }, 0   => 30
  Position { x: 22, y: 0 }, 28  => 28
  Position { x: 22, y: 0 }, 31  => none
}

test "halves go east and north, on either side of the origin and in both directions" {
  shift = each(0, -100)
  map = one_block(Position { x: shift, y: shift }, Position { x: shift + 1, y: shift + 2 })
  across = one_block(Position { x: shift, y: shift }, Position { x: shift + 2, y: shift + 1 })
  middle = Position { x: shift + 1, y: shift + 1 }
  for block in [map, across] {
    for spot in block.spots {
      expect nearest_place(block, spot, middle, 0) == Place { number: 1, position: middle }
    }
  }
}

// A plain model, which tries every place on the lane.
fn model_place(map: StreetMap, spot: Spot, reading: Position, earliest: Size) -> Place? {
  lane = map.lanes[spot.lane]
  (from, to) = (map.junctions[lane.start], map.junctions[lane.end])
  places = List.filled_by(lane.length + 1, number => Place {
    number,
    position: Position {
      x: from.x + (2 * (to.x - from.x) * number + lane.length).floor_div(2 * lane.length),
      y: from.y + (2 * (to.y - from.y) * number + lane.length).floor_div(2 * lane.length),
    },
  })

  places
    .filter(place => place.number >= earliest and square(place.position, spot.position) <= 25)
    .min_by(place => (square(place.position, reading), place.number))
}

fn square(a: Position, b: Position) -> Int { (a.x - b.x).pow(2) + (a.y - b.y).pow(2) }

test "each of the town's spots slides as the model says, in every direction" {
  map = StreetMap(town.all_streets)
  for spot in map.spots {
    for (east, north) in [(30, 0), (-30, 0), (0, 30), (0, -30), (2, 1), (-1, 2)] {
      reading = Position { x: spot.position.x + east, y: spot.position.y + north }
      expect nearest_place(map, spot, reading, 0) == model_place(map, spot, reading, 0)
    }
  }
}

type Meters = Int where -60 <= it <= 60

test "a spot on any block slides as the model says" (
  span: (Meters, Meters),
  reading: (Meters, Meters),
  earliest: u8,
) {
  if span == (0, 0) { return }
  map = one_block(Position { x: 7, y: -3 }, Position { x: 7 + span.0, y: span.1 - 3 })
  toward = Position { x: reading.0, y: reading.1 }
  for spot in map.spots {
    expect nearest_place(map, spot, toward, earliest) == model_place(map, spot, toward, earliest)
  }
}
