// Makes up journeys through the town, for the demonstration and the tests.
import random
import ./geometry { Point, Position }
import ./streets { LaneId, StreetMap }

// `lanes` is where the vehicle really went, and `points` is what its receiver reported.
pub data Trip { lanes: List<LaneId>, points: List<Point> }

pub data Receiver {
  seconds_between_points: Int = 3,
  wobble: F64 = 10.0,  // the standard deviation of each coordinate, in meters
} where seconds_between_points >= 1

const min_drive = 500  // meters

// At half of this, driving there and turning around is often cheaper than a skip.
const min_wild_jump = 200  // meters

// Drives the shortest way between two random lanes that are well apart.
pub fn drive(map: StreetMap, edit rng: random.Rng, receiver: Receiver = Receiver {}) -> Trip {
  loop {
    first = rng.below(map.lanes.size)
    last = rng.below(map.lanes.size)
    if map.distance_between(first, last) is some(distance) and distance >= min_drive {
      return follow(map, [first] + map.lanes_toward(first, last), edit rng, receiver)
    }
  }
}

// Drives to the pier, takes the ferry, and drives on across the island.
pub fn ferry_ride(map: StreetMap, edit rng: random.Rng) -> Trip {
  mainland = lanes_between(map, "Market Street", "Ferry Pier")
  island = lanes_between(map, "Island Pier", "Lighthouse Road")
  follow(map, mainland + island, edit rng, Receiver {})
}

// Moves the middle reading to the nearest street that's well away from the whole trip. It has to
// land near a street, or it would just be a stray.
pub fn Trip.add_wild_reading(edit self, map: StreetMap) {
  middle = @points.size / 2
  readings = @points.map(point => point.position() else panic("a trip is off the map"))
  places = map.spots.map(spot => spot.position)
  far = places.filter(place => readings.all(reading => reading.distance(place) >= min_wild_jump))
  wild = far.min_by(place => place.distance(readings[middle])) else panic("no street is far enough")
  @points[middle] = Point { ..@points[middle], x: wild.x, y: wild.y }
}

fn lanes_between(map: StreetMap, from: Str, to: Str) -> List<LaneId> {
  first = first_lane_of(map, from)
  [first] + map.lanes_toward(first, first_lane_of(map, to))
}

fn first_lane_of(map: StreetMap, name: Str) -> LaneId {
  map.lanes.find_where(lane => map.streets[lane.street].name == name)
    else panic("the town has no {name}")
}

// Travels along the lanes at a changing speed, and in a straight line over any gap between them.
fn follow(
  map: StreetMap,
  take lanes: List<LaneId>,
  edit rng: random.Rng,
  receiver: Receiver,
) -> Trip {
  var corners = List<Position>()
  for id in lanes {
    corners.push(map.junctions[map.lanes[id].start])
    corners.push(map.junctions[map.lanes[id].end])
  }

  corners.dedup()
  var points = List<Point>(), offset = 15
  for at in 1..corners.size {
    length = corners[at - 1].distance(corners[at])
    while offset < length {
      position = corners[at - 1].part_way_to(corners[at], offset, length)
      points.push(Point {
        t: points.size * receiver.seconds_between_points,
        x: position.x + noise(edit rng, receiver),
        y: position.y + noise(edit rng, receiver),
      })

      offset += rng.between(6, 14) * receiver.seconds_between_points
    }

    offset -= length
  }

  Trip { lanes, points }
}

fn noise(edit rng: random.Rng, receiver: Receiver) -> Int {
  (rng.normal() * receiver.wobble).round().to_int() else panic("the wobble is absurdly large")
}
