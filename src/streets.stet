// A map of streets, and the shortest legal ways across it.
import json { Json }
import ./geometry { Position }

// A street runs straight from each of its corners to the next, and if it's one-way, only in that
// order. Streets meet where they have a corner at the same position.
pub data Street is Json { name: Text, is_one_way: Bool, corners: List<Position> }

// Indexes into a map's lanes and spots.
pub type LaneId = Size
pub type SpotId = Size

// One legal direction along one block, which is the part of a street between the corner at index
// `block` and the next. `start` and `end` index the map's junctions.
pub data Lane { street: Size, block: Size, start: Size, end: Size, length: Int } where length >= 1

pub fn Lane.is_opposite(self, other: Lane) -> Bool { @start == other.end and @end == other.start }

// A place where a vehicle can be, `offset` meters along a lane.
pub data Spot { lane: LaneId, offset: Int, position: Position }

const max_spot_spacing = 10  // meters

// The shortest way from one junction to another. There's no first lane if they're the same.
data Way { length: Int, first_lane: LaneId? }

pub type StreetMap {
  pub readonly streets: List<Street>,
  pub readonly junctions: List<Position>,
  pub readonly lanes: List<Lane>,
  pub readonly spots: List<Spot>,
  ways: List<List<Way?>>,  // by the junction where the way starts, and then the one where it ends
}
  // No lane goes the wrong way along its street.
  claim every lane in @lanes { is_allowed(@streets, @junctions, lane) }
  claim every spot in @spots { spot.lane < @lanes.size }
  claim every start, row in @ways { all_leave(@lanes, start, row) }

// Whether a lane joins two neighboring corners of its street, in a direction that the street
// allows.
pub spec fn is_allowed(streets: [Street], junctions: [Position], lane: Lane) -> Bool {
  street = streets.get(lane.street) else return false
  first = street.corners.get(lane.block) else return false
  second = street.corners.get(lane.block + 1) else return false
  start = junctions.get(lane.start) else return false
  end = junctions.get(lane.end) else return false
  (start == first and end == second) or (not street.is_one_way and start == second and end == first)
}

// Whether the second lane starts at the junction where the first one ends.
pub spec fn connects(lanes: [Lane], first: LaneId, second: LaneId) -> Bool {
  first < lanes.size and second < lanes.size and lanes[first].end == lanes[second].start
}

spec fn all_leave(lanes: [Lane], start: Int, ways: [Way?]) -> Bool {
  every way in ways {
    if way is some(known) and known.first_lane is some(id) {
      id < lanes.size and lanes[id].start == start
    }
  }
}

// This takes time for each triple of junctions, which suits a town and not a country.
pub fn StreetMap.new(take streets: List<Street>) -> StreetMap {
  claim result.streets == old streets

  var junctions = List<Position>(), lanes = List<Lane>()
  for index, street in streets {
    invariant every lane in lanes { is_allowed(streets, junctions, lane) }

    for block in 0..street.corners.size - 1 {
      start = find_or_add(edit junctions, street.corners[block])
      end = find_or_add(edit junctions, street.corners[block + 1])
      length = junctions[start].distance(junctions[end])
      lanes.push(Lane { street: index, block, start, end, length })
      if not street.is_one_way {
        lanes.push(Lane { street: index, block, start: end, end: start, length })
      }
    }
  }

  spots = place_spots(junctions, lanes)
  ways = shortest_ways(junctions.size, lanes)
  StreetMap { streets, junctions, lanes, spots, ways }
}

// Cuts each lane into equal pieces, and puts a spot in the middle of each. None is on a junction,
// where it would be on several streets at once.
fn place_spots(junctions: [Position], lanes: [Lane]) -> List<Spot> {
  var spots = List<Spot>()
  for id, lane in lanes {
    count = lane.length.ceil_div(max_spot_spacing)
    for piece in 0..count {
      offset = lane.length * (2 * piece + 1) / (2 * count)
      position = junctions[lane.start].part_way_to(junctions[lane.end], 2 * piece + 1, 2 * count)
      spots.push(Spot { lane: id, offset, position })
    }
  }

  spots
}

fn find_or_add(edit junctions: List<Position>, corner: Position) -> Size {
  if junctions.find(corner) is some(known) { return known }
  junctions.push(corner)
  junctions.size - 1
}

// The Floyd-Warshall algorithm.
fn shortest_ways(junction_count: Size, lanes: [Lane]) -> List<List<Way?>> {
  claim every start, row in result { all_leave(lanes, start, row) }

  var ways = List.filled_by(junction_count, start => direct_ways(junction_count, lanes, start))
  for middle in 0..junction_count {
    for start in 0..junction_count {
      first = ways[start][middle] else continue
      for end in 0..junction_count {
        second = ways[middle][end] else continue
        keep_shorter(edit ways[start][end], Way { ..first, length: first.length + second.length })
      }
    }
  }

  ways
}

// Returns the ways from `start` that have at most one lane.
fn direct_ways(junction_count: Size, lanes: [Lane], start: Size) -> List<Way?> {
  claim all_leave(lanes, start, result)

  var ways = List.filled<Way?>(junction_count, none)
  ways[start] = Way { length: 0, first_lane: none }
  for id, lane in lanes {
    if lane.start != start { continue }
    keep_shorter(edit ways[lane.end], Way { length: lane.length, first_lane: id })
  }

  ways
}

fn keep_shorter(edit known: Way?, way: Way) {
  if known is some(shortest) and shortest.length <= way.length { return }
  known = way
}

// Returns the length of the shortest legal way from the end of one lane to the start of another.
pub fn StreetMap.distance_between(self, from: LaneId, to: LaneId) -> Int? {
  @ways[@lanes[from].end][@lanes[to].start]?.length
}

// Returns the lanes of that way, followed by `to`. There has to be a way.
pub fn StreetMap.lanes_toward(self, from: LaneId, to: LaneId) -> List<LaneId> {
  claim result.last() == to
  claim connects(@lanes, from, result[0])
  claim every i in 1..result.size { connects(@lanes, result[i - 1], result[i]) }

  goal = @lanes[to].start
  var path = List<LaneId>(), junction = @lanes[from].end
  while junction != goal {
    invariant (path.last() else from) < @lanes.size
      and junction == @lanes[path.last() else from].end
    invariant path.is_empty() or connects(@lanes, from, path[0])

    next = @ways[junction][goal]?.first_lane else panic("no way leads to this lane")
    path.push(next)
    junction = @lanes[next].end
  }

  path.push(to)
  path
}

// Returns the spots that are at most `radius` meters away, in the order of their ids.
pub fn StreetMap.spots_near(self, position: Position, radius: Int) -> List<SpotId> {
  claim result.is_empty() == not @has_spot_near(position.x, position.y, radius)

  var near = List<SpotId>()
  for id, spot in @spots {
    if spot.position.squared_distance(position) <= radius * radius { near.push(id) }
  }

  near
}

pub spec fn StreetMap.has_spot_near(self, x: Int, y: Int, radius: Int) -> Bool {
  any spot in @spots {
    east = x - spot.position.x
    north = y - spot.position.y
    east * east + north * north <= radius * radius
  }
}
