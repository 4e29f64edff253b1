// A map of streets, and the shortest legal ways across it.
import json { Json }
import ./geometry { Position, are_in_order, max_parts }
import ./ways { Ways, are_shortest, shortest_ways, way_between }

// A street runs straight from each of its corners to the next, and if it's one-way, only in that
// order. Streets meet where they have a corner at the same position.
pub data Street is Json { name: Text, is_one_way: Bool, corners: List<Position> }

// Indexes into a map's lanes and spots.
pub type LaneId = Size
pub type SpotId = Size

// One legal direction along one block, which is the part of a street between the corner at index
// `block` and the next. `start` and `end` index the map's junctions.
pub data Lane { street: Size, block: Size, start: Size, end: Size, length: Size } where length >= 1

pub fn Lane.is_opposite(self, other: Lane) -> Bool { @start == other.end and @end == other.start }

// A place where a vehicle can be, `offset` meters along a lane.
pub data Spot { lane: LaneId, offset: Size, position: Position }

const max_spot_spacing = 10  // meters

// This many would take some 40 GB. It lets a route keep a spot's id in four bytes.
pub const max_spots = 1 << 30

type Spots = List<Spot> where it.size <= max_spots

pub type StreetMap {
  pub readonly streets: List<Street>,
  pub readonly junctions: List<Position>,
  pub readonly lanes: List<Lane>,
  pub readonly spots: Spots,
  ways: Ways,
}
  // No lane goes the wrong way along its street.
  claim every lane in @lanes { is_allowed(@streets, @junctions, lane) }
  // No legal direction is left out, and streets that share a corner meet there.
  claim every index, street in @streets {
    has_lanes(@lanes, @junctions, index, street, street.corners.size - 1)
  }
  claim are_distinct(@junctions)
  claim every lane in @lanes { is_measured(@junctions, lane) }
  claim every spot in @spots { spot.lane < @lanes.size }
  // Each spot is on its lane, and no part of a lane is far from one.
  claim every spot in @spots { is_on_lane(@junctions, @lanes, spot) }
  claim every id, lane in @lanes { has_spots(@spots, id, lane.length) }
  // Spots and the places at whole offsets come in the same order on the ground as along the lane.
  claim every spot in @spots { is_between_places(@junctions, @lanes, spot) }
  claim are_sorted(@spots)
  claim are_shortest(@junctions.size, @lanes, @ways)

// Whether a lane joins two neighboring corners of its street, in a direction that the street
// allows.
pub spec fn is_allowed(streets: [Street], junctions: [Position], lane: Lane) -> Bool {
  street = streets.get(lane.street) else return false
  first = street.corners.get(lane.block) else return false
  second = street.corners.get(lane.block + 1) else return false
  start = junctions.get(lane.start) else return false
  end = junctions.get(lane.end) else return false
  (start == first and end == second) or (not street.is_one_way and start == second and end == first)
}

// Whether each of a street's first blocks has a lane in each direction that the street allows.
spec fn has_lanes(
  lanes: [Lane],
  junctions: [Position],
  index: Int,
  street: Street,
  blocks: Int,
) -> Bool {
  opaque
  every block in 0..min(blocks, street.corners.size - 1) {
    has_lane(lanes, junctions, index, street.corners[block], street.corners[block + 1])
      and (street.is_one_way
        or has_lane(lanes, junctions, index, street.corners[block + 1], street.corners[block]))
  }
}

spec fn has_lane(
  lanes: [Lane],
  junctions: [Position],
  street: Int,
  from: Position,
  to: Position,
) -> Bool {
  any lane in lanes {
    lane.street == street and junctions.get(lane.start) == from and junctions.get(lane.end) == to
  }
}

spec fn are_distinct(junctions: [Position]) -> Bool {
  opaque
  every j in 0..junctions.size {
    every i in 0..j { junctions[i] != junctions[j] }
  }
}

// Whether a lane's length is that of the line between its ends, rounded down.
pub spec fn is_measured(junctions: [Position], lane: Lane) -> Bool {
  opaque
  start = junctions.get(lane.start) else return false
  end = junctions.get(lane.end) else return false
  square = (end.x - start.x) * (end.x - start.x) + (end.y - start.y) * (end.y - start.y)
  lane.length * lane.length <= square < (lane.length + 1) * (lane.length + 1)
}

// Whether a spot's position is `offset` meters along its lane, to within 2 meters east and north.
pub spec fn is_on_lane(junctions: [Position], lanes: [Lane], spot: Spot) -> Bool {
  opaque
  lane = lanes.get(spot.lane) else return false
  start = junctions.get(lane.start) else return false
  end = junctions.get(lane.end) else return false
  spot.offset < lane.length
    and is_share(spot.position.x - start.x, end.x - start.x, spot.offset, lane.length)
    and is_share(spot.position.y - start.y, end.y - start.y, spot.offset, lane.length)
}

// Whether `moved` is within 2 of `span * offset / length`.
pub spec fn is_share(moved: Int, span: Int, offset: Int, length: Int) -> Bool {
  (moved - 2) * length <= span * offset <= (moved + 2) * length
}

// Whether a spot is between the place at its offset and the next.
pub spec fn is_between_places(junctions: [Position], lanes: [Lane], spot: Spot) -> Bool {
  opaque
  lane = lanes.get(spot.lane) else return false
  start = junctions.get(lane.start) else return false
  end = junctions.get(lane.end) else return false
  spot.offset < lane.length <= max_parts
    and are_in_order(start, end, start.part_way_to(end, spot.offset, lane.length), spot.position)
    and are_in_order(
      start,
      end,
      spot.position,
      start.part_way_to(end, spot.offset + 1, lane.length),
    )
}

pub spec fn are_sorted(spots: [Spot]) -> Bool {
  opaque
  every j in 0..spots.size {
    every i in 0..j { is_before(spots[i], spots[j].lane, spots[j].offset) }
  }
}

spec fn is_before(spot: Spot, lane: Int, offset: Int) -> Bool {
  spot.lane < lane or (spot.lane == lane and spot.offset < offset)
}

// Whether each of a lane's first meters, up to `last`, is at most 5 meters from one of its spots.
spec fn has_spots(spots: [Spot], lane: Int, last: Int) -> Bool {
  opaque
  every meter in 0..=last {
    any spot in spots { spot.lane == lane and meter - 5 <= spot.offset <= meter + 5 }
  }
}

// Whether the second lane starts at the junction where the first one ends.
pub spec fn connects(lanes: [Lane], first: LaneId, second: LaneId) -> Bool {
  first < lanes.size and second < lanes.size and lanes[first].end == lanes[second].start
}

pub spec fn length_of(lanes: [Lane], path: [LaneId]) -> Int {
  path.sum(id => lanes.get(id)?.length else 0)
}

// This takes time for each triple of junctions, which suits a town and not a country.
pub fn StreetMap.new(take streets: List<Street>) -> StreetMap {
  claim result.streets == old streets

  var junctions = List<Position>(), lanes = List<Lane>()
  for index, street in streets {
    invariant are_distinct(junctions)

    // Lanes and junctions are only added, so the streets that are done keep theirs.
    invariant every i in 0..index {
      has_lanes(lanes, junctions, i, streets[i], streets[i].corners.size - 1)
    }

    for block in 0..street.corners.size - 1 {
      start = find_or_add(edit junctions, street.corners[block])
      end = find_or_add(edit junctions, street.corners[block + 1])
      length = junctions[start].distance(junctions[end])
      lanes.push(Lane { street: index, block, start, end, length })
      if not street.is_one_way {
        lanes.push(Lane { street: index, block, start: end, end: start, length })
      }
    }
  }

  spots = place_spots(junctions, lanes)
  StreetMap { ways: shortest_ways(junctions.size, lanes), streets, junctions, lanes, spots }
}

// Cuts each lane into equal pieces, and puts a spot in the middle of each. None is on a junction,
// where it would be on several streets at once.
fn place_spots(junctions: [Position], lanes: [Lane]) -> List<Spot> {
  proved require every lane in lanes { is_measured(junctions, lane) }
  claim every spot in result { is_on_lane(junctions, lanes, spot) }
  claim every id, lane in lanes { has_spots(result, id, lane.length) }
  claim every spot in result { is_between_places(junctions, lanes, spot) }
  claim are_sorted(result)

  var spots = List<Spot>()
  for id, lane in lanes {
    invariant every spot in spots { is_on_lane(junctions, lanes, spot) }
    invariant are_sorted(spots) and every spot in spots { spot.lane < id }

    count = lane.length.ceil_div(max_spot_spacing)
    for piece in 0..count {
      invariant every i in 0..id { has_spots(spots, i, lanes[i].length) }
      invariant piece == 0 or has_spots(spots, id, lane.length * piece / count)
      invariant every spot in spots { is_between_places(junctions, lanes, spot) }
      invariant every spot in spots {
        is_before(spot, id, lane.length * (2 * piece + 1) / (2 * count))
      }

      offset = lane.length * (2 * piece + 1) / (2 * count)
      (start, end) = (junctions[lane.start], junctions[lane.end])
      position = start.part_way_to(end, 2 * piece + 1, 2 * count)
      proof middle_is_near_ends(lane.length, piece, count)
      proof part_way_is_on_line(start, end, lane.length, 2 * piece + 1, 2 * count)
      proof geometry.part_ways_are_in_order(
        start,
        end,
        offset,
        lane.length,
        2 * piece + 1,
        2 * count,
      )
      proof geometry.part_ways_are_in_order(
        start,
        end,
        2 * piece + 1,
        2 * count,
        offset + 1,
        lane.length,
      )
      spots.push(Spot { lane: id, offset, position })
    }
  }

  spots
}

proof fn middle_is_near_ends(length: Int, piece: Int, count: Int) {
  require 0 <= piece < count, 1 <= length <= 10 * count

  spec offset = length * (2 * piece + 1) / (2 * count)
  claim offset < length
  claim offset - 5 <= length * piece / count and length * (piece + 1) / count <= offset + 5
}

proof fn part_way_is_on_line(
  start: Position,
  end: Position,
  length: Size,
  parts: Size,
  whole: Size,
) {
  require parts <= whole, 1 <= whole <= max_parts
  require start.squared_distance(end) < (length + 1) * (length + 1)

  spec position = start.part_way_to(end, parts, whole)
  claim is_share(position.x - start.x, end.x - start.x, length * parts / whole, length)
  claim is_share(position.y - start.y, end.y - start.y, length * parts / whole, length)

  rounding_is_small(
    position.x - start.x,
    end.x - start.x,
    length * parts / whole,
    length,
    parts,
    whole,
  )
  rounding_is_small(
    position.y - start.y,
    end.y - start.y,
    length * parts / whole,
    length,
    parts,
    whole,
  )
}

// `moved` and `offset` are the same share of `span` and of `length`, each rounded by at most 1.
proof fn rounding_is_small(
  moved: Int,
  span: Int,
  offset: Int,
  length: Int,
  parts: Int,
  whole: Int,
) {
  require whole >= 1, -length <= span <= length
  require -whole <= moved * whole - span * parts <= whole
  require -whole <= offset * whole - length * parts <= whole
  claim is_share(moved, span, offset, length)
}

fn find_or_add(edit junctions: List<Position>, corner: Position) -> Size {
  if junctions.find(corner) is some(known) { return known }
  junctions.push(corner)
  junctions.size - 1
}

// Returns the length of the shortest legal way from the end of one lane to the start of another.
pub fn StreetMap.distance_between(self, from: LaneId, to: LaneId) -> Size? {
  require from < @lanes.size, to < @lanes.size
  claim result == @way_length(from, to)

  @ways[@lanes[from].end][@lanes[to].start]?.length
}

pub spec fn StreetMap.way_length(self, from: LaneId, to: LaneId) -> Size? {
  first = @lanes.get(from) else return none
  last = @lanes.get(to) else return none
  way_between(@ways, first.end, last.start)?.length
}

// If any lanes lead from one to the other, `distance_between` finds a way that's no longer.
pub proof fn no_drive_is_shorter(map: StreetMap, from: LaneId, between: [LaneId], to: LaneId) {
  require connects(map.lanes, from, between.first() else to)
  require connects(map.lanes, between.last() else from, to)
  require every i in 1..between.size { connects(map.lanes, between[i - 1], between[i]) }
  claim map.way_length(from, to) is some(distance) and distance <= length_of(map.lanes, between)

  if between.last() is some(last) {
    no_drive_is_shorter(map, from, between[..between.size - 1], last)
  }
}

// Returns the lanes of the shortest way, followed by `to`. There has to be a way.
pub fn StreetMap.lanes_toward(self, from: LaneId, to: LaneId) -> List<LaneId> {
  require from < @lanes.size, to < @lanes.size
  require @distance_between(from, to) is not none
  claim never panics
  claim terminates
  claim @distance_between(from, to) == length_of(@lanes, result[..result.size - 1])
  claim result.last() == to
  claim connects(@lanes, from, result[0])
  claim every i in 1..result.size { connects(@lanes, result[i - 1], result[i]) }

  goal = @lanes[to].start
  var path = List<LaneId>(), junction = @lanes[from].end
  while junction != goal {
    invariant (path.last() else from) < @lanes.size
      and junction == @lanes[path.last() else from].end
    invariant path.is_empty() or connects(@lanes, from, path[0])
    invariant every i in 1..path.size { connects(@lanes, path[i - 1], path[i]) }
    invariant way_between(@ways, junction, goal) is some(rest)
      and @distance_between(from, to) == length_of(@lanes, path) + rest.length
    decreases way_between(@ways, junction, goal)?.length else 0

    next = @ways[junction][goal]?.first_lane else panic("no way leads to this lane")
    path.push(next)
    junction = @lanes[next].end
  }

  path.push(to)
  path
}

// Returns the spots that are at most `radius` meters away, in the order of their ids.
pub fn StreetMap.spots_near(self, position: Position, radius: u16) -> List<SpotId> {
  claim result.is_empty() == not @has_spot_near(position.x, position.y, radius)
  claim every id in result { @is_near(id, position.x, position.y, radius) }
  claim every id in 0..@spots.size {
    if @is_near(id, position.x, position.y, radius) { result.has(id) }
  }

  var near = List<SpotId>()
  for id, spot in @spots {
    // This passes over most of a town without any multiplying.
    if not position.x - radius <= spot.position.x <= position.x + radius { continue }
    if spot.position.squared_distance(position) <= Int(radius) * radius { near.push(id) }
  }

  near
}

pub spec fn StreetMap.has_spot_near(self, x: Int, y: Int, radius: Int) -> Bool {
  any spot in @spots { spot.squared_distance_to(x, y) <= radius * radius }
}

pub spec fn StreetMap.is_near(self, id: Int, x: Int, y: Int, radius: Int) -> Bool {
  @spots.get(id) is some(spot) and spot.squared_distance_to(x, y) <= radius * radius
}

pub spec fn Spot.squared_distance_to(self, x: Int, y: Int) -> Int {
  east = x - @position.x
  north = y - @position.y
  east * east + north * north
}
