// Positions on a flat map. Everything is in whole meters, so answers are the same on every machine.
import json { Json }

// This is far beyond any town, and keeps the products of distances within an Int.
pub type Coordinate = Int where -1_000_000 <= it <= 1_000_000

// Meters east and north of the map's origin.
pub data Position is Json { x: Coordinate, y: Coordinate }

pub fn Position.squared_distance(self, other: Position) -> Size {
  claim result == (other.x - @x) * (other.x - @x) + (other.y - @y) * (other.y - @y)

  east = other.x - @x
  north = other.y - @y
  east * east + north * north
}

// This is rounded down.
pub fn Position.distance(self, other: Position) -> Int {
  claim result >= 0 and result * result <= @squared_distance(other) < (result + 1) * (result + 1)

  @squared_distance(other).isqrt()
}

// No two positions are this many meters apart.
pub const max_parts = 3_000_000

// Returns the position that is `parts` out of `whole` of the way along the line to `other`.
pub fn Position.part_way_to(self, other: Position, parts: Int, whole: Int) -> Position {
  require 0 <= parts <= whole, 1 <= whole <= max_parts
  claim never panics

  Position {
    x: (@x * (whole - parts) + other.x * parts + whole / 2).floor_div(whole),
    y: (@y * (whole - parts) + other.y * parts + whole / 2).floor_div(whole),
  }
}

// Whether going from `first` to `second` is no step backward, east or north, on a line from `start`
// to `end`.
pub spec fn are_in_order(
  start: Position,
  end: Position,
  first: Position,
  second: Position,
) -> Bool {
  (start.x > end.x or first.x <= second.x)
    and (start.x < end.x or first.x >= second.x)
    and (start.y > end.y or first.y <= second.y)
    and (start.y < end.y or first.y >= second.y)
}

// Whether `value` is the whole number that's nearest to `parts` out of `whole` of the way from
// `start` to `end`, with a half going up.
pub spec fn is_rounded(value: Int, start: Int, end: Int, parts: Int, whole: Int) -> Bool {
  -whole < 2 * ((value - start) * whole - (end - start) * parts) <= whole
}

pub proof fn part_way_is_rounded(start: Position, end: Position, parts: Size, whole: Size) {
  require parts <= whole, 1 <= whole <= max_parts

  spec position = start.part_way_to(end, parts, whole)
  claim is_rounded(position.x, start.x, end.x, parts, whole)
  claim is_rounded(position.y, start.y, end.y, parts, whole)
}

// Rounding keeps two fractions of a line in order.
pub proof fn part_ways_are_in_order(
  start: Position,
  end: Position,
  first_parts: Size,
  first_whole: Size,
  parts: Size,
  whole: Size,
) {
  require first_parts <= first_whole, 1 <= first_whole <= max_parts
  require parts <= whole, 1 <= whole <= max_parts
  require first_parts * whole <= parts * first_whole

  spec first = start.part_way_to(end, first_parts, first_whole)
  spec second = start.part_way_to(end, parts, whole)
  claim are_in_order(start, end, first, second)

  // Both are rounded in the same way.
  part_way_is_rounded(start, end, first_parts, first_whole)
  part_way_is_rounded(start, end, parts, whole)
  rounding_keeps_order(start.x, end.x, first.x, first_parts, first_whole, second.x, parts, whole)
  rounding_keeps_order(start.y, end.y, first.y, first_parts, first_whole, second.y, parts, whole)
}

proof fn rounding_keeps_order(
  start: Int,
  end: Int,
  first: Int,
  first_parts: Int,
  first_whole: Int,
  second: Int,
  parts: Int,
  whole: Int,
) {
  require first_whole >= 1, whole >= 1, first_parts * whole <= parts * first_whole
  require is_rounded(first, start, end, first_parts, first_whole)
  require is_rounded(second, start, end, parts, whole)
  claim (start > end or first <= second) and (start < end or first >= second)
}

// A location reading: a time in seconds, meters east and north, and how many meters its receiver
// says that it may be off. Any numbers are accepted.
pub data Point is Json { t: Int, x: Int, y: Int, accuracy: Int? = none }

// Returns none for a point that's too far out for any map.
pub fn Point.position(self) -> Position? {
  claim (result is not none) == (-1_000_000 <= min(@x, @y) and max(@x, @y) <= 1_000_000)
  claim if result is some(position) { position.x == @x and position.y == @y }

  Position { x: try Coordinate.of(@x), y: try Coordinate.of(@y) }
}
