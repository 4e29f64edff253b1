// Positions on a flat map. Everything is in whole meters, so answers are the same on every machine.
import json { Json }

// This is far beyond any town, and keeps the products of distances within an Int.
pub type Coordinate = Int where -1_000_000 <= it <= 1_000_000

// Meters east and north of the map's origin.
pub data Position is Json { x: Coordinate, y: Coordinate }

pub fn Position.squared_distance(self, other: Position) -> Size {
  claim result == (other.x - @x) * (other.x - @x) + (other.y - @y) * (other.y - @y)

  east = other.x - @x
  north = other.y - @y
  east * east + north * north
}

// This is rounded down.
pub fn Position.distance(self, other: Position) -> Int {
  claim result >= 0 and result * result <= @squared_distance(other) < (result + 1) * (result + 1)

  @squared_distance(other).isqrt()
}

// Returns the position that is `parts` out of `whole` of the way along the line to `other`.
pub fn Position.part_way_to(self, other: Position, parts: Int, whole: Int) -> Position {
  require 0 <= parts <= whole, whole >= 1

  Position {
    x: (@x * (whole - parts) + other.x * parts + whole / 2).floor_div(whole),
    y: (@y * (whole - parts) + other.y * parts + whole / 2).floor_div(whole),
  }
}

// A location reading: a time in seconds, meters east and north, and how many meters its receiver
// says that it may be off. Any numbers are accepted.
pub data Point is Json { t: Int, x: Int, y: Int, accuracy: Int? = none }

// Returns none for a point that's too far out for any map.
pub fn Point.position(self) -> Position? {
  claim (result is not none) == (-1_000_000 <= min(@x, @y) and max(@x, @y) <= 1_000_000)
  claim if result is some(position) { position.x == @x and position.y == @y }

  Position { x: try Coordinate.of(@x), y: try Coordinate.of(@y) }
}
