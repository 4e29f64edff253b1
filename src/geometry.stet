// Positions on a flat map. Everything is in whole meters, so answers are the same on every machine.
import json { Json }

// This is far beyond any town, and keeps the products of distances within an Int.
pub type Coordinate = Int where -1_000_000 <= it <= 1_000_000

// Meters east and north of the map's origin.
pub data Position is Json { x: Coordinate, y: Coordinate }

pub fn Position.squared_distance(self, other: Position) -> Size {
  east = other.x - @x
  north = other.y - @y
  east * east + north * north
}

// This is rounded down.
pub fn Position.distance(self, other: Position) -> Int { @squared_distance(other).isqrt() }
