// A map of streets.
import json { Json }
import ./geometry { Position }

// A street runs straight from each of its corners to the next, and if it's one-way, only in that
// order. Streets meet where they have a corner at the same position.
pub data Street is Json { name: Text, is_one_way: Bool, corners: List<Position> }
