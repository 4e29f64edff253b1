// README.md's rule for precise matches, written out again for the claims. None of this runs, and it
// mustn't share places.stet's constants or arithmetic, or one slip would change both.
import ./geometry { Position, is_rounded }
import ./streets { Spot, StreetMap }

// A block in one direction. Its places are numbered from 0 to `length`.
pub spec data Course { from: Position, to: Position, length: Int }

pub spec fn course_of(map: StreetMap, spot: Spot) -> Course? {
  lane = map.lanes.get(spot.lane) else return none
  from = map.junctions.get(lane.start) else return none
  to = map.junctions.get(lane.end) else return none
  Course { from, to, length: lane.length }
}

pub spec fn Course.x(self, number: Int) -> Int { share(@from.x, @to.x, number, @length) }

pub spec fn Course.y(self, number: Int) -> Int { share(@from.y, @to.y, number, @length) }

// A half is rounded up.
spec fn share(from: Int, to: Int, number: Int, length: Int) -> Int {
  opaque
  if length < 1 {
    from
  } else {
    from + (2 * (to - from) * number + length).floor_div(2 * length)
  }
}

pub spec fn Course.has_place(self, number: Int, at: Position) -> Bool {
  0 <= number <= @length and at.x == @x(number) and at.y == @y(number)
}

// The square of a place's distance from (x, y).
pub spec fn Course.square(self, number: Int, x: Int, y: Int) -> Int {
  (x - @x(number)) * (x - @x(number)) + (y - @y(number)) * (y - @y(number))
}

pub spec fn Course.is_close(self, number: Int, spot: Position) -> Bool {
  0 <= number <= @length and @square(number, spot.x, spot.y) <= 5 * 5
}

// Whether a place is close to the spot, and no other from `first` to `last` that's close is nearer
// to (x, y), or as near and earlier.
pub spec fn Course.is_nearest(
  self,
  number: Int,
  spot: Position,
  x: Int,
  y: Int,
  first: Int,
  last: Int,
) -> Bool {
  first <= number <= last and @is_close(number, spot) and every other in first..last + 1 {
    not @is_close(other, spot)
      or @square(number, x, y) < @square(other, x, y)
      or (@square(number, x, y) == @square(other, x, y) and number <= other)
  }
}

pub spec fn Course.nearest(self, spot: Position, x: Int, y: Int, first: Int, last: Int) -> Int? {
  claim if result is some(number) {
    @is_nearest(number, spot, x, y, first, last)
  } else {
    every number in first..last + 1 { not @is_close(number, spot) }
  }

  decreases last - first + 1

  if last < first { return none }
  earlier = @nearest(spot, x, y, first, last - 1)
  if not @is_close(last, spot) { return earlier }
  if earlier is some(best) and @square(best, x, y) <= @square(last, x, y) { best } else { last }
}

pub proof fn part_way_is_place(from: Position, to: Position, number: Size, length: Size) {
  require number <= length, length >= 1
  claim Course { from, to, length }.has_place(number, from.part_way_to(to, number, length))

  geometry.part_way_is_rounded(from, to, number, length)
  position = from.part_way_to(to, number, length)
  rounded_is_share(position.x, from.x, to.x, number, length)
  rounded_is_share(position.y, from.y, to.y, number, length)
}

proof fn rounded_is_share(value: Int, from: Int, to: Int, number: Int, length: Int) {
  require length >= 1
  claim is_rounded(value, from, to, number, length) == (value == share(from, to, number, length))
}

// A spot is close to the place at its offset, and to none that's over 10 places from that.
pub proof fn close_places(map: StreetMap, spot: Spot, number: Int) {
  require map.spots.has(spot)
  claim course_of(map, spot) is some(course)
    and course.is_close(spot.offset, spot.position)
    and if course.is_close(number, spot.position) { spot.offset - 10 <= number <= spot.offset + 10 }

  if course_of(map, spot) is some(course) {
    Course { from, to, length } = course
    rounded_is_share(course.x(number), from.x, to.x, number, length)
    rounded_is_share(course.y(number), from.y, to.y, number, length)
    rounded_is_share(course.x(spot.offset), from.x, to.x, spot.offset, length)
    rounded_is_share(course.y(spot.offset), from.y, to.y, spot.offset, length)
    prove streets.is_measured(map.junctions, map.lanes[spot.lane])
    prove streets.is_on_lane(map.junctions, map.lanes, spot)
    gaps_are_alike(from.x, to.x, spot.position.x, spot.offset, course.x(number), number, length)
    gaps_are_alike(from.y, to.y, spot.position.y, spot.offset, course.y(number), number, length)
    gaps_are_alike(
      from.x,
      to.x,
      spot.position.x,
      spot.offset,
      course.x(spot.offset),
      spot.offset,
      length,
    )
    gaps_are_alike(
      from.y,
      to.y,
      spot.position.y,
      spot.offset,
      course.y(spot.offset),
      spot.offset,
      length,
    )
    one_span_is_long(to.x - from.x, to.y - from.y, length)
  }
}

// This is for one coordinate of a spot and of a place.
proof fn gaps_are_alike(
  from: Int,
  to: Int,
  spot: Int,
  offset: Int,
  place: Int,
  number: Int,
  length: Int,
) {
  require length >= 1, streets.is_share(spot - from, to - from, offset, length)
  require is_rounded(place, from, to, number, length)
  claim if number == offset { -2 <= spot - place <= 2 }
  claim if is_long(to - from, length) and -5 <= spot - place <= 5 { -10 <= number - offset <= 10 }
}

spec fn is_long(span: Int, length: Int) -> Bool { 10 * max(span, -span) >= 7 * length }

proof fn one_span_is_long(east: Int, north: Int, length: Int) {
  require length >= 1, length * length <= east * east + north * north
  claim is_long(east, length) or is_long(north, length)
}
