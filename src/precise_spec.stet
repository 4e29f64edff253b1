// README.md's rule for precise matches, written out again for the claims. None of this runs, and it
// mustn't share place_finder.stet's constants or arithmetic, or one slip would change both.
import ./geometry { Point, Position, are_in_order, is_rounded }
import ./route { Step, is_legal, last_move, points_in }
import ./streets { Spot, StreetMap }

// A block in one direction. Its places are numbered from 0 to `length`.
pub spec data Course { from: Position, to: Position, length: Int }

pub spec fn course_of(map: StreetMap, spot: Spot) -> Course? {
  lane = map.lanes.get(spot.lane) else return none
  from = map.junctions.get(lane.start) else return none
  to = map.junctions.get(lane.end) else return none
  Course { from, to, length: lane.length }
}

pub spec fn Course.x(self, number: Int) -> Int { share(@from.x, @to.x, number, @length) }

pub spec fn Course.y(self, number: Int) -> Int { share(@from.y, @to.y, number, @length) }

// A half is rounded up.
spec fn share(from: Int, to: Int, number: Int, length: Int) -> Int {
  opaque
  if length < 1 {
    from
  } else {
    from + (2 * (to - from) * number + length).floor_div(2 * length)
  }
}

pub spec fn Course.has_place(self, number: Int, at: Position) -> Bool {
  0 <= number <= @length and at.x == @x(number) and at.y == @y(number)
}

// The square of a place's distance from (x, y).
pub spec fn Course.square(self, number: Int, x: Int, y: Int) -> Int {
  (x - @x(number)) * (x - @x(number)) + (y - @y(number)) * (y - @y(number))
}

pub spec fn Course.is_close(self, number: Int, spot: Position) -> Bool {
  0 <= number <= @length and @square(number, spot.x, spot.y) <= 5 * 5
}

// Whether a place is close to the spot, and no other from `first` to `last` that's close is nearer
// to (x, y), or as near and earlier.
pub spec fn Course.is_nearest(
  self,
  number: Int,
  spot: Position,
  x: Int,
  y: Int,
  first: Int,
  last: Int,
) -> Bool {
  first <= number <= last and @is_close(number, spot) and every other in first..last + 1 {
    not @is_close(other, spot)
      or @square(number, x, y) < @square(other, x, y)
      or (@square(number, x, y) == @square(other, x, y) and number <= other)
  }
}

pub spec fn Course.nearest(self, spot: Position, x: Int, y: Int, first: Int, last: Int) -> Int? {
  claim if result is some(number) {
    @is_nearest(number, spot, x, y, first, last)
  } else {
    every number in first..last + 1 { not @is_close(number, spot) }
  }

  decreases last - first + 1

  if last < first { return none }
  earlier = @nearest(spot, x, y, first, last - 1)
  if not @is_close(last, spot) { return earlier }
  if earlier is some(best) and @square(best, x, y) <= @square(last, x, y) { best } else { last }
}

// The number of the place that a precise route has got to on its current block. A match takes the
// nearest one that isn't behind that.
pub spec fn last_place(map: StreetMap, points: [Point], steps: [Step]) -> Int {
  step = steps.last() else return 0
  before = last_place(map, points, steps[..steps.size - 1])
  match step {
    :enter(_) | :break_off => 0
    :skipped(_) => before
    :matched(index, id) => next_place(map, id, points.get(index), before) else before
  }
}

pub spec fn next_place(map: StreetMap, id: Int, reading: Point?, earliest: Int) -> Int? {
  spot = map.spots.get(id) else return none
  course = course_of(map, spot) else return none
  point = reading else return none
  course.nearest(spot.position, point.x, point.y, earliest, course.length)
}

// Whether `at` is the right place for the last of a precise route's steps, if that's a match.
pub spec fn is_placed(map: StreetMap, points: [Point], steps: [Step], at: Position) -> Bool {
  :matched(_, id) = steps.last() else return true
  spot = map.spots.get(id) else return false
  course = course_of(map, spot) else return false
  course.has_place(last_place(map, points, steps), at)
}

pub spec fn are_known(points: [Point], steps: [Step]) -> Bool {
  every index in points_in(steps) { 0 <= index < points.size }
}

pub proof fn later_points_move_nothing(
  map: StreetMap,
  points: [Point],
  later: [Point],
  steps: [Step],
) {
  require are_known(points, steps)
  claim every end in 0..steps.size + 1 {
    last_place(map, points + later, steps[..end]) == last_place(map, points, steps[..end])
  }

  claim last_place(map, points + later, steps) == last_place(map, points, steps)

  if steps.size > 0 {
    later_points_move_nothing(map, points, later, steps[..steps.size - 1])
  }
}

// However far the matches before it have slid, a match still has a close place that isn't behind
// them.
pub proof fn match_has_place(map: StreetMap, points: [Point], steps: [Step]) {
  require is_legal(map, steps), are_known(points, steps)
  claim if steps.last() is some(:matched(index, id)) {
    next_place(map, id, points.get(index), last_place(map, points, steps[..steps.size - 1]))
      is not none
  }

  claim if last_move(steps) is some(:matched(_, id)) {
    map.spots.get(id) is some(spot)
      and course_of(map, spot) is some(course)
      and course.is_close(last_place(map, points, steps), spot.position)
  } else {
    last_place(map, points, steps) == 0
  }

  if steps.size > 0 {
    before = steps[..steps.size - 1]
    match_has_place(map, points, before)
    if steps.last() is some(:matched(_, id)) {
      close_places(map, map.spots[id], 0)
      if last_move(before) is some(:matched(_, previous)) {
        later_spot_is_closer(map, previous, id, last_place(map, points, before))
      }
    }
  }
}

// A place that's beyond two spots of a lane, and close to the earlier one, is close to both.
proof fn later_spot_is_closer(map: StreetMap, earlier: Size, later: Size, number: Int) {
  require earlier < map.spots.size, later < map.spots.size

  spec first = map.spots[earlier]
  spec second = map.spots[later]

  require first.lane == second.lane, first.offset <= second.offset

  claim if course_of(map, second) is some(course)
      and number > second.offset
      and course.is_close(number, first.position) {
    course.is_close(number, second.position)
  }

  // A lane's spots all have different offsets, so there's a place between these two.
  prove first.offset < second.offset or earlier == later
  if course_of(map, second) is some(course)
      and first.offset < second.offset < number <= course.length {
    Course { from, to, .. } = course
    length = map.lanes[first.lane].length
    prove streets.is_between_places(map.junctions, map.lanes, first)
    prove streets.is_between_places(map.junctions, map.lanes, second)
    geometry.part_ways_are_in_order(from, to, first.offset + 1, length, second.offset, length)
    geometry.part_ways_are_in_order(from, to, second.offset + 1, length, number, length)
    part_way_is_place(from, to, number, length)
    place = from.part_way_to(to, number, length)
    prove are_in_order(from, to, first.position, second.position)
    middle_is_nearer(first.position.x, second.position.x, place.x)
    middle_is_nearer(first.position.y, second.position.y, place.y)
  }
}

pub proof fn places_are_in_order(
  course: Course,
  first: Int,
  second: Int,
  a: Position,
  b: Position,
) {
  require course.length >= 1,
    course.has_place(first, a),
    course.has_place(second, b),
    first <= second
  claim are_in_order(course.from, course.to, a, b)

  Course { from, to, length } = course
  rounded_is_share(a.x, from.x, to.x, first, length)
  rounded_is_share(a.y, from.y, to.y, first, length)
  rounded_is_share(b.x, from.x, to.x, second, length)
  rounded_is_share(b.y, from.y, to.y, second, length)
}

proof fn middle_is_nearer(far: Int, middle: Int, goal: Int) {
  require far <= middle <= goal or far >= middle >= goal
  claim (middle - goal) * (middle - goal) <= (far - goal) * (far - goal)
}

pub proof fn part_way_is_place(from: Position, to: Position, number: Size, length: Size) {
  require number <= length, 1 <= length <= geometry.max_parts
  claim Course { from, to, length }.has_place(number, from.part_way_to(to, number, length))

  geometry.part_way_is_rounded(from, to, number, length)
}

proof fn rounded_is_share(value: Int, from: Int, to: Int, number: Int, length: Int) {
  require length >= 1
  claim is_rounded(value, from, to, number, length) == (value == share(from, to, number, length))
}

// A spot is close to the place at its offset, and to none that's over 10 places from that.
pub proof fn close_places(map: StreetMap, spot: Spot, number: Int) {
  require map.spots.has(spot)
  claim course_of(map, spot) is some(course)
    and course.is_close(spot.offset, spot.position)
    and if course.is_close(number, spot.position) { spot.offset - 10 <= number <= spot.offset + 10 }

  if course_of(map, spot) is some(course) {
    Course { from, to, length } = course

    // The block's longer span bounds the number, and that may be either one.
    rounded_is_share(course.x(number), from.x, to.x, number, length)
    rounded_is_share(course.y(number), from.y, to.y, number, length)
    prove streets.is_on_lane(map.junctions, map.lanes, spot)
    gaps_are_alike(from.x, to.x, spot.position.x, spot.offset, course.x(number), number, length)
    gaps_are_alike(from.y, to.y, spot.position.y, spot.offset, course.y(number), number, length)
    gaps_are_alike(
      from.x,
      to.x,
      spot.position.x,
      spot.offset,
      course.x(spot.offset),
      spot.offset,
      length,
    )
    gaps_are_alike(
      from.y,
      to.y,
      spot.position.y,
      spot.offset,
      course.y(spot.offset),
      spot.offset,
      length,
    )
    one_span_is_long(to.x - from.x, to.y - from.y, length)
  }
}

// This is for one coordinate of a spot and of a place.
proof fn gaps_are_alike(
  from: Int,
  to: Int,
  spot: Int,
  offset: Int,
  place: Int,
  number: Int,
  length: Int,
) {
  require length >= 1, streets.is_share(spot - from, to - from, offset, length)
  require is_rounded(place, from, to, number, length)
  claim if number == offset { -2 <= spot - place <= 2 }
  claim if is_long(to - from, length) and -5 <= spot - place <= 5 { -10 <= number - offset <= 10 }
}

spec fn is_long(span: Int, length: Int) -> Bool { 10 * max(span, -span) >= 7 * length }

proof fn one_span_is_long(east: Int, north: Int, length: Int) {
  require length >= 1, length * length <= east * east + north * north
  claim is_long(east, length) or is_long(north, length)
}
