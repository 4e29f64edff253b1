// NOTES.md's rules about precise matches, in a client's terms. None of this runs.
part of replies

// Each match is at a place on the block that the client was last told of, within 5 meters of its
// spot. No such place that isn't behind the match before it is nearer to the reading, or as near
// and earlier.
pub proof fn precise_matches_are_nearest(open: OpenJourney, told: [RouteStep], rest: [RouteStep]) {
  require is_up_to_date(open, told, rest), open.is_precise()

  spec journey = open.journey
  spec steps = journey.confirmed + journey.unconfirmed()
  claim every end in 0..=steps.size {
    ends_at_nearest(journey.map.value, journey.points, steps[..end], (told + rest)[..end])
  }

  placed_are_sound(journey.map.value, journey.points, steps, told + rest)
}

// No match is behind the one before it on its block, whether or not there are skips between them.
pub proof fn precise_matches_move_forward(open: OpenJourney, told: [RouteStep], rest: [RouteStep]) {
  require is_up_to_date(open, told, rest), open.is_precise()
  claim moves_forward(told + rest)

  journey = open.journey
  placed_are_sound(
    journey.map.value,
    journey.points,
    journey.confirmed + journey.unconfirmed(),
    told + rest,
  )
}

// `answers_points` gives the strays from the points alone, and this covers the steps.
pub proof fn precise_changes_only_at(
  a: OpenJourney,
  a_told: [RouteStep],
  a_rest: [RouteStep],
  b: OpenJourney,
  b_told: [RouteStep],
  b_rest: [RouteStep],
) {
  require is_up_to_date(a, a_told, a_rest), is_up_to_date(b, b_told, b_rest)
  require have_same_input(a.journey, b.journey)
  claim a_told.size == b_told.size and every i, step in a_told { are_alike(step, b_told[i]) }
  claim a_rest.size == b_rest.size and every i, step in a_rest { are_alike(step, b_rest[i]) }
}

// Whether the last of the `shown` steps is where it should be, if it's a match.
pub spec fn ends_at_nearest(
  map: StreetMap,
  points: [Point],
  steps: [Step],
  shown: [RouteStep],
) -> Bool {
  :matched(found) = shown.last() else return true
  :matched(_, id) = steps.last() else return false
  spot = map.spots.get(id) else return false
  point = points.get(found.point) else return false
  block = current_block(shown) else return false
  course = Course { from: block.from, to: block.to, length: block.from.distance(block.to) }
  earliest = last_place(map, points, steps[..steps.size - 1])
  number = last_place(map, points, steps)
  course.has_place(number, found.at)
    and course.is_nearest(number, spot.position, point.x, point.y, earliest, course.length)
}

pub spec fn moves_forward(steps: [RouteStep]) -> Bool {
  step = steps.last() else return true
  before = steps[..steps.size - 1]
  moves_forward(before)
    and if step is :matched(found) and last_match(before) is some(previous) {
      current_block(before) is some(block)
        and are_in_order(block.from, block.to, previous, found.at)
    } else {
      true
    }
}

// Where the last match was, unless a street or a break has come since.
pub spec fn last_match(steps: [RouteStep]) -> Position? {
  step = steps.last() else return none
  match step {
    :matched(found) => found.at
    :skipped(_) => last_match(steps[..steps.size - 1])
    :street(_) | :break_off => none
  }
}

proof fn placed_are_sound(map: StreetMap, points: [Point], steps: [Step], shown: [RouteStep]) {
  require is_legal(map, steps), precise_spec.are_known(points, steps)
  require describes_ignoring_at(map, steps, shown), are_placed(map, points, [], steps, shown)
  claim every end in 0..=steps.size { ends_at_nearest(map, points, steps[..end], shown[..end]) }
  claim moves_forward(shown)
  claim if last_match(shown) is some(at) {
    route.last_move(steps) is some(:matched(_, id))
      and map.spots.get(id) is some(spot)
      and course_of(map, spot) is some(course)
      and course.has_place(last_place(map, points, steps), at)
  }

  last = steps.size - 1
  if last < 0 { return }
  placed_are_sound(map, points, steps[..last], shown[..last])
  legal_is_joined_up(map, steps, shown)
  precise_spec.match_has_place(map, points, steps)
  if steps[last] is :matched(_, id)
      and shown[last] is :matched(found)
      and course_of(map, map.spots[id]) is some(course) {
    prove streets.is_measured(map.junctions, map.lanes[map.spots[id].lane])
    prove course.length == course.from.distance(course.to)
    if last_match(shown[..last]) is some(previous) {
      earliest = last_place(map, points, steps[..last])
      precise_spec.places_are_in_order(
        course,
        earliest,
        last_place(map, points, steps),
        previous,
        found.at,
      )
    }
  }
}
