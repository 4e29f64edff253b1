// A route is a list of steps. This says which lists can be driven.
import ./streets { LaneId, SpotId, StreetMap }

pub type Step =
  | enter(lane: LaneId)                 // The vehicle drives into a lane.
  | matched(point: Size, spot: SpotId)  // It was here for the point with this index.
  | skipped(point: Size)                // The point with this index isn't believed.
  | break_off                           // No plausible drive leads on to the next step.

// How many points in a row a route may skip.
pub type MaxSkips = Int where 0 <= it <= 3

// A route starts as it does after a break, by entering any lane. Skips come straight after a match,
// or at the very start, and the route goes on as if they weren't there.
pub spec fn is_legal(map: StreetMap, steps: [Step]) -> Bool {
  claim if result {
    every step in steps { is_on_map(map, step) }
  }

  step = steps.last() else return true
  before = steps[..steps.size - 1]
  is_legal(map, before)
    and if step is :skipped(_) {
      last_move(before) is none | some(:matched(_, _))
    } else {
      may_follow(map, last_move(before) else :break_off, step)
    }
}

pub spec fn is_on_map(map: StreetMap, step: Step) -> Bool {
  match step {
    :enter(lane) => lane < map.lanes.size
    :matched(_, spot) => spot < map.spots.size
    :skipped(_) | :break_off => true
  }
}

// The last step that isn't a skip.
pub spec fn last_move(steps: [Step]) -> Step? {
  claim result is not some(:skipped(_))

  step = steps.last() else return none
  if step is :skipped(_) { last_move(steps[..steps.size - 1]) } else { step }
}

// How many skips there are after the last match.
pub spec fn last_row(steps: [Step]) -> Int {
  claim result >= 0

  step = steps.last() else return 0
  if step is :matched(_, _) { return 0 }
  last_row(steps[..steps.size - 1]) + if step is :skipped(_) { 1 } else { 0 }
}

// The most skips that there are with no match between them.
pub spec fn longest_row(steps: [Step]) -> Int {
  claim result >= last_row(steps)

  if steps.size == 0 { 0 } else { max(longest_row(steps[..steps.size - 1]), last_row(steps)) }
}

// This and `may_follow` are for steps that have no skip among them.
pub spec fn can_continue(map: StreetMap, previous: Step, steps: [Step]) -> Bool {
  (steps.size == 0 or may_follow(map, previous, steps[0]))
    and every i in 1..steps.size { may_follow(map, steps[i - 1], steps[i]) }
}

pub spec fn may_follow(map: StreetMap, previous: Step, next: Step) -> Bool {
  match next {
    :skipped(_) => false
    :break_off => previous is :matched(_, _)
    :enter(lane) => match previous {
      :skipped(_) => false
      :break_off => lane < map.lanes.size
      :enter(before) => streets.connects(map.lanes, before, lane)
      :matched(_, id) =>
        id < map.spots.size and streets.connects(map.lanes, map.spots[id].lane, lane)
    }
    :matched(_, id) => id < map.spots.size and match previous {
      :skipped(_) | :break_off => false
      :enter(lane) => map.spots[id].lane == lane
      :matched(_, before) => before < map.spots.size
        and map.spots[before].lane == map.spots[id].lane
        and map.spots[before].offset <= map.spots[id].offset
    }
  }
}

// What may follow a match doesn't depend on which point it's for, so point 0 stands in for any.
pub spec fn any_match_at(spot: SpotId) -> Step { :matched(0, spot) }

// Steps that have no skip, and can follow a legal route, keep it legal and make no row longer.
pub proof fn moves_stay_legal(map: StreetMap, steps: [Step], previous: Step, moves: [Step]) {
  require is_legal(map, steps), can_continue(map, previous, moves)
  require match last_move(steps) else :break_off {
    :matched(_, spot) => previous == any_match_at(spot)
    other => previous == other
  }

  claim is_legal(map, steps + moves) and longest_row(steps + moves) == longest_row(steps)
  claim if moves.size > 0 { last_move(steps + moves) == moves.last() }

  if moves.size > 0 {
    moves_stay_legal(map, steps, previous, moves[..moves.size - 1])
  }
}

pub proof fn start_is_legal(map: StreetMap, start: [Step], rest: [Step]) {
  require is_legal(map, start + rest)
  claim is_legal(map, start)

  if rest.size > 0 { start_is_legal(map, start, rest[..rest.size - 1]) }
}

pub spec fn ends_at(steps: [Step], spot: SpotId) -> Bool {
  last_move(steps) is some(:matched(_, id)) and id == spot
}

// The indexes of the points that a route matches or skips, in its order.
pub spec fn points_in(steps: [Step]) -> [Int] {
  steps.flat_map(step => if step is :matched(point, _) | :skipped(point) {
    [Int(point)]
  } else {
    []
  })
}

pub proof fn points_are_few(steps: [Step]) {
  claim points_in(steps).size <= steps.size

  if steps.size > 0 { points_are_few(steps[..steps.size - 1]) }
}

pub proof fn points_in_parts(first: [Step], second: [Step]) {
  claim points_in(first + second) == points_in(first) + points_in(second)
}
