// A route is a list of steps. This says which lists can be driven.
import ./streets { LaneId, SpotId, StreetMap }

pub type Step =
  | enter(lane: LaneId)                 // The vehicle drives into a lane.
  | matched(point: Size, spot: SpotId)  // It was here for the point with this index.
  | break_off                           // No plausible drive leads on to the next step.

// A route starts as it does after a break, by entering any lane.
pub spec fn is_legal(map: StreetMap, steps: [Step]) -> Bool { can_continue(map, :break_off, steps) }

pub spec fn can_continue(map: StreetMap, previous: Step, steps: [Step]) -> Bool {
  (steps.size == 0 or may_follow(map, previous, steps[0]))
    and every i in 1..steps.size { may_follow(map, steps[i - 1], steps[i]) }
}

pub spec fn may_follow(map: StreetMap, previous: Step, next: Step) -> Bool {
  match next {
    :break_off => previous is :matched(_, _)
    :enter(lane) => match previous {
      :break_off => lane < map.lanes.size
      :enter(before) => streets.connects(map.lanes, before, lane)
      :matched(_, id) =>
        id < map.spots.size and streets.connects(map.lanes, map.spots[id].lane, lane)
    }
    :matched(_, id) => id < map.spots.size and match previous {
      :break_off => false
      :enter(lane) => map.spots[id].lane == lane
      :matched(_, before) => before < map.spots.size
        and map.spots[before].lane == map.spots[id].lane
        and map.spots[before].offset <= map.spots[id].offset
    }
  }
}

pub spec fn ends_at(steps: [Step], spot: SpotId) -> Bool {
  steps.last() is some(:matched(_, id)) and id == spot
}

// The indexes of the points that a route matches, in its order.
pub spec fn points_in(steps: [Step]) -> [Int] {
  steps.flat_map(step => if step is :matched(point, _) { [Int(point)] } else { [] })
}

pub proof fn points_in_parts(first: [Step], second: [Step]) {
  claim points_in(first + second) == points_in(first) + points_in(second)
}
