// A route makes one choice for each point that isn't a stray, and each choice stands for a leg of
// one or more steps.
import ./prices { is_drive, is_shortest }
import ./route { Step, any_match_at, can_continue, points_in }
import ./scoring
import ./streets { SpotId, StreetMap, max_spots }

// This is 0 for a skip, and otherwise gives a spot and whether a break comes before it. Lists of
// these are nearly all of a journey's memory, so it's kept to four bytes.
pub type Choice { code: u32 }

pub Choice is Equal

pub fn Choice.skip() -> Choice { Choice { code: 0 } }

pub fn Choice.match_at(spot: SpotId, has_break: Bool = false) -> Choice {
  proved require spot < max_spots
  claim result.spot() == spot and result.has_break() == has_break

  Choice { code: u32(2 * spot + if has_break { 1 } else { 2 }) }
}

// Returns none for a skip.
pub fn Choice.spot(self) -> SpotId? {
  if @code == 0 { none } else { (@code - 1) / 2 }
}

pub fn Choice.has_break(self) -> Bool { @code % 2 == 1 }

// In these, `from` is the spot of the route's last match, if it has one.
pub spec fn is_possible(map: StreetMap, from: SpotId?, choice: Choice) -> Bool {
  spot = choice.spot() else return true
  start = from else return spot < map.spots.size and not choice.has_break()
  spot < map.spots.size and (choice.has_break() or has_way(map, start, spot))
}

// Returns the steps that a choice adds for the point at `index`.
pub fn leg_of(map: StreetMap, from: SpotId?, choice: Choice, index: Size) -> List<Step> {
  proved require is_possible(map, from, choice)
  claim never panics
  claim terminates
  claim points_in(result) == [Int(index)]
  claim if choice.spot() is some(spot) {
    if choice.has_break() {
      result.first() == :break_off
        and is_drive(result[1..], spot, index)
        and can_continue(map, :break_off, result[1..])
    } else if from is some(start) {
      is_drive(result, spot, index)
        and is_shortest(map, start, result, spot)
        and can_continue(map, any_match_at(start), result)
    } else {
      is_drive(result, spot, index) and can_continue(map, :break_off, result)
    }
  } else {
    result == [:skipped(index)]
  }

  spot = choice.spot() else return [:skipped(index)]
  lane = map.spots[spot].lane
  if choice.has_break() { return [:break_off, :enter(lane), :matched(index, spot)] }
  start = from else return [:enter(lane), :matched(index, spot)]
  drive(map, start, spot, index)
}

// This is `leg_of` for claims. It's empty if there's no such leg, or no list could hold it.
pub spec fn leg_for(map: StreetMap, from: SpotId?, choice: Choice, index: Size) -> [Step] {
  claim result.size <= Size.max_items()

  if is_possible(map, from, choice) and leg_of(map, from, choice, index) returns _ {
    leg_of(map, from, choice, index)
  } else {
    []
  }
}

// A leg's last step is its only match or skip, so no leg begins with the whole of another.
pub proof fn legs_part(map: StreetMap, from: SpotId?, a: Choice, b: Choice, index: Size) {
  require leg_for(map, from, a, index).size > 0
  claim if leg_for(map, from, a, index).is_prefix_of(leg_for(map, from, b, index)) { a == b }
}

fn drive(map: StreetMap, from: SpotId, to: SpotId, index: Size) -> List<Step> {
  proved require has_way(map, from, to)
  claim never panics
  claim can_continue(map, any_match_at(from), result)
  claim points_in(result) == [Int(index)]
  claim is_drive(result, to, index) and is_shortest(map, from, result, to)

  if scoring.is_straight_ahead(map.spots[from], map.spots[to]) { return [:matched(index, to)] }
  lanes = map.lanes_toward(map.spots[from].lane, map.spots[to].lane)
  lanes.map(lane => Step.enter(lane)) + [:matched(index, to)]
}

spec fn has_way(map: StreetMap, from: SpotId, to: SpotId) -> Bool {
  first = map.spots.get(from) else return false
  last = map.spots.get(to) else return false
  (first.lane == last.lane and first.offset <= last.offset)
    or map.way_length(first.lane, last.lane) is not none
}
