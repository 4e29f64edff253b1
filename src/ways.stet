// The shortest legal way from each junction to each other one.
import ./streets { Lane, LaneId }

// There's no first lane if the way starts where it ends.
pub data Way { length: Size, first_lane: LaneId? }

// By the junction where the way starts, and then the one where it ends.
pub type Ways = List<List<Way?>>

// Every way that's listed can be followed, and every drive is at least as long as a listed way.
pub spec fn are_shortest(count: Int, lanes: [Lane], ways: [List<Way?>]) -> Bool {
  can_be_followed(count, lanes, ways) and have_no_shortcut(count, ways, count)
}

pub spec fn way_between(ways: [List<Way?>], start: Int, end: Int) -> Way? {
  row = ways.get(start) else return none
  if 0 <= end < row.size { row[end] } else { none }
}

pub spec fn is_within(ways: [List<Way?>], start: Int, end: Int, length: Int) -> Bool {
  way_between(ways, start, end) is some(way) and way.length <= length
}

spec fn is_square(count: Int, ways: [List<Way?>]) -> Bool {
  ways.size == count and every row in ways { row.size == count }
}

spec fn can_be_followed(count: Int, lanes: [Lane], ways: [List<Way?>]) -> Bool {
  is_square(count, ways)
    and (every junction in 0..count { is_within(ways, junction, junction, 0) })
    and (every lane in lanes { is_within(ways, lane.start, lane.end, lane.length) })
    and every start in 0..count {
      every end in 0..count { leads_on(lanes, ways, start, end) }
    }
}

// If there's a way, its first lane leads to the start of a shorter one.
spec fn leads_on(lanes: [Lane], ways: [List<Way?>], start: Int, end: Int) -> Bool {
  way = way_between(ways, start, end) else return true
  if start == end { return true }
  id = way.first_lane else return false
  lane = lanes.get(id) else return false
  lane.start == start and is_within(ways, lane.end, end, way.length - lane.length)
}

// Whether going by way of one of the first `middles` junctions never helps.
spec fn have_no_shortcut(count: Int, ways: [List<Way?>], middles: Int) -> Bool {
  every middle in 0..middles {
    every start in 0..count {
      every end in 0..count { has_no_shortcut(ways, start, middle, end) }
    }
  }
}

spec fn has_no_shortcut(ways: [List<Way?>], start: Int, middle: Int, end: Int) -> Bool {
  first = way_between(ways, start, middle) else return true
  second = way_between(ways, middle, end) else return true
  is_within(ways, start, end, first.length + second.length)
}

// The Floyd-Warshall algorithm.
pub fn shortest_ways(junction_count: Size, lanes: [Lane]) -> Ways {
  proved require every lane in lanes { lane.start < junction_count and lane.end < junction_count }
  claim are_shortest(junction_count, lanes, result)

  var ways = List.filled_by(junction_count, start => direct_ways(junction_count, lanes, start))
  for middle in 0..junction_count {
    // Between passes, each way's first lane leads to the start of a shorter way.
    invariant can_be_followed(junction_count, lanes, ways)

    // Each pass rules out shortcuts through one more junction.
    invariant have_no_shortcut(junction_count, ways, middle)

    spec before = ways
    take_shortcuts(edit ways, middle)
    proof shortcuts_can_be_followed(junction_count, lanes, before, ways, middle)
    proof shortcuts_stay_taken(junction_count, before, ways, middle)
  }

  ways
}

// Returns the ways from `start` that have at most one lane.
fn direct_ways(junction_count: Size, lanes: [Lane], start: Size) -> List<Way?> {
  proved require every lane in lanes { lane.end < junction_count }
  claim result.size == junction_count
  claim result[start] is some(way) and way.length == 0
  claim every lane in lanes {
    if lane.start == start { result[lane.end] is some(way) and way.length <= lane.length }
  }

  claim every end, known in result {
    if known is some(way) and end != start {
      way.first_lane is some(id)
        and lanes.get(id) is some(lane)
        and (lane.start, lane.end) == (start, end)
        and lane.length == way.length
    }
  }

  var ways = List.filled<Way?>(junction_count, none)
  ways[start] = Way { length: 0, first_lane: none }
  for id, lane in lanes {
    if lane.start != start { continue }
    keep_shorter(edit ways[lane.end], Way { length: lane.length, first_lane: id })
  }

  ways
}

// Sends each way through the `middle` junction, if that's shorter.
fn take_shortcuts(edit ways: Ways, middle: Size) {
  proved require is_square(ways.size, ways) and is_within(ways, middle, middle, 0)
  claim are_improved((old ways).size, old ways, ways, middle)

  count = ways.size
  for start in 0..count {
    invariant every i in 0..start {
      every j in 0..count { is_improved(old ways, i, middle, j, ways[i][j]) }
    }

    invariant every i in start..count { ways[i] == (old ways)[i] }

    first = ways[start][middle] else continue
    for end in 0..count {
      invariant every j in 0..end { is_improved(old ways, start, middle, j, ways[start][j]) }
      invariant every j in end..count { ways[start][j] == (old ways)[start][j] }

      second = ways[middle][end] else continue
      keep_shorter(edit ways[start][end], Way { ..first, length: first.length + second.length })
    }
  }
}

fn keep_shorter(edit known: Way?, way: Way) {
  if known is some(shortest) and shortest.length <= way.length { return }
  known = way
}

spec fn are_improved(count: Int, before: [List<Way?>], after: [List<Way?>], middle: Int) -> Bool {
  is_square(count, after) and every start in 0..count {
    every end in 0..count {
      is_improved(before, start, middle, end, way_between(after, start, end))
    }
  }
}

// Whether `new` is the shorter of the known way and the one through `middle`.
spec fn is_improved(ways: [List<Way?>], start: Int, middle: Int, end: Int, new: Way?) -> Bool {
  if has_no_shortcut(ways, start, middle, end) { return new == way_between(ways, start, end) }
  way_between(ways, start, middle) is some(first)
    and way_between(ways, middle, end) is some(second)
    and new is some(way)
    and way.length == first.length + second.length
    and way.first_lane == first.first_lane
}

proof fn shortcuts_can_be_followed(
  count: Int,
  lanes: [Lane],
  before: [List<Way?>],
  after: [List<Way?>],
  middle: Int,
) {
  require 0 <= middle < count, can_be_followed(count, lanes, before)
  require are_improved(count, before, after, middle)
  claim can_be_followed(count, lanes, after)
}

proof fn shortcuts_stay_taken(count: Int, before: [List<Way?>], after: [List<Way?>], middle: Int) {
  require 0 <= middle < count, have_no_shortcut(count, before, middle)
  require is_square(count, before), are_improved(count, before, after, middle)
  claim have_no_shortcut(count, after, middle + 1)
}
