// The rule under "Stops" in README.md, as a client sees it.
import server/scenarios
import ../client
import ../geometry { Point, Position }
import ../main { with_server }
import ../route { MaxSkips }
import ./track_helpers {
  baker, blocks_of, each_second, harbor, matches_of, outcome_for, outline_for, reading, track,
  xs_of,
}

test "a stop whose readings drift backward makes no U-turn" with scenarios {
  stop = each_second(6, 45, 85, 0) + each_second(46, 85, 65, 0)
  with_server(() => {
    steps = outcome_for(reading(0, 25, 0) + stop + reading(90, 115, 0)).route
    expect blocks_of(steps) == [harbor]
    expect matches_of(steps)[1..=80] == List.filled(80, Position { x: 85, y: 0 })
  })
}

test "a stop on a one-way street makes no break" with scenarios {
  stop = each_second(6, 65, 85, 110) + each_second(66, 125, 65, 110)
  with_server(() => {
    steps = outcome_for(reading(0, 25, 110) + stop + reading(130, 115, 110)).route
    expect blocks_of(steps) == [baker]
    expect matches_of(steps)[1..=120] == List.filled(120, Position { x: 85, y: 110 })
  })
}

test "a stop at a junction doesn't go up the side street" with scenarios {
  stop = each_second(6, 35, 245, 0) + each_second(36, 55, 250, 24)
  with_server(() => {
    steps = outcome_for(reading(0, 185, 0) + stop + reading(62, 305, 4)).route
    expect blocks_of(steps) == ["Harbor Road 130,0 to 250,0", "Harbor Road 250,0 to 380,10"]
    expect matches_of(steps)[1..=50] == List.filled(50, Position { x: 245, y: 0 })
  })
}

// Drives to (85, 0) on Harbor Road by t = 6, has these points, and drives on along the same block.
// Returns each match's x. Just the points at y = 230 have to be skipped.
fn matched_xs(between: List<Point>, max_skips: MaxSkips = 0) -> List<Int> {
  points = reading(0, 25, 0) + reading(6, 85, 0) + between + reading(30, 115, 0)
  steps = outcome_for(points, max_skips).route
  expect blocks_of(steps) == [harbor]
  expect client.skipped_points(steps).map(i => points[i]) == between.filter(point => point.y == 230)
  xs_of(steps)
}

fn copies(count: Int, x: Int) -> List<Point> { List.filled(count, Point { t: 26, x, y: 0 }) }

// What `matched_xs` returns if all of the `count` matches between its first and last are at x.
fn all_at(x: Int, count: Int) -> List<Int> { [25] + List.filled(count, x) + [115] }

test "a point stands if one that's 20 seconds earlier is within 25 meters" with scenarios {
  with_server(() => {
    expect matched_xs(reading(26, 65, 0)) == [25, 85, 85, 115]
    expect matched_xs(reading(25, 65, 0)) == [25, 75, 75, 115]
    expect matched_xs(reading(26, 60, 0)) == [25, 85, 85, 115]
    expect matched_xs(reading(26, 59, 0)) == [25, 75, 75, 115]
  })
}

test "only the last 60 points that weren't strays can make a point stand" with scenarios {
  with_server(() => {
    expect matched_xs(copies(59, 80) + reading(26, 65, 0)) == all_at(85, 61)
    expect matched_xs(copies(59, 80) + reading(26, 80, -200) + reading(26, 65, 0)) == all_at(85, 61)
    expect matched_xs(copies(60, 80) + reading(26, 65, 0)) == all_at(75, 62)
  })
}

test "a standing point pays 10 more to stay than at its nearest spot, and may move on"
    with scenarios {
  with_server(() => {
    expect matched_xs(copies(9, 75)) == all_at(85, 10)
    expect matched_xs(copies(11, 75)) == all_at(75, 12)
    expect matched_xs(reading(26, 95, 0)) == [25, 85, 95, 115]
  })
}

test "a standing point stays across a skip, which counts among the last 60 points" with scenarios {
  ending = track([(26, 65, 230), (26, 65, 0)])
  with_server(() => {
    expect matched_xs(track([(25, 65, 230), (26, 65, 0)]), max_skips: 1) == [25, 85, 85, 115]
    expect matched_xs(copies(58, 80) + ending, max_skips: 1) == all_at(85, 60)
    expect matched_xs(copies(59, 80) + ending, max_skips: 1) == all_at(75, 61)
  })
}

test "a steady walk at a meter a second counts as a stop, and one at two doesn't" with scenarios {
  slow = List.filled_by(9, i => Point { t: 10 * i, x: 95 + 10 * i, y: 0 })
  brisk = slow.map(point => Point { ..point, t: point.t / 2 })
  with_server(() => {
    expect outline_for(slow)
      == "{harbor}; 0; 1; 2; 3; 4 at 125,0; 5 at 125,0; 6 at 125,0; 7 at 125,0; 8 at 125,0"
    expect outline_for(brisk) == "{harbor}; 0; 1; 2; 3; Harbor Road 130,0 to 250,0; 4; 5; 6; 7; 8"
  })
}
