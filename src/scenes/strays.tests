// Which points are strays, as a client sees it. src/strays.tests checks that they change nothing.
import server/scenarios
import ../geometry { Point, Position }
import ../main { with_server }
import ../route { MaxSkips }
import ./track_helpers {
  baker, blocks_of, each_second, harbor, matches_of, outcome_for, outline_for, rated, reading,
  track,
}

const short_drive: List<Point> = track([(0, 25, 0), (1, 35, 0), (2, 45, 0)])

test "points that are sent twice are strays, unless their time is the last one's" with scenarios {
  with_server(() => {
    expect outline_for(short_drive + short_drive + reading(3, 55, 0), each(0, 3))
      == "{harbor}; 0; 1; 2; 5; 6; strays [3, 4]"
  })
}

test "a resent point has the same time and position, at any accuracy" with scenarios {
  with_server(() => {
    expect outline_for(short_drive + rated(1, 35, 0, 20)) == "{harbor}; 0; 1; 2; strays [3]"
    for other in [reading(1, 36, 0), reading(1, 35, 1)] {
      expect outline_for(short_drive + other) == "{harbor}; 0; 1; 2; BREAK; {harbor}; 3 at 35,0"
    }

    expect outline_for(short_drive + reading(0, 35, 0)) == "{harbor}; 0; 1; 2; BREAK; {harbor}; 3"
  })
}

test "a copy of a skipped point is a stray" with scenarios {
  points = track([(0, 85, 0), (1, 65, 110), (2, 105, 0), (1, 65, 110), (3, 115, 0)])
  with_server(() => {
    expect outline_for(points, 1) == "{harbor}; 0; skip 1; 2; 4; strays [3]"
  })
}

test "only the last 60 points that weren't strays are known when they're resent" with scenarios {
  first = reading(0, 25, 0)
  with_server(() => {
    whole = outline_for(first + each_second(1, 59, 35, 0) + first + first)
    expect whole.ends_with("; strays [60, 61]") and not whole.contains("BREAK")
    broken = outline_for(first + each_second(1, 60, 35, 0) + first)
    expect broken.ends_with("60; BREAK; {harbor}; 61")
  })
}

test "a resend of 60 points is left out, and one of 61 is believed" with scenarios {
  (sixty, sixty_one) = (each_second(0, 59, 65, 110), each_second(0, 60, 65, 110))
  spot = Position { x: 65, y: 110 }
  with_server(() => {
    known = outcome_for(sixty + sixty)
    expect known.strays == List.filled_by(59, i => Size(60 + i))
    expect blocks_of(known.route) == [baker] and matches_of(known.route) == List.filled(61, spot)

    believed = outcome_for(sixty_one + sixty_one)
    expect believed.strays.is_empty()
    expect blocks_of(believed.route) == [baker, "BREAK", baker] and believed.route[62] is :break_off
    expect matches_of(believed.route) == List.filled(122, spot)
  })
}

fn walk_with_jump(accuracy: Int) -> List<Point> {
  track([(0, 0, 15), (10, 0, 25)]) + rated(20, 0, 225, accuracy) + track([(30, 0, 45), (40, 0, 55)])
}

test "a point with an accuracy of over 100 is a stray" with scenarios {
  max_skips: MaxSkips = each(0, 3)
  with_server(() => {
    for accuracy in [101, 5_000, Int.max_value()] {
      expect outline_for(walk_with_jump(accuracy), max_skips)
        == "West Street 0,0 to 0,110; 0; 1; 3; 4; strays [2]"
    }

    believed = outline_for(walk_with_jump(100), max_skips)
    expect believed.contains("; 2; ") and not believed.contains("strays")
  })
}
