// The rules under "Precise matches" in README.md, as a client sees them.
import server/scenarios
import ../geometry { Point, Position }
import ../main { with_server }
import ./request_helpers {
  ask, finish_van, open_journey, open_van, update_for, van_opened, van_refused, with_field,
}
import ./track_helpers {
  each_second, harbor, matches_of, outcome_for, outline, outline_for, rated, reading, track, xs_of,
}

const walk: List<Point> =
  track([(0, 21, 3), (1, 23, -2), (2, 26, 4), (3, 29, 0), (4, 32, 1), (5, 38, -3)])

test "a precise journey's matches slide toward their readings" with scenarios {
  with_server(() => {
    expect outline_for(walk, precise: true)
      == "{harbor}; 0 at 21,0; 1 at 23,0; 2 at 26,0; 3; 4 at 32,0; 5 at 38,0"
  })
}

test "another journey stays at its spots, beside a precise one" with scenarios {
  open_other = each(open_van, with_field(open_van, "precise", "false")).replace("van", "other")
  with_server(() => {
    open_journey("a", precise: true)
    expect ask("a", open_van) == van_refused("already_open")
    expect ask("a", open_other).contains("opened")
    for (name, xs) in [("other", [25, 25, 25, 25, 35, 35]), ("van", [21, 23, 26, 29, 32, 38])] {
      update = update_for("a", walk, name)
      expect xs_of(update.confirmed + update.provisional) == xs
    }

    // The name doesn't stay precise.
    expect ask("a", finish_van).contains("finished")
    expect ask("a", open_van) == van_opened
    expect matches_of(update_for("a", walk[..1]).provisional) == [Position { x: 25, y: 0 }]
  })
}

test "a match slides at most 5 meters from its spot, provisional or not" with scenarios {
  points = track([(0, 22, 0), (0, 73, 0)])
  with_server(() => {
    expect outline_for(points, precise: true) == "{harbor}; 0; 1 at 70,0"
    open_journey("b", precise: true)
    expect outline(points, update_for("b", points).provisional) == "{harbor}; 0; 1 at 70,0"
  })
}

test "a match slides no further than its block's corner, and starts afresh after a break"
    with scenarios {
  points = track([(0, 376, -24), (4, 383, -66), (20, 420, -150), (40, 455, -244), (44, 462, -268)])
  with_server(() => {
    expect outline_for(points, precise: true)
      == "Ferry Pier 380,10 to 380,-60; 0 at 380,-24; 1 at 380,-60; BREAK; "
        + "Island Pier 460,-230 to 460,-280; 3 at 460,-244; 4 at 460,-268; strays [2]"
  })
}

test "each match slides toward its own reading, after a skip or a stray and at any accuracy"
    with scenarios {
  points = track([(0, 82, 2), (1, 65, 110), (2, 65, -200), (3, 112, -3), (5, 141, 4)])
    + rated(7, 168, 0, 30)
  with_server(() => {
    expect outline_for(points, 1, precise: true)
      == "{harbor}; 0 at 82,0; skip 1; 3 at 112,0; "
        + "Harbor Road 130,0 to 250,0; 4 at 141,0; 5; strays [2]"
  })
}

test "a precise journey's matches slide to their own readings, past every kind of stray"
    with scenarios {
  points = walk[..2] + walk[..1] + rated(2, 90, 0, 101) + track([(3, 29, 0), (4, 38, 1)])
  with_server(() => {
    expect outline_for(points, precise: true)
      == "{harbor}; 0 at 21,0; 1 at 23,0; 4; 5 at 38,0; strays [2, 3]"
  })
}

test "a place is rounded north from a half, and the first of two wins a tie" with scenarios {
  with_server(() => {
    expect outline_for(track([(0, 166, 112), (2, 190, 120), (4, 214, 110)]), precise: true)
      == "Baker Street 130,110 to 250,115; 0; 1 at 190,113; 2 at 213,113"
    expect outline_for(track([(0, 810, 452), (2, 821, 440)]), precise: true)
      == "Depot Lane 800,460 to 830,430; 0 at 809,451; 1 at 820,440"
  })
}

test "a precise match waits for a reading that's behind the last match, even across a skip"
    with scenarios {
  with_server(() => {
    expect outline_for(track([(0, 28, 0), (1, 22, 0), (2, 29, 0), (3, 45, 0)]), precise: true)
      == "{harbor}; 0; 1 at 28,0; 2; 3"
    across_skip = track([(0, 15, 0), (1, 28, 0), (2, 65, 230), (3, 22, 0), (4, 45, 0)])
    expect outline_for(across_skip, 1, precise: true) == "{harbor}; 0; 1; skip 2; 3 at 28,0; 4"

    // Here the first match is confirmed before the readings that it holds back have arrived.
    steps = outcome_for(reading(0, 28, 110) + each_second(1, 300, 22, 110), precise: true).route
    expect matches_of(steps) == List.filled(301, Position { x: 28, y: 110 })
  })
}

test "one poor reading holds back the precise matches after it" with scenarios {
  points = reading(0, 61, 0)
    + rated(1, 100, 0, 50)
    + track([(2, 62, 0), (3, 63, 0), (4, 64, 0), (5, 65, 0), (9, 105, 0)])
  with_server(() => {
    expect outline_for(points, precise: true)
      == "{harbor}; 0; 1 at 70,0; 2 at 70,0; 3 at 70,0; 4 at 70,0; 5 at 70,0; 6"
  })
}
