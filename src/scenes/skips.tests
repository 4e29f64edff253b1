// The rules under "Skips" in README.md, as a client sees them.
import server/scenarios
import ../geometry { Point }
import ../main { with_server }
import ./request_helpers {
  ask, finish_van, open_journey, open_van, points_request, update_for, van_points, with_field,
}
import ./track_helpers { baker, harbor, outline, outline_for, track }

const market: Text = "Market Street 0,230 to 130,230"
const along_harbor: List<Point> = track([(0, 15, 0), (1, 25, 0), (2, 35, 0), (3, 45, 0)])

test "a wild reading is skipped, ahead of the street that leads to the next match" with scenarios {
  points = track([(0, 85, 0), (1, 95, 0), (2, 65, 110), (4, 165, 0), (5, 175, 0)])
  rest = "Harbor Road 130,0 to 250,0; 3; 4"
  with_server(() => {
    expect outline_for(points, 1) == "{harbor}; 0; 1; skip 2; {rest}"
    expect outline_for(points, 0) == "{harbor}; 0; 1; BREAK; {baker}; 2; BREAK; {rest}"

    message = points_request(points)
    open_with_zero = with_field(open_van, "max_skips", "0")
    expect ask("a", "{open_van}\n{message}") == ask("b", "{open_with_zero}\n{message}")
  })
}

test "a later point takes back provisional skips" with scenarios {
  points = along_harbor + track([(4, 55, 230), (5, 65, 230), (6, 75, 230), (7, 85, 230)])
  doubted = "{harbor}; 0; 1; 2; 3; skip 4; skip 5; skip 6"
  with_server(() => {
    open_journey("b", max_skips: 3)
    update = update_for("b", points[..7])
    expect outline(points, update.confirmed + update.provisional) == doubted
    expect not update.confirmed.any(step => step is :skipped(_))

    expect outline_for(points[..7], 3) == doubted
    expect outline_for(points, 3) == "{harbor}; 0; 1; 2; 3; BREAK; {market}; 4; 5; 6; 7"
  })
}

test "a stray neither adds to a row of skips nor ends one" with scenarios {
  points = along_harbor
    + track([(4, 65, 230), (5, 65, -200), (6, 75, 230)])
    + track([(7, 85, 0), (8, 95, 0), (9, 105, 0), (10, 115, 0)])
  with_server(() => {
    expect outline_for(points, 2) == "{harbor}; 0; 1; 2; 3; skip 4; skip 6; 7; 8; 9; 10; strays [5]"
    expect outline_for(points, 1)
      == "{harbor}; 0; 1; 2; 3; BREAK; {market}; 4; 6; BREAK; {harbor}; 7; 8; 9; 10; strays [5]"
  })
}

test "a skipped point's time doesn't affect the drive" with scenarios {
  t = each(3, 9_999, Int.min_value(), Int.max_value())
  points = track([(10, 25, 0), (11, 35, 0), (t, 45, 0), (13, 55, 0), (14, 65, 0)])
  with_server(() => {
    expect outline_for(points, 1) == "{harbor}; 0; 1; skip 2; 3; 4"
  })
}

test "a route may begin with a skip" with scenarios {
  points = track([(0, 65, 230), (1, 25, 0), (2, 35, 0), (3, 45, 0)])
  with_server(() => { expect outline_for(points, 1) == "skip 0; {harbor}; 1; 2; 3" })
}

// Returns the update and the last reply for a journey that may skip its one point, which is south
// of (65, 0). `fields` is the rest of the point.
fn replies_for_one_point(fields: Str) -> (Text, Text) {
  open_journey("a", max_skips: 1)
  (ask("a", van_points(`{"t":0,"x":65,` + fields + "}")), ask("a", finish_van))
}

test "a lone point is skipped if matching it costs over 2,000" with scenarios {
  with_server(() => {
    for fields in [`"y":-44`, `"y":-45,"accuracy":11`, `"y":-22,"accuracy":1`] {
      (_, end) = replies_for_one_point(fields)
      expect end.contains(`"confirmed":[{"type":"street","name":"Harbor Road"`)
      expect end.ends_with(`}},{"type":"match","point":0,"at":{"x":65,"y":0}}]}`)
    }

    unknown = ["0", "-1", "null"].map(accuracy => `"y":-45,"accuracy":` + accuracy)
    for fields in unknown + [`"y":-45`, `"y":-23,"accuracy":1`] {
      (_, end) = replies_for_one_point(fields)
      expect end == `{"type":"finished","journey":"van","confirmed":[{"type":"skip","point":0}]}`
    }

    expect replies_for_one_point(`"y":-51,"accuracy":100`)
      == (
        `{"type":"update","journey":"van","confirmed":[],"provisional":[],"strays":[0]}`,
        `{"type":"finished","journey":"van","confirmed":[]}`,
      )
  })
}

// README.md gives these under "Limits".
test "a skip can cut a real detour, or drop the few points beyond a real break" with scenarios {
  detour = track([(0, 25, 0), (30, 65, 230), (60, 115, 0)])
  landing = track([(0, 380, -5), (2, 380, -15), (4, 380, -25), (40, 460, -245), (44, 460, -265)])
  with_server(() => {
    expect outline_for(detour, 0).contains("Market Street")
      and not outline_for(detour, 0).contains("BREAK")
    expect outline_for(detour, 1) == "{harbor}; 0; skip 1; 2"
    expect outline_for(landing, 1).contains("BREAK; Island Pier")
    expect outline_for(landing, 2) == "Ferry Pier 380,10 to 380,-60; 0; 1; 2; skip 3; skip 4"
  })
}
