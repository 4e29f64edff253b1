import ./client { Track }
import ./geometry { Point }
import ./protocol { Match, Skip, Update }

fn block(from_x: Int, to_x: Int) -> RouteStep {
  :street(Block { name: "Elm", from: Position { x: from_x, y: 7 }, to: Position { x: to_x, y: 7 } })
}

fn at(x: Int) -> RouteStep { :matched(Match { point: 0, at: Position { x, y: 7 } }) }

test "a route is drawn through its junctions, but not across a break or past a U-turn" {
  start = [block(0, 50), at(20)]
  expect path_data(legs(start + [block(50, 90), at(60)])) == "M20 -7M20 -7L50 -7L60 -7"
  expect path_data(legs(start + [:break_off, block(70, 90), at(80)])) == "M20 -7M80 -7"
  expect path_data(legs(start + [at(30), block(50, 0), at(10)])) == "M20 -7M20 -7L30 -7M30 -7L10 -7"
}

test "a provisional stretch shows for one frame, and is solid once it's confirmed" {
  route: List<RouteStep> = [block(0, 50), at(20), at(30)]
  recording = Recording {
    track: Track { name: "<van>", points: [Point { t: 0, x: 21, y: 9 }] },
    updates: [
      Update { journey: "<van>", confirmed: route[..2], provisional: route[2..], strays: [] },
    ],
    route,
  }

  svg = draw([], [recording]).text()
  expect svg.contains(`<title>&lt;van&gt;</title><circle cx="21" cy="-9"`)
  expect svg.contains(
    `<path d="M20 -7L30 -7" stroke-dasharray="2 8" visibility="hidden">`
      + `<set attributeName='visibility' to='visible' begin='600ms' dur='600ms'/>`
  )
  expect svg.contains(
    `<path d="M20 -7L30 -7"><set attributeName='visibility' to='hidden' begin='0ms' dur='1200ms'/>`
  )
}

test "a reading is crossed out once its skip is confirmed, and not for a provisional one" {
  skips = List.filled_by(3, point => RouteStep.skipped(Skip { point }))
  recording = Recording {
    track: Track { name: "van", points: List.filled_by(3, t => Point { t, x: 10 * t, y: 9 }) },
    updates: [
      Update { journey: "van", confirmed: skips[..1], provisional: skips[1..], strays: [] },
    ],
    route: [skips[0], block(0, 50), at(10), skips[2]],
  }

  svg = draw([], [recording]).text()
  hidden_for = `"><set attributeName='visibility' to='hidden' begin='0ms' dur=`
  expect svg.contains("translate(0 -9){hidden_for}'600ms'")
  expect svg.contains("translate(20 -9){hidden_for}'1200ms'")
  expect svg.count("M-7 -7L7 7") == 2
  expect svg.contains("crossed out once")
}
