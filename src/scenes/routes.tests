// What any route has to be like, whatever its journey's options.
import json
import random
import server/scenarios
import ../geometry { Point, Position }
import ../main { with_server }
import ../protocol { Block, Reply, RouteStep }
import ../route { MaxSkips }
import ../streets { StreetMap }
import ../town
import ../trips
import ./request_helpers { ask, finish_van, open_journey, open_van, points_request, van_opened }
import ./track_helpers {
  Outcome, baker, blocks_of, each_second, harbor, matches_of, outcome_for, outline_for, play_tracks,
  rated, reading, xs_of,
}

fn is_allowed_by_the_town(block: Block) -> Bool {
  town.all_streets.any(street => {
    has_block = any i in 1..street.corners.size {
      ends = (street.corners[i - 1], street.corners[i])
      ends == (block.from, block.to) or not street.is_one_way and ends == (block.to, block.from)
    }

    street.name == block.name and has_block
  })
}

// Checks a route as its client sees it, against nothing but the town's list of streets.
fn expect_drivable(steps: [RouteStep]) {
  var current: Block? = none, last_match: Position? = none
  for step in steps {
    match step {
      :break_off => current = none
      :skipped(_) => {}
      :street(block) => {
        expect is_allowed_by_the_town(block)
        if current is some(previous) { expect previous.to == block.from }
        current = block
        last_match = none
      }
      :matched(found) => {
        block = current else panic("a match isn't on any street")
        by_way_of_match = block.from.distance(found.at) + found.at.distance(block.to)
        expect (by_way_of_match - block.from.distance(block.to)).abs() <= 1
        if last_match is some(earlier) {
          expect block.from.distance(earlier) <= block.from.distance(found.at)
        }

        last_match = found.at
      }
    }
  }
}

test "even a reversed or shuffled track gets a route that can be driven" with scenarios {
  map = StreetMap(town.all_streets)
  var rng = random.new(each(0..10))
  forward = trips.drive(map, edit rng).points
  backward = forward.reversed().map(point => Point { ..point, t: -point.t })
  var shuffled = copy forward
  rng.shuffle(edit shuffled)
  with_server(() => {
    for (max_skips, precise) in [(MaxSkips(0), false), (3, false), (0, true), (3, true)] {
      for outcome in play_tracks("a", [forward, backward, shuffled], 7, max_skips, precise) {
        expect not outcome.route.is_empty()
        expect_drivable(outcome.route)
      }
    }
  })
}

test "of two points that disagree, the more accurate one decides" with scenarios {
  (first, second, x) = each((10, 10, 75), (10, 30, 85), (30, 10, 65), (50, 100, 75))
  with_server(() => {
    rivals = rated(6, 85, 0, first) + rated(7, 65, 0, second)
    steps = outcome_for(reading(0, 25, 0) + rivals + reading(30, 115, 0)).route
    expect blocks_of(steps) == [harbor]
    expect xs_of(steps) == [25, x, x, 115]
  })
}

test "a walk against a one-way street can invent a lap" with scenarios {
  points = List.filled_by(12, i => Point { t: 10 * i, x: 120 - 10 * i, y: 110 })
  lap: List<Text> = [
    baker,
    "Mill Lane 130,110 to 130,230",
    "Market Street 130,230 to 0,230",
    "West Street 0,230 to 0,110",
    baker,
  ]
  with_server(() => {
    Outcome { route, strays } = outcome_for(points)
    expect blocks_of(route) == lap and strays.is_empty()
  })
}

test "the speed limit's extra second is given again for each point" with scenarios {
  points = List.filled_by(11, i => Point { t: 0, x: 0, y: 5 + 30 * i })
  with_server(() => {
    expect outline_for(points)
      == "West Street 0,0 to 0,110; 0; 1; 2; 3; West Street 0,110 to 0,230; 4; 5; 6; 7; "
        + "West Street 0,230 to 0,340; 8; 9; 10"
    Outcome { route, strays } = outcome_for([points[0], points[10]])
    expect blocks_of(route).count(block => block == "BREAK") == 1 and strays.is_empty()
  })
}

// The server takes a long message in turns, and this tie lasts until rivals have to be dropped.
test "a long message gets the same route as short ones, and all of its strays" with scenarios {
  parked = List.filled_by(400, t => Point { t, x: 460, y: if t % 150 == 0 { 200 } else { 10 } })
  with_server(() => {
    outcomes = play_tracks("a", [parked], 400)
    expect outcomes == play_tracks("a", [parked], 7)
    steps = outcomes[0].route
    expect steps.filter_map(step => if step is :matched(found) { found.point } else { none })
      == List.filled_by(400, i => Size(i)).filter(i => i % 150 != 0)
    expect ask("a", open_van) == van_opened
    reply = ask("a", points_request(parked))
    expect reply.ends_with(`"strays":[0,150,300],"forced":true}`)
  })
}

test "an update says that it's forced if a long wait confirmed a guess" with scenarios {
  parked = each_second(0, 255, 95, 0)
  westward = List.filled_by(8, i => Point { t: 256 + i, x: 85 - 10 * i, y: 0 })
  with_server(() => {
    open_journey("a")
    expect ask("a", points_request(parked[..255])).ends_with(`"strays":[]}`)
    reply = ask("a", points_request(parked[255..]))
    expect reply.ends_with(`"strays":[],"forced":true}`)
    :update(update) = json.decode<Reply>(reply) else panic("no update")
    expect blocks_of(update.confirmed) == [harbor] and matches_of(update.confirmed).size == 254
    expect update.provisional is [:matched(_), :matched(_)]
    expect ask("a", points_request([])).ends_with(`"strays":[]}`)
    expect ask("a", points_request(westward)).ends_with(`"strays":[]}`)

    open_journey("b")
    expect ask("b", points_request(parked + westward)).ends_with(`"forced":true}`)
    for connection in ["a", "b"] { expect not ask(connection, finish_van).contains("forced") }
  })
}
