// These tests run the real main on a simulated network and clock, so a wait takes no time and a
// race can be repeated.
import json
import random
import tasks
import server/scenarios { checkpoint, close, send_sigterm, wait }
import ./geometry { Point, Position }
import ./protocol { Block, Reply, RouteStep, Town }
import ./route { MaxSkips }
import ./town
import ./trips
import ./scenes/request_helpers {
  ask, finish_van, map_request, open_journey, open_van, points_request, send, van_opened,
  van_points, van_refused,
}
import ./scenes/track_helpers {
  blocks_of, each_second, harbor, matches_of, outcome_for, play_tracks, rated, reading, xs_of,
}

pub fn with_server(scenario: fn()) {
  scenarios.run(main, settings: ["--listen", "127.0.0.1:8090"], scenario)
}

fn receive(connection: Str) -> Text { send(connection, "") }

fn goodbye(reason: Str) -> Text { `{"type":"goodbye","reason":"` + reason + "\"}\n" }

test "a client can ask for the map, even a few bytes at a time" with scenarios {
  with_server(() => {
    expect send("a", map_request[..5]) == ""
    reply = send("a", map_request[5..])
    expect reply.starts_with(
      `{"type":"map","streets":[{"name":"Harbor Road","is_one_way":false,"corners":[{"x":0,"y":0},`
    )
    expect json.decode<Reply>(reply) == :map(Town { streets: town.all_streets })
  })
}

test "a line may have 64 KiB, and no more" with scenarios {
  with_server(() => {
    expect send("a", map_request.pad_start(65_537)).starts_with(`{"type":"map"`)
    expect send("a", map_request.pad_start(65_538)) == goodbye("a line is too long")
  })
}

test "a silent client is told why it's dropped" with scenarios {
  with_server(() => {
    expect send("a", map_request) != ""
    wait(61s)
    expect receive("a") == goodbye("the connection was silent for too long")
  })
}

test "a shutdown doesn't wait for an idle client" with scenarios {
  with_server(() => {
    expect send("a", map_request) != ""
    since = checkpoint()
    send_sigterm()
    expect receive("a") == goodbye("the server is shutting down")
    expect since.exit_codes() == [0]
    elapsed_ms = checkpoint().at - since.at
    expect elapsed_ms < 3000
  })
}

test "a journey gets a provisional route, then confirmations, then the rest" with scenarios {
  pier = `{"type":"street","name":"Ferry Pier","from":{"x":380,"y":10},"to":{"x":380,"y":-60}},`
    + `{"type":"match","point":0,"at":{"x":380,"y":-25}}`
  island = `{"type":"street","name":"Island Pier",`
    + `"from":{"x":460,"y":-230},"to":{"x":460,"y":-280}},`
    + `{"type":"match","point":3,"at":{"x":460,"y":-245}}`
  with_server(() => {
    expect ask("a", open_van) == van_opened
    expect ask("a", van_points(`{"t":0,"x":376,"y":-24}`))
      == `{"type":"update","journey":"van","confirmed":[],"provisional":[` + pier + `],"strays":[]}`

    crossing = `{"t":4,"x":383,"y":-56},{"t":20,"x":420,"y":-150},{"t":40,"x":455,"y":-244}`
    expect ask("a", van_points(crossing))
      == `{"type":"update","journey":"van","confirmed":[`
        + pier
        + `,{"type":"match","point":1,"at":{"x":380,"y":-55}},{"type":"break"}],"provisional":[`
        + island
        + `],"strays":[2]}`
    expect ask("a", finish_van)
      == `{"type":"finished","journey":"van","confirmed":[` + island + `]}`
  })
}

test "a message with no points, or only a stray, repeats the provisional steps" with scenarios {
  with_server(() => {
    expect ask("a", open_van) == van_opened
    update = ask("a", van_points(`{"t":0,"x":376,"y":-24}`))
    expect update.contains(`"confirmed":[],"provisional":[{"type":"street","name":"Ferry Pier"`)
    expect ask("a", van_points("")) == update
    expect ask("a", van_points(`{"t":20,"x":420,"y":-150}`))
      == update.replace(`"strays":[]`, `"strays":[1]`)
  })
}

test "a journey belongs to its connection, from open to finish" with scenarios {
  empty_route = `{"type":"finished","journey":"van","confirmed":[]}`
  with_server(() => {
    expect ask("a", van_points("")) == van_refused("not_open")
    expect ask("a", open_van) == van_opened
    expect ask("a", van_points(`{"t":0,"x":60,"y":0}`)).contains("Harbor Road")
    expect ask("a", open_van) == van_refused("already_open")
    expect ask("b", finish_van) == van_refused("not_open")
    expect ask("a", finish_van).contains("Harbor Road")
    expect ask("a", finish_van) == van_refused("not_open")

    // The name can be used again, for a journey that starts afresh.
    expect ask("a", open_van) == van_opened
    expect ask("a", finish_van) == empty_route

    expect ask("a", open_van) == van_opened
    close("a")
    expect ask("a", finish_van) == van_refused("not_open")
  })
}

test "a connection can have 100 journeys open" with scenarios {
  with_server(() => {
    opens = List.filled_by(100, i => open_van.replace("van", "{i}")).join("\n")
    expect ask("a", opens).count("opened") == 100
    expect ask("a", open_van) == van_refused("too_many_journeys")
    expect ask("b", open_van) == van_opened
    expect ask("a", finish_van.replace("van", "7")).contains("finished")
    expect ask("a", open_van) == van_opened
  })
}

test "a name may have 1 to 64 bytes, of any characters" with scenarios {
  name = each("v", "v".repeat(64), "é".repeat(32), `\n\"`)
  with_server(() => {
    expect ask("a", open_van.replace("van", name)) == van_opened.replace("van", name)
  })
}

// The clients all use the same names for their journeys.
test "clients that interleave and split journeys get the routes that each has alone"
    with scenarios {
  map = StreetMap(town.all_streets)
  var rng = random.new(5)
  receiver = trips.Receiver { seconds_between_points: 10 }
  tracks = List.filled_by(3, _ => trips.drive(map, edit rng, receiver).points)
  with_server(() => {
    alone = tracks.flat_map(track => play_tracks("alone", [track], track.size))
    together = simulate(only: [], () => tasks.map_index(3, i => {
      play_tracks("client-{i}", tracks[i..] + tracks[..i], 1 + 2 * i)
    }))

    for i in 0..3 { expect together[i] == alone[i..] + alone[..i] }
  })
}

// This one is short, so that many more orders of the server's tasks are tried.
test "clients that use one name at once each get their own street" with scenarios {
  places = [(`{"t":0,"x":60,"y":0}`, "Harbor Road"), (`{"t":0,"x":460,"y":450}`, "New Bridge")]
  with_server(() => {
    replies = simulate(only: [], () => tasks.map_index(2, i => {
      ask("client-{i}", "{open_van}\n{van_points(places[i].0)}\n{finish_van}")
    }))

    for i in 0..2 {
      expect replies[i].count(places[i].1) == 2 and replies[i].count(`"type":"street"`) == 2
    }
  })
}

// The server takes a long message in turns, and this tie lasts until rivals have to be dropped.
test "a long message gets the same route as short ones, and all of its strays" with scenarios {
  parked = List.filled_by(400, t => Point { t, x: 460, y: if t % 150 == 0 { 200 } else { 10 } })
  with_server(() => {
    outcomes = play_tracks("a", [parked], 400)
    expect outcomes == play_tracks("a", [parked], 7)
    steps = outcomes[0].route
    expect steps.filter_map(step => if step is :matched(found) { found.point } else { none })
      == List.filled_by(400, i => Size(i)).filter(i => i % 150 != 0)
    expect ask("a", open_van) == van_opened
    reply = ask("a", points_request(parked))
    expect reply.ends_with(`"strays":[0,150,300],"forced":true}`)
  })
}

fn is_allowed_by_the_town(block: Block) -> Bool {
  town.all_streets.any(street => {
    has_block = any i in 1..street.corners.size {
      ends = (street.corners[i - 1], street.corners[i])
      ends == (block.from, block.to) or not street.is_one_way and ends == (block.to, block.from)
    }

    street.name == block.name and has_block
  })
}

// Checks a route as its client sees it, against nothing but the town's list of streets.
fn expect_drivable(steps: [RouteStep]) {
  var current: Block? = none, last_match: Position? = none
  for step in steps {
    match step {
      :break_off => current = none
      :skipped(_) => {}
      :street(block) => {
        expect is_allowed_by_the_town(block)
        if current is some(previous) { expect previous.to == block.from }
        current = block
        last_match = none
      }
      :matched(found) => {
        block = current else panic("a match isn't on any street")
        by_way_of_match = block.from.distance(found.at) + found.at.distance(block.to)
        expect (by_way_of_match - block.from.distance(block.to)).abs() <= 1
        if last_match is some(earlier) {
          expect block.from.distance(earlier) <= block.from.distance(found.at)
        }

        last_match = found.at
      }
    }
  }
}

test "even a reversed or shuffled track gets a route that can be driven" with scenarios {
  map = StreetMap(town.all_streets)
  var rng = random.new(each(0..10))
  forward = trips.drive(map, edit rng).points
  backward = forward.reversed().map(point => Point { ..point, t: -point.t })
  var shuffled = copy forward
  rng.shuffle(edit shuffled)
  with_server(() => {
    for (max_skips, precise) in [(MaxSkips(0), false), (3, false), (0, true), (3, true)] {
      for outcome in play_tracks("a", [forward, backward, shuffled], 7, max_skips, precise) {
        expect not outcome.route.is_empty()
        expect_drivable(outcome.route)
      }
    }
  })
}

test "of two points that disagree, the more accurate one decides" with scenarios {
  (first, second, x) = each((10, 10, 75), (10, 30, 85), (30, 10, 65), (50, 100, 75))
  with_server(() => {
    rivals = rated(6, 85, 0, first) + rated(7, 65, 0, second)
    steps = outcome_for(reading(0, 25, 0) + rivals + reading(30, 115, 0)).route
    expect blocks_of(steps) == ["Harbor Road 0,0 to 130,0"]
    expect xs_of(steps) == [25, x, x, 115]
  })
}

test "an update says that it's forced if a long wait confirmed a guess" with scenarios {
  parked = each_second(0, 255, 95, 0)
  westward = List.filled_by(8, i => Point { t: 256 + i, x: 85 - 10 * i, y: 0 })
  with_server(() => {
    open_journey("a")
    expect ask("a", points_request(parked[..255])).ends_with(`"strays":[]}`)
    reply = ask("a", points_request(parked[255..]))
    expect reply.ends_with(`"strays":[],"forced":true}`)
    :update(update) = json.decode<Reply>(reply) else panic("no update")
    expect blocks_of(update.confirmed) == [harbor] and matches_of(update.confirmed).size == 254
    expect update.provisional is [:matched(_), :matched(_)]
    expect ask("a", points_request([])).ends_with(`"strays":[]}`)
    expect ask("a", points_request(westward)).ends_with(`"strays":[]}`)

    open_journey("b")
    expect ask("b", points_request(parked + westward)).ends_with(`"forced":true}`)
    for connection in ["a", "b"] { expect not ask(connection, finish_van).contains("forced") }
  })
}
