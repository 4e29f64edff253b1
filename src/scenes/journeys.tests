// A journey from its open to its finish, alone and beside other clients' journeys.
import random
import tasks
import server/scenarios { close }
import ../main { with_server }
import ../streets { StreetMap }
import ../town
import ../trips
import ./request_helpers { ask, finish_van, open_van, van_opened, van_points, van_refused }
import ./track_helpers { play_tracks }

test "a journey gets a provisional route, then confirmations, then the rest" with scenarios {
  pier = `{"type":"street","name":"Ferry Pier","from":{"x":380,"y":10},"to":{"x":380,"y":-60}},`
    + `{"type":"match","point":0,"at":{"x":380,"y":-25}}`
  island = `{"type":"street","name":"Island Pier",`
    + `"from":{"x":460,"y":-230},"to":{"x":460,"y":-280}},`
    + `{"type":"match","point":3,"at":{"x":460,"y":-245}}`
  with_server(() => {
    expect ask("a", open_van) == van_opened
    expect ask("a", van_points(`{"t":0,"x":376,"y":-24}`))
      == `{"type":"update","journey":"van","confirmed":[],"provisional":[` + pier + `],"strays":[]}`

    crossing = `{"t":4,"x":383,"y":-56},{"t":20,"x":420,"y":-150},{"t":40,"x":455,"y":-244}`
    expect ask("a", van_points(crossing))
      == `{"type":"update","journey":"van","confirmed":[`
        + pier
        + `,{"type":"match","point":1,"at":{"x":380,"y":-55}},{"type":"break"}],"provisional":[`
        + island
        + `],"strays":[2]}`
    expect ask("a", finish_van)
      == `{"type":"finished","journey":"van","confirmed":[` + island + `]}`
  })
}

test "a message with no points, or only a stray, repeats the provisional steps" with scenarios {
  with_server(() => {
    expect ask("a", open_van) == van_opened
    update = ask("a", van_points(`{"t":0,"x":376,"y":-24}`))
    expect update.contains(`"confirmed":[],"provisional":[{"type":"street","name":"Ferry Pier"`)
    expect ask("a", van_points("")) == update
    expect ask("a", van_points(`{"t":20,"x":420,"y":-150}`))
      == update.replace(`"strays":[]`, `"strays":[1]`)
  })
}

test "a journey belongs to its connection, from open to finish" with scenarios {
  empty_route = `{"type":"finished","journey":"van","confirmed":[]}`
  with_server(() => {
    expect ask("a", van_points("")) == van_refused("not_open")
    expect ask("a", open_van) == van_opened
    expect ask("a", van_points(`{"t":0,"x":60,"y":0}`)).contains("Harbor Road")
    expect ask("a", open_van) == van_refused("already_open")
    expect ask("b", finish_van) == van_refused("not_open")
    expect ask("a", finish_van).contains("Harbor Road")
    expect ask("a", finish_van) == van_refused("not_open")

    // The name can be used again, for a journey that starts afresh.
    expect ask("a", open_van) == van_opened
    expect ask("a", finish_van) == empty_route

    expect ask("a", open_van) == van_opened
    close("a")
    expect ask("a", finish_van) == van_refused("not_open")
  })
}

test "a connection can have 100 journeys open" with scenarios {
  with_server(() => {
    opens = List.filled_by(100, i => open_van.replace("van", "{i}")).join("\n")
    expect ask("a", opens).count("opened") == 100
    expect ask("a", open_van) == van_refused("too_many_journeys")
    expect ask("b", open_van) == van_opened
    expect ask("a", finish_van.replace("van", "7")).contains("finished")
    expect ask("a", open_van) == van_opened
  })
}

test "a name may have 1 to 64 bytes, of any characters" with scenarios {
  name = each("v", "v".repeat(64), "é".repeat(32), `\n\"`)
  with_server(() => {
    expect ask("a", open_van.replace("van", name)) == van_opened.replace("van", name)
  })
}

// The clients all use the same names for their journeys.
test "clients that interleave and split journeys get the routes that each has alone"
    with scenarios {
  map = StreetMap(town.all_streets)
  var rng = random.new(5)
  receiver = trips.Receiver { seconds_between_points: 10 }
  tracks = List.filled_by(3, _ => trips.drive(map, edit rng, receiver).points)
  with_server(() => {
    alone = tracks.flat_map(track => play_tracks("alone", [track], track.size))
    together = simulate(only: [], () => tasks.map_index(3, i => {
      play_tracks("client-{i}", tracks[i..] + tracks[..i], 1 + 2 * i)
    }))

    for i in 0..3 { expect together[i] == alone[i..] + alone[..i] }
  })
}

// This one is short, so that many more orders of the server's tasks are tried.
test "clients that use one name at once each get their own street" with scenarios {
  places = [(`{"t":0,"x":60,"y":0}`, "Harbor Road"), (`{"t":0,"x":460,"y":450}`, "New Bridge")]
  with_server(() => {
    replies = simulate(only: [], () => tasks.map_index(2, i => {
      ask("client-{i}", "{open_van}\n{van_points(places[i].0)}\n{finish_van}")
    }))

    for i in 0..2 {
      expect replies[i].count(places[i].1) == 2 and replies[i].count(`"type":"street"`) == 2
    }
  })
}
