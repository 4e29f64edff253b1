// A bad request that names a journey is refused, and any other bad line gets a goodbye.
import json
import random
import server/scenarios { write_bytes }
import ../main { with_server }
import ../protocol { Call, Open, Points, Request }
import ./request_helpers {
  ask, finish_van, map_request, open_journey, open_van, rest_of, send, update_for, van_opened,
  van_points, van_refused, with_field,
}
import ./track_helpers { harbor, outline, reading, track }

test "a bad line closes only its own connection" with scenarios {
  with_server(() => {
    expect send("b", map_request) != ""
    bad_line = each("hello", "", `{"type":"fly"}`, `{"type":"map","zoom":2}`)
    reply = write_bytes("a", "{bad_line}\n{map_request}", 1s)
    expect reply.bytes().starts_with(`{"type":"goodbye","reason":"bad request: `)
    expect reply.bytes().utf8_lossy().lines().size == 1
    expect reply.is_closed()
    expect send("b", map_request).starts_with(`{"type":"map"`)
  })
}

test "a bad name gets a goodbye" with scenarios {
  with_server(() => {
    request = each(
      open_van.replace("van", ""),
      open_van.replace("van", "v".repeat(65)),
      open_van.replace("van", "é".repeat(33)),
    )
    expect ask("a", request).starts_with(`{"type":"goodbye","reason":"bad request: `)
  })
}

test "a bad line that isn't a request for a journey gets a goodbye" with scenarios {
  line = each(
    `{"type":"open"}`,
    `{"journey":"c"}`,
    `{"type":"open","journey":""}`,
    `{"type":"open","journey":7}`,
    `{"type":"open","journey":"\ud83d"}`,
    `{"type":"fly","journey":"c"}`,
    `{"type":"map","journey":"c"}`,
    `{"type":"open","journey":"c","max_skips":NaN}`,
    `{"type":"open","journey":"c"} x`,
    `[{"type":"open","journey":"c"}]`,
  )
  with_server(() => {
    reply = write_bytes("a", "{line}\n", 1s)
    expect reply.bytes().starts_with(`{"type":"goodbye","reason":"bad request: `)
    expect reply.is_closed()
  })
}

// Sends a line that has to be refused as a bad request for the journey, and returns the detail.
fn detail_for(connection: Str, line: Str, journey: Str = "van") -> Text {
  reply = ask(connection, line)
  start = `{"type":"refused","journey":` + json.quote(journey) + `,"reason":"bad_request","detail":`
  expect reply.starts_with(start)
  json.parse(reply).at("detail").text(min: 1)
}

test "a bad point is a bad request" with scenarios {
  with_server(() => {
    request = each(
      van_points(`{"t":0,"x":3.5,"y":0}`),
      van_points(`{"t":0,"x":3.0,"y":0}`),
      van_points(`{"x":3,"y":0}`),
      van_points(`{"t":0,"x":3,"y":0,"accuracy":7.5}`),
      van_points(`{"t":0,"x":3,"y":0,"accuracy":"7"}`),
    )
    expect detail_for("a", request).contains("points[0].")
  })
}

test "max_skips is a whole number from 0 to 3, and only an open has it" with scenarios {
  request = each(
    with_field(open_van, "max_skips", "4"),
    with_field(open_van, "max_skips", "-1"),
    with_field(open_van, "max_skips", `"1"`),
    with_field(open_van, "max_skips", "1.0"),
    with_field(open_van, "max_skips", "null"),
    with_field(finish_van, "max_skips", "1"),
  )
  with_server(() => {
    expect detail_for("a", request).contains("max_skips")
    for max_skips in 0..=3 {
      expect ask("{max_skips}", with_field(open_van, "max_skips", "{max_skips}")) == van_opened
    }
  })
}

test "precise is true or false, and only an open has it" with scenarios {
  request = each(
    with_field(open_van, "precise", "1"),
    with_field(open_van, "precise", `"true"`),
    with_field(open_van, "precise", "null"),
    with_field(finish_van, "precise", "true"),
  )
  with_server(() => {
    expect detail_for("a", request).contains("precise")
    for precise in ["true", "false"] {
      expect ask(precise, with_field(open_van, "precise", precise)) == van_opened
    }
  })
}

test "a bad request is refused as that, even if its journey isn't open" with scenarios {
  with_server(() => {
    expect detail_for("a", with_field(open_van, "max_skips", "4")).contains("max_skips")
    expect detail_for("a", with_field(open_van, "precise", "null")).contains("precise")
    expect detail_for("a", van_points(`{"t":0,"x":3.0,"y":0}`)).contains("points[0].x")
    expect detail_for("a", with_field(finish_van, "zoom", "2")).contains("zoom")
    expect ask("a", finish_van) == van_refused("not_open")
  })
}

test "a bad open is refused as that, even if its name is taken or the connection is full"
    with scenarios {
  with_server(() => {
    for i in 0..100 { open_journey("a", "{i}") }
    for (name, reason) in [("0", "already_open"), ("new", "too_many_journeys")] {
      request = open_van.replace("van", name)
      expect detail_for("a", with_field(request, "max_skips", "4"), name).contains("max_skips")
      expect ask("a", request) == van_refused(reason).replace("van", name)
    }
  })
}

test "one bad value is refused, and its journey and the others carry on" with scenarios {
  vans = track([(2, 45, 0), (3, 55, 0)])
  others = track([(0, 25, 0), (1, 35, 0)])
  with_server(() => {
    for journey in ["van", "other"] { open_journey("a", journey) }
    early = update_for("a", others[..1], "other").confirmed
    bad_points = van_points(`{"t":0,"x":25,"y":0},{"t":1,"x":35,"y":0,"accuracy":4.5}`)
    expect detail_for("a", bad_points).contains("accuracy")

    van = update_for("a", vans).confirmed
    later = update_for("a", others[1..], "other").confirmed
    expect outline(vans, van + rest_of("a", "van")) == "{harbor}; 0; 1"
    expect outline(others, early + later + rest_of("a", "other")) == "{harbor}; 0; 1"
  })
}

// No field may have any of these values.
const bad_values: List<Text> = [
  "4.5",
  "3.0",
  "1e2",
  "1e999",
  "9".repeat(30),
  `"7"`,
  `"\ud83d"`,
  "[[]]",
  `{"a":1}`,
]

// Writes an object's fields in a random order. Their values are JSON already.
fn shuffled_object(edit rng: random.Rng, take fields: List<(Text, Text)>) -> Text {
  rng.shuffle(edit fields)
  `{` + fields.map(((name, value)) => "{json.quote(name)}:{value}").join(",") + `}`
}

// Gives one of the named fields a bad value, or adds an unknown one, or leaves out one of `fields`.
fn spoil(
  edit rng: random.Rng,
  take fields: List<(Text, Text)>,
  names: [Str],
) -> List<(Text, Text)> {
  if not fields.is_empty() and rng.chance(0.2) {
    _ = fields.remove(rng.below(fields.size))
    return fields
  }

  name = names.get(rng.below(names.size + 1)) else "zoom"
  fields.retain(field => field.0 != name)
  fields.push((name, bad_values[rng.below(bad_values.size)]))
  fields
}

// Makes up a request that has a good type and name, and a fault anywhere else.
fn spoiled_request(edit rng: random.Rng, journey: Str) -> Text {
  good_point = `{"t":0,"x":65,"y":230}`
  (kind, fields) = match rng.below(4) {
    0 => ("open", spoil(edit rng, [], ["max_skips", "precise"]))
    1 => ("finish", spoil(edit rng, [], []))
    2 => ("points", spoil(edit rng, [("points", "[{good_point}]")], ["points"]))
    else => {
      point = spoil(edit rng, [("t", "1"), ("x", "75"), ("y", "230")], ["t", "x", "y", "accuracy"])
      ("points", [("points", "[{good_point},{shuffled_object(edit rng, point)}]")])
    }
  }

  shuffled_object(edit rng, fields + [("type", json.quote(kind)), ("journey", json.quote(journey))])
}

// Both connections get the same good requests, and one has a bad request before each.
test "any bad request for a journey is refused, and changes no later reply" with scenarios {
  var rng = random.new(each(0..10))
  names: List<Text> = ["van", "é".repeat(32), "\n\""]
  with_server(() => {
    for t in 0..40 {
      spoiled = names[rng.below(names.size)]
      _ = detail_for("faulty", spoiled_request(edit rng, spoiled), spoiled)

      journey = names[rng.below(names.size)]
      request: Request = match rng.below(8) {
        0 | 1 => :open(Open { journey, max_skips: rng.below(4), precise: rng.chance(0.5) })
        2 => :finish(Call { journey })
        else => :points(Points { journey, points: reading(t, 7 * t, 3) })
      }

      expect ask("faulty", json.encode(request)) == ask("clean", json.encode(request))
    }
  })
}
