// Helpers that write requests, mostly for the journey "van", send them and read their replies.
import json
import server/scenarios { write_bytes }
import ../geometry { Point }
import ../protocol { Call, Open, Points, Reply, Request, RouteStep, Update }
import ../route { MaxSkips }

// Sends text on the named connection, which stays open, and returns what arrives within a second.
pub fn send(connection: Str, text: Str) -> Text {
  write_bytes(connection, text, 1s).bytes().utf8_lossy()
}

// Sends one request, and returns its reply without the line's end.
pub fn ask(connection: Str, request: Str) -> Text { send(connection, "{request}\n").trim() }

pub const map_request: Text = `{"type":"map"}` + "\n"
pub const open_van: Text = `{"type":"open","journey":"van"}`
pub const finish_van: Text = `{"type":"finish","journey":"van"}`
pub const van_opened: Text = `{"type":"opened","journey":"van"}`

pub fn van_refused(reason: Str) -> Text {
  `{"type":"refused","journey":"van","reason":"` + reason + `"}`
}

pub fn van_points(points: Str) -> Text {
  `{"type":"points","journey":"van","points":[` + points + `]}`
}

pub fn points_request(points: [Point], journey: Str = "van") -> Text {
  json.encode(Request.points(Points { journey, points }))
}

// Adds a field to a request. Its value is JSON already, and may be a bad one.
pub fn with_field(request: Str, name: Str, value: Str) -> Text {
  request.trim_suffix("}") + ",{json.quote(name)}:{value}" + "}"
}

pub fn open_journey(
  connection: Str,
  journey: Str = "van",
  max_skips: MaxSkips = 0,
  precise: Bool = false,
) {
  reply = ask(connection, json.encode(Request.open(Open { journey, max_skips, precise })))
  expect json.decode<Reply>(reply) == :opened(Call { journey })
}

pub fn update_for(connection: Str, points: [Point], journey: Str = "van") -> Update {
  reply = ask(connection, points_request(points, journey))
  :update(update) = json.decode<Reply>(reply) else panic("no update")
  expect update.journey == journey
  update
}

pub fn rest_of(connection: Str, journey: Str) -> List<RouteStep> {
  reply = ask(connection, json.encode(Request.finish(Call { journey })))
  :finished(end) = json.decode<Reply>(reply) else panic("not finished")
  expect end.journey == journey
  end.confirmed
}
