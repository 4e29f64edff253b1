// The messages on a connection. Each is one line of JSON, whose "type" names its case, and each
// request gets one reply.
import json { Json }
import ./geometry { Point, Position }
import ./route { MaxSkips }
import ./streets { Street }

pub const max_line_size = 64 << 10

// The client chooses this, and it only has to be unique among the connection's open journeys.
pub type JourneyName = Text where 1 <= it.size <= 64

pub type Request = map | open(Open) | points(Points) | finish(Call)

pub Request is Json { tag = :member("type") }

pub data Open { journey: JourneyName, max_skips: MaxSkips = 0, precise: Bool = false }
pub data Call { journey: JourneyName }
pub data Points { journey: JourneyName, points: List<Point> }

// As much of a request for a journey as it takes to refuse one.
type Heading = open(Call) | points(Call) | finish(Call)

Heading is Json { tag = :member("type") }

// Returns the journey that a line is a request for, whatever is wrong with its other fields.
pub fn journey_named_in(line: [u8]) -> JourneyName? {
  heading = json.decode_strict<Heading>(line, ignores_unknown_names: true) catch _ { return none }
  match heading {
    :open(call) | :points(call) | :finish(call) => call.journey
  }
}

pub type Reply =
  | map(Town)
  | opened(Call)
  | update(Update)
  | finished(Finished)
  | refused(Refused)
  | goodbye(Goodbye)

pub Reply is Json { tag = :member("type") }

pub data Town { streets: List<Street> }

pub data Update {
  journey: JourneyName,
  confirmed: List<RouteStep>,    // These go after the steps that were confirmed before.
  provisional: List<RouteStep>,  // These go after those, and replace the last provisional steps.
  strays: List<Size>,
  forced: Bool = false,  // The limit on provisional steps dropped a route at one of these points.
}

pub Update is Json { omits_defaults = true }

// `confirmed` is the rest of the route.
pub data Finished { journey: JourneyName, confirmed: List<RouteStep> }

// The request changed nothing, and the connection stays open. Only a bad request has a `detail`.
pub data Refused { journey: JourneyName, reason: Refusal, detail: Text? = none }
pub type Refusal = bad_request | already_open | not_open | too_many_journeys

// The last message before the server closes a connection.
pub data Goodbye { reason: Text }

// A step of a route, in terms that a client can use without the map.
pub type RouteStep = street(Block) | matched(Match) | skipped(Skip) | break_off

pub RouteStep is Json {
  tag = :member("type")
  matched as "match"
  skipped as "skip"
  break_off as "break"
}

pub data Block { name: Text, from: Position, to: Position }
pub data Match { point: Size, at: Position }
pub data Skip { point: Size }

pub fn Reply.line(self) -> Text {
  claim result.bytes.last() == '\n' and json.spells(result.bytes[..result.size - 1], self)

  json.encode(self) + "\n"
}
