// Draws recorded journeys as an animated SVG, with one frame for each round of messages. A viewer
// that doesn't animate shows the final routes.
import markup
import ./client { Recording, points_per_message, skipped_points }
import ./geometry { Point, Position }
import ./protocol { Block, RouteStep }
import ./streets { Street }

const frame_ms = 600
const margin = 60
const colors: List<Text> = ["#d1495b", "#00798c", "#e08e0b", "#6a4c93", "#3a7d44", "#2b59c3"]

pub fn draw(streets: [Street], recordings: [Recording]) -> Html {
  corners = streets.flat_map(street => street.corners)
  (left, width) = extent(corners.map(corner => Int(corner.x)))
  (top, height) = extent(corners.map(corner => -corner.y))
  roads = streets.map(street => draw_street(street))
  journeys = List.filled_by(recordings.size, i => draw_journey(recordings[i], i))
  """
    <svg xmlns="http://www.w3.org/2000/svg" viewBox="{left} {top} {width} {height}" font-family="sans-serif">
    <rect x="{left}" y="{top}" width="{width}" height="{height}" fill="#f6f3ec"/>
    <text x="{left + margin}" y="{top + 22}" font-size="15" fill="#444">Dots are readings, and one is crossed out once it's confirmed as skipped.</text>
    <text x="{left + margin}" y="{top + 41}" font-size="15" fill="#444">A dashed route is provisional, and a solid one is confirmed.</text>
    <g fill="none" stroke-linecap="round" stroke-linejoin="round">
    {roads}
    {journeys}
    </g>
    </svg>
    """
}

// Returns the start and the size of a range that holds the values with a margin around them.
fn extent(values: [Int]) -> (Int, Int) {
  low = values.min() else 0
  high = values.max() else 0
  (low - margin, high - low + 2 * margin)
}

// A one-way street is narrower, and has an arrow on each long block.
fn draw_street(street: Street) -> Html {
  var arrows = List<Html>()
  for i in 1..street.corners.size {
    (from, to) = (street.corners[i - 1], street.corners[i])
    if not street.is_one_way or from.distance(to) < 40 { continue }
    middle = from.part_way_to(to, 1, 2)
    degrees = F64(from.y - to.y).atan2(F64(to.x - from.x)).to_degrees().round()
    arrows.push("""
      <path d="M-3 -4L3 0L-3 4" transform="translate({middle.x} {-middle.y}) rotate({degrees})" stroke="#7d776b" stroke-width="2"/>
      """)
  }

  width = if street.is_one_way { 9 } else { 14 }
  """
    <path d="{path_data([street.corners])}" stroke="#dad5c8" stroke-width="{width}"><title>{street.name}</title></path>{arrows}
    """
}

fn draw_journey(recording: Recording, number: Size) -> Html {
  color = colors[number % colors.size]
  shift = number % 4 * 3 - 4  // so that routes along the same street don't hide each other
  var shapes = List<Html>(), route = List<RouteStep>()
  for index, point in recording.track.points {
    shapes.push("""
      <circle cx="{point.x}" cy="{-point.y}" r="3" fill="{color}" stroke="none" opacity="0.5">{shown_from(index / points_per_message)}</circle>
      """)
  }

  for frame, update in recording.updates {
    drawn = legs(route).size
    route += update.confirmed
    certain = legs(route)
    shapes.push(solid_line(certain[drawn..], frame))
    shapes.push(dashed_line(legs(copy route + update.provisional)[certain.size..], frame))
    shapes += crosses(recording.track.points, update.confirmed, frame)
  }

  shapes.push(solid_line(legs(recording.route)[legs(route).size..], recording.updates.size))
  shapes += crosses(recording.track.points, recording.route[route.size..], recording.updates.size)
  """
    <g stroke="{color}" stroke-width="3" transform="translate({shift} {shift})"><title>{recording.track.name}</title>{shapes}</g>
    """
}

// Crosses out each reading that the steps skip.
fn crosses(points: [Point], steps: [RouteStep], frame: Int) -> List<Html> {
  skipped_points(steps).map(index => cross(points[index], frame))
}

fn cross(point: Point, frame: Int) -> Html {
  """
    <path d="M-7 -7L7 7M-7 7L7 -7" transform="translate({point.x} {-point.y})">{shown_from(frame)}</path>
    """
}

fn solid_line(lines: [List<Position>], frame: Int) -> Html {
  """
    <path d="{path_data(lines)}">{shown_from(frame)}</path>
    """
}

fn dashed_line(lines: [List<Position>], frame: Int) -> Html {
  """
    <path d="{path_data(lines)}" stroke-dasharray="2 8" visibility="hidden">{shown_only_in(frame)}</path>
    """
}

// The picture opens on the empty town, so frame 0 begins one frame's time after that.
fn shown_from(frame: Int) -> Html { set_visibility("hidden", 0, (frame + 1) * frame_ms) }

fn shown_only_in(frame: Int) -> Html { set_visibility("visible", (frame + 1) * frame_ms, frame_ms) }

// Html refuses data in an animation's attributes. These are only numbers and literals.
fn set_visibility(value: Literal, begin_ms: Int, duration_ms: Int) -> Html {
  timing = "begin='{begin_ms}ms' dur='{duration_ms}ms'"
  markup.any_html("<set attributeName='visibility' to='{value}' {timing}/>")
}

// Returns a line for each match, which leads to it from the match before, unless there's a break.
fn legs(steps: [RouteStep]) -> List<List<Position>> {
  var all = List<List<Position>>(), leg = List<Position>()
  var previous_block: Block? = none, entered = List<Block>()
  for step in steps {
    match step {
      :break_off => leg.clear()
      :skipped(_) => {}
      :street(block) => entered.push(block)
      :matched(found) => {
        if not leg.is_empty() and not is_u_turn(previous_block, entered) {
          leg += entered.map(block => block.from)
        }

        all.push(leg + [found.at])
        leg = [found.at]
        previous_block = entered.last() else previous_block
        entered.clear()
      }
    }
  }

  all
}

// Such a vehicle turned around where it was, without driving to the junction.
fn is_u_turn(previous: Block?, entered: [Block]) -> Bool {
  previous is some(before) and entered is [after] and after.to == before.from
}

// North is up, and an SVG's y axis points down.
fn path_data(lines: [List<Position>]) -> Text {
  lines.map(line => "M" + line.map(at => "{at.x} {-at.y}").join("L")).join("")
}
