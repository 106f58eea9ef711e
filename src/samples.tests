// Inputs that the tests of several modules share.
import math { tau }
import random
import ./chart { Chart }
import ./clock { micros_a_minute }
import ./fleet { Boat, Cover, Report }
import ./geometry { Coordinate, Point }
import ./timeline { Timeline }
import ./track

// From west to east: the harbor Vik, the rest of Coast, Bank and the open sea. The harbor Nes is
// north of Vik.
pub const chart_json = """
  \{
    "day_rate": 1440,
    "outer_hour_rate": 600,
    "harbors": [
      \{"name": "Vik", "outline": [[-2000, -2000], [2000, -2000], [2000, 2000], [-2000, 2000]]},
      \{"name": "Nes", "outline": [[-2000, 38000], [2000, 38000], [2000, 42000], [-2000, 42000]]}
    ],
    "zones": [
      \{"name": "Coast",
       "outline": [[-500000, -500000], [20000, -500000], [20000, 500000], [-500000, 500000]]},
      \{"name": "Bank", "hour_rate": 60,
       "outline": [[20000, -500000], [60000, -500000], [60000, 500000], [20000, 500000]]}
    ]
  }
  """

pub fn sample_chart() -> Chart { chart.parse(chart_json) }

// The sample chart, on which a silence in harbor is trusted for up to this long.
pub fn trusting_chart(minutes: Int) -> Chart {
  chart.parse(with_setting(chart_json, "trusted_harbor_minutes", "{minutes}"))
}

fn with_setting(json: Str, name: Str, value: Str) -> Text {
  json.replace(`"zones"`, "\"{name}\": {value}, \"zones\"")
}

// Adds a duty to a chart's JSON. Each overdue minute costs 2 kroner.
pub fn with_duty(json: Str, report_minutes: Int, max_charged_minutes: Int) -> Text {
  minutes = "\"report_minutes\": {report_minutes}, \"max_charged_minutes\": {max_charged_minutes}"
  with_setting(json, "duty", "\{{minutes}, \"hour_rate\": 120}")
}

// Adds a least time at sea for each voyage to a chart's JSON.
pub fn with_least_voyage(json: Str, minutes: Int) -> Text {
  with_setting(json, "least_voyage_minutes", "{minutes}")
}

// Makes a chart from its harbors and zones, each of which is a name and an outline in JSON.
pub fn chart_of(harbors: [(Text, Text)], zones: [(Text, Text)], trusted_minutes: Int = 0) -> Chart {
  rates = `"day_rate": 1440, "outer_hour_rate": 600`
  trust = "\"trusted_harbor_minutes\": {trusted_minutes}"
  chart.parse(
    "\{{rates}, {trust}, \"harbors\": [{entries(harbors)}], \"zones\": [{entries(zones)}]}"
  )
}

// A harbor for a chart that's only drawn for its zones.
pub fn far_harbor() -> (Text, Text) { ("Vik", rectangle(-9000, -9000, -8000, -8000)) }

pub fn entries(areas: [(Text, Text)]) -> Text {
  areas.map(((name, outline)) => "\{\"name\": \"{name}\", \"outline\": {outline}}").join(", ")
}

pub fn rectangle(left: Int, bottom: Int, right: Int, top: Int) -> Text {
  "[[{left}, {bottom}], [{right}, {bottom}], [{right}, {top}], [{left}, {top}]]"
}

// The part of the grid that a random chart is drawn in.
pub data Square { left: Int, bottom: Int, side: Int }

// Draws one to three harbors and one to four zones. They may be concave, go around either way, and
// have more corners than one group holds. On half of the charts the corners lie on a coarse
// lattice, so that outlines often share a corner or run along each other.
pub fn random_chart(edit rng: random.Rng, square: Square, trusted_minutes: Int = 0) -> Chart {
  step = if rng.chance(0.5) { square.side / 10 } else { 1 }
  var harbors = List<(Text, Text)>(), zones = List<(Text, Text)>()
  var tries = rng.between(1, 3)
  while tries > 0 or harbors.is_empty() {
    harbors.push(("Harbor {harbors.size}", random_outline(edit rng, square, 0.25, step)))
    _ = chart_of(harbors, zones) catch _ { _ = harbors.pop() }
    tries -= 1
  }

  tries = rng.between(1, 4)
  while tries > 0 or zones.is_empty() {
    zones.push(("Zone {zones.size}", random_outline(edit rng, square, 0.6, step)))
    _ = chart_of(harbors, zones) catch _ { _ = zones.pop() }
    tries -= 1
  }

  chart_of(harbors, zones, trusted_minutes)
}

// `reach` is how far a corner may be from the middle, as a share of the square's side.
fn random_outline(edit rng: random.Rng, square: Square, reach: F64, step: Int) -> Text {
  count = if step == 1 and rng.chance(0.2) { 40 } else { rng.between(3, 7) }
  (middle_x, middle_y) = (0.1 + rng.float() * 0.8, 0.1 + rng.float() * 0.8)
  turn = if rng.chance(0.5) { tau } else { -tau }
  var corners = List<Text>()
  for at in 0..count {
    angle = turn * (F64(at) + rng.float() * 0.8) / F64(count)
    radius = reach * (0.3 + rng.float() * 0.7)
    steps = F64(square.side / step)
    x = square.left + step * rounded((middle_x + radius * angle.cos()).clamp(0.0, 1.0) * steps)
    y = square.bottom + step * rounded((middle_y + radius * angle.sin()).clamp(0.0, 1.0) * steps)
    corners.push("[{x}, {y}]")
  }

  "[{corners.join(", ")}]"
}

pub fn rounded(number: F64) -> Int { number.round().to_int() else panic("it's within the grid") }

pub fn report_at(minute: Int, x: Coordinate, y: Coordinate = 0) -> Report {
  Report { time: minute * micros_a_minute, position: Point { x, y } }
}

// Its time was written without seconds.
pub fn rough_at(minute: Int, x: Coordinate, y: Coordinate = 0) -> Report {
  Report { ..report_at(minute, x, y), has_seconds: false }
}

// This boat is insured for Coast, and makes a hair over 1,000 m a minute.
pub fn boat_with(reports: [Report]) -> Boat {
  Boat { name: "Terna", top_speed: 32.4, cover: Cover { zones: [0] }, reports }
}

pub fn timeline_of(boat: Boat, chart: Chart) -> Timeline {
  timeline.of(track.of(boat, chart), boat.top_speed, chart)
}
