// Inputs that the tests of several modules share.
import ./chart { Chart }
import ./clock { micros_a_minute }
import ./fleet { Boat, Cover, Report }
import ./geometry { Coordinate, Point }
import ./timeline { Timeline }
import ./track

// From west to east: the harbor Vik, the rest of Coast, Bank and the open sea. The harbor Nes is
// north of Vik.
pub const chart_json = """
  \{
    "day_rate": 1440,
    "outer_hour_rate": 600,
    "harbors": [
      \{"name": "Vik", "outline": [[-2000, -2000], [2000, -2000], [2000, 2000], [-2000, 2000]]},
      \{"name": "Nes", "outline": [[-2000, 38000], [2000, 38000], [2000, 42000], [-2000, 42000]]}
    ],
    "zones": [
      \{"name": "Coast",
       "outline": [[-500000, -500000], [20000, -500000], [20000, 500000], [-500000, 500000]]},
      \{"name": "Bank", "hour_rate": 60,
       "outline": [[20000, -500000], [60000, -500000], [60000, 500000], [20000, 500000]]}
    ]
  }
  """

pub fn sample_chart() -> Chart { chart.parse(chart_json) }

// Makes a chart from its harbors and zones, each of which is a name and an outline in JSON.
pub fn chart_of(harbors: [(Text, Text)], zones: [(Text, Text)]) -> Chart {
  rates = `"day_rate": 1440, "outer_hour_rate": 600`
  chart.parse("\{{rates}, \"harbors\": [{entries(harbors)}], \"zones\": [{entries(zones)}]}")
}

fn entries(areas: [(Text, Text)]) -> Text {
  areas.map(((name, outline)) => "\{\"name\": \"{name}\", \"outline\": {outline}}").join(", ")
}

pub fn rectangle(left: Int, bottom: Int, right: Int, top: Int) -> Text {
  "[[{left}, {bottom}], [{right}, {bottom}], [{right}, {top}], [{left}, {top}]]"
}

pub fn report_at(minute: Int, x: Coordinate, y: Coordinate = 0) -> Report {
  Report { time: minute * micros_a_minute, position: Point { x, y } }
}

// This boat is insured for Coast, and makes a hair over 1,000 m a minute.
pub fn boat_with(reports: [Report]) -> Boat {
  Boat { name: "Terna", top_speed: 32.4, cover: Cover { zones: [0] }, reports }
}

pub fn timeline_of(boat: Boat, chart: Chart) -> Timeline {
  timeline.of(track.of(boat, chart).fixes, boat.top_speed, chart)
}
