// Inputs that the tests of several modules share.
import ./chart { Chart }

// From west to east: the harbor Vik, the rest of Coast, Bank and the open sea. The harbor Nes is
// north of Vik. At 36 knots a boat makes 1,111.2 m a minute.
pub const chart_json = """
  \{
    "day_rate": 1440,
    "outer_hour_rate": 600,
    "harbors": [
      \{"name": "Vik", "outline": [[-2000, -2000], [2000, -2000], [2000, 2000], [-2000, 2000]]},
      \{"name": "Nes", "outline": [[-2000, 38000], [2000, 38000], [2000, 42000], [-2000, 42000]]}
    ],
    "zones": [
      \{"name": "Coast",
       "outline": [[-500000, -500000], [20000, -500000], [20000, 500000], [-500000, 500000]]},
      \{"name": "Bank", "hour_rate": 60,
       "outline": [[20000, -500000], [60000, -500000], [60000, 500000], [20000, 500000]]}
    ]
  }
  """

pub fn sample_chart() -> Chart { chart.parse(chart_json) }

// Makes a chart from its harbors and zones, each of which is a name and an outline in JSON.
pub fn chart_of(harbors: [(Text, Text)], zones: [(Text, Text)]) -> Chart {
  rates = `"day_rate": 1440, "outer_hour_rate": 600`
  chart.parse("\{{rates}, \"harbors\": [{entries(harbors)}], \"zones\": [{entries(zones)}]}")
}

fn entries(areas: [(Text, Text)]) -> Text {
  areas.map(((name, outline)) => "\{\"name\": \"{name}\", \"outline\": {outline}}").join(", ")
}

pub fn rectangle(left: Int, bottom: Int, right: Int, top: Int) -> Text {
  "[[{left}, {bottom}], [{right}, {bottom}], [{right}, {top}], [{left}, {top}]]"
}
