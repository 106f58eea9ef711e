// Input files on the sample chart of samples.tests, for tests that change a file or the command
// line. The other tests in this folder run a Case, which has a chart of its own.
import random
import server/scenarios { write_file }
import ../main { with_files }
import ../samples { chart_json, with_duty }

pub const boats_csv = "boat,top_speed_knots,insured_zones\nTerna,32.4,Coast\nMåken,9,Coast;Bank\n"

// Terna goes from Vik out to Bank, and then in to Nes.
pub const reports_csv = """
  boat,time,x,y
  Terna,2027-01-04T06:00:00Z,0,0
  Terna,2027-01-04T06:40:00Z,35500,0
  Terna,2027-01-04T06:50:00Z,35500,0
  Terna,2027-01-04T07:50:00Z,0,40000
  """

pub const excuses_csv = "boat,from,to\nTerna,2027-01-04T06:35Z,2027-01-04T07:30:10+00:00\n"

pub const sample_chart_with_duty: Text = with_duty(chart_json, 30, 600)

pub fn with_sample_files(scene: fn()) {
  with_files(
    [("chart.json", chart_json), ("boats.csv", boats_csv), ("reports.csv", reports_csv)],
    scene,
  )
}

pub type CommandName = statement | voyages | crossings | silences

// Tries the command with a duty, and without one if it can do without.
pub fn write_chart_for(command: CommandName) {
  if command == :silences or each(false, true) { write_file("chart.json", sample_chart_with_duty) }
}

pub fn random_reports(edit rng: random.Rng) -> Text {
  var reports = "boat,time,x,y\n"
  for _ in 0..rng.below(12) {
    reports.add("Terna,{random_time(edit rng)},{30_000 * rng.below(3)},0\n")
  }

  reports
}

pub fn random_excuses(edit rng: random.Rng) -> Text {
  var excuses = "boat,from,to\n"
  for _ in 0..rng.below(4) {
    (one, other) = (random_time(edit rng), random_time(edit rng))
    if one != other { excuses.add("Terna,{min(one, other)},{max(one, other)}\n") }
  }

  excuses
}

fn random_time(edit rng: random.Rng) -> Text {
  (hour, minute) = (rng.below(24).zero_pad(2), rng.below(60).zero_pad(2))
  "2027-01-0{rng.between(4, 5)}T{hour}:{minute}{if rng.chance(0.5) { ":30" } else { "" }}Z"
}
