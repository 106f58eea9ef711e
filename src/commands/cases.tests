// Runs a command on a few boats' reports, and says what it should print around their tables.
import server/scenarios { CommandResult, run_command }
import ../chart { Rate }
import ../main { inputs, with_files }
import ../samples { rectangle }
import ./printout { Summary, summary_of }

// A boat of 9 knots. Each word of `reports` is a row that starts at the day of January 2027, such
// as 04T06:00Z,0,0.
pub data Boat { name: Text, reports: Text, insured_zones: Text }

pub fn Boat.new(name: Str, reports: Str, insured_zones: Str = "Coast") -> Boat {
  Boat { name, reports, insured_zones }
}

// Every case is on one chart. From east to west, it has Coast, then Bank from x = -20,000, and the
// open sea from x = -70,000. The harbor Vik is a 1 km square around [0, 0], and Nes is 90 km north
// of it unless a case moves it.
pub data Case {
  boats: List<Boat>,
  nes: Text? = rectangle(-500, 89_500, 500, 90_500),
  bank_hour_rate: Rate = 0,
  is_trusting: Bool = true,  // Silences of up to 12 hours in harbor are trusted.
  has_duty: Bool = false,  // A report is due every 2 hours, and 12 of each silence can be charged.
  least_voyage_minutes: Int? = none,
  days: (Int, Int) = (4, 4),  // The period's first and last, in January 2027.
  other_files: List<(Text, Text)> = [],
}

// `command` is followed by the case's own files and period.
pub fn Case.run(self, command: Str) -> CommandResult {
  var boats = "boat,top_speed_knots,insured_zones\n", reports = "boat,time,x,y\n"
  for boat in @boats {
    boats.add("{boat.name},9,{boat.insured_zones}\n")
    for row in boat.reports.words() { reports.add("{boat.name},2027-01-{row}\n") }
  }

  files: List<(Text, Text)> = [
    ("chart.json", @chart_json()),
    ("boats.csv", boats),
    ("reports.csv", reports),
  ]
  var outcome = CommandResult {}
  with_files(files + @other_files, () => {
    outcome = run_command("{command} {inputs} --from {date(@days.0)} --to {date(@days.1)}")
  })

  outcome
}

fn Case.chart_json(self) -> Text {
  var settings: List<Text> = [`"day_rate": 480`, `"outer_hour_rate": 150`]
  if @is_trusting { settings.push(`"trusted_harbor_minutes": 720`) }
  if @least_voyage_minutes is some(least) { settings.push("\"least_voyage_minutes\": {least}") }
  if @has_duty {
    settings.push(`"duty": {"report_minutes": 120, "hour_rate": 100, "max_charged_minutes": 720}`)
  }

  var harbors: List<(Text, Text)> = [("Vik", rectangle(-500, -500, 500, 500))]
  if @nes is some(outline) { harbors.push(("Nes", outline)) }

  """
    \{{settings.join(", ")},
     "harbors": [{samples.entries(harbors)}],
     "zones": [
       \{"name": "Coast", "outline": {rectangle(-20_000, -200_000, 200_000, 200_000)}},
       \{"name": "Bank", "outline": {rectangle(-70_000, -200_000, -20_000, 200_000)},
        "hour_rate": {@bank_hour_rate}}]}
    """
}

// All that a command should print, given what's under each boat's heading.
pub fn Case.printed(self, bodies: [Text]) -> Text {
  var terms = ""
  if @is_trusting {
    terms.add("Silences of up to 12:00 between reports from one harbor count as time there.\n")
  }

  if @has_duty {
    terms.add(
      "A report is due every 2:00 at sea. Up to 12:00 overdue is charged for each silence.\n"
    )
  }

  var sections = List<Text>()
  for at, boat in @boats {
    title = "{boat.name}, {date(@days.0)} to {date(@days.1)} UTC"
    zones = boat.insured_zones.replace(";", ", ")
    sections.push("{title}\nTop speed 9 knots. Insured for {zones}.\n{terms}\n{bodies[at]}\n")
  }

  sections.join("\n\n")
}

pub fn Case.success(self, bodies: [Text]) -> CommandResult {
  CommandResult { stdout: @printed(bodies) }
}

fn date(day: Int) -> Text { "2027-01-{day.zero_pad(2)}" }

// Måken's statement, with Vik as the only harbor.
pub fn summary_from_vik(reports: Str) -> Summary {
  summary_of(Case { boats: [Boat("Måken", reports)], nes: none }.run("statement"))
}
