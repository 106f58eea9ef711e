// Reads the command line and the files, and prints a section for each boat.
import cli
import io
import system
import time
import ./chart { Chart }
import ./clock { Span }
import ./crossings
import ./fleet { Boat }
import ./overdue { Lapse }
import ./render
import ./statement { Hours }
import ./timeline { Timeline }
import ./track { Track }
import ./voyages

// Rebuilds fishing voyages from position reports, and bounds each boat's time in outer waters.
type Command =
  | statement(reports: ReportFiles, Options)  // show certain and possible hours, and the charges
  | voyages(reports: ReportFiles, Options)    // list the voyages
  | crossings(reports: ReportFiles, Options)  // list the boundary crossings
  | silences(reports: ReportFiles, Options)   // list the silences in which a report was overdue

type ReportFiles = List<cli.File> where it.size > 0

data Options {
  chart: cli.File,          // the harbors, zones and rates, as JSON
  boats: cli.File,          // each boat's top speed and insured zones, as CSV
  excuses: List<cli.File>,  // when boats are excused from reporting, as CSV
  from: time.Date,          // the period's first day, in UTC
  to: time.Date,            // the period's last day, in UTC
  boat: Text?,              // show only this boat
} where from <= to, "--from is after --to"

Command is cli.Cli

Options is cli.Cli {
  from as "--from DATE", to as "--to DATE", boat as "--boat NAME"
}

data BadInput { message: Text }

fn read_text(file: cli.File) -> Text {
  io.read_text(file.path()) catch e { fail BadInput { message: e.unquoted() } }
}

fn in_file(file: cli.File, problem: Str) -> BadInput {
  BadInput { message: "{file.text()}: {problem}" }
}

// Everything is read before anything is printed, so that bad input never leaves half a statement.
fn read_inputs(report_files: [cli.File], options: Options) -> (Chart, List<Boat>) {
  (chart_text, boats_text) = (read_text(options.chart), read_text(options.boats))
  waters = chart.parse(chart_text) catch e { fail in_file(options.chart, e.message) }
  var members = fleet.parse(boats_text, waters) catch e { fail in_file(options.boats, e.message) }
  for file in report_files {
    text = read_text(file)
    members.add_reports(text) catch e { fail in_file(file, e.message) }
  }

  for file in options.excuses {
    text = read_text(file)
    members.add_excuses(text) catch e { fail in_file(file, e.message) }
  }

  name = options.boat else return (waters, members.boats.values())
  boat = members.boats.get(name) else fail in_file(options.boats, "no boat is called \"{name}\"")
  (waters, [boat])
}

fn lapses_of(boat: Boat, boat_track: Track, line: Timeline, waters: Chart) -> List<Lapse> {
  duty = waters.duty else return []
  overdue.of(boat_track, boat.excuses, line, duty, waters)
}

fn describe(command: Command, boat: Boat, boat_track: Track, period: Span, waters: Chart) -> Text {
  fixes = boat_track.fixes
  line = timeline.of(fixes, boat.top_speed, waters)
  match command {
    :statement(_, _) => {
      lapses = lapses_of(boat, boat_track, line, waters)
      trips = if waters.least_voyage_minutes is not none { voyages.of(fixes, line) } else { [] }
      bill = statement.of(line, period, boat.cover, waters, lapses, trips)
      render.statement_tables(bill, boat, waters)
    }
    :voyages(_, _) => {
      tables = voyages.of(fixes, line).filter_map(voyage => {
        part = try voyage.span().within(period)
        render.voyage_table(voyage, Hours(line, part, boat.cover), waters)
      })

      if tables.is_empty() { "No voyages.\n" } else { tables.join("\n") }
    }
    :crossings(_, _) => {
      found = crossings.of(fixes, line, boat.cover)
        .filter(crossing => crossing.window.within(period) is not none)
      if found.is_empty() { "No crossings.\n" } else { render.crossings_table(found, boat, waters) }
    }
    :silences(_, _) => {
      rows = overdue.shares(lapses_of(boat, boat_track, line, waters), period).map(share => {
        render.silence_row(share, Hours(line, share.overdue, boat.cover), waters)
      })

      if rows.is_empty() { "No overdue reports.\n" } else { render.silences_table(rows) }
    }
  }
}

// Returns the number of reports that were set aside and could have mattered.
fn run(command: Command) -> Int {
  (files, options) = match command {
    :statement(reports, given) | :voyages(reports, given) => (reports, given)
    :crossings(reports, given) | :silences(reports, given) => (reports, given)
  }

  (waters, boats) = read_inputs(files, options)
  if command is :silences(_, _) and waters.duty is none {
    fail in_file(options.chart, "it has no duty, so no report can be overdue")
  }

  period = Span.of_days(options.from, options.to)
  var set_aside = 0
  for index, boat in boats {
    boat_track = track.of(boat, waters)
    var parts: List<Text> = [
      render.heading(boat, period, waters),
      describe(command, boat, boat_track, period, waters),
    ]
    conflicts = boat_track.conflicts_affecting(period)
    if not conflicts.is_empty() { parts.push(render.conflicts_table(conflicts)) }
    set_aside += track.count_reports(conflicts)
    io.write_stdout(if index == 0 { parts.join("\n") } else { "\n\n" + parts.join("\n") })
  }

  set_aside
}

fn report(exit_code: u8, message: Str) -> u8 {
  io.report(exit_code, "covered-waters: {system.unquoted_line(message)}")
}

fn main() -> u8 {
  command = cli.read<Command>("covered-waters", reject_repeats: true) catch e {
    return cli.report(e)
  }

  set_aside = run(command) catch failure {
    return match failure {
      BadInput(bad) => report(2, bad.message)
      io.Error(e) => report(3, "the output is incomplete: {e.text()}")
    }
  }

  if set_aside == 0 { return 0 }
  report(1, "{set_aside} reports were set aside, and are listed under their boats")
}
