// Reads the command line and the files, and prints a section for each boat.
import cli
import io
import system
import time
import ./chart { Chart }
import ./clock { Span }
import ./fleet { Boat }
import ./history { History }
import ./overdue
import ./render
import ./track

// Rebuilds fishing voyages from position reports, and bounds each boat's time in outer waters.
type Command =
  | statement(reports: ReportFiles, Options)  // show certain and possible hours, and the charges
  | voyages(reports: ReportFiles, Options)    // list the voyages
  | crossings(reports: ReportFiles, Options)  // list the boundary crossings
  | silences(reports: ReportFiles, Options)   // list the silences in which a report was overdue

type ReportFiles = List<cli.File> where it.size > 0

data Options {
  chart: cli.File,          // the harbors, zones and rates, as JSON
  boats: cli.File,          // each boat's top speed and insured zones, as CSV
  excuses: List<cli.File>,  // when boats are excused from reporting, as CSV
  from: time.Date,          // the period's first day, in UTC
  to: time.Date,            // the period's last day, in UTC
  boat: Text?,              // show only this boat
} where from <= to, "--from is after --to"

Command is cli.Cli

Options is cli.Cli {
  from as "--from DATE", to as "--to DATE", boat as "--boat NAME"
}

data BadInput { message: Text }

fn read_text(file: cli.File) -> Text {
  io.read_text(file.path()) catch e { fail BadInput { message: e.unquoted() } }
}

fn in_file(file: cli.File, problem: Str) -> BadInput {
  BadInput { message: "{file.text()}: {problem}" }
}

// Everything is read before anything is printed, so that bad input never leaves half a statement.
fn read_inputs(report_files: [cli.File], options: Options) -> (Chart, List<Boat>) {
  (chart_text, boats_text) = (read_text(options.chart), read_text(options.boats))
  waters = chart.parse(chart_text) catch e { fail in_file(options.chart, e.message) }
  var members = fleet.parse(boats_text, waters) catch e { fail in_file(options.boats, e.message) }
  for file in report_files {
    text = read_text(file)
    members.add_reports(text) catch e { fail in_file(file, e.message) }
  }

  for file in options.excuses {
    text = read_text(file)
    members.add_excuses(text) catch e { fail in_file(file, e.message) }
  }

  name = options.boat else return (waters, members.boats.values())
  boat = members.boats.get(name) else fail in_file(options.boats, "no boat is called \"{name}\"")
  (waters, [boat])
}

fn describe(command: Command, history: History, period: Span) -> Text {
  match command {
    :statement(_, _) => describe_statement(history, period)
    :voyages(_, _) => describe_voyages(history, period)
    :crossings(_, _) => describe_crossings(history, period)
    :silences(_, _) => describe_silences(history, period)
  }
}

fn describe_statement(history: History, period: Span) -> Text {
  render.statement_tables(history.statement(period), history.boat, history.chart)
}

fn describe_voyages(history: History, period: Span) -> Text {
  tables = history.voyages().filter_map(voyage => {
    part = try voyage.span().within(period)
    render.voyage_table(voyage, history.hours(part), history.chart)
  })

  if tables.is_empty() { return "No voyages.\n" }
  tables.join("\n")
}

fn describe_crossings(history: History, period: Span) -> Text {
  found = history.crossings().filter(crossing => crossing.window.within(period) is not none)
  if found.is_empty() { return "No crossings.\n" }
  render.crossings_table(found, history.boat, history.chart)
}

fn describe_silences(history: History, period: Span) -> Text {
  rows = overdue.shares(history.lapses(), period).map(share => {
    render.silence_row(share, history.hours(share.overdue), history.chart)
  })

  if rows.is_empty() { return "No overdue reports.\n" }
  render.silences_table(rows)
}

// Returns the number of reports that were set aside and could have mattered.
fn run(command: Command) -> Int {
  (files, options) = match command {
    :statement(reports, given) | :voyages(reports, given) => (reports, given)
    :crossings(reports, given) | :silences(reports, given) => (reports, given)
  }

  (waters, boats) = read_inputs(files, options)
  if command is :silences(_, _) and waters.duty is none {
    fail in_file(options.chart, "it has no duty, so no report can be overdue")
  }

  period = Span.of_days(options.from, options.to)
  var set_aside = 0
  for index, boat in boats {
    history = History(boat, waters)
    var parts: List<Text> = [
      render.heading(boat, period, waters),
      describe(command, history, period),
    ]
    clashes = history.track.clashes_affecting(period)
    if not clashes.is_empty() { parts.push(render.clashes_table(clashes)) }
    set_aside += track.count_reports(clashes)
    io.write_stdout(if index == 0 { parts.join("\n") } else { "\n\n" + parts.join("\n") })
  }

  set_aside
}

fn report(exit_code: u8, message: Str) -> u8 {
  io.report(exit_code, "covered-waters: {system.unquoted_line(message)}")
}

fn main() -> u8 {
  command = cli.read<Command>("covered-waters", reject_repeats: true) catch e {
    return cli.report(e)
  }

  set_aside = run(command) catch failure {
    return match failure {
      BadInput(bad) => report(2, bad.message)
      io.Error(e) => report(3, "the output is incomplete: {e.text()}")
    }
  }

  if set_aside == 0 { return 0 }
  report(1, "{set_aside} reports were set aside, and are listed under their boats")
}
