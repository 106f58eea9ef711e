// The members' boats, the position reports that they submit, and the excuses that they're granted.
import csv
import zone
import ./chart { Chart, Place }
import ./clock { Instant, Span, micros_a_minute }
import ./geometry { Coordinate, Point }

pub type Knots = Decimal(2)
pub type TopSpeed = Knots where it > 0

// The zones that a boat is insured for, as positions in the chart's list.
pub data Cover { zones: List<Size> }

// Outer waters are all waters that the boat isn't insured for. A harbor is never one of them.
pub fn Cover.is_outer(self, place: Place) -> Bool {
  match place {
    :harbor(_) => false
    :zone(index) => not @zones.has(index)
    :open_sea => true
  }
}

// `time` is as it was written.
pub data Report { time: Instant, position: Point, has_seconds: Bool = true }

// How far out its time may be, either way, in microseconds.
pub fn Report.leeway(self) -> Int {
  if @has_seconds { 0 } else { micros_a_minute }
}

// The boat was at the report's position at some time from the one to the other.
pub fn Report.earliest(self) -> Int { @time - @leeway() }
pub fn Report.latest(self) -> Int { @time + @leeway() }

// The same in whole minutes, as far as the calendar goes.
pub fn Report.window(self) -> Span {
  Span {
    start: max(@earliest().floor_div(micros_a_minute), clock.first_minute),
    end: min(@latest().ceil_div(micros_a_minute), clock.end_minute),
  }
}

// The office accepts that the boat couldn't report between these times, which are exact.
pub data Excuse { from: Instant, to: Instant } where from < to

pub data Boat {
  name: Text,
  top_speed: TopSpeed,
  cover: Cover,
  reports: List<Report> = [],
  excuses: List<Excuse> = [],
}

// The boats are in the order of their file.
pub type Fleet { pub readonly boats: Map<Text, Boat> }

pub data RowError { message: Text }

data BoatRow { boat: Text, top_speed_knots: TopSpeed, insured_zones: Text }
data ReportRow { boat: Text, time: Text, x: Coordinate, y: Coordinate }
data ExcuseRow { boat: Text, from: Text, to: Text }

BoatRow is csv.Csv
ReportRow is csv.Csv
ExcuseRow is csv.Csv

pub fn parse(text: Str, chart: Chart) -> Fleet {
  var boats = Map<Text, Boat>()
  each_row<BoatRow>(text, row => {
    if row.boat.is_empty() { fail RowError { message: "the boat has no name" } }
    if boats.has(row.boat) { fail RowError { message: "{row.boat} is listed twice" } }
    cover = parse_cover(row.insured_zones, chart)
    boats[row.boat] = Boat { name: row.boat, top_speed: row.top_speed_knots, cover }
  })

  Fleet { boats }
}

// A blank name is refused like any unknown one, since a cell left empty by mistake would make all
// of the sea outer waters.
fn parse_cover(names: Str, chart: Chart) -> Cover {
  zones = names.split(';').list().map(part => {
    name = part.trim()
    index = chart.zones.find_where(known => known.name == name)
      else fail RowError { message: "the chart has no zone called \"{name}\"" }
    Size(index)
  })

  Cover { zones }
}

pub fn Fleet.add_reports(edit self, text: Str) {
  each_row<ReportRow>(text, row => {
    edit boat = @boats.get(row.boat) else fail unknown_boat(row.boat)
    (time, has_seconds) = parse_time(row.time) else fail bad_time("time")
    boat.reports.push(Report { time, position: Point { x: row.x, y: row.y }, has_seconds })
  })
}

pub fn Fleet.add_excuses(edit self, text: Str) {
  each_row<ExcuseRow>(text, row => {
    edit boat = @boats.get(row.boat) else fail unknown_boat(row.boat)
    (from, _) = parse_time(row.from) else fail bad_time("from")
    (to, _) = parse_time(row.to) else fail bad_time("to")
    if to <= from { fail RowError { message: "to: must be after from" } }
    boat.excuses.push(Excuse { from, to })
  })
}

fn unknown_boat(name: Str) -> RowError {
  RowError { message: "\"{name}\" isn't in the list of boats" }
}

fn bad_time(column: Str) -> RowError {
  RowError { message: "{column}: must be like 2027-01-04T06:30Z, with an offset" }
}

const date_ends = ascii_set("Tt ")
const clock_chars = ascii_set("0123456789:")

// Returns the time, and whether it has seconds. It's none if it doesn't even have minutes.
fn parse_time(text: Str) -> (Instant, Bool)? {
  moment = try zone.parse_iso8601(text)?.moment()
  start = (try text.bytes.find_in(date_ends)) + 1
  digits = text.bytes[start..text.bytes.skip(start, clock_chars)].count(byte => byte.is_digit())
  if digits < 4 { return none }
  (try Instant.of(moment.micros()), digits > 4)
}

// Calls `handle` with each row, and puts the line's number on whatever is wrong with it.
fn each_row<Row: csv.Csv + Owned>(text: Str, handle: fn(Row) fails RowError) {
  var reader = csv.named_reader(text, ',') catch e { fail bad_csv(text, e) }
  if has_line_break(reader.names) { fail line_break(reader.line) }
  for column in csv.column_names<Row>() {
    if not reader.names.any(name => name.trim() == column) {
      fail RowError { message: "the first line has no column called {column}" }
    }
  }

  options = csv.RecordOptions { trim_cells: true }
  while (reader.next() catch e { fail bad_csv(text, e) }) {
    if has_line_break(reader.row) { fail line_break(reader.line) }
    row = reader.decode<Row>(options) catch e { fail RowError { message: "{e}" } }
    handle(row) catch e {
      fail RowError { message: "{e.message}, on line {reader.line}" }
    }
  }
}

// CSV allows one, but then two stray quotes make a single cell of all the rows between them.
fn has_line_break(cells: [Text]) -> Bool { cells.any(cell => cell.has('\n') or cell.has('\r')) }

fn line_break(line: Int) -> RowError {
  RowError { message: "a quoted cell holds a line break, on line {line}" }
}

// After a line that leaves a quote open, the reader may not fail until many lines later.
fn bad_csv(text: Str, failure: csv.ParseError) -> RowError {
  earlier = text.lines()[..failure.line - 1].find_where(line => line.count(`"`) % 2 == 1)
  if earlier is some(index) { line_break(index + 1) } else { RowError { message: "{failure}" } }
}
