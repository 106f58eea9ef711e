import ./samples { sample_chart }

fn fleet_of(rows: Str) -> Fleet {
  parse("boat,top_speed_knots,insured_zones\n{rows}", sample_chart())
}

fn reports_of(rows: Str) -> List<Report> {
  var fleet = fleet_of("Måken,9,Coast")
  fleet.add_reports("boat,time,x,y\n{rows}")
  fleet.boats.values()[0].reports
}

test "a boat has a top speed and its insured zones" {
  expect fleet_of("Måken, 9.5, Bank; Coast\r\nTerna,12,Coast\r\n").boats.values() == [
    Boat { name: "Måken", top_speed: 9.5, cover: Cover { zones: [1, 0] } },
    Boat { name: "Terna", top_speed: 12, cover: Cover { zones: [0] } },
  ]
}

test "outer waters are the open sea and the zones that aren't insured" {
  cover = Cover { zones: [1] }
  expect sample_chart().places().filter(place => cover.is_outer(place)) == [:zone(0), :open_sea]
}

test "a time may have any offset, and is read to the microsecond" {
  time = each("1970-01-02T00:01:00Z", "1970-01-02 01:01:00+01:00", "1970-01-02T00:01:00.0000009Z")
  expect reports_of("Måken,{time},-5,7")
    == [Report { time: 86_460_000_000, position: Point { x: -5, y: 7 } }]
  expect reports_of("Måken,1970-01-02T00:01:00.9Z,-5,7")[0].time == 86_460_900_000
}

test "in every form of time, seconds make it exact, and minutes are required" {
  (date, colon) = each(
    ("2027-01-04T", ":"),
    ("2027-01-04t", ":"),
    ("2027-01-04 ", ":"),
    ("2027-W01-1T", ":"),
    ("2027-004T", ":"),
    ("20270104T", ""),
    ("2027W011T", ""),
  )
  offset = each("Z", "+01", "-01:00", "+0100", "+01:00[GMT+01:00]")
  (hour, minute) = ("Måken,{date}06", "Måken,{date}06{colon}30")
  exact = reports_of("{minute}{colon}00{offset},0,0")[0]
  expect exact.has_seconds and reports_of("{minute}{colon}00.5{offset},0,0")[0].has_seconds
  expect reports_of("{minute}{offset},0,0") == [Report { ..exact, has_seconds: false }]
  expect reports_of("{hour}{offset},0,0") fails RowError { .. }
}

fn boat_complaint(rows: Str) -> Text {
  _ = fleet_of(rows) catch RowError(e) { return e.message }
  "nothing"
}

test boat_complaint {
  "A,9,Coast\nA,9,Coast" => "A is listed twice, on line 3"
  ",9,Coast"             => "the boat has no name, on line 2"
  "A,9,Vik"              => `the chart has no zone called "Vik", on line 2`
  "A,9,"                 => `the chart has no zone called "", on line 2`
  "A,0,Coast"            => "top_speed_knots: must be more than 0, on line 2"
  "A,9"                  => "a row has a different number of cells than the header, on line 2"
}

fn report_complaint(rows: Str) -> Text {
  _ = reports_of(rows) catch RowError(e) { return e.message }
  "nothing"
}

test "a mistake in a report is named" {
  expect report_complaint("Terna,2027-01-04T06:30Z,0,0")
    == `"Terna" isn't in the list of boats, on line 2`
  expect report_complaint("Måken,2027-01-04T06:30,0,0")
    == "time: must be like 2027-01-04T06:30Z, with an offset, on line 2"
  expect report_complaint("Måken,2027-01-04T06:30Z,0.5,0") == "x: must be a whole number, on line 2"
  expect report_complaint("Måken,2027-01-04T06:30Z,0,100000001")
    == "y: must be -100000000 to 100000000, on line 2"
}

test "a file without its header is refused, even if that was its only line" {
  var fleet = fleet_of("A,9,Coast")
  expect fleet.add_reports(each("", "A,2027-01-04T06:30Z,0,1\n")) fails RowError {
    message: "the first line has no column called boat",
  }
}

fn excuses_of(rows: Str) -> List<Excuse> {
  var fleet = fleet_of("A,9,Coast")
  fleet.add_excuses("boat,from,to\n{rows}")
  fleet.boats.values()[0].excuses
}

test "an excuse's times are exact, with or without seconds" {
  expect excuses_of("A,1970-01-01T01:01+01:00,1970-01-01T00:01:00.5Z")
    == [Excuse { from: 60_000_000, to: 60_500_000 }]
  expect excuses_of("").is_empty()
}

fn excuse_complaint(rows: Str) -> Text {
  _ = excuses_of(rows) catch RowError(e) { return e.message }
  "nothing"
}

test "a mistake in an excuse is named" {
  expect excuse_complaint("B,2027-01-04T06:30Z,2027-01-04T07:30Z")
    == `"B" isn't in the list of boats, on line 2`
  expect excuse_complaint("A,2027-01-04T06Z,2027-01-04T07:30Z").starts_with("from: must be like")
  expect excuse_complaint("A,2027-01-04T06:30Z,").starts_with("to: must be like")
  expect excuse_complaint("A,2027-01-04T06:30Z,2027-01-04T{each("06:30:00Z", "07:29+01:00")}")
    == "to: must be after from, on line 2"
}

table Sheet | header: Str                          | row: Str {
  boats     | "boat,top_speed_knots,insured_zones" | "Boat NUMBER,9,Coast"
  reports   | "boat,time,x,y"                      | "A,2027-01-04T06:30Z,NUMBER,0"
  excuses   | "boat,from,to"                       | "A,2027-01-04T06:30Z,2027-01-04T07:30Z"
}

fn count_rows_read(sheet: Sheet, text: Str) -> Int {
  var fleet = fleet_of("A,9,Coast")
  match sheet {
    :boats => return parse(text, sample_chart()).boats.size
    :reports => fleet.add_reports(text)
    :excuses => fleet.add_excuses(text)
  }

  fleet.boats.values().sum(boat => boat.reports.size + boat.excuses.size)
}

table Note | cell: Str            | is_whole: Bool {
  empty    | ""                   | true
  plain    | "torsk"              | true
  comma    | `"ice, bait"`        | true
  quotes   | `"the ""old"" quay"` | true
  ditto    | `"`                  | false
  opened   | `"ice`               | false
  closed   | `bait"`              | false
  lf       | "\"ice\nbait\""      | false
  cr       | "\"ice\rbait\""      | false
}

test "each line is read as a row, or else the first that can't be is named" (
  sheet: Sheet,
  notes: [Note; 4],
  is_note_first: Bool,
  has_blank_lines: Bool,
) {
  ending = each("\n", "\r\n")
  var text = "", first_bad: Int? = none
  for at, note in notes {
    if has_blank_lines { text.add(ending) }
    if not note.is_whole { first_bad = first_bad else (text.count("\n") + 1) }
    cells: Text = if at == 0 { sheet.header } else { sheet.row.replace("NUMBER", "{at}") }
    text.add(
      if is_note_first { "{note.cell},{cells}{ending}" } else { "{cells},{note.cell}{ending}" }
    )
  }

  count = count_rows_read(sheet, text) catch RowError(e) {
    expect first_bad is some(line) and e.message.contains("on line {line}")
    return
  }

  expect first_bad is none and count == 3
}
