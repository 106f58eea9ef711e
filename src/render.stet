// Writes what the commands print.
import printf
import time
import unicode
import zone
import ./chart { Chart }
import ./clock { Minute, Span }
import ./crossings { Crossing, Whereabouts }
import ./fleet { Boat, Report }
import ./overdue { Share }
import ./statement { Charge, Hours, Ore, Presence, Statement }
import ./track { Clash }
import ./voyages { Voyage }

pub fn heading(boat: Boat, period: Span, chart: Chart) -> Text {
  zones = boat.cover.zones.map(index => chart.zones[index].name).join(", ")
  var lines: List<Text> = [
    "{boat.name}, {date(period.start)} to {date(period.end - 1)} UTC",
    "Top speed {boat.top_speed.text().without_trailing_zeros()} knots. Insured for {zones}.",
  ]

  // The bounds rest on this, so a reader has to see it.
  if chart.trusted_harbor_minutes > 0 {
    limit = hours(chart.trusted_harbor_minutes)
    lines.push("Silences of up to {limit} between reports from one harbor count as time there.")
  }

  if chart.duty is some(duty) {
    (interval, limit) = (hours(duty.report_minutes), hours(duty.max_charged_minutes))
    lines.push(
      "A report is due every {interval} at sea. Up to {limit} overdue is charged for each silence."
    )
  }

  lines.map(line => "{printf.replace_control_chars(line)}\n").join("")
}

pub fn statement_tables(bill: Statement, boat: Boat, chart: Chart) -> Text {
  [time_table(bill), waters_table(bill, boat, chart), charges_table(bill, chart)].join("\n")
}

fn time_table(bill: Statement) -> Text {
  rows: List<List<Text>> = [
    ["Time", "Hours"],
    ["In harbor", hours(bill.hours.harbor_minutes)],
    ["At sea", hours(bill.hours.sea_minutes)],
    ["Unknown", hours(bill.hours.unknown_minutes)],
    ["Whole period", hours(bill.period.minutes())],
  ]

  unicode.format_table(rows, [:left, :right])
}

fn waters_table(bill: Statement, boat: Boat, chart: Chart) -> Text {
  var rows: List<List<Text>> = [["Waters", "Cover", "Certain", "Possible"]]
  for index, line in bill.zones {
    cover = if boat.cover.is_outer(:zone(index)) { "outer" } else { "insured" }
    rows.push(waters_row(chart.zones[index].name, cover, line.presence))
  }

  rows.push(waters_row(chart.name_of(:open_sea), "outer", bill.open_sea))
  rows.push(waters_row("All outer waters", "", bill.hours.outer_waters))
  unicode.format_table(rows, [:left, :left, :right, :right])
}

fn waters_row(name: Str, cover: Str, presence: Presence) -> List<Text> {
  [name, cover, hours(presence.certain), hours(presence.possible)]
}

fn charges_table(bill: Statement, chart: Chart) -> Text {
  var rows: List<List<Text>> = [["Charges", "Hours", "Rate", "NOK"]]
  rows.push(charge_row("At sea", bill.sea_charge, "24 h"))
  if (chart.least_voyage_minutes, bill.top_up_charge) is (some(least), some(charge)) {
    rows.push(charge_row("Top-up to {hours(least)} a voyage", charge, "24 h"))
  }

  for index, line in bill.zones {
    if line.charge.rate > 0 {
      rows.push(charge_row(chart.zones[index].name, line.charge, "h"))
    }
  }

  rows.push(charge_row("All outer waters", bill.outer_charge, "h"))
  if bill.overdue_charge is some(charge) { rows.push(charge_row("Overdue reports", charge, "h")) }
  rows.push(["Total", "", "", kroner(bill.total())])
  unicode.format_table(rows, [:left, :right, :right, :right])
}

fn charge_row(name: Str, charge: Charge, unit: Str) -> List<Text> {
  [name, hours(charge.minutes), "{kroner(charge.rate.units)} / {unit}", kroner(charge.amount)]
}

// `spent` covers the part of the voyage that's in the period.
pub fn voyage_table(voyage: Voyage, spent: Hours, chart: Chart) -> Text {
  var rows = List<List<Text>>()
  rows.push(match voyage.departure {
    some(call) => ["Left {chart.name_of(call.harbor)}", window(call.window)]
    none => ["Left", "before its first report"]
  })

  rows.push(match voyage.arrival {
    some(call) => ["Reached {chart.name_of(call.harbor)}", window(call.window)]
    none => ["Not back", "by its last report"]
  })

  rows.push(["At sea", bounds(spent.at_sea())])
  rows.push(["Outer waters", bounds(spent.outer_waters)])
  unicode.format_table(rows, [])
}

pub fn crossings_table(found: [Crossing], boat: Boat, chart: Chart) -> Text {
  var rows: List<List<Text>> = [["From", "To", "When"]]
  for crossing in found {
    var row: List<Text> = [
      name_of(crossing.from, chart),
      name_of(crossing.to, chart),
      window(crossing.window),
    ]
    match (crossing.from.is_outer(boat.cover), crossing.to.is_outer(boat.cover)) {
      (false, true) => row.push("into outer waters")
      (true, false) => row.push("out of outer waters")
      (false, false) | (true, true) => {}
    }

    rows.push(row)
  }

  unicode.format_table(rows, [])
}

fn name_of(whereabouts: Whereabouts, chart: Chart) -> Str {
  match whereabouts {
    :place(place) => chart.name_of(place)
    :outer_waters => "Outer waters"
    :covered_waters => "Covered waters"
  }
}

fn bounds(presence: Presence) -> Text {
  "{hours(presence.certain)} certain, {hours(presence.possible)} possible"
}

fn window(span: Span) -> Text {
  (start, end) = (Moment.from_seconds(span.start * 60), Moment.from_seconds(span.end * 60))
  end_pattern = if date(span.start) == date(span.end) { "%H:%M" } else { "%Y-%m-%d %H:%M" }
  "between {zone.format("%Y-%m-%d %H:%M", start)} and {zone.format(end_pattern, end)}"
}

test window {
  Span { start: 5, end: 61 }                                => "between 1970-01-01 00:05 and 01:01"
  Span { start: -1, end: 0 }                                => "between 1969-12-31 23:59 and 1970-01-01 00:00"
  Span { start: clock.first_minute, end: clock.end_minute } => "between 0000-01-01 00:00 and 9999-12-31 23:59"
}

pub fn silences_table(rows: [List<Text>]) -> Text {
  titles: List<Text> = [
    "Last report", "From", "Next report", "Overdue", "Charged", "Possibly outer", "Note",
  ]
  unicode.format_table([titles] + rows, [:left, :left, :left, :right, :right, :right])
}

// `spent` covers the lapse's overdue minutes in the period.
pub fn silence_row(share: Share, spent: Hours, chart: Chart) -> List<Text> {
  lapse = share.lapse
  [
    written_time(lapse.from.report),
    chart.name_of(lapse.from.place),
    lapse.to.map(report => written_time(report)) else "none",
    hours(share.overdue.minutes()),
    hours(share.charged_minutes),
    hours(spent.outer_waters.possible),
    note(lapse.is_in_doubt, share.is_excused, share.is_over_limit),
  ]
}

table note(is_in_doubt: Bool, is_excused: Bool, is_over_limit: Bool) -> Str {
  true  | _     | _     => "in doubt"
  false | true  | true  => "excused, over the limit"
  false | true  | false => "excused"
  false | false | true  => "over the limit"
  false | false | false => ""
}

pub fn clashes_table(clashes: [Clash]) -> Text {
  rows = clashes.map(clash => report_cells(clash.earlier) + report_cells(clash.later))
  "Reports set aside, since the boat can't have sailed between them:\n"
    + unicode.format_table(rows, [])
}

fn report_cells(report: Report) -> List<Text> {
  [written_time(report), "[{report.position.x}, {report.position.y}]"]
}

fn written_time(report: Report) -> Text {
  moment = Moment.checked_from_micros(report.time) else panic("it's within the calendar")
  zone.format("%Y-%m-%d %H:%M:%S%.f", moment)
}

// Hours are shown with their minutes and not as decimals, so that they add up exactly.
fn hours(minutes: i128) -> Text { "{minutes / 60}:{Int(minutes % 60).zero_pad(2)}" }

test hours {
  0      => "0:00"
  59     => "0:59"
  44_641 => "744:01"
}

fn kroner(amount: Ore) -> Text {
  "{amount / 100}.{Int(amount % 100).zero_pad(2)}".with_commas()
}

test kroner {
  0                           => "0.00"
  99_905                      => "999.05"
  100_000_000_000_000_000_010 => "1,000,000,000,000,000,000.10"
}

fn date(minute: Minute) -> time.Date { time.date(Moment.from_seconds(minute * 60)) }
