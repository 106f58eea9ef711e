import ./clock { Minute, end_minute, first_minute }
import ./fleet { Boat, Report }
import ./history { History }
import ./samples {
  boat_with, chart_json, report_at, rough_at, sample_chart, timeline_of, trusting_chart,
  with_least_voyage,
}

fn statement_of(reports: [Report], start: Minute, end: Minute, chart: Chart) -> Statement {
  History(boat_with(reports), chart).statement(Span { start, end })
}

test "a trip to outer waters is charged for its certain minutes" {
  reports = [report_at(0, 0), report_at(40, 35_500), report_at(50, 35_500)]
  bill = statement_of(reports, 0, 70, sample_chart())
  expect (bill.hours.harbor_minutes, bill.hours.sea_minutes, bill.hours.unknown_minutes)
    == (1, 63, 6)
  expect bill.zones.map(line => line.presence)
    == [Presence { certain: 12, possible: 29 }, Presence { certain: 40, possible: 51 }]
  expect bill.hours.outer_waters == Presence { certain: 40, possible: 51 }
  expect (bill.sea_charge.amount, bill.zones[1].charge.amount, bill.outer_charge.amount)
    == (6300, 4000, 40_000)
  expect bill.total() == 50_300
}

test "a long silence in insured waters makes outer waters possible, but free" {
  bill = statement_of([report_at(0, 19_500), report_at(1000, 19_500)], 0, 1000, sample_chart())
  expect bill.hours.outer_waters == Presence { certain: 0, possible: 1000 }
  expect bill.outer_charge.amount == 0 and bill.zones[1].charge.amount == 0
}

test "a boat that sails along the line isn't charged for being over it" {
  bill =
    statement_of([report_at(0, 20_000, 0), report_at(60, 20_000, 60_000)], 0, 60, sample_chart())
  expect bill.hours.outer_waters == Presence { certain: 0, possible: 60 }
}

test "a boat may be certainly outside without being certainly in any one zone" {
  bill = statement_of([report_at(0, 60_000), report_at(30, 60_000)], 0, 30, sample_chart())
  expect (bill.zones[1].presence.certain, bill.open_sea.certain, bill.hours.outer_waters.certain)
    == (0, 0, 30)
}

test "the line between two insured zones isn't the edge of the insured area" {
  line = timeline_of(boat_with([report_at(0, 15_000), report_at(20, 25_000)]), sample_chart())
  hours = Hours(line, Span { start: 0, end: 20 }, Cover { zones: [0, 1] })
  expect hours.outer_waters == Presence { certain: 0, possible: 0 }
}

test "a trip to outer waters during a trusted silence isn't seen, and is free" {
  // The boat has time to go 30 km out, which is 10 km into Bank, and back.
  reports = [report_at(0, 0), report_at(60, 0)]
  expect statement_of(reports, 0, 60, sample_chart()).hours.outer_waters.possible == 22

  bill = statement_of(reports, 0, 60, trusting_chart(60))
  expect (bill.hours.harbor_minutes, bill.hours.outer_waters.possible, bill.total()) == (60, 0, 0)
}

test "a boat that reported from sea isn't taken to have stayed in harbor" {
  // The two reports from Bank are too far apart, so they're set aside.
  reports = [report_at(0, 0), report_at(29, 25_000), report_at(30, 27_000), report_at(60, 0)]
  bill = statement_of(reports, 0, 60, trusting_chart(60))
  expect (bill.hours.harbor_minutes, bill.hours.outer_waters.possible, bill.total()) == (2, 22, 0)
}

test "a stray report isn't charged for, though those that contradict it were already set aside" {
  at_once: List<Report> = [report_at(60, 0), report_at(60, 900), report_at(60, 900_000)]
  scattered: List<Report> = [
    report_at(0, 0),
    report_at(60, 0),
    report_at(61, 300_000),
    report_at(62, 0, 400_000),
    report_at(63, 200_000, -90_000),
  ]
  expect statement_of(each(at_once, scattered), 0, 1440, sample_chart()).total() == 0
}

test "a boat with no reports has only unknown time, and pays nothing" {
  bill = statement_of([], 0, 1440, sample_chart())
  expect (bill.hours.unknown_minutes, bill.total()) == (1440, 0)
}

test "charges are rounded down to the øre" { expect charge(59, 0.01, 60).amount == 0 }

test "the highest rates over the whole calendar still add up" {
  dear = chart.parse(chart_json.replace(": 1440,", ": 1000000,").replace(": 600,", ": 1000000,"))

  // At this speed, the boat needs 600 years to get in from the open sea.
  reports = List.filled_by(11, at => report_at(first_minute + at * 500_000_000, 100_000_000))
  boat = Boat { ..boat_with(reports), top_speed: 0.01 }
  calendar = Span { start: first_minute, end: end_minute }
  expect History(boat, dear).statement(calendar).total() == 3_652_425 * 25 * 100_000_000
}

// Returns the minutes at sea, and those that top each voyage up to 100.
fn topped_up(reports: [Report], start: Minute, end: Minute) -> (Int, i128) {
  bill = statement_of(reports, start, end, chart.parse(with_least_voyage(chart_json, 100)))
  (bill.hours.sea_minutes, bill.top_up_charge?.minutes else panic("the chart has a least time"))
}

test "a voyage is topped up once, in the period with its last certain minute at sea" {
  // The boat is certainly at sea from minute 3 until minute 37.
  reports = [report_at(0, 0), report_at(20, 19_500), report_at(40, 0)]
  expect topped_up(reports, -100, 100) == (34, 66)
  expect (topped_up(reports, 0, 36), topped_up(reports, 36, 100)) == ((33, 0), (1, 66))
  expect (topped_up(reports, 0, 37), topped_up(reports, 37, 100)) == ((34, 66), (0, 0))
  expect (topped_up(reports, 0, 3), topped_up(reports, 3, 100)) == ((0, 0), (34, 66))
}

test "a long voyage isn't topped up in a period that has little of it" {
  reports = [report_at(0, 0), report_at(60, 59_500), report_at(120, 0)]
  expect (topped_up(reports, 0, 60), topped_up(reports, 60, 120)) == ((57, 0), (57, 0))
}

test "a day at a berth is free, even if an arrival's window reaches into it" {
  reports = [report_at(-40, 0), report_at(-20, 9500), rough_at(0, 1900), rough_at(1440, 0)]
  expect (topped_up(reports, -1440, 0), topped_up(reports, 0, 1440)) == ((14, 86), (0, 0))
}

test "an extra voyage that's only made by how the reports were sorted isn't topped up" {
  // The boat sails west out of Vik, but in the second case its third report is taken second.
  (first, second) = each((-1700, -1900), (-1990, -1800))
  leaving: List<Report> = [report_at(0, first), rough_at(1, second), rough_at(1, -2100)]
  reports = leaving + [report_at(11, -12_500), report_at(22, -1900)]
  expect topped_up(reports, -100, 100) == (20, 80)
}
