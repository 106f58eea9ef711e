import ./fleet { Boat }
import ./samples { boat_with, report_at, rough_at, sample_chart, timeline_of }

// A report is due every hour, and two hours of each silence can be charged.
fn lapses_of(boat: Boat, report_minutes: Int = 60, max_charged_minutes: Int = 120) -> List<Lapse> {
  (waters, duty) = (sample_chart(), Duty { report_minutes, hour_rate: 0, max_charged_minutes })
  of(track.of(boat, waters), boat.excuses, timeline_of(boat, waters), duty, waters)
}

fn overdue_of(reports: [Report]) -> List<(Int, Int)> {
  lapses_of(boat_with(reports)).map(lapse => (lapse.overdue.start, lapse.overdue.end))
}

fn shifted(report: Report, micros: Int) -> Report {
  Report { ..report, time: report.time + micros }
}

test "a minute is overdue only if all of it is, even if the boat is home by then" {
  (at_sea, home) = (report_at(0, 9000), report_at(62, 0))
  expect overdue_of([at_sea, home]) == [(60, 62)]
  expect overdue_of([shifted(at_sea, 1), home]) == [(61, 62)]
  expect overdue_of([at_sea, shifted(home, -1)]) == [(60, 61)]
  expect overdue_of([shifted(at_sea, 1), shifted(home, -1)]).is_empty()
}

test "missing seconds start the clock later, and stop it earlier" {
  expect overdue_of([rough_at(0, 9000), report_at(70, 0)]) == [(61, 70)]
  expect overdue_of([report_at(0, 9000), rough_at(70, 0)]) == [(60, 69)]
}

test "from harbor, the clock starts when the departure's window ends" {
  // The boat needs 98 minutes from the harbor's edge.
  far_out = report_at(1000, -100_000)
  expect overdue_of([each(report_at(0, 0), rough_at(0, 0)), far_out])
    == [(963, 1000), (1060, end_minute)]
}

test "nothing is due before the first report, or without a departure" {
  expect overdue_of([]).is_empty()
  expect overdue_of([report_at(0, 0), report_at(5000, 2000), report_at(9000, 0)]).is_empty()
  expect overdue_of([report_at(5000, 90_000), report_at(5030, 90_000)]) == [(5090, end_minute)]
}

fn share_of_minutes_60_to_300(start: Minute, end: Minute) -> (Int, Int, Bool)? {
  lapse = lapses_of(boat_with([report_at(0, 9000), report_at(300, 0)]))[0]
  share = try shares([lapse], Span { start, end }).first()
  (share.overdue.minutes(), share.charged_minutes, share.is_over_limit)
}

test share_of_minutes_60_to_300 {
  0, 60    => none
  0, 180   => (120, 120, false)
  0, 181   => (121, 120, true)
  170, 400 => (130, 10, true)
  180, 400 => (120, 0, true)
  300, 400 => none
}

fn doubts_of(reports: [Report]) -> List<Bool> {
  lapses_of(boat_with(reports)).map(lapse => lapse.is_in_doubt)
}

test "only the silence that a report was set aside in is in doubt, even if it's the last" {
  true_reports: List<Report> = [report_at(0, 9000), report_at(100, 9000), report_at(200, 9000)]
  (minute, doubts) = each(
    (-50, [false, false, false]),
    (50, [true, false, false]),
    (150, [false, true, false]),
    (250, [false, false, true]),
  )
  expect doubts_of(true_reports + [report_at(minute, 9000), report_at(minute, 9900)]) == doubts
}

fn is_doubted(in_harbor: Report, at_sea: Report) -> Bool {
  doubts_of([in_harbor, at_sea]) == [true]
}

test is_doubted {
  rough_at(0, 1900), rough_at(0, 2100)   => true
  rough_at(0, 1900), rough_at(1, 2100)   => true
  rough_at(0, 1900), rough_at(2, 2100)   => false
  rough_at(0, 1900), report_at(1, 2100)  => false
  report_at(0, 1900), rough_at(0, 2100)  => true
  report_at(0, 1900), rough_at(1, 2100)  => false
  report_at(0, 2000), report_at(0, 2001) => false
}

test "other reports from sea may lie between those two" {
  expect doubts_of([rough_at(0, 1900), rough_at(0, 2100), rough_at(1, 2200)]) == [true]
}

test "a boat that may have been home is in doubt, even if she'd have been overdue from there" {
  (in_harbor, far_out) = (rough_at(0, 1900), report_at(500, -100_000))
  expect doubts_of([in_harbor, far_out]) == [false, false]
  expect doubts_of([in_harbor, rough_at(0, 2100), far_out]) == [true, false]
  expect doubts_of([in_harbor, report_at(0, 2100), rough_at(1, 2200), far_out]) == [true, false]
  expect doubts_of([in_harbor, rough_at(1, 2100), rough_at(2, 2200), far_out]) == [false, false]
}

test "a report from harbor that may have been the last puts a silence in doubt, if it would do" {
  // The boat may have been out at 0:00:30 and back by 0:01. In the second list, a stray takes that
  // report with it.
  (harbor, sea) = (rough_at(0, 1900), shifted(report_at(0, 2100), 30_000_000))
  before: List<Report> = each(
    [harbor, shifted(report_at(0, 1950), 10_000_000)],
    [report_at(-9, 0), report_at(-5, 900_000), harbor],
  )
  expect doubts_of(before + [sea]) == [true]
  expect doubts_of(before + [sea, report_at(500, 0)]) == [true]

  // A boat that left the harbor for this spot would have been overdue too.
  expect doubts_of(before + [sea, report_at(500, -100_000)]) == [false, false]
}

test "a boat doesn't pay for how reports that are written the same were sorted" {
  // The two without seconds may be from 0:00:50 and 1:00:40.
  first: List<Report> = [rough_at(0, 9000), report_at(0, 9100)]
  expect doubts_of(first + [report_at(61, 9100), rough_at(61, 9000)]) == [true, false]
  expect doubts_of(first + [report_at(63, 9100), rough_at(63, 9000)]) == [false, false]

  // Here the one without seconds is nearer and ends the silence, so at 61 no minute is overdue.
  expect overdue_of(first + [report_at(61, 9000), rough_at(61, 9100)]) == [(121, end_minute)]
  expect doubts_of(first + [report_at(63, 9000), rough_at(63, 9100)]) == [false, false]
}

test "a duty's minutes may be longer than the calendar" {
  boat = boat_with([report_at(0, 9000)])
  expect lapses_of(boat, report_minutes: Int.max_value()).is_empty()
  expect lapses_of(boat, max_charged_minutes: Int.max_value())[0].limit == end_minute
}
