import ./fleet { Report }
import ./geometry { Point }
import ./samples {
  boat_with, chart_of, far_harbor, report_at, sample_chart, timeline_of, trusting_chart,
}

fn describe(reports: [Report], start: Minute, end: Minute, chart: Chart) -> List<Text> {
  timeline_of(boat_with(reports), chart).during(Span { start, end }).map(stretch => {
    names = stretch.places.map(place => Text(chart.name_of(place))).sorted().join(" or ")
    "{stretch.span.start} to {stretch.span.end}: {names}"
  })
}

test "a boat is certain to be in one place until another is within reach" {
  reports = [report_at(0, 0), report_at(40, 35_500), report_at(50, 35_500)]
  expect describe(reports, 0, 70, sample_chart()) == [
    "0 to 1: Vik",
    "1 to 7: Coast or Vik",
    "7 to 19: Coast",
    "19 to 25: Bank or Coast",
    "25 to 65: Bank",
    "65 to 70: Bank or Coast",
  ]
}

test "a boat that never reported could have been anywhere" {
  expect describe([], 0, 9, sample_chart()) == ["0 to 9: Bank or Coast or Nes or Open sea or Vik"]
  expect describe([], 0, 9, chart_of([far_harbor()], [])) == ["0 to 9: Open sea or Vik"]
}

test "a minute with a report in it has the places from both sides of that report" {
  reports = [
    report_at(-1, 19_500),
    Report { time: 30_000_000, position: Point { x: 20_100, y: 0 } },
    report_at(2, 21_550),
  ]
  expect describe(reports, 0, 2, sample_chart()) == ["0 to 1: Bank or Coast", "1 to 2: Bank"]
}

test "reports may come from the ends of the calendar" {
  reports = [report_at(first_minute, 9500), report_at(end_minute - 1, 9500)]
  line = timeline_of(boat_with(reports), sample_chart())
  expect line.stretches[0]
    == Stretch { span: Span { start: first_minute, end: first_minute + 7 }, places: [:zone(0)] }
  expect line.stretches.last()?.places == [:zone(0)]
}

test "a quick move around a bend in a harbor is never certainly at sea" {
  horseshoe = "[[0, 0], [9000, 0], [9000, 9000], [8000, 9000], [8000, 500], [1000, 500], [1000, 9000], [0, 9000]]"
  reports = [report_at(0, 500, 8000), report_at(8, 8500, 8000)]
  expect describe(reports, 0, 8, chart_of([("Vik", horseshoe)], [])) == ["0 to 8: Open sea or Vik"]
}

test "a silence in one harbor is trusted only as far as the chart says" {
  reports = [report_at(0, 0), report_at(20, 500), report_at(41, 500)]
  expect describe(reports, 0, 41, trusting_chart(20))
    == ["0 to 21: Vik", "21 to 40: Coast or Vik", "40 to 41: Vik"]
  expect describe(reports, 0, 20, sample_chart())
    == ["0 to 1: Vik", "1 to 19: Coast or Vik", "19 to 20: Vik"]
}

test "trust ends at the chart's limit exactly, however large that is" {
  reports = [report_at(0, 0), Report { ..report_at(20, 500), time: report_at(20, 500).time + 1 }]
  for (limit, places) in [(20, "Coast or Vik"), (21, "Vik"), (1 << 56, "Vik")] {
    expect describe(reports, 10, 11, trusting_chart(limit)) == ["10 to 11: {places}"]
  }
}

test "a silence between two harbors, or at sea, is never trusted" {
  reports = [
    report_at(0, 0),
    report_at(60, 0, 40_000),
    report_at(99, 15_000, 40_000),
    report_at(200, 15_000),
  ]
  expect describe(reports, 0, 200, trusting_chart(999)) == describe(reports, 0, 200, sample_chart())
}

type Tens = Int where 1 <= it <= 9
type Steps = Int where 0 <= it <= 4

test "trust changes nothing at a time when the boat reported from sea" (sent: List<(Tens, Steps)>) {
  reports = sent.map(((tens, steps)) => report_at(tens * 10, steps * 9000))
    + [report_at(-20, 0), report_at(120, 0)]
  for (tens, steps) in sent {
    if steps == 0 { continue }
    (start, end) = (tens * 10 - 1, tens * 10 + 1)
    expect describe(reports, start, end, trusting_chart(999))
      == describe(reports, start, end, sample_chart())
  }
}
