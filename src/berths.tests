// Moves boats about in harbors that touch, with many berths on the edges and corners that they
// share.
import random
import ./chart { Chart, Duty }
import ./clock { Span }
import ./crossings { Crossing }
import ./fleet { Report }
import ./geometry { Point }
import ./history { History }
import ./overdue
import ./samples { boat_with, chart_of, rectangle, report_at, rounded }
import ./statement { Statement }
import ./voyages { Voyage }

// Four harbors meet at [0, 0], and Sund bends around a strip of sea. They're listed in any order.
fn shuffled_chart(edit rng: random.Rng, is_trusting: Bool) -> Chart {
  var harbors: List<(Text, Text)> = [
    ("Vik", rectangle(-8000, 0, 0, 8000)),
    ("Nes", rectangle(0, 0, 8000, 8000)),
    ("Myre", rectangle(-8000, -8000, 0, 0)),
    ("Sund", "[[0, 0], [0, -4000], [16000, -4000], [16000, 8000], [12000, 8000], [12000, 0]]"),
  ]
  rng.shuffle(edit harbors)
  zones: List<(Text, Text)> = [("Coast", rectangle(-20_000, -20_000, 10_000, 20_000))]
  chart_of(harbors, zones, if is_trusting { 720 } else { 0 })
}

fn are_in_one_harbor(points: [Point], waters: Chart) -> Bool {
  waters.harbors.any(harbor => points.all(point => harbor.outline.contains(point)))
}

// Draws each position until the route so far is allowed. Half of the moves are at about top speed.
fn random_reports(edit rng: random.Rng, is_allowed: fn([Point]) -> Bool) -> List<Report> {
  var reports = List<Report>(), minute = 0
  while reports.size < 6 {
    position = Point { x: 4000 * rng.between(-2, 4), y: 4000 * rng.between(-2, 2) }
    if not is_allowed(reports.map(report => report.position) + [position]) { continue }
    if reports.last() is some(last) {
      minute += rounded(last.position.metres_to(position)) / 1000 + 1 + 60 * rng.below(2)
    }

    reports.push(Report { ..report_at(minute, 0), position, has_seconds: rng.chance(0.5) })
  }

  reports
}

// The bill runs from the first report to the last.
data Findings { trips: List<Voyage>, crossed: List<Crossing>, late: List<Span>, bill: Statement }

fn findings(reports: [Report], waters: Chart) -> Findings {
  boat = boat_with(reports)
  history = History(boat, waters)
  duty = Duty { report_minutes: 1, hour_rate: 0, max_charged_minutes: 720 }
  period = Span { start: 0, end: clock.minute_at_or_after(reports[reports.size - 1].time) }
  Findings {
    trips: history.voyages(),
    crossed: history.crossings(),
    late: overdue.of(history.track, [], history.timeline, duty, waters).map(lapse => lapse.overdue),
    bill: history.statement(period),
  }
}

test "moves that each stay in one harbor make no voyage or charge, and are trusted" (
  seed: Int,
  is_trusting: Bool,
) {
  var rng = random.new(seed)
  waters = shuffled_chart(edit rng, is_trusting)
  reports = random_reports(edit rng, route => are_in_one_harbor(route.last_items(2), waters))
  Findings { trips, late, bill, .. } = findings(reports, waters)
  expect trips.is_empty() and late.is_empty() and bill.total() == 0
  expect not is_trusting or bill.hours.harbor_minutes == bill.period.minutes()
}

test "such moves make a crossing only if no one harbor has all the reports" (
  seed: Int,
  is_trusting: Bool,
) {
  var rng = random.new(seed)
  (waters, run) = (shuffled_chart(edit rng, is_trusting), each(2, 6))
  reports = random_reports(edit rng, route => are_in_one_harbor(route.last_items(run), waters))
  crossed = findings(reports, waters).crossed
  expect crossed.is_empty() == are_in_one_harbor(reports.map(report => report.position), waters)
  expect crossed.all(crossing => crossing.from != crossing.to)
}

test "two reports with no harbor in common are a voyage" (seed: Int, is_trusting: Bool) {
  var rng = random.new(seed)
  waters = shuffled_chart(edit rng, is_trusting)
  reports = random_reports(edit rng, route => are_in_one_harbor(route.last_items(1), waters))
  moves = List.filled_by(reports.size - 1, at => [reports[at].position, reports[at + 1].position])
  expect findings(reports, waters).trips.size
    == moves.count(ends => not are_in_one_harbor(ends, waters))
}

test "the order of the harbors changes no figure, wherever the boat goes" (
  seed: Int,
  is_trusting: Bool,
) {
  var rng = random.new(seed)
  reports = random_reports(edit rng, _ => true)
  one = findings(reports, shuffled_chart(edit rng, is_trusting))
  other = findings(reports, shuffled_chart(edit rng, is_trusting))
  expect one.bill == other.bill and one.late == other.late
  expect one.trips.map(voyage => voyage.span()) == other.trips.map(voyage => voyage.span())
  expect one.crossed.map(it => it.window) == other.crossed.map(it => it.window)
}
