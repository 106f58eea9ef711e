// Sails boats in and out of two harbors that touch, with bursts of reports whose order gets lost.
// Each is given the strictest duty that it really kept, and mustn't pay anything for it.
import random
import ./chart { Chart, Duty }
import ./clock { Span }
import ./fleet { Report }
import ./geometry { Point }
import ./overdue { Lapse }
import ./samples { boat_with, rough_at, timeline_of }
import ./track

// Vik is 9 km long. Nes is at its east end, and beyond that is the open sea.
const harbors_json = """
  \{"day_rate": 0, "outer_hour_rate": 0,
   "harbors": [
     \{"name": "Vik", "outline": [[-9000, -900], [0, -900], [0, 900], [-9000, 900]]},
     \{"name": "Nes", "outline": [[0, -900], [200, -900], [200, 900], [0, 900]]}],
   "zones": []}
  """

// `waiting_since` is the first departure or report from sea that no report has followed yet.
data Logbook {
  x: Int,
  second: Int = 0,
  reports: List<Report> = [],
  waiting_since: Int? = none,
  longest_wait: Int = 0,
}

// Sails east for ten seconds, in which the top speed allows 166 m.
fn Logbook.sail(edit self, metres: Int, waters: Chart) {
  before = waters.place_at(Point { x: @x, y: 0 })
  @x += metres
  if before is :harbor(_) and waters.place_at(Point { x: @x, y: 0 }) != before {
    @waiting_since = @waiting_since else @second
  }

  @second += 10
  if @waiting_since is some(since) { @longest_wait = max(@longest_wait, @second - since) }
}

// The time is cut to the minute, rounded to it or written in full. The boat drifts north, since two
// reports from one position could count as one.
fn Logbook.report(edit self, edit rng: random.Rng, waters: Chart) {
  position = Point { x: @x, y: @reports.size }
  @reports.push(match rng.below(4) {
    0 => rough_at(@second / 60, position.x, position.y)
    1 => rough_at((@second + 30) / 60, position.x, position.y)
    else => Report { time: @second * 1_000_000, position }
  })

  @waiting_since = if waters.place_at(position) is :harbor(_) { none } else { @second }
}

// Two bursts of reports are each followed by a silence. Some boats also send a far stray.
fn random_logbook(edit rng: random.Rng, waters: Chart) -> Logbook {
  var log = Logbook { x: rng.between(-200, 500), second: 10 * rng.below(6) }
  for _ in 0..2 {
    for _ in 0..rng.between(1, 8) {
      log.sail(rng.between(-160, 160), waters)
      log.report(edit rng, waters)
    }

    metres = 160 * rng.between(-1, 1)
    for _ in 0..rng.between(10, 40) { log.sail(metres, waters) }
  }

  if rng.chance(0.3) {
    position = Point { x: rng.between(-200, 500), y: 7_000_000 }
    log.reports.push(Report { ..log.reports[rng.below(log.reports.size)], position })
  }

  log
}

// Returns the lapses under a duty that's `minutes_less` than the one that was kept, and the period.
fn lapses_of(seed: Int, minutes_less: Int) -> (List<Lapse>, Span) {
  var rng = random.new(seed)
  waters = chart.parse(harbors_json)
  log = random_logbook(edit rng, waters)
  report_minutes = max(log.longest_wait.ceil_div(60) - minutes_less, 1)
  duty = Duty { report_minutes, hour_rate: 0, max_charged_minutes: 720 }
  boat = boat_with(log.reports)
  lapses = overdue.of(track.of(boat, waters), [], timeline_of(boat, waters), duty, waters)
  (lapses, Span { start: -10, end: log.second / 60 })
}

test "a boat that really reports in time never pays, however its times are written" (seed: u32) {
  set_time_limit(120s)
  (lapses, period) = lapses_of(Int(seed) * 200 + each(0..200), 0)
  expect overdue.charged_minutes(lapses, period) == 0
}

// Otherwise the test above could pass with no charge ever made.
test "many of those boats pay under a duty that's three minutes stricter" {
  paying = List
    .filled_by(200, seed => lapses_of(seed, 3))
    .count(((lapses, period)) => overdue.charged_minutes(lapses, period) > 0)
  expect paying > 50
}
