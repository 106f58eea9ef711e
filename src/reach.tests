import random
import ./samples {
  Square, chart_of, far_harbor, random_chart, rectangle, report_at, rounded, sample_chart,
}

// Returns the first minute in which a boat that makes 1,000 m a minute could be in `place`, and the
// minute after the last.
fn window(from: Report?, to: Report?, place: Place) -> (Int, Int)? {
  sample = sample_chart()
  silence = Silence { from: from.map(r => Fix(r, sample)), to: to.map(r => Fix(r, sample)) }
  found = chances(silence, 32.4, sample).filter(chance => chance.place == place)
  (try found.map(c => Int(c.span.start)).min(), try found.map(c => Int(c.span.end)).max())
}

test "a boat needs time to get to a border, and back" {
  expect window(report_at(0, 9500), report_at(60, 9500), :zone(1)) == (10, 50)
  expect window(report_at(0, 9500), report_at(20, 9500), :zone(1)) is none
}

test "a boat at full speed along a border has no time to cross it" {
  expect window(report_at(0, 19_000, 0), report_at(60, 19_000, 60_000), :zone(1)) is none
}

test "before its first report and after its last, only that one holds the boat" {
  expect window(report_at(0, 9500), none, :zone(1)) == (10, end_minute)
  expect window(none, report_at(0, 9500), :zone(1)) == (first_minute, -10)
  expect window(none, none, each(sample_chart().places())) == (first_minute, end_minute)
}

test "a boat passes through a zone that it never reported from" {
  (from, to) = (report_at(0, 10_500), report_at(60, 70_500))
  expect window(from, to, :zone(0)) == (0, 10)
  expect window(from, to, :zone(1)) == (9, 50)
  expect window(from, to, :open_sea) == (49, 60)
}

// Returns the minutes in which a boat that makes 0.31 m a minute could be in a zone, if it reports
// from this far outside at minutes 0 and 10.
fn minutes_inside(metres_outside: Int) -> List<(Int, Int)> {
  small = chart_of([far_harbor()], [("Coast", rectangle(0, 0, 100, 100))])
  silence = Silence {
    from: Fix(report_at(0, 100 + metres_outside, 50), small),
    to: Fix(report_at(10, 100 + metres_outside, 50), small),
  }

  inside = chances(silence, 0.01, small).filter(chance => chance.place == :zone(0))
  inside.map(chance => (Int(chance.span.start), Int(chance.span.end)))
}

test "a boat within 3 m of a border may be on either side" {
  expect minutes_inside(3) == [(0, 10)]
  expect minutes_inside(4) == [(3, 7)]
  expect minutes_inside(5).is_empty()
}

test "the search along a border overshoots, by at most 0.1 m" (half_width: u16, away: u16) {
  // A boat that comes back to where it was can visit the spots within a circle.
  offset = Offset { along: 0.0, away: F64(away) }
  farthest = F64(half_width) + 1.0
  detour = Detour { from: offset, to: offset, max_metres: 2.0 * farthest.hypot(offset.away) }
  side = each(-1.0, 1.0)
  expect -0.001 <= side * detour.spot_toward(side * 100_000.0, 0.0) - farthest <= 0.101
}

// A model that knows nothing of borders. For each point of a grid around the chart, it marks the
// minutes in which the boat could be within `slack` metres of that point, up to minute 40.
fn marks_by_grid(chart: Chart, silence: Silence, knots: TopSpeed, slack: F64) -> Set<(Place, Int)> {
  var marks = Set<(Place, Int)>()
  for x in -100..=1100 by 20 {
    for y in -100..=1100 by 20 {
      var earliest = -F64.infinity(), latest = F64.infinity()
      if silence.from?.report is some(from) {
        out = F64(x - from.position.x).hypot(F64(y - from.position.y)) - slack
        earliest = F64(from.time) / 1e6 + max(out, 0.0) * 3600.0 / (F64(knots) * 1852.0)
      }

      if silence.to?.report is some(to) {
        back = F64(x - to.position.x).hypot(F64(y - to.position.y)) - slack
        latest = F64(to.time) / 1e6 - max(back, 0.0) * 3600.0 / (F64(knots) * 1852.0)
      }

      if earliest > latest { continue }
      place = chart.place_at(Point { x, y })
      for minute in 0..40 {
        if earliest < F64(minute * 60 + 60) and F64(minute * 60) < latest {
          marks.add((place, minute))
        }
      }
    }
  }

  marks
}

fn random_point(edit rng: random.Rng) -> Point { Point { x: rng.below(1001), y: rng.below(1001) } }

fn marks_by_chances(chart: Chart, silence: Silence, knots: TopSpeed) -> Set<(Place, Int)> {
  var marks = Set<(Place, Int)>()
  for chance in chances(silence, knots, chart) {
    for minute in max(chance.span.start, 0)..min(chance.span.end, 40) {
      marks.add((chance.place, minute))
    }
  }

  marks
}

// At 3.24 knots or more, it's over within 40 minutes.
fn random_silence(edit rng: random.Rng, knots: TopSpeed, chart: Chart) -> Silence {
  (start, end) = (random_point(edit rng), random_point(edit rng))
  needed = rounded((start.metres_to(end) * 3600.0 / (F64(knots) * 1852.0)).ceil())
  spare = 1 + rng.below(1 << rng.below(11))
  from = Report { time: rng.below(micros_a_minute), position: start }
  to = Report { time: from.time + (needed + spare) * 1_000_000, position: end }
  Silence { from: Fix(from, chart), to: Fix(to, chart) }
}

test "the chances agree with a search of the whole grid" (seed: Int) {
  set_time_limit(120s)
  crooked = chart_of(
    [("Vik", "[[100, 400], [350, 300], [400, 600], [150, 650]]")],
    [
      ("Coast", "[[200, 0], [700, 100], [500, 500], [800, 900], [250, 1000]]"),
      ("Bank", rectangle(400, 300, 1000, 700)),
    ],
  )

  var rng = random.new(seed)
  knots: TopSpeed = each(3.24, 11.5)
  silence = random_silence(edit rng, knots, crooked)
  found = marks_by_chances(crooked, silence, knots)
  expect found.has_all(marks_by_grid(crooked, silence, knots, 0.0))
  expect marks_by_grid(crooked, silence, knots, 45.0).has_all(found)
}

// A random chart may have slivers that the grid misses, so this doesn't look for needless chances.
test "on any chart, the chances have every place that a search of the grid finds" (seed: Int) {
  set_time_limit(120s)
  var rng = random.new(seed)
  drawn = random_chart(edit rng, Square { left: 0, bottom: 0, side: 1000 })
  knots: TopSpeed = each(3.24, 11.5)
  between = random_silence(edit rng, knots, drawn)
  for silence in [between, Silence { ..between, from: none }, Silence { ..between, to: none }] {
    expect marks_by_chances(drawn, silence, knots)
      .has_all(marks_by_grid(drawn, silence, knots, 0.0))
  }
}
