// Sails a boat on a random course, keeps a few of its positions as reports, and compares what the
// program makes of those with what really happened.
import random
import ./chart { Chart, Place }
import ./clock { Span }
import ./crossings
import ./fleet { Boat, Cover, Report }
import ./geometry { Point }
import ./samples { chart_of, rectangle, timeline_of }
import ./statement { Presence }
import ./track
import ./voyages

const period = Span { start: -60, end: 120 }

// It has a bent harbor, harbors that touch, slanted and shared borders, and zones that overlap.
fn crooked_chart() -> Chart {
  bent = "[[0, 0], [3000, 0], [3000, 3000], [2200, 3000], [2200, 800], [800, 800], [800, 3000], [0, 3000]]"
  chart_of(
    [("Vik", bent), ("Nes", "[[3000, 500], [5000, 100], [4700, 2600], [3000, 2000]]")],
    [
      ("Fjord", "[[500, 1500], [4000, 1000], [3500, 6000]]"),
      ("Coast", "[[-2000, -2000], [7000, -1500], [5500, 7000], [2000, 4000], [-1500, 8000]]"),
      ("Bank", "[[7000, -1500], [11000, 2000], [9000, 11000], [5500, 7000]]"),
      ("Deep", rectangle(-3000, 6000, 8000, 10_000)),
    ],
  )
}

// `places` has the boat's real place at each second of the period, and at its end.
data Trip { boat: Boat, places: List<Place> }

fn Trip.places_during(self, span: Span) -> [Place] {
  @places[(span.start - period.start) * 60..(span.end - period.start) * 60 + 1]
}

fn sail(seed: Int, chart: Chart) -> Trip {
  var rng = random.new(seed)
  top_speed = 9.0 * 1852.0 / 3600.0
  seconds_between_reports = 30 << rng.below(8)
  var reports = List<Report>(), places = List<Place>()
  var x = rng.float() * 5000.0, y = rng.float() * 3000.0
  var goal_x = x, goal_y = y, speed = 0.0
  for time in period.start * 60..=period.end * 60 {
    position = Point {
      x: x.round().to_int() else panic("it's near"),
      y: y.round().to_int() else panic("it's near"),
    }

    places.push(chart.place_at(position))
    if rng.below(seconds_between_reports) == 0 {
      reports.push(Report { time: time * 1_000_000, position })
    }

    left = (goal_x - x).hypot(goal_y - y)
    if left > speed {
      x += (goal_x - x) * speed / left
      y += (goal_y - y) * speed / left
    } else if rng.below(100) == 0 {
      range = if rng.chance(0.5) { 4000.0 } else { 12_000.0 }
      goal_x = rng.float() * range
      goal_y = rng.float() * range

      // The bounds are tightest at full speed.
      speed = if rng.chance(0.7) { top_speed } else { top_speed * (0.2 + rng.float() * 0.8) }
    }
  }

  Trip {
    boat: Boat { name: "Terna", top_speed: 9, cover: Cover { zones: [0, 1] }, reports },
    places,
  }
}

// Counts the minutes that the boat really spent wholly, and at least partly, in some places.
fn Trip.real_minutes(self, is_within: fn(Place) -> Bool) -> (Int, Int) {
  var wholly = 0, partly = 0
  for start in period.start..period.end {
    places = @places_during(Span { start, end: start + 1 })
    if places.all(is_within) { wholly += 1 }
    if places.any(is_within) { partly += 1 }
  }

  (wholly, partly)
}

fn is_bounded(real: (Int, Int), bounds: Presence) -> Bool {
  bounds.certain <= real.0 and real.1 <= bounds.possible
}

test "true reports are all kept, and the boat was always in a place that's called possible" (
  seed: Int,
) {
  set_time_limit(120s)
  chart = crooked_chart()
  trip = sail(seed, chart)
  expect track.of(trip.boat, chart).conflicts.is_empty()
  for stretch in timeline_of(trip.boat, chart).during(period) {
    expect trip.places_during(stretch.span).all(place => stretch.places.has(place))
  }
}

test "the real time is between the certain and the possible hours" (seed: Int) {
  set_time_limit(120s)
  chart = crooked_chart()
  trip = sail(seed, chart)
  bill = statement.of(timeline_of(trip.boat, chart), period, trip.boat.cover, chart)
  at_sea = Presence { certain: bill.sea_minutes, possible: bill.sea_minutes + bill.unknown_minutes }
  expect is_bounded(trip.real_minutes(place => place is not :harbor(_)), at_sea)
  expect is_bounded(
    trip.real_minutes(place => place is :zone(2 | 3) | :open_sea),
    bill.outer_waters,
  )
  expect is_bounded(trip.real_minutes(place => place is :open_sea), bill.open_sea)
  for index, line in bill.zones {
    expect is_bounded(trip.real_minutes(place => place == :zone(index)), line.presence)
  }
}

test "each crossing, departure and arrival really happened within its window" (seed: Int) {
  set_time_limit(120s)
  chart = crooked_chart()
  trip = sail(seed, chart)
  (fixes, timeline) = (track.of(trip.boat, chart).fixes, timeline_of(trip.boat, chart))
  for crossing in crossings.of(fixes, timeline) {
    places = trip.places_during(crossing.window)
    expect places.find(crossing.from) is some(at) and places[at..].has(crossing.to)
  }

  for voyage in voyages.of(fixes, timeline) {
    if voyage.departure is some(call) {
      places = trip.places_during(call.window)
      expect places.find(call.harbor) is some(at)
        and places[at..].any(place => place != call.harbor)
    }

    if voyage.arrival is some(call) {
      places = trip.places_during(call.window)
      expect places.find_where(place => place != call.harbor) is some(at)
        and places[at..].has(call.harbor)
    }
  }
}

type Split = Int where -60 <= it <= 120

test "split statements, and the voyages, account for the same minutes as the whole" (
  seed: Int,
  split: Split,
) {
  set_time_limit(120s)
  chart = crooked_chart()
  boat = sail(seed, chart).boat
  timeline = timeline_of(boat, chart)
  whole = statement.of(timeline, period, boat.cover, chart)
  halves: List<Span> = [
    Span { start: period.start, end: split },
    Span { start: split, end: period.end },
  ]
  trips =
    voyages.of(track.of(boat, chart).fixes, timeline).filter_map(it => it.span().within(period))
  parts = each(halves, trips).map(span => statement.of(timeline, span, boat.cover, chart))
  expect parts.sum(part => part.sea_charge.minutes) == whole.sea_charge.minutes
  expect parts.sum(part => part.outer_charge.minutes) == whole.outer_charge.minutes
  for index, line in whole.zones {
    expect parts.sum(part => part.zones[index].charge.minutes) == line.charge.minutes
  }
}
