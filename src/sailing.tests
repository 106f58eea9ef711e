// Sails a boat on a random course, keeps a few of its positions as reports, and compares what the
// program makes of those with what really happened.
import random
import zone
import ./chart { Chart, Duty, Place }
import ./clock { Span, micros_a_minute }
import ./crossings { Whereabouts }
import ./fleet { Boat, Cover, Knots, Report }
import ./geometry { Bounds, Coordinate, Point }
import ./history { History }
import ./overdue { Lapse }
import ./plain
import ./samples {
  Square, boat_with, chart_of, random_chart, rectangle, rough_at, rounded, sample_chart,
  timeline_of,
}
import ./statement { Presence }
import ./track
import ./voyages

const period = Span { start: -60, end: 120 }

// It has a bent harbor, harbors that touch, slanted and shared borders, and zones that overlap.
fn crooked_chart() -> Chart {
  bent = "[[0, 0], [3000, 0], [3000, 3000], [2200, 3000], [2200, 800], [800, 800], [800, 3000], [0, 3000]]"
  chart_of(
    [("Vik", bent), ("Nes", "[[3000, 500], [5000, 100], [4700, 2600], [3000, 2000]]")],
    [
      ("Fjord", "[[500, 1500], [4000, 1000], [3500, 6000]]"),
      ("Coast", "[[-2000, -2000], [7000, -1500], [5500, 7000], [2000, 4000], [-1500, 8000]]"),
      ("Bank", "[[7000, -1500], [11000, 2000], [9000, 11000], [5500, 7000]]"),
      ("Deep", rectangle(-3000, 6000, 8000, 10_000)),
    ],
  )
}

// Where the boat really was. A trip has one of these for each second, and for each report.
data Sample { time: Int, position: Point, place: Place }

// `kept` has the boat's reports that shouldn't be set aside, and `sent_times` has the real
// times of all its true ones.
data Trip {
  chart: Chart,
  boat: Boat,
  course: List<Sample>,
  kept: List<Report>,
  sent_times: List<Int>,
}

// Includes the moment at which the span ends.
fn Trip.samples_during(self, span: Span) -> [Sample] {
  first = @course.partition_point(sample => sample.time < span.start * micros_a_minute)
  @course[first..@course.partition_point(sample => sample.time <= span.end * micros_a_minute)]
}

fn Trip.places_during(self, span: Span) -> List<Place> {
  @samples_during(span).map(sample => sample.place)
}

// A drawn trip has a random chart, cover and top speed, and may be in a far corner of the grid.
// A trusting one is the same, except that its chart trusts some silences in harbor. A garbled
// one has far strays as well, and a stuck one has a run of wrong reports from nearby.
// A rough one leaves the seconds off most of its times, and a crowded one does so even for reports
// that are so close together that their order is lost.
type Setting = crooked | drawn | trusting | garbled | stuck | rough | crowded

fn trip_of(seed: Int, setting: Setting) -> Trip {
  var rng = random.new(seed)
  if setting == :crooked {
    boat = Boat { name: "Terna", top_speed: 9, cover: Cover { zones: [0, 1] } }
    return sail(edit rng, boat, crooked_chart(), Square { left: 0, bottom: 0, side: 12_000 })
  }

  hundredths = rng.between(20, 40 << rng.below(8))
  side = hundredths * rng.between(3, 20)  // At top speed, that takes 10 to 65 minutes to cross.
  square = if rng.chance(0.5) {
    Square { left: -side / 2, bottom: -side / 2, side }
  } else {
    Square { left: 100_000_000 - side, bottom: -100_000_000, side }
  }

  is_rough = setting is :rough | :crowded
  is_trusting = setting != :drawn and (not is_rough or rng.chance(0.5))
  trusted_minutes = if is_trusting { rng.between(1, 180) } else { 0 }
  chart = random_chart(edit rng, square, trusted_minutes)
  var zones = List<Size>()
  for index in 0..chart.zones.size {
    if rng.chance(0.5) { zones.push(index) }
  }

  boat = Boat { name: "Terna", top_speed: Knots.units(hundredths), cover: Cover { zones } }
  var trip = sail(edit rng, boat, chart, square)
  if setting == :garbled { trip.add_strays(edit rng) }
  if setting == :stuck { trip.add_stuck_run(edit rng, square) }
  if is_rough {
    trip.leave_off_seconds(edit rng, if setting == :rough { 90 } else { 0 })
  }

  trip
}

// Writes the reports down, at least `seconds_apart`, and reads them back as the program does. Each
// time is cut to the minute, rounded to it or written in full.
fn Trip.leave_off_seconds(edit self, edit rng: random.Rng, seconds_apart: Int) {
  var text = "boat,time,x,y\n", next_time = period.start * micros_a_minute
  @sent_times.clear()
  for report in @kept {
    if report.time < next_time { continue }
    @sent_times.push(report.time)
    next_time = report.time + seconds_apart * 1_000_000
    (pattern, shift) = match rng.below(5) {
      0 | 1 => ("%FT%RZ", 0)
      2 | 3 => ("%FT%RZ", micros_a_minute / 2)
      else => ("%FT%T%.6fZ", 0)
    }

    moment = Moment.checked_from_micros(report.time + shift) else panic("it's near 1970")
    text.add("Terna,{zone.format(pattern, moment)},{report.position.x},{report.position.y}\n")
  }

  var members = fleet.parse("boat,top_speed_knots,insured_zones\nTerna,1,Zone 0", @chart)
  members.add_reports(text)
  @boat.reports = members.boats.values()[0].reports
  @kept = plain.as_sailed(plain.in_order(@boat.reports))
}

// Each stray is thousands of kilometres off. It comes between two true reports, and takes both with
// it.
fn Trip.add_strays(edit self, edit rng: random.Rng) {
  true_reports = copy @kept
  for at in 1..true_reports.size {
    (before, after) = (true_reports[at - 1], true_reports[at])
    if before.time + 1 >= after.time or not rng.chance(0.25) { continue }
    position = Point { x: -rng.between(5_000_000, 100_000_000), y: 0 }
    @boat.reports.push(Report { time: rng.between(before.time + 1, after.time - 1), position })
    @kept.retain(report => report != before and report != after)
  }

  rng.shuffle(edit @boat.reports)
}

// Within a second of a true report, the receiver repeats a position that's half the chart away.
fn Trip.add_stuck_run(edit self, edit rng: random.Rng, square: Square) {
  true_reports = copy @kept
  last_true = rng.choice(true_reports) else return
  x = square.left + (last_true.position.x - square.left + square.side / 2) % square.side
  position = Point { ..last_true.position, x }
  for _ in 0..rng.between(2, 5) {
    @boat.reports.push(Report { time: last_true.time + rng.between(1, 1_000_000), position })
  }

  rng.shuffle(edit @boat.reports)
  @kept = plain.screening(@boat).used
  expect @kept.all(report => true_reports.has(report))
}

// A position that isn't rounded to whole metres.
data Spot { x: F64, y: F64 }

fn Spot.point(self) -> Point { Point { x: rounded(@x), y: rounded(@y) } }

fn Spot.toward(self, goal: Spot, metres: F64) -> Spot {
  left = (goal.x - @x).hypot(goal.y - @y)
  if left <= metres { return goal }
  Spot { x: @x + (goal.x - @x) * metres / left, y: @y + (goal.y - @y) * metres / left }
}

// Half of the goals are in or near a harbor.
fn random_goal(edit rng: random.Rng, chart: Chart, square: Square) -> Spot {
  (left, bottom) = (square.left, square.bottom)
  var box = Bounds { left, right: left + square.side, bottom, top: bottom + square.side }
  if rng.chance(0.5) and rng.choice(chart.harbors) is some(harbor) { box = harbor.outline.bounds }
  Spot {
    x: F64(box.left) + rng.float() * F64(box.right - box.left),
    y: F64(box.bottom) + rng.float() * F64(box.top - box.bottom),
  }
}

fn sail(edit rng: random.Rng, take boat: Boat, take chart: Chart, square: Square) -> Trip {
  top_speed = F64(boat.top_speed) * 1852.0 / 3600.0
  seconds_between_reports = 30 << rng.below(8)
  has_fractions = rng.chance(0.5)
  var reports = List<Report>(), course = List<Sample>()
  var spot = random_goal(edit rng, chart, square), speed = 0.0
  var goal = spot
  for second in period.start * 60..=period.end * 60 {
    course.push(Sample {
      time: second * 1_000_000,
      position: spot.point(),
      place: chart.place_at(spot.point()),
    })

    if rng.below(seconds_between_reports) == 0 {
      micros = if has_fractions { rng.below(1_000_000) } else { 0 }
      time = second * 1_000_000 + micros
      position = spot.toward(goal, speed * F64(micros) / 1e6).point()
      reports.push(Report { time, position })
      course.push(Sample { time, position, place: chart.place_at(position) })
    }

    spot = spot.toward(goal, speed)
    if spot == goal and rng.below(100) == 0 {
      goal = random_goal(edit rng, chart, square)

      // The bounds are tightest at full speed.
      speed = if rng.chance(0.7) { top_speed } else { top_speed * (0.2 + rng.float() * 0.8) }
    }
  }

  Trip {
    chart,
    boat: Boat { ..boat, reports },
    course,
    kept: reports,
    sent_times: reports.map(it => it.time),
  }
}

// Whether the boat was out of a harbor in a silence that the chart trusts, when it sent no report
// at all. Rule 4 makes an exception for just these moments.
fn Trip.has_slipped_out(self, sample: Sample) -> Bool {
  if @chart.trusted_harbor_minutes == 0 { return false }

  // A written time ends one silence and starts the next.
  @has_slipped_out_before(@kept.partition_point(report => report.time < sample.time), sample)
    or @has_slipped_out_before(@kept.partition_point(report => report.time <= sample.time), sample)
}

fn Trip.is_in_harbor(self, position: Point, place: Place) -> Bool {
  place is :harbor(index) and @chart.harbors[index].outline.contains(position)
}

fn Trip.has_slipped_out_before(self, at: Int, sample: Sample) -> Bool {
  (some(before), some(after)) = (@kept.get(at - 1), @kept.get(at)) else return false
  if after.time - before.time > @chart.trusted_harbor_minutes * micros_a_minute { return false }

  common = @chart.places().filter(place => {
    @is_in_harbor(before.position, place) and @is_in_harbor(after.position, place)
  })

  not common.is_empty()
    and not common.has(sample.place)
    and not @boat.reports.any(report => before.time < report.time < after.time)
}

// Counts the minutes that the boat really spent wholly in some places, and those that it spent at
// least partly there other than by slipping out.
fn Trip.real_minutes(self, is_within: fn(Place) -> Bool) -> (Int, Int) {
  var wholly = 0, partly = 0
  for start in period.start..period.end {
    samples = @samples_during(Span { start, end: start + 1 })
    if samples.all(sample => is_within(sample.place)) { wholly += 1 }
    if samples.any(sample => is_within(sample.place) and not @has_slipped_out(sample)) {
      partly += 1
    }
  }

  (wholly, partly)
}

fn is_bounded(real: (Int, Int), bounds: Presence) -> Bool {
  bounds.certain <= real.0 and real.1 <= bounds.possible
}

test "the right reports are kept, and the boat was always in a place that's called possible" (
  seed: Int,
) {
  set_time_limit(120s)
  trip = trip_of(seed, each(Setting.all))
  chart = trip.chart
  screened = track.of(trip.boat, chart)
  expect screened.fixes.map(fix => fix.report) == trip.kept
  expect track.count_reports(screened.clashes)
    == plain.in_order(trip.boat.reports).size - trip.kept.size
  for stretch in timeline_of(trip.boat, chart).during(period) {
    for sample in trip.samples_during(stretch.span) {
      expect stretch.places.has(sample.place) or trip.has_slipped_out(sample)
    }
  }
}

test "the real time is between the certain and the possible hours" (seed: Int) {
  set_time_limit(120s)
  trip = trip_of(seed, each(Setting.all))
  bill = History(trip.boat, trip.chart).statement(period)
  expect is_bounded(trip.real_minutes(place => place is not :harbor(_)), bill.hours.at_sea())
  outside = trip.real_minutes(place => {
    place is :open_sea or (place is :zone(index) and not trip.boat.cover.zones.has(index))
  })

  expect is_bounded(outside, bill.hours.outer_waters)
  expect is_bounded(trip.real_minutes(place => place is :open_sea), bill.open_sea)
  for index, line in bill.zones {
    expect is_bounded(trip.real_minutes(place => place == :zone(index)), line.presence)
  }
}

fn Trip.is_among(self, sample: Sample, whereabouts: Whereabouts) -> Bool {
  match whereabouts {
    :place(only) => sample.place == only or @is_in_harbor(sample.position, only)
    :outer_waters => @boat.cover.is_outer(sample.place)
    :covered_waters => not @boat.cover.is_outer(sample.place)
  }
}

// Whether a report was really sent from outside a harbor during a trusted silence, within a minute
// of the window. That takes a wrong order, and the trust then hides the minute that it was sent in.
fn Trip.hides_a_report_near(self, window: Span) -> Bool {
  @samples_during(Span { start: window.start - 1, end: window.end + 1 })
    .any(sample => @sent_times.has(sample.time) and @has_slipped_out(sample))
}

test "each crossing, departure and arrival really happened within its window" (seed: Int) {
  set_time_limit(120s)
  check_windows(seed, each(Setting.all))
}

test "that goes for the rest of a trip on which a wrong order puts one arrival a minute out" {
  check_windows(-811_962_427_650_293, :crowded)
}

fn check_windows(seed: Int, setting: Setting) {
  trip = trip_of(seed, setting)
  chart = trip.chart
  (fixes, timeline) = (track.of(trip.boat, chart).fixes, timeline_of(trip.boat, chart))

  // Where the order of the reports is lost, the boat may have gone the other way.
  is_ordered = setting != :crowded
  for crossing in crossings.of(fixes, timeline, trip.boat.cover) {
    course = trip.samples_during(crossing.window)
    expect course.find_where(it => trip.is_among(it, crossing.from)) is some(at)
      and course[if is_ordered { at } else { 0 }..].any(it => trip.is_among(it, crossing.to))
  }

  for voyage in voyages.of(fixes, timeline) {
    if voyage.departure is some(call)
        and (is_ordered or not trip.hides_a_report_near(call.window)) {
      places = trip.places_during(call.window)
      expect places.find(call.harbor) is some(at)
        and places[if is_ordered { at } else { 0 }..].any(place => place != call.harbor)
    }

    if voyage.arrival is some(call) and (is_ordered or not trip.hides_a_report_near(call.window)) {
      places = trip.places_during(call.window)
      expect places.find_where(place => place != call.harbor) is some(at)
        and places[if is_ordered { at } else { 0 }..].has(call.harbor)
    }
  }
}

// Tries the time cut to the minute, rounded to it and written in full.
fn sent_at(second: Int, x: Coordinate) -> Report {
  exact = Report { time: second * 1_000_000, position: Point { x, y: 0 } }
  each(rough_at(second / 60, x), rough_at((second + 30) / 60, x), exact)
}

// The reports are a metre apart, so the boat may have crossed at any moment between them.
test "a window holds all the time between two reports at a harbor's edge, however they're written" {
  (inside, outside) = (each(0..=6) * 20, each(0..=6) * 20)
  (boat, chart) = (boat_with([sent_at(inside, 2000), sent_at(outside, 2001)]), sample_chart())
  (fixes, timeline) = (track.of(boat, chart).fixes, timeline_of(boat, chart))
  calls = voyages.of(fixes, timeline).filter_map(it => it.departure else it.arrival)
  crossed = crossings.of(fixes, timeline, boat.cover)
  expect calls.size == 1 and crossed.size == 1
  for window in [calls[0].window, crossed[0].window] {
    expect window.start * 60 <= min(inside, outside) and max(inside, outside) <= window.end * 60
  }
}

// Otherwise the tests above could pass on trips that try nothing.
test "the random trips include charges, voyages, wrong reports and boats that slip out" {
  set_time_limit(120s)
  setting: Setting = each(:garbled, :stuck)
  trips = List.filled_by(40, seed => trip_of(seed, setting))
  expect trips.any(trip => 0 < trip.kept.size < trip.boat.reports.size)
  expect trips.any(trip => trip.course.any(sample => trip.has_slipped_out(sample)))
  expect trips.any(trip => {
    history = History(trip.boat, trip.chart)
    history.statement(period).outer_charge.amount > 0 and history.voyages().size > 2
  })
}

type Split = Int where -60 <= it <= 120

test "split statements, and the voyages, account for the same minutes as the whole" (
  seed: Int,
  split: Split,
) {
  set_time_limit(120s)
  Trip { chart, boat, .. } = trip_of(seed, each(Setting.all))
  history = History(boat, chart)
  whole = history.statement(period)
  halves: List<Span> = [
    Span { start: period.start, end: split },
    Span { start: split, end: period.end },
  ]
  trips = history.voyages().filter_map(it => it.span().within(period))
  parts = each(halves, trips).map(span => history.statement(span))
  expect parts.sum(part => part.sea_charge.minutes) == whole.sea_charge.minutes
  expect parts.sum(part => part.outer_charge.minutes) == whole.outer_charge.minutes
  for index, line in whole.zones {
    expect parts.sum(part => part.zones[index].charge.minutes) == line.charge.minutes
  }
}

// The longest that the boat really took to report, after a departure or a report from sea.
fn Trip.longest_wait(self) -> Int {
  var longest = 0
  for at, sample in @course {
    next = @sent_times.partition_point(time => time <= sample.time)
    starts_clock = if sample.place is :harbor(_) {
      @course.get(at + 1) is some(after) and after.place != sample.place
    } else {
      @sent_times.get(next - 1) == sample.time
    }

    if starts_clock {
      longest =
        max(longest, (@sent_times.get(next) else period.end * micros_a_minute) - sample.time)
    }
  }

  longest
}

fn Trip.lapses(self, report_minutes: Int) -> List<Lapse> {
  duty = Duty { report_minutes, hour_rate: 0, max_charged_minutes: 720 }
  overdue.of(track.of(@boat, @chart), [], timeline_of(@boat, @chart), duty, @chart)
}

test "a boat pays nothing for the strictest duty that it really kept" (seed: Int) {
  set_time_limit(120s)
  trip = trip_of(seed, each(Setting.all))
  report_minutes = max(trip.longest_wait().ceil_div(micros_a_minute), 1)
  expect overdue.charged_minutes(trip.lapses(report_minutes), period) == 0
}

test "the random trips include charges for overdue time, from harbor and from sea" {
  set_time_limit(120s)
  charged = List
    .filled_by(40, seed => trip_of(seed, :rough))
    .flat_map(trip => trip.lapses(5))
    .filter(lapse => overdue.charged_minutes([lapse], period) > 0)
  expect charged.any(lapse => lapse.from.place is :harbor(_))
  expect charged.any(lapse => lapse.from.place is not :harbor(_))
}

fn Trip.top_up(self, span: Span, least: Int) -> i128 {
  timeline = timeline_of(@boat, @chart)
  trips = voyages.of(track.of(@boat, @chart).fixes, timeline)
  statement.top_up_minutes(trips, timeline, span, least)
}

// A slow model, which knows nothing of voyages or their windows. It tries each minute from one
// report in a harbor to the next.
fn Trip.plain_top_up(self, span: Span, least: Int) -> Int {
  stretches = timeline_of(@boat, @chart).stretches
  berths = @kept.filter(report => @chart.place_at(report.position) is :harbor(_))
  var total = 0
  for at in 1..berths.size {
    var certain = List<Int>()
    for minute in berths[at - 1].time.ceil_div(60_000_000)..berths[at].time.floor_div(60_000_000) {
      places = stretches.filter(it => it.span.start <= minute < it.span.end)[0].places
      if places.all(place => place is not :harbor(_)) { certain.push(minute) }
    }

    if certain.size < least and certain.last() is some(last) and span.start <= last < span.end {
      total += least - certain.size
    }
  }

  total
}

type Least = Int where 1 <= it <= 200

test "top-ups match a plain model, and a split period has each of them once" (
  seed: Int,
  split: Split,
  least: Least,
) {
  set_time_limit(120s)
  trip = trip_of(seed, each(Setting.all))
  (first, second) = (Span { ..period, end: split }, Span { ..period, start: split })
  for span in [first, second] {
    expect trip.top_up(span, least) == trip.plain_top_up(span, least)
  }

  expect trip.top_up(first, least) + trip.top_up(second, least) == trip.top_up(period, least)
}

// Counts the times that the boat really left a harbor, and reached one a minute or more later.
fn Trip.real_voyages(self) -> Int {
  moored = @course.filter(sample => sample.place is :harbor(_))
  var count = 0
  for at in 1..moored.size {
    if moored[at].time - moored[at - 1].time >= micros_a_minute { count += 1 }
  }

  count
}

// No voyage lasts this long, so one more minute of least time adds one for each that's topped up.
fn Trip.topped_up_voyages(self) -> i128 { @top_up(period, 1001) - @top_up(period, 1000) }

test "no more voyages are topped up than the boat really made" (seed: Int) {
  set_time_limit(120s)
  trip = trip_of(seed, each(Setting.all))
  expect trip.topped_up_voyages() <= trip.real_voyages()
}

test "the random trips include several top-ups for one boat, even where the order is lost" {
  set_time_limit(120s)
  expect List.filled_by(40, seed => trip_of(seed, :crowded)).any(it => it.topped_up_voyages() > 1)
}
