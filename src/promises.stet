// What a member can count on in a statement, in words that don't depend on how it's worked out.
part of statement

// If at each minute the boat may have been in harbor or in insured waters, it pays nothing for
// outer waters, nor for any zone that it isn't insured for.
pub proof fn possibility_is_free(
  bill: Statement,
  timeline: Timeline,
  period: Span,
  cover: Cover,
  chart: Chart,
  lapses: [Lapse],
  trips: [Voyage],
) {
  require bill == of(timeline, period, cover, chart, lapses, trips)
  require every minute in period.start..period.end {
    any place in timeline.places_at(minute) {
      place is :harbor(_) or (place is :zone(index) and cover.zones.has(index))
    }
  }

  claim bill.outer_charge.amount == 0
  claim every index, line in bill.zones { cover.zones.has(index) or line.charge.amount == 0 } by {
    prove cover.zones.has(index) or certain_minutes(timeline, period, :only(:zone(index))) == 0
  }

  prove certain_minutes(timeline, period, :outside(cover)) == 0
}

// `course` has a place for each minute of the period, and the timeline allows each of them.
spec fn could_sail(course: [Place], timeline: Timeline, period: Span) -> Bool {
  course.size == period.end - period.start
    and every at, place in course { timeline.places_at(period.start + at).has(place) }
}

spec fn is_between(bounds: Presence, minutes: Int) -> Bool {
  bounds.certain <= minutes <= bounds.possible
}

// Whichever of the possible courses the boat sailed, its time in any waters is within the bounds,
// and it's charged for no more minutes than it spent there.
pub proof fn bounds_any_course(
  bill: Statement,
  timeline: Timeline,
  period: Span,
  cover: Cover,
  chart: Chart,
  lapses: [Lapse],
  trips: [Voyage],
  course: [Place],
) {
  require bill == of(timeline, period, cover, chart, lapses, trips),
    could_sail(course, timeline, period)

  claim bill.hours.harbor_minutes <= course.count(place => place is :harbor(_))
  claim bill.sea_charge.minutes <= course.count(place => place is not :harbor(_))
  claim is_between(bill.open_sea, course.count(place => place is :open_sea))
  claim is_between(bill.hours.outer_waters, course.count(place => cover.is_outer(place)))
  claim bill.outer_charge.minutes <= course.count(place => cover.is_outer(place))
  claim every index, line in bill.zones {
    is_between(line.presence, course.count(place => place == :zone(index)))
      and line.charge.minutes <= course.count(place => place == :zone(index))
  } by {
    bounds_waters(timeline, period, course, :only(:zone(index)))
  }

  bounds_waters(timeline, period, course, :harbors)
  bounds_waters(timeline, period, course, :sea)
  bounds_waters(timeline, period, course, :only(:open_sea))
  bounds_waters(timeline, period, course, :outside(cover))
}

// Rounding each part down can save the member one øre, and never costs them any.
spec fn is_split(whole: Charge, first: Charge, second: Charge) -> Bool {
  first.minutes + second.minutes == whole.minutes
    and 0 <= whole.amount - first.amount - second.amount <= 1
}

// No minute is charged twice, or lost, when a period is split into two statements.
pub proof fn splitting_keeps_every_minute(
  whole: Statement,
  first: Statement,
  second: Statement,
  timeline: Timeline,
  cover: Cover,
  chart: Chart,
  lapses: [Lapse],
  trips: [Voyage],
) {
  require whole == of(timeline, whole.period, cover, chart, lapses, trips)
  require first == of(timeline, first.period, cover, chart, lapses, trips)
  require second == of(timeline, second.period, cover, chart, lapses, trips)
  require first.period.start == whole.period.start,
    first.period.end == second.period.start,
    second.period.end == whole.period.end

  claim first.hours.harbor_minutes + second.hours.harbor_minutes == whole.hours.harbor_minutes
  claim first.hours.sea_minutes + second.hours.sea_minutes == whole.hours.sea_minutes
  claim first.hours.unknown_minutes + second.hours.unknown_minutes == whole.hours.unknown_minutes
  claim is_split(whole.sea_charge, first.sea_charge, second.sea_charge)
  claim is_split(whole.outer_charge, first.outer_charge, second.outer_charge)
  claim if whole.overdue_charge is some(both) {
    first.overdue_charge is some(early)
      and second.overdue_charge is some(late)
      and is_split(both, early, late)
  }

  claim if whole.top_up_charge is some(both) {
    first.top_up_charge is some(early)
      and second.top_up_charge is some(late)
      and is_split(both, early, late)
  }

  claim every index, line in whole.zones {
    is_split(line.charge, first.zones[index].charge, second.zones[index].charge)
  } by {
    splits_minutes(timeline, whole.period, first.period, second.period, :only(:zone(index)))
  }

  splits_minutes(timeline, whole.period, first.period, second.period, :harbors)
  splits_minutes(timeline, whole.period, first.period, second.period, :sea)
  splits_minutes(timeline, whole.period, first.period, second.period, :outside(cover))
  splits_lapses(lapses, whole.period, first.period, second.period)
  if (whole.overdue_charge, first.overdue_charge, second.overdue_charge)
      is (some(both), some(early), some(late)) {
    splits_charge(both, early, late, 60)
  }

  if (chart.least_voyage_minutes, whole.top_up_charge, first.top_up_charge, second.top_up_charge)
      is (some(least), some(both), some(early), some(late)) {
    splits_top_ups(trips, timeline, least, whole.period, first.period, second.period)
    splits_charge(both, early, late, 1440)
  }

  splits_charge(whole.sea_charge, first.sea_charge, second.sea_charge, 1440)
  splits_charge(whole.outer_charge, first.outer_charge, second.outer_charge, 60)
}

// The charged minutes that `silences` lists add up to the statement's.
pub proof fn silences_add_up(
  bill: Statement,
  timeline: Timeline,
  cover: Cover,
  chart: Chart,
  lapses: [Lapse],
  trips: [Voyage],
) {
  require chart.duty is not none, bill == of(timeline, bill.period, cover, chart, lapses, trips)

  claim bill.overdue_charge is some(shown)
    and shown.minutes == overdue.shares(lapses, bill.period).sum(share => share.charged_minutes)
}

// A least time for a voyage never lowers a bill, and changes only its own line and the total.
pub proof fn a_top_up_only_adds(
  bill: Statement,
  before: Statement,
  timeline: Timeline,
  cover: Cover,
  chart: Chart,
  chart_before: Chart,
  lapses: [Lapse],
  trips: [Voyage],
  trips_before: [Voyage],
) {
  require chart_before.least_voyage_minutes is none
  require identical(chart.zones, chart_before.zones)
  require chart.tariff == chart_before.tariff, chart.duty == chart_before.duty
  require bill == of(timeline, bill.period, cover, chart, lapses, trips)
  require before == of(timeline, bill.period, cover, chart_before, lapses, trips_before)

  claim bill.total() >= before.total()
  claim Statement { ..bill, top_up_charge: none } == before
}

// A boat that may have been in harbor at each minute of a period pays no top-up for it.
pub proof fn no_top_up_on_possibility(
  bill: Statement,
  timeline: Timeline,
  cover: Cover,
  chart: Chart,
  lapses: [Lapse],
  trips: [Voyage],
) {
  require bill == of(timeline, bill.period, cover, chart, lapses, trips),
    bill.hours.sea_minutes == 0

  claim if bill.top_up_charge is some(shown) { shown.minutes == 0 and shown.amount == 0 }

  counts_each_minute_at_sea(timeline, bill.period)
}

// While any silence gives the boat a chance of being in a place, it isn't charged for waters that
// leave that place out. Splitting a period keeps its minutes, so that holds in a longer period too.
pub proof fn a_chance_is_enough(
  bill: Statement,
  boat_track: Track,
  top_speed: TopSpeed,
  cover: Cover,
  chart: Chart,
  lapses: [Lapse],
  trips: [Voyage],
  at: Int,
  chance: Chance,
) {
  require 0 <= at <= boat_track.fixes.size
  require reach.chances(timeline.silence_before(at, boat_track), top_speed, chart) returns _
  require reach.chances(timeline.silence_before(at, boat_track), top_speed, chart).has(chance)
  require bill
    == of(timeline.of(boat_track, top_speed, chart), bill.period, cover, chart, lapses, trips)
  require chance.span.start <= bill.period.start, bill.period.end <= chance.span.end

  claim cover.is_outer(chance.place) or bill.outer_charge.minutes == 0
  claim every index, line in bill.zones {
    chance.place == :zone(index) or line.charge.minutes == 0
  } by {
    never_certain(
      timeline.of(boat_track, top_speed, chart),
      bill.period,
      chance.place,
      :only(:zone(index)),
    )
  }

  claim if chance.place is :harbor(_) { bill.sea_charge.minutes == 0 }

  never_certain(timeline.of(boat_track, top_speed, chart), bill.period, chance.place, :sea)
  never_certain(
    timeline.of(boat_track, top_speed, chart),
    bill.period,
    chance.place,
    :outside(cover),
  )
}

// The time between two reports in a row from one harbor costs nothing.
pub proof fn a_berth_move_is_free(
  bill: Statement,
  boat_track: Track,
  top_speed: TopSpeed,
  cover: Cover,
  chart: Chart,
  lapses: [Lapse],
  trips: [Voyage],
  at: Int,
  harbor: Place,
) {
  require 1 <= at < boat_track.fixes.size
  require boat_track.fixes[at - 1].harbors.has(harbor), boat_track.fixes[at].harbors.has(harbor)
  require overdue.spare_berth_moves(lapses, boat_track.fixes)
  require bill
    == of(timeline.of(boat_track, top_speed, chart), bill.period, cover, chart, lapses, trips)
  require boat_track.fixes[at - 1].report.time < (bill.period.start + 1) * micros_a_minute
  require (bill.period.end - 1) * micros_a_minute < boat_track.fixes[at].report.time
  require reach.chances(timeline.silence_before(at, boat_track), top_speed, chart) returns _

  claim bill.hours.sea_minutes == 0 and bill.total() == 0

  stay = Chance { place: harbor, span: timeline.silence_before(at, boat_track).span() }
  a_chance_is_enough(bill, boat_track, top_speed, cover, chart, lapses, trips, at, stay)
  prove every lapse in lapses { lapse.charged_in(bill.period) == 0 }
  no_top_up_on_possibility(
    bill,
    timeline.of(boat_track, top_speed, chart),
    cover,
    chart,
    lapses,
    trips,
  )
}
