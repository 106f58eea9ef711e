// Why adding up whole stretches gives the same figures as counting single minutes.
part of statement

proof fn counts_minutes(
  timeline: Timeline,
  parts: [Stretch],
  start: Int,
  end: Int,
  is_counted: fn([Place]) -> Bool,
) {
  require timeline.is_cut_into(parts, start, end)
  claim start <= end
  claim range_list(start, end).count(minute => is_counted(timeline.places_at(minute)))
    == parts.sum(part => if is_counted(part.places) { part.span.end - part.span.start } else { 0 })
  decreases parts.size

  if parts.last() is some(last) {
    counts_minutes(timeline, parts[..parts.size - 1], start, last.span.start, is_counted)
    range_list_join(start, last.span.start, end)
    prove range_list(last.span.start, end).count(minute => is_counted(timeline.places_at(minute)))
      == if is_counted(last.places) { end - last.span.start } else { 0 }
  }
}

spec fn certain_in(parts: [Stretch], waters: Waters) -> Int {
  parts.sum(part => if is_certain(part.places, waters) {
    part.span.end - part.span.start
  } else {
    0
  })
}

spec fn possible_in(parts: [Stretch], waters: Waters) -> Int {
  parts.sum(part => if may_be(part.places, waters) { part.span.end - part.span.start } else { 0 })
}

spec fn is_tally(tally: Presence, parts: [Stretch], zone: Size) -> Bool {
  tally.certain == certain_in(parts, :only(:zone(zone)))
    and tally.possible == possible_in(parts, :only(:zone(zone)))
}

proof fn counts_waters(timeline: Timeline, parts: [Stretch], period: Span) {
  require timeline.is_cut_into(parts, period.start, period.end)
  claim every waters: Waters {
    certain_minutes(timeline, period, waters) == certain_in(parts, waters)
  } by {
    counts_minutes(timeline, parts, period.start, period.end, places => is_certain(places, waters))
  }

  claim every waters: Waters {
    possible_minutes(timeline, period, waters) == possible_in(parts, waters)
  } by {
    counts_minutes(timeline, parts, period.start, period.end, places => may_be(places, waters))
  }
}

proof fn bounds_waters(timeline: Timeline, period: Span, course: [Place], waters: Waters) {
  require could_sail(course, timeline, period)
  claim certain_minutes(timeline, period, waters) <= course.count(place => waters.has(place))
  claim course.count(place => waters.has(place)) <= possible_minutes(timeline, period, waters)
  decreases course.size

  if course.last() is some(last) {
    bounds_waters(
      timeline,
      Span { ..period, end: period.end - 1 },
      course[..course.size - 1],
      waters,
    )
  }
}

proof fn splits_minutes(
  timeline: Timeline,
  whole: Span,
  first: Span,
  second: Span,
  waters: Waters,
) {
  require first.start == whole.start, first.end == second.start, second.end == whole.end
  claim certain_minutes(timeline, whole, waters)
    == certain_minutes(timeline, first, waters) + certain_minutes(timeline, second, waters)
}

proof fn splits_lapses(lapses: [Lapse], whole: Span, first: Span, second: Span) {
  require first.start == whole.start, first.end == second.start, second.end == whole.end
  claim lapses.sum(lapse => lapse.charged_in(whole))
    == lapses.sum(lapse => lapse.charged_in(first)) + lapses.sum(lapse => lapse.charged_in(second))
}

proof fn splits_top_ups(
  trips: [Voyage],
  timeline: Timeline,
  least: Int,
  whole: Span,
  first: Span,
  second: Span,
) {
  require first.start == whole.start, first.end == second.start, second.end == whole.end
  claim top_ups_in(trips, timeline, whole, least)
    == top_ups_in(trips, timeline, first, least) + top_ups_in(trips, timeline, second, least)
}

proof fn splits_charge(whole: Charge, first: Charge, second: Charge, minutes_per_unit: Int) {
  require first.minutes >= 0, second.minutes >= 0
  require is_charge(first, first.minutes, whole.rate, minutes_per_unit)
  require is_charge(second, second.minutes, whole.rate, minutes_per_unit)
  require is_charge(whole, first.minutes + second.minutes, whole.rate, minutes_per_unit)
  claim is_split(whole, first, second)
}

proof fn never_certain(timeline: Timeline, period: Span, place: Place, waters: Waters) {
  require every minute in period.start..period.end { timeline.places_at(minute).has(place) }
  claim waters.has(place) or certain_minutes(timeline, period, waters) == 0
}

proof fn counts_each_minute_at_sea(timeline: Timeline, span: Span) {
  claim every minute in span.start..span.end {
    not is_at_sea(timeline, minute) or certain_minutes(timeline, span, :sea) > 0
  } by {
    prove range_list(span.start, span.end)[minute - span.start] == minute
  }
}
