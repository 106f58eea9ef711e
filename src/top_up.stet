// Tops up each voyage that has too few certain minutes at sea.
part of statement

spec fn is_at_sea(timeline: Timeline, minute: Int) -> Bool {
  is_certain(timeline.places_at(minute), :sea)
}

// The minutes that a period's statement adds for one voyage.
spec fn top_up_in(voyage: Voyage, timeline: Timeline, period: Span, least: Int) -> Int {
  opaque

  claim result >= 0

  (some(departure), some(arrival)) = (voyage.departure, voyage.arrival) else return 0
  (start, end) = (departure.window.start, arrival.window.end)
  ends_in_period = (any minute in start..end { is_at_sea(timeline, minute) and period.has(minute) })
    and not any minute in start..end { is_at_sea(timeline, minute) and minute >= period.end }
  if not ends_in_period { return 0 }

  certain = range_list(start, end).count(minute => is_at_sea(timeline, minute))
  if certain < least { least - certain } else { 0 }
}

spec fn top_ups_in(trips: [Voyage], timeline: Timeline, period: Span, least: Int) -> Int {
  trips.sum(voyage => top_up_in(voyage, timeline, period, least))
}

pub fn top_up_minutes(
  trips: [Voyage],
  timeline: Timeline,
  period: Span,
  least: VoyageMinutes,
) -> i128 {
  claim result == top_ups_in(trips, timeline, period, least)

  trips.sum(voyage => i128(top_up(voyage, timeline, period, least)))
}

// A voyage may reach into several periods. It's judged as a whole, and topped up only in the one
// that has its last certain minute at sea.
fn top_up(voyage: Voyage, timeline: Timeline, period: Span, least: VoyageMinutes) -> Int {
  claim result == top_up_in(voyage, timeline, period, least)

  if voyage.departure is none or voyage.arrival is none { return 0 }

  whole = voyage.span()
  part = whole.within(period) else return 0
  rest = Span { start: part.end, end: whole.end }
  if minutes_at_sea(timeline, part) == 0 or minutes_at_sea(timeline, rest) > 0 { return 0 }
  max(least - minutes_at_sea(timeline, whole), 0)
}

fn minutes_at_sea(timeline: Timeline, span: Span) -> Int {
  claim result == certain_minutes(timeline, span, :sea)
  claim (result > 0) == any minute in span.start..span.end { is_at_sea(timeline, minute) }

  stretches = timeline.during(span)
  proof counts_waters(timeline, stretches, span)
  proof counts_each_minute_at_sea(timeline, span)
  minutes_where(stretches, stretch => status(stretch) == :sea)
}
