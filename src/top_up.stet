// Tops up each voyage that has too few certain minutes at sea.
part of statement

pub fn top_up_minutes(
  trips: [Voyage],
  timeline: Timeline,
  period: Span,
  least: VoyageMinutes,
) -> i128 {
  trips.sum(voyage => i128(top_up(voyage, timeline, period, least)))
}

// A voyage may reach into several periods. It's judged as a whole, and topped up only in the one
// that has its last certain minute at sea.
fn top_up(voyage: Voyage, timeline: Timeline, period: Span, least: VoyageMinutes) -> Int {
  if voyage.departure is none or voyage.arrival is none { return 0 }

  whole = voyage.span()
  part = whole.within(period) else return 0
  rest = Span { start: part.end, end: whole.end }
  if minutes_at_sea(timeline, part) == 0 or minutes_at_sea(timeline, rest) > 0 { return 0 }
  max(least - minutes_at_sea(timeline, whole), 0)
}

fn minutes_at_sea(timeline: Timeline, span: Span) -> Int {
  minutes_where(timeline.during(span), stretch => status(stretch) == :sea)
}
