// What a member can count on in a statement, in words that don't depend on how it's worked out.
part of statement

// If at each minute the boat may have been in harbor or in insured waters, it pays nothing for
// outer waters, nor for any zone that it isn't insured for.
pub proof fn possibility_is_free(
  bill: Statement,
  timeline: Timeline,
  period: Span,
  cover: Cover,
  chart: Chart,
) {
  require bill == of(timeline, period, cover, chart)
  require every minute in period.start..period.end {
    any place in timeline.places_at(minute) {
      place is :harbor(_) or (place is :zone(index) and cover.zones.has(index))
    }
  }

  claim bill.outer_charge.amount == 0
  claim every index, line in bill.zones { cover.zones.has(index) or line.charge.amount == 0 }
}
