// Splits a boat's track into voyages, and narrows down when each began and ended.
import ./chart { Place }
import ./clock { Span, end_minute, first_minute, micros_a_minute }
import ./fleet { Report }
import ./timeline { Stretch, Timeline }
import ./track { Fix }

// The positions in the track of a voyage's first and last fixes. Both are in a harbor, unless the
// track itself begins or ends at sea.
data Extent { first: Size, last: Size }

fn extents(fixes: [Fix]) -> List<Extent> {
  claim every extent in result { extent.first <= extent.last < fixes.size }

  // A step from a harbor to the same harbor is never a voyage, or any part of one.
  claim every extent in result {
    (extent.first < extent.last or fixes[extent.first].place is not :harbor(_))
      and every at in extent.first..extent.last { not stays_in_harbor(fixes, at) }
  }

  // Every other step is part of exactly one.
  claim every at in 0..fixes.size - 1 {
    stays_in_harbor(fixes, at) or any extent in result { extent.first <= at < extent.last }
  }

  claim every at in 1..result.size { result[at - 1].last <= result[at].first }

  // A voyage goes on until the next harbor, and no further.
  claim every extent in result {
    (extent.first == 0 or fixes[extent.first].place is :harbor(_))
      and (extent.last == fixes.size - 1 or fixes[extent.last].place is :harbor(_))
      and every at in extent.first + 1..extent.last { fixes[at].place is not :harbor(_) }
  }

  var found = List<Extent>(), first: Size = 0
  for at, fix in fixes {
    invariant (first == 0 or first < at)
      and every step in first + 1..at { fixes[step].place is not :harbor(_) }
    invariant first == 0 or fixes[first].place is :harbor(_)

    if fix.place is not :harbor(_) { continue }
    if at > 0 and not track.is_berth_move(fixes[at - 1], fix) {
      found.push(Extent { first, last: at })
    }

    first = at
  }

  if fixes.last() is some(fix) and fix.place is not :harbor(_) {
    found.push(Extent { first, last: fixes.size - 1 })
  }

  found
}

spec fn stays_in_harbor(fixes: [Fix], at: Int) -> Bool {
  fixes.get(at) is some(from) and fixes.get(at + 1) is some(to) and track.share_a_harbor(from, to)
}

// The boat left or entered this harbor at some moment from the window's start to its end.
pub data PortCall { harbor: Place, window: Span }

// The departure is none if the boat was at sea at its first report, and the arrival is none if it
// was at its last.
pub data Voyage { departure: PortCall?, arrival: PortCall? }

// The longest that the voyage could have lasted.
pub fn Voyage.span(self) -> Span {
  Span {
    start: @departure?.window.start else first_minute,
    end: @arrival?.window.end else end_minute,
  }
}

spec fn is_leaving(call: PortCall, berth: Fix, next: Fix) -> Bool {
  berth.place == call.harbor
    and not track.share_a_harbor(berth, next)
    and min(berth.report.earliest(), next.report.earliest())
      < (call.window.start + 1) * micros_a_minute
    and (call.window.end - 1) * micros_a_minute < max(berth.report.latest(), next.report.latest())
}

pub fn of(fixes: [Fix], timeline: Timeline) -> List<Voyage> {
  claim result.size == extents(fixes).size

  // A boat only departs between a report from a harbor and a next one from somewhere else.
  claim every voyage in result {
    if voyage.departure is some(call) {
      any at in 1..fixes.size { is_leaving(call, fixes[at - 1], fixes[at]) }
    }
  }

  extents(fixes).map(extent => {
    (first, last) = (fixes[extent.first], fixes[extent.last])
    Voyage {
      departure: if first.place is :harbor(_) {
        departure(first, fixes[extent.first + 1], timeline)
      } else {
        none
      },
      arrival: if last.place is :harbor(_) {
        arrival(fixes[extent.last - 1], last, timeline)
      } else {
        none
      },
    }
  })
}

fn departure(berth: Fix, next: Fix, timeline: Timeline) -> PortCall {
  claim track.share_a_harbor(berth, next) or is_leaving(result, berth, next)

  // The duty's clock goes by the window that's shown.
  claim result.window == departure_window(berth.report, berth.harbors, next.report, timeline)

  window = departure_window(berth.report, berth.harbors, next.report, timeline)
  PortCall { harbor: berth.place, window }
}

// The boat left after it was last sure to be in the berth's harbors, and while it could still be
// there.
pub fn departure_window(berth: Report, harbors: [Place], next: Report, timeline: Timeline) -> Span {
  claim berth.time < (result.end + 1) * micros_a_minute

  silence = silence_between(berth, next)
  stretches = timeline.during(silence)
  widest = window_between(berth, next)
  leeway = Span { start: widest.start, end: silence.start }
  start = if stretches.first() is some(first) and is_in_sole_harbor(first, harbors) {
    first.span.end
  } else if is_at_sea(timeline, leeway) {
    silence.start
  } else {
    leeway.start
  }

  last = stretches.last_where(stretch => may_be_in_harbor(stretch, harbors))
  left_by = last?.span.end else silence.start
  end = if left_by == silence.end { widest.end } else { left_by }
  Span { start, end }
}

// It arrived once it could have reached the harbor, and before it was sure to be there.
fn arrival(previous: Fix, berth: Fix, timeline: Timeline) -> PortCall {
  silence = silence_between(previous.report, berth.report)
  stretches = timeline.during(silence)
  widest = window_between(previous.report, berth.report)
  first = stretches.first_where(stretch => may_be_in_harbor(stretch, berth.harbors))
  out_until = first?.span.start else silence.end
  start = if out_until == silence.start { widest.start } else { out_until }

  leeway = Span { start: silence.end, end: widest.end }
  end = if stretches.last() is some(last) and is_in_sole_harbor(last, berth.harbors) {
    last.span.start
  } else if is_at_sea(timeline, leeway) {
    silence.end
  } else {
    leeway.end
  }

  PortCall { harbor: berth.place, window: Span { start, end } }
}

// Whether the berth has just one harbor, and the boat was surely there. A shared berth is named for
// whichever harbor is listed first, and being surely in that one mustn't narrow a window, or the
// chart's order would change it.
fn is_in_sole_harbor(stretch: Stretch, harbors: [Place]) -> Bool {
  harbors is [only] and stretch.places == [only]
}

// A boat can leave or reach a shared berth through either of its harbors.
fn may_be_in_harbor(stretch: Stretch, harbors: [Place]) -> Bool {
  harbors.any(harbor => stretch.places.has(harbor))
}

fn silence_between(from: Report, to: Report) -> Span {
  Span { start: clock.minute_at_or_before(from.time), end: clock.minute_at_or_after(to.time) }
}

// The two may have been sent the other way around, if either has no seconds.
fn window_between(from: Report, to: Report) -> Span { from.window().joined(to.window()) }

// No report came from a berth in such minutes. They belong to the voyage on its other side, and
// mustn't be counted in both.
fn is_at_sea(timeline: Timeline, span: Span) -> Bool {
  timeline.during(span).all(stretch => stretch.places.all(place => place is not :harbor(_)))
}
