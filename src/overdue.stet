// Finds the silences in which a boat was overdue with a report, and which minutes it pays for.
part doubt, proofs/overdue

import ./chart { Chart, Duty, Place }
import ./clock { Minute, Span, end_minute, micros_a_minute }
import ./excuses { Excused }
import ./fleet { Excuse, Report }
import ./timeline { Timeline }
import ./track { Fix, Silence, Track }
import ./voyages

// A silence that has at least one overdue minute.
pub data Lapse {
  from: Fix,
  to: Report?,
  overdue: Span,
  limit: Minute,  // The overdue minutes from this one on are over the limit.
  is_in_doubt: Bool,
  excused: Frozen<Excused>,  // A boat's lapses share all of its excuses.
}

// The time at which the report after `from` is due, in microseconds.
spec fn due_time(from: Fix, to: Fix?, timeline: Timeline, duty: Duty) -> Int? {
  if from.place is not :harbor(_) {
    return from.report.time
      + (duty.report_minutes + if from.report.has_seconds { 0 } else { 1 }) * 60_000_000
  }

  if to is some(next)
      and not track.share_a_harbor(from, next)
      and voyages.departure_window(from.report, from.harbors, next.report, timeline) returns left {
    return (left.end + duty.report_minutes) * 60_000_000
  }

  none
}

// All of the minute lies after the due time, and before the next report.
spec fn is_overdue(minute: Int, from: Fix, to: Fix?, timeline: Timeline, duty: Duty) -> Bool {
  opaque
  due_time(from, to, timeline, duty) is some(due) and due <= minute * 60_000_000 and match to {
    some(next) =>
      (minute + if next.report.has_seconds { 1 } else { 2 }) * 60_000_000 <= next.report.time
    none => minute < end_minute
  }
}

spec fn is_lapse_after(
  lapse: Lapse,
  fixes: [Fix],
  at: Int,
  timeline: Timeline,
  duty: Duty,
) -> Bool {
  opaque
  fixes.get(at) == lapse.from and fixes.get(at + 1)?.report == lapse.to and every minute: Int {
    lapse.overdue.has(minute) == is_overdue(minute, lapse.from, fixes.get(at + 1), timeline, duty)
  }
}

// No minute that's even partly between two fixes in a row from one harbor is overdue.
pub spec fn spare_berth_moves(lapses: [Lapse], fixes: [Fix]) -> Bool {
  every lapse in lapses {
    every at in 1..fixes.size {
      if track.share_a_harbor(fixes[at - 1], fixes[at]) {
        lapse.overdue.end * 60_000_000 <= fixes[at - 1].report.time
          or fixes[at].report.time <= lapse.overdue.start * 60_000_000
      }
    }
  }
}

// Whenever they were really sent, no report that's written from the lapse's end on came in time
// after any from sea that's written up to its start.
spec fn is_surely_late(
  from: Report,
  to: Report,
  reports: [Report],
  duty: Duty,
  chart: Chart,
) -> Bool {
  opaque
  every last in reports {
    if last.time <= from.time and chart.place_at(last.position) is not :harbor(_) {
      every next in reports {
        next.time < to.time or next.earliest() - last.latest() > duty.report_minutes * 60_000_000
      }
    }
  }
}

// Returns a boat's lapses over the whole calendar, in order, so that no period can change them.
pub fn of(
  boat_track: Track,
  granted: [Excuse],
  timeline: Timeline,
  duty: Duty,
  chart: Chart,
) -> List<Lapse> {
  // Each lapse has just the overdue minutes of one silence, and no overdue minute is left out.
  claim every lapse in result {
    any at in 0..boat_track.fixes.size {
      is_lapse_after(lapse, boat_track.fixes, at, timeline, duty)
    }
  }

  claim every at, from in boat_track.fixes {
    every minute: Int {
      if is_overdue(minute, from, boat_track.fixes.get(at + 1), timeline, duty) {
        any lapse in result { lapse.overdue.has(minute) }
      }
    }
  }

  claim spare_berth_moves(result, boat_track.fixes)

  // A boat that may have followed a report from sea in time doesn't pay for that silence.
  claim every lapse in result {
    if lapse.to is some(to) {
      lapse.is_in_doubt or is_surely_late(lapse.from.report, to, boat_track.reports, duty, chart)
    }
  }

  // They're in order, and no minute is in two of them.
  claim every at in 1..result.size { result[at - 1].overdue.end <= result[at].overdue.start }

  claim every lapse in result {
    lapse.limit == min(lapse.overdue.start + duty.max_charged_minutes, lapse.overdue.end)
      and every minute: Int {
        lapse.excused.has(minute) == excuses.reach_into(granted, minute)
      }
  }

  excused = Frozen.of(excuses.of(granted))
  var found = List<Lapse>()
  for at, from in boat_track.fixes {
    invariant if found.last() is some(last) and boat_track.fixes.get(at) is some(next) {
      last.overdue.end * 60_000_000 <= next.report.time
    }

    to = boat_track.fixes.get(at + 1)
    overdue = overdue_minutes(from, to, timeline, duty) else continue
    found.push(Lapse {
      from,
      to: to?.report,
      overdue,
      limit: overdue.start + min(duty.max_charged_minutes, overdue.minutes()),
      is_in_doubt: is_in_doubt(boat_track, at, timeline, duty, chart),
      excused,
    })
  }

  found
}

fn overdue_minutes(from: Fix, to: Fix?, timeline: Timeline, duty: Duty) -> Span? {
  claim every minute: Int {
    (result is some(span) and span.has(minute)) == is_overdue(minute, from, to, timeline, duty)
  }

  claim if result is some(span) {
    from.report.time < span.start * 60_000_000 and span.start < span.end
  }

  claim if result is some(span) and to is some(next) { span.end * 60_000_000 <= next.report.time }

  start = try clock_start(from.report, from.harbors, to, timeline)
  end = to?.report.window().start else end_minute
  if end - start <= duty.report_minutes { return none }
  Span { start: start + duty.report_minutes, end }
}

// Returns the first whole minute of the time that the boat has for its next report, or none if no
// report is due. `harbors` are those that the last one came from.
fn clock_start(last: Report, harbors: [Place], to: Fix?, timeline: Timeline) -> Minute? {
  claim if harbors.is_empty() { result == last.window().end }

  if harbors.is_empty() { return last.window().end }
  next = try to
  if not track.common_harbors(harbors, next.harbors).is_empty() { return none }
  voyages.departure_window(last, harbors, next.report, timeline).end
}

// What a lapse comes to in one period.
pub data Share {
  lapse: Lapse,
  overdue: Span,
  charged_minutes: Int,
  is_excused: Bool,
  is_over_limit: Bool,
}

pub spec fn Lapse.is_charged(self, minute: Int) -> Bool {
  @overdue.has(minute) and minute < @limit and not @is_in_doubt and not @excused.has(minute)
}

pub spec fn Lapse.charged_in(self, period: Span) -> Int {
  range_list(period.start, period.end).count(minute => @is_charged(minute))
}

// It's none if none of the lapse's overdue minutes is in the period.
fn Lapse.during(self, period: Span) -> Share? {
  claim (result?.charged_minutes else 0) == @charged_in(period)

  (start, end) = (max(@overdue.start, period.start), min(@overdue.end, period.end))
  if start >= end { return none }

  overdue = Span { start, end }
  chargeable = Span { start, end: if @is_in_doubt { start } else { @limit.clamp(start, end) } }
  proof counts_chargeable(self, period, chargeable)
  Share {
    lapse: self,
    overdue,
    charged_minutes: chargeable.minutes() - @excused.minutes_in(chargeable),
    is_excused: @excused.minutes_in(overdue) > 0,
    is_over_limit: @limit < end,
  }
}

// Returns the rows that `silences` lists.
pub fn shares(lapses: [Lapse], period: Span) -> List<Share> {
  claim result.sum(share => share.charged_minutes) == lapses.sum(lapse => lapse.charged_in(period))

  lapses.filter_map(lapse => lapse.during(period))
}

pub fn charged_minutes(lapses: [Lapse], period: Span) -> Int {
  claim result == lapses.sum(lapse => lapse.charged_in(period))

  shares(lapses, period).sum(share => share.charged_minutes)
}
