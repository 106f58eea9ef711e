// Finds the silences in which a boat was overdue with a report, and which minutes it pays for.
import ./chart { Chart, Duty }
import ./clock { Minute, Span, end_minute }
import ./excuses { Excused }
import ./fleet { Excuse, Report }
import ./timeline { Timeline }
import ./track { Fix, Track }
import ./voyages

// A silence that has at least one overdue minute.
pub data Lapse {
  from: Fix,
  to: Report?,
  overdue: Span,
  limit: Minute,  // The overdue minutes from this one on are over the limit.
  is_in_doubt: Bool,
  excused: Frozen<Excused>,  // A boat's lapses share all of its excuses.
}

// Returns a boat's lapses over the whole calendar, in order, so that no period can change them.
pub fn of(
  boat_track: Track,
  granted: [Excuse],
  timeline: Timeline,
  duty: Duty,
  chart: Chart,
) -> List<Lapse> {
  excused = Frozen.of(excuses.of(granted))
  var found = List<Lapse>(), last_in_harbor: Report? = none
  for at, from in boat_track.fixes {
    if from.place is :harbor(_) { last_in_harbor = from.report }
    to = boat_track.fixes.get(at + 1)
    overdue = overdue_minutes(from, to, timeline, duty) else continue
    is_in_doubt = boat_track.has_conflict_after(at)
      or may_be_home(from, last_in_harbor)
      or may_be_on_time(from, to, boat_track, timeline, duty, chart)
    found.push(Lapse {
      from,
      to: to?.report,
      overdue,
      limit: overdue.start + min(duty.max_charged_minutes, overdue.minutes()),
      is_in_doubt,
      excused,
    })
  }

  found
}

fn overdue_minutes(from: Fix, to: Fix?, timeline: Timeline, duty: Duty) -> Span? {
  start = try clock_start(from, to, timeline)
  end = to?.report.window().start else end_minute
  if end - start <= duty.report_minutes { return none }
  Span { start: start + duty.report_minutes, end }
}

// Returns the first whole minute of the time that the boat has for its next report, or none if no
// report is due.
fn clock_start(from: Fix, to: Fix?, timeline: Timeline) -> Minute? {
  if from.place is not :harbor(_) { return from.report.window().end }
  next = try to
  if track.is_berth_move(from, next) { return none }
  voyages.departure(from, next, timeline).window.end
}

// Whether a report from sea may really have been sent before the preceding one from harbor.
fn may_be_home(from: Fix, last_in_harbor: Report?) -> Bool {
  from.place is not :harbor(_)
    and last_in_harbor is some(berth)
    and from.report.earliest() < berth.latest()
}

// Whether other reports may really have begun or ended the silence, and would leave no minute of it
// overdue. Without this, a boat that reported in time could pay for how its reports were sorted.
fn may_be_on_time(
  from: Fix,
  to: Fix?,
  boat_track: Track,
  timeline: Timeline,
  duty: Duty,
  chart: Chart,
) -> Bool {
  var end: Minute = end_minute
  if to is some(next) {
    for report in boat_track.mixed_with(next.report) { end = min(end, report.window().start) }
  }

  boat_track.mixed_with(from.report).any(report => {
    other = Fix { report, place: chart.place_at(report.position) }
    start = clock_start(other, to, timeline) else return true
    end - start <= duty.report_minutes
  })
}

// What a lapse comes to in one period.
pub data Share { overdue: Span, charged_minutes: Int, is_excused: Bool, is_over_limit: Bool }

// It's none if none of the lapse's overdue minutes is in the period.
pub fn Lapse.during(self, period: Span) -> Share? {
  (start, end) = (max(@overdue.start, period.start), min(@overdue.end, period.end))
  if start >= end { return none }

  overdue = Span { start, end }
  chargeable = Span { start, end: if @is_in_doubt { start } else { @limit.clamp(start, end) } }
  Share {
    overdue,
    charged_minutes: chargeable.minutes() - @excused.minutes_in(chargeable),
    is_excused: @excused.minutes_in(overdue) > 0,
    is_over_limit: @limit < end,
  }
}

pub fn charged_minutes(lapses: [Lapse], period: Span) -> Int {
  lapses.sum(lapse => lapse.during(period)?.charged_minutes else 0)
}
