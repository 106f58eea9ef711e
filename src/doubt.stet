// A silence's overdue minutes are counted from the fixes at its two ends. It's in doubt, and none
// of them is charged, if those may not be the reports that really began and ended it.
part of overdue

// Judges the silence that follows the fix at this position.
fn is_in_doubt(boat_track: Track, at: Size, timeline: Timeline, duty: Duty, chart: Chart) -> Bool {
  claim if not result and boat_track.fixes.get(at + 1) is some(next) {
    is_surely_late(boat_track.fixes[at].report, next.report, boat_track.reports, duty, chart)
  }

  from = boat_track.fixes[at]
  silence = boat_track.silence_before(at + 1)
  may_have_reported(silence)
    or may_be_home(from, boat_track.fixes[..at])
    or may_be_on_time(from, silence.to, boat_track, timeline, duty, chart)
}

// A report that was set aside may have been true, and then it ended the silence.
fn may_have_reported(silence: Silence) -> Bool { silence.has_clash }

// Whether a fix at sea may really have been sent before the last of the earlier ones in harbor. The
// boat may then have been lying there, with no report due, while the clock ran.
//
// That frees the silence however it ended. `may_be_on_time` doesn't if the next report is so far
// out that the boat would have been overdue from the harbor too, though maybe for far less time.
fn may_be_home(from: Fix, earlier: [Fix]) -> Bool {
  if from.place is :harbor(_) { return false }

  for fix in reverse earlier {
    if fix.place is :harbor(_) { return from.report.earliest() < fix.report.latest() }

    // No time is more than a minute out, so the rest were surely sent first.
    if fix.report.time + micros_a_minute <= from.report.earliest() { break }
  }

  false
}

// Whether missing seconds let other reports begin or end the silence, and those would leave no
// minute of it overdue. Unlike `may_be_home`, this tries both ends, and every report that's near
// enough in time, even one from sea or one that was set aside. Without it, a boat that reported in
// time could pay for how its reports were sorted (rule 8).
fn may_be_on_time(
  from: Fix,
  to: Fix?,
  boat_track: Track,
  timeline: Timeline,
  duty: Duty,
  chart: Chart,
) -> Bool {
  proved require boat_track.fixes.has(from), if to is some(next) { boat_track.fixes.has(next) }
  claim if not result and to is some(next) {
    is_surely_late(from.report, next.report, boat_track.reports, duty, chart)
  }

  end = to.map(next => earliest_stop(next, boat_track)) else end_minute
  mixed = boat_track.mixed_with(from.report)
  for done, report in mixed {
    invariant every other in mixed[..done] {
      chart.place_at(other.position) is :harbor(_) or end - other.window().end > duty.report_minutes
    }

    harbors = chart.harbors_at(report.position)
    start = clock_start(report, harbors, to, timeline) else return true
    if end - start <= duty.report_minutes { return true }
  }

  false
}

// Returns the earliest minute at which this fix, or a report after it, may have stopped the clock.
fn earliest_stop(fix: Fix, boat_track: Track) -> Minute {
  proved require boat_track.fixes.has(fix)
  claim result == clock.first_minute or every report in boat_track.reports {
    report.time < fix.report.time or result * 60_000_000 <= report.earliest()
  }

  starts = boat_track.mixed_with(fix.report).map(report => report.window().start)
  starts.min() else panic("the fix's own report is among them")
}
