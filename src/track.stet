// Puts a boat's reports in order, and sets aside those that contradict each other.
import ./chart { Chart, Place }
import ./clock { Span, micros_a_minute }
import ./fleet { Boat, Report, TopSpeed }

// Two positions that were rounded to whole metres may be this much farther apart than the boat
// went.
pub const rounding_metres = 2.0

// A report that's used as evidence, and the place that it came from.
pub data Fix { report: Report, place: Place }

// Two reports that the boat couldn't have sailed between.
pub data Conflict { earlier: Report, later: Report }

pub data Track { fixes: List<Fix>, conflicts: List<Conflict> }

// Two fixes in a row from the same harbor are at most a move between its berths.
pub fn is_berth_move(from: Fix, to: Fix) -> Bool {
  from.place is :harbor(_) and to.place == from.place
}

pub fn metres_a_second(speed: TopSpeed) -> F64 { F64(speed) * 1852.0 / 3600.0 }

fn can_sail(speed: TopSpeed, from: Report, to: Report) -> Bool {
  from.time <= to.time
    and from.position.metres_to(to.position)
      <= metres_a_second(speed) * clock.seconds(to.time - from.time) + rounding_metres
}

pub fn of(boat: Boat, chart: Chart) -> Track {
  // The position breaks ties, so that the order of the files and their lines never matters.
  var reports =
    boat.reports.sorted_by(report => (report.time, report.position.x, report.position.y))
  reports.dedup()
  screen(reports, boat.top_speed, chart)
}

// Nothing says which report of a conflict is the wrong one, so neither is kept.
fn screen(reports: [Report], speed: TopSpeed, chart: Chart) -> Track {
  claim every at in 1..result.fixes.size {
    can_sail(speed, result.fixes[at - 1].report, result.fixes[at].report)
  }

  claim every conflict in result.conflicts { not can_sail(speed, conflict.earlier, conflict.later) }

  // Each report is either used or named in a conflict.
  claim every report: Report {
    reports.count_of(report) == uses_of(report, result.fixes, result.conflicts)
  }

  var fixes = List<Fix>(), conflicts = List<Conflict>()
  for at, report in reports {
    // The reports so far are all accounted for.
    invariant every seen: Report {
      reports[..at].count_of(seen) == uses_of(seen, fixes, conflicts)
    }

    if fixes.last()?.report is some(earlier) and not can_sail(speed, earlier, report) {
      conflicts.push(Conflict { earlier, later: report })
      _ = fixes.pop()
    } else {
      fixes.push(Fix { report, place: chart.place_at(report.position) })
    }
  }

  Track { fixes, conflicts }
}

spec fn uses_of(report: Report, fixes: [Fix], conflicts: [Conflict]) -> Int {
  fixes.count(fix => fix.report == report)
    + conflicts.count(conflict => conflict.earlier == report)
    + conflicts.count(conflict => conflict.later == report)
}

// Returns the conflicts that fall in a silence that reaches into `period`.
pub fn Track.conflicts_affecting(self, period: Span) -> List<Conflict> {
  before = @fixes.last_where(fix => fix.report.time <= period.start * micros_a_minute)
  after = @fixes.first_where(fix => fix.report.time >= period.end * micros_a_minute)
  @conflicts.filter(conflict => {
    is_too_early = before is some(fix) and conflict.later.time < fix.report.time
    is_too_late = after is some(fix) and conflict.earlier.time > fix.report.time
    not is_too_early and not is_too_late
  })
}
