// A slow model of which reports are set aside, and the order of the rest. It tries every pair, and
// shares no code with the program.
import ./fleet { Boat, Report }
import ./track { Clash }

pub data Screening { used: List<Report>, clashes: List<Clash> }

fn is_too_far(boat: Boat, one: Report, other: Report) -> Bool {
  extra_minutes = [one, other].count(it => not it.has_seconds)
  hours = F64((one.time - other.time).abs()) / 3.6e9 + F64(extra_minutes) / 60.0
  metres = F64(one.position.x - other.position.x).hypot(F64(one.position.y - other.position.y))
  metres - 2.0 > hours * F64(boat.top_speed) * 1852.0
}

pub fn in_order(sent: [Report]) -> List<Report> {
  distinct = Set.of(sent)
  distinct.keys()
    .filter(it => it.has_seconds or not distinct.has(Report { ..it, has_seconds: true }))
    .sorted_by(it => (it.time, it.position.x, it.position.y))
}

// Picks one report at a time: the earliest that's left, and of those the nearest.
pub fn as_sailed(used: [Report]) -> List<Report> {
  var left = copy used, taken = List<Report>()
  while left.map(it => it.time).min() is some(time) {
    last = taken.last_where(it => it.time < time)?.position
    next = left.find_min_by(it => {
      (x, y) = (it.position.x, it.position.y)
      (it.time, last.map(from => (x - from.x).pow(2) + (y - from.y).pow(2)) else 0, x, y)
    })

    taken.push(left.remove(next else panic("some are left")))
  }

  taken
}

pub fn screening(boat: Boat) -> Screening {
  reports = in_order(boat.reports)
  all = List.filled_by(reports.size, at => at)
  is_lone = all.map(at => {
    (some(before), some(after)) = (reports.get(at - 1), reports.get(at + 1)) else return false
    is_too_far(boat, before, reports[at])
      and is_too_far(boat, reports[at], after)
      and not is_too_far(boat, before, after)
  })

  var used = List<Report>(), pairs = Set<(Int, Int)>()
  for at, report in reports {
    clashing = all.filter(other => {
      is_too_far(boat, report, reports[other])
        and ((at - other).abs() == 1 or not (is_lone[at] or is_lone[other]))
    })

    match clashing.min_by(other => ((reports[other].time - report.time).abs(), other)) {
      some(other) => pairs.add((min(at, other), max(at, other)))
      none => used.push(report)
    }
  }

  clashes = pairs.keys().sorted().map(((a, b)) => Clash { earlier: reports[a], later: reports[b] })
  Screening { used: as_sailed(used), clashes }
}
