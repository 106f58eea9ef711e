// Finds the reports that clash. In this file, reports are in order, and none is there twice.
part of track

// It's too far from the reports on both sides of it, and those two agree.
spec fn is_lone_stray(reports: [Report], at: Int, speed: Speed) -> Bool {
  0 < at < reports.size - 1
    and not can_sail(speed, reports[at - 1], reports[at])
    and not can_sail(speed, reports[at], reports[at + 1])
    and can_sail(speed, reports[at - 1], reports[at + 1])
}

// Two reports clash if the boat can't have sailed between them, but a lone stray only clashes with
// its neighbors.
spec fn clash(reports: [Report], one: Int, other: Int, speed: Speed) -> Bool {
  (earlier, later) = (min(one, other), max(one, other))
  0 <= earlier < later < reports.size
    and not can_sail(speed, reports[earlier], reports[later])
    and (later == earlier + 1
      or not (is_lone_stray(reports, one, speed) or is_lone_stray(reports, other, speed)))
}

// For each report, returns the position of the nearest one that it clashes with, if there is one.
fn nearest_clashes(reports: [Report], speed: Speed) -> List<Size?> {
  var search = Search { reports, speed, nearest: List.filled(reports.size, none) }
  var members = List<Size>()
  for at, report in reports {
    before = reports.get(at - 1)
    if before is some(previous) and not can_sail(speed, previous, report) {
      search.try_pair(at - 1, at)
      search.try_pair(at, at - 1)
      is_lone = reports.get(at + 1) is some(next)
        and not can_sail(speed, report, next)
        and can_sail(speed, previous, next)
      if is_lone { continue }
    }

    members.push(at)
  }

  if not members.is_empty() { _ = search.try_all_pairs(members) }
  take search.nearest
}

// For each report, `nearest` has the position of the nearest clash that's been found so far.
type Search { reports: [Report], speed: Speed, nearest: List<Size?> }

// Whether a clash that's `micros` away, at the position `other`, would be the nearest so far. The
// earlier in order wins a tie.
fn Search.is_nearer(self, own: Size, micros: Int, other: Size) -> Bool {
  best = @nearest[own] else return true
  (micros, other) < (micros_between(@reports[own], @reports[best]), best)
}

fn Search.try_pair(edit self, own: Size, other: Size) {
  if @is_nearer(own, micros_between(@reports[own], @reports[other]), other)
      and not can_sail(@speed, @reports[own], @reports[other]) {
    @nearest[own] = other
  }
}

// The positions of some reports in a row, leaving out lone strays. It's split in halves until
// they're few.
data Run {
  members: [Size],
  halves: List<Run>,
  lead: F64,   // The greatest shortfall between the first and any member.
  trail: F64,  // The same for the last.
}

const max_unsplit = 8

// Tries each member against each other one, and returns them as a run.
fn Search.try_all_pairs(edit self, members: [Size]) -> Run {
  var halves = List<Run>()
  if members.size <= max_unsplit {
    for own in members {
      for other in members { @try_pair(own, other) }
    }
  } else {
    early = @try_all_pairs(members[..members.size / 2])
    late = @try_all_pairs(members[members.size / 2..])
    for own in early.members { @try_run(own, late) }
    for own in late.members { @try_run(own, early) }
    halves = [early, late]
  }

  (first, last) = (@reports[members[0]], @reports[members[members.size - 1]])
  var lead = 0.0, trail = 0.0
  for member in members {
    lead = max(lead, shortfall(@speed, first, @reports[member]))
    trail = max(trail, shortfall(@speed, last, @reports[member]))
  }

  Run { members, halves, lead, trail }
}

// How many metres the boat would have left to go between a run's end and a report, or less than 0
// with time to spare. The end is only a point on the way, so it gets no leeway.
fn shortfall(speed: Speed, end: Report, report: Report) -> F64 {
  micros = micros_between(end, report) + report.leeway()
  end.position.metres_to(report.position) - speed * clock.seconds(micros)
}

// This leaves room for the rounding of floats.
const max_shortfall = rounding_metres - 0.02

// Tries a report against each member of a run that's all before it, or all after it.
fn Search.try_run(edit self, own: Size, run: Run) {
  is_ahead = own < run.members[0]
  near_end = @reports[if is_ahead { run.members[0] } else { run.members[run.members.size - 1] }]
  beyond = if is_ahead { run.lead } else { run.trail }

  // Nearly always, the boat can reach every member even by way of the run's near end.
  if shortfall(@speed, near_end, @reports[own]) + beyond <= max_shortfall { return }
  if not @is_nearer(own, micros_between(@reports[own], near_end), run.members[0]) { return }

  if run.halves is [early, late] {
    // A clash in the nearer half mostly saves looking in the other.
    is_early_first = is_ahead or @reports[late.members[0]].time == near_end.time
    @try_run(own, if is_early_first { early } else { late })
    @try_run(own, if is_early_first { late } else { early })
  } else {
    for other in run.members { @try_pair(own, other) }
  }
}
