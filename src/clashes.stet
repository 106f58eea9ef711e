// Finds the reports that clash. In this file, reports are in order, and none is there twice.
part of track

spec fn is_too_far(reports: [Report], one: Int, other: Int, speed: Speed) -> Bool {
  opaque
  0 <= one < reports.size
    and 0 <= other < reports.size
    and not can_sail(speed, reports[one], reports[other])
}

// It's too far from the reports on both sides of it, and those two agree.
spec fn is_lone_stray(reports: [Report], at: Int, speed: Speed) -> Bool {
  is_too_far(reports, at - 1, at, speed)
    and is_too_far(reports, at, at + 1, speed)
    and not is_too_far(reports, at - 1, at + 1, speed)
}

// Two reports clash if the boat can't have sailed between them, but a lone stray only clashes with
// its neighbors.
spec fn do_clash(reports: [Report], one: Int, other: Int, speed: Speed) -> Bool {
  is_too_far(reports, one, other, speed)
    and ((one - other).abs() == 1
      or not (is_lone_stray(reports, one, speed) or is_lone_stray(reports, other, speed)))
}

// For each report, returns the position of the nearest one that it clashes with, if there is one.
fn nearest_clashes(reports: [Report], speed: Speed) -> List<Size?> {
  proved require is_in_order(reports)
  claim are_partners(result, reports, speed)

  var search = Search { reports, speed, nearest: List.filled(reports.size, none) }
  var members = List<Size>()
  proof all_are_mutual(reports, speed)
  for at, report in reports {
    invariant every member in members { member < at }
    invariant every done in 0..at { is_lone_stray(reports, done, speed) or members.has(done) }
    invariant every done in 0..at {
      search.has_tried(done - 1, done) and search.has_tried(done, done - 1)
    }

    before = reports.get(at - 1)
    if before is some(previous) and not can_sail(speed, previous, report) {
      search.try_pair(at - 1, at)
      search.try_pair(at, at - 1)
      is_lone = reports.get(at + 1) is some(next)
        and not can_sail(speed, report, next)
        and can_sail(speed, previous, next)
      if is_lone { continue }
    }

    members.push(at)
  }

  if not members.is_empty() { _ = search.try_all_pairs(members) }
  take search.nearest
}

// For each report, `nearest` has the position of the nearest clash that's been found so far.
type Search { reports: [Report], speed: Speed, nearest: List<Size?> }
  claim is_in_order(@reports) and @nearest.size == @reports.size
  claim every own, found in @nearest {
    if found is some(other) { do_clash(@reports, own, other, @speed) }
  }

// Whether a clash that's `micros` away, at the position `other`, would be the nearest so far. The
// earlier in order wins a tie.
fn Search.is_nearer(self, own: Size, micros: Int, other: Size) -> Bool {
  best = @nearest[own] else return true
  (micros, other) < (micros_between(@reports[own], @reports[best]), best)
}

fn Search.try_pair(edit self, own: Size, other: Size) {
  proved require (own - other).abs() == 1
    or not (is_lone_stray(@reports, own, @speed) or is_lone_stray(@reports, other, @speed))
  claim @goes_on_from(old self) and @has_tried(own, other)

  if @is_nearer(own, micros_between(@reports[own], @reports[other]), other)
      and not can_sail(@speed, @reports[own], @reports[other]) {
    @nearest[own] = other
  }
}

// The positions of some reports in a row, leaving out lone strays. It's split in halves until
// they're few.
data Run {
  members: [Size],
  halves: List<Run>,
  lead: F64,   // The greatest shortfall between the first and any member.
  trail: F64,  // The same for the last.
}

const max_unsplit = 8

// Tries each member against each other one, and returns them as a run.
fn Search.try_all_pairs(edit self, members: [Size]) -> Run {
  proved require members.size > 0, are_members(members, @reports, @speed)
  claim @goes_on_from(old self) and @has_tried_all(members, members)
  claim result.members == members and is_run(result, @reports, @speed)

  var halves = List<Run>()
  if members.size <= max_unsplit {
    for done, own in members {
      invariant @goes_on_from(old self) and @has_tried_all(members[..done], members)

      @try_each(own, members)
    }
  } else {
    early = @try_all_pairs(members[..members.size / 2])
    late = @try_all_pairs(members[members.size / 2..])
    @try_against(early.members, late)
    @try_against(late.members, early)
    halves = [early, late]
  }

  (first, last) = (@reports[members[0]], @reports[members[members.size - 1]])
  var lead = 0.0, trail = 0.0
  for done, member in members {
    invariant 0.0 <= lead <= geometry.max_metres and 0.0 <= trail <= geometry.max_metres
    invariant every other in members[..done] {
      is_near(@reports, members[0], other, lead, @speed)
        and is_near(@reports, members[members.size - 1], other, trail, @speed)
    }

    lead = max(lead, shortfall(@speed, first, @reports[member]))
    trail = max(trail, shortfall(@speed, last, @reports[member]))
  }

  Run { members, halves, lead, trail }
}

// How many metres the boat would have left to go between a run's end and a report, or less than 0
// with time to spare. The end is only a point on the way, so it gets no leeway.
fn shortfall(speed: Speed, end: Report, report: Report) -> F64 {
  claim -2e30 <= result <= geometry.max_metres

  micros = micros_between(end, report) + report.leeway()
  end.position.metres_to(report.position) - metres_sailed(speed, micros)
}

// This leaves room for the rounding of floats.
const max_shortfall = rounding_metres - 0.02

fn Search.try_each(edit self, own: Size, members: [Size]) {
  proved require are_members(members, @reports, @speed), not is_lone_stray(@reports, own, @speed)
  claim @goes_on_from(old self)
  claim every other in members { @has_tried(own, other) }

  for other in members { @try_pair(own, other) }
}

fn Search.try_against(edit self, members: [Size], run: Run) {
  proved require are_members(members, @reports, @speed), is_run(run, @reports, @speed)
  proved require every own in members { is_outside(own, run) }
  claim @goes_on_from(old self) and @has_tried_all(members, run.members)

  for own in members { @try_run(own, run) }
}

// Tries a report against each member of a run that's all before it, or all after it.
fn Search.try_run(edit self, own: Size, run: Run) {
  proved require is_run(run, @reports, @speed), is_outside(own, run)
  proved require not is_lone_stray(@reports, own, @speed)
  claim @goes_on_from(old self)
  claim every other in run.members { @has_tried(own, other) }

  is_ahead = own < run.members[0]
  near_end = @reports[if is_ahead { run.members[0] } else { run.members[run.members.size - 1] }]
  beyond = if is_ahead { run.lead } else { run.trail }

  // Nearly always, the boat can reach every member even by way of the run's near end.
  if shortfall(@speed, near_end, @reports[own]) + beyond <= max_shortfall {
    proof reaches_all(@reports, own, run, @speed)
    return
  }

  // No member is nearer in time than that end, or earlier in order than the first.
  if not @is_nearer(own, micros_between(@reports[own], near_end), run.members[0]) { return }

  if run.halves is [early, late] {
    // A clash in the nearer half mostly saves looking in the other. The earlier wins a tie in time.
    is_early_first = is_ahead or @reports[late.members[0]].time == near_end.time
    @try_run(own, if is_early_first { early } else { late })
    @try_run(own, if is_early_first { late } else { early })
  } else {
    @try_each(own, run.members)
  }
}
