// Shows that the search for clashes skips no report that's too far away.
part of track

// Whether the two reports agree, or else some clash has been found for `own`.
spec fn Search.has_tried(self, own: Int, other: Int) -> Bool {
  @nearest.get(own) is some(some(_)) or not is_too_far(@reports, own, other, @speed)
}

spec fn Search.has_tried_all(self, owns: [Size], others: [Size]) -> Bool {
  every own in owns {
    every other in others { @has_tried(own, other) }
  }
}

spec fn are_partners(partners: [Size?], reports: [Report], speed: Speed) -> Bool {
  partners.size == reports.size and every own, partner in partners {
    if partner is some(other) {
      other < reports.size and do_clash(reports, own, other, speed)
    } else {
      every other in 0..reports.size { not do_clash(reports, own, other, speed) }
    }
  }
}

spec fn is_outside(own: Int, run: Run) -> Bool {
  (every member in run.members { own < member }) or every member in run.members { member < own }
}

spec fn Search.goes_on_from(self, before: Search) -> Bool {
  identical(@reports, before.reports)
    and identical(@speed, before.speed)
    and every own in 0..@reports.size {
      if before.nearest.get(own) is some(some(_)) { @nearest.get(own) is some(some(_)) }
    }
}

spec fn are_members(members: [Size], reports: [Report], speed: Speed) -> Bool {
  (every member in members {
    member < reports.size and not is_lone_stray(reports, member, speed)
  })
    and every later in 0..members.size {
      every earlier in 0..later { members[earlier] < members[later] }
    }
}

spec fn is_near(reports: [Report], end: Int, member: Int, beyond: F64, speed: Speed) -> Bool {
  opaque
  0 <= end < reports.size
    and 0 <= member < reports.size
    and shortfall(speed, reports[end], reports[member]) <= beyond
}

spec fn is_run(run: Run, reports: [Report], speed: Speed) -> Bool {
  run.members.size > 0
    and are_members(run.members, reports, speed)
    and 0.0 <= run.lead <= geometry.max_metres
    and 0.0 <= run.trail <= geometry.max_metres
    and (every member in run.members {
      is_near(reports, run.members[0], member, run.lead, speed)
        and is_near(reports, run.members[run.members.size - 1], member, run.trail, speed)
    })
    and if run.halves is [early, late] {
      run.members == early.members + late.members
        and is_run(early, reports, speed)
        and is_run(late, reports, speed)
    }
}

proof fn reaches_all(reports: [Report], own: Size, run: Run, speed: Speed) {
  require is_in_order(reports),
    own < reports.size,
    is_run(run, reports, speed),
    is_outside(own, run)
  require if own < run.members[0] {
    shortfall(speed, reports[run.members[0]], reports[own]) + run.lead <= max_shortfall
  } else {
    shortfall(speed, reports[run.members[run.members.size - 1]], reports[own]) + run.trail
      <= max_shortfall
  }

  claim every member in run.members { not is_too_far(reports, own, member, speed) } by {
    if own < run.members[0] {
      sails_by_way_of(speed, reports[own], reports[run.members[0]], reports[member], run.lead)
    } else {
      sails_by_way_of(
        speed,
        reports[own],
        reports[run.members[run.members.size - 1]],
        reports[member],
        run.trail,
      )
    }
  }
}

proof fn all_are_mutual(reports: [Report], speed: Speed) {
  claim every one in 0..reports.size {
    every other in 0..reports.size {
      is_too_far(reports, one, other, speed) == is_too_far(reports, other, one, speed)
    }
  }
}

proof fn sails_by_way_of(speed: Speed, own: Report, end: Report, member: Report, beyond: F64) {
  require own.time <= end.time <= member.time or member.time <= end.time <= own.time
  require 0.0 <= beyond <= geometry.max_metres, shortfall(speed, end, member) <= beyond
  require shortfall(speed, end, own) + beyond <= max_shortfall
  claim can_sail(speed, own, member)

  first = micros_between(end, own) + own.leeway()
  second = micros_between(end, member) + member.leeway()
  whole = micros_between(own, member) + own.leeway() + member.leeway()
  geometry.no_shortcut(own.position, end.position, member.position)
  sailing_adds_up(speed, first, second, whole)
  legs_add_up(
    (end.position.metres_to(own.position), metres_sailed(speed, first)),
    (end.position.metres_to(member.position), metres_sailed(speed, second)),
    (own.position.metres_to(member.position), metres_sailed(speed, whole)),
    beyond,
  )
}

proof fn sailing_adds_up(speed: Speed, first: Micros, second: Micros, whole: Micros) {
  require whole == first + second
  claim (metres_sailed(speed, first) + metres_sailed(speed, second)) * 0.999_999_999_999
    <= metres_sailed(speed, whole) + 0.001
}

// A leg is its length, and how far the boat can sail in its time.
spec fn is_leg(leg: (F64, F64)) -> Bool {
  0.0 <= leg.0 <= geometry.max_metres and 0.0 <= leg.1 <= 1e30
}

proof fn legs_add_up(first: (F64, F64), second: (F64, F64), whole: (F64, F64), beyond: F64) {
  require is_leg(first), is_leg(second), is_leg(whole), 0.0 <= beyond <= geometry.max_metres
  require whole.0 <= first.0 + second.0 + 0.01
  require (first.1 + second.1) * 0.999_999_999_999 <= whole.1 + 0.001
  require second.0 - second.1 <= beyond, first.0 - first.1 + beyond <= max_shortfall
  claim whole.0 <= whole.1 + rounding_metres
}
