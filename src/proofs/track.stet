// Why `screen` uses each report that has no partner, and names each one that has.
part of track

spec fn are_used_until(end: Int, used: [Report], reports: [Report], partners: [Size?]) -> Bool {
  0 <= end <= reports.size
    and partners.size == reports.size
    and (every report in used {
      any at in 0..end { report == reports[at] and partners[at] is none }
    })
    and every at in 0..end {
      partners[at] is not none or used.count(report => report == reports[at]) == 1
    }
}

spec fn are_pairs_until(end: Int, pairs: [(Size, Size)], partners: [Size?]) -> Bool {
  0 <= end <= partners.size
    and (every pair in pairs {
      pair.0 <= pair.1 < partners.size
        and (partners[pair.0] == pair.1 or partners[pair.1] == pair.0)
    })
    and every at in 0..end {
      if partners[at] is some(other) { pairs.has((min(at, other), max(at, other))) }
    }
}

proof fn keeps_used(
  used: [Report],
  sailed: [Report],
  fixes: [Fix],
  reports: [Report],
  partners: [Size?],
) {
  require are_used_until(reports.size, used, reports, partners), is_permutation(sailed, used)
  require fixes.size == sailed.size, every at, fix in fixes { fix.report == sailed[at] }
  claim are_used_until(reports.size, fixes.map(fix => fix.report), reports, partners)

  prove fixes.map(fix => fix.report) == sailed
}

proof fn follows_partners(
  reports: [Report],
  speed: Speed,
  partners: [Size?],
  fixes: [Fix],
  pairs: [(Size, Size)],
  clashes: [Clash],
) {
  require has_no_repeats(reports), are_partners(partners, reports, speed)
  require are_used_until(reports.size, fixes.map(fix => fix.report), reports, partners)
  require are_pairs_until(reports.size, pairs, partners)
  require clashes.size == pairs.size,
    every at, pair in pairs {
      clashes[at].earlier == reports[pair.0] and clashes[at].later == reports[pair.1]
    }

  claim uses_what_is_undisputed(reports, fixes, speed)
  claim is_accounted_for(reports, fixes, clashes)
  claim every one in fixes {
    every other in fixes { can_sail(speed, one.report, other.report) }
  }

  claim every clash in clashes { not can_sail(speed, clash.earlier, clash.later) }

  all_are_mutual(reports, speed)

  // A lone stray clashes with its neighbors, so its exception never applies to a report that's
  // used.
  prove every at in 0..reports.size {
    partners[at] is not none or not is_lone_stray(reports, at, speed)
  }

  prove every pair in pairs {
    do_clash(reports, pair.0, pair.1, speed) and do_clash(reports, pair.1, pair.0, speed)
  }

  prove every at, report in reports { partners[at] is none or is_named(report, clashes) }
}

proof fn shares_by_outline(one: Fix, other: Fix, chart: Chart) {
  require is_placed(one, chart), is_placed(other, chart)
  claim share_a_harbor(one, other) == any harbor in chart.harbors {
    harbor.outline.contains(one.report.position) and harbor.outline.contains(other.report.position)
  }
}
