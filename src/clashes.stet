// Finds the reports that clash. In this file, reports are in order, and none is there twice.
part of track

// It's too far from the reports on both sides of it, and those two agree.
spec fn is_lone_stray(reports: [Report], at: Int, speed: TopSpeed) -> Bool {
  0 < at < reports.size - 1
    and not can_sail(speed, reports[at - 1], reports[at])
    and not can_sail(speed, reports[at], reports[at + 1])
    and can_sail(speed, reports[at - 1], reports[at + 1])
}

// Two reports clash if the boat can't have sailed between them, but a lone stray only clashes with
// its neighbors.
spec fn clash(reports: [Report], one: Int, other: Int, speed: TopSpeed) -> Bool {
  (earlier, later) = (min(one, other), max(one, other))
  0 <= earlier < later < reports.size
    and not can_sail(speed, reports[earlier], reports[later])
    and (later == earlier + 1
      or not (is_lone_stray(reports, one, speed) or is_lone_stray(reports, other, speed)))
}
