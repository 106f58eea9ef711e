// Finds the reports that clash. In this file, reports are in order, and none is there twice.
part of track

// It's too far from the reports on both sides of it, and those two agree.
spec fn is_lone_stray(reports: [Report], at: Int, speed: TopSpeed) -> Bool {
  0 < at < reports.size - 1
    and not can_sail(speed, reports[at - 1], reports[at])
    and not can_sail(speed, reports[at], reports[at + 1])
    and can_sail(speed, reports[at - 1], reports[at + 1])
}

// Two reports clash if the boat can't have sailed between them, but a lone stray only clashes with
// its neighbors.
spec fn clash(reports: [Report], one: Int, other: Int, speed: TopSpeed) -> Bool {
  (earlier, later) = (min(one, other), max(one, other))
  0 <= earlier < later < reports.size
    and not can_sail(speed, reports[earlier], reports[later])
    and (later == earlier + 1
      or not (is_lone_stray(reports, one, speed) or is_lone_stray(reports, other, speed)))
}

// A report, and its position among the boat's reports.
data Entry { at: Size, report: Report }

// Of the reports that have been tried, `nearest` is the nearest in time that's too far from `own`.
data Search { own: Entry, speed: TopSpeed, nearest: Entry? = none }

// The lowest rank is the nearest in time, and the earlier in order on a tie.
fn Search.rank(self, other: Entry) -> (Int, Int) {
  ((other.report.time - @own.report.time).abs(), other.at)
}

fn Search.is_beaten_by(self, rank: (Int, Int)) -> Bool {
  best = @nearest else return true
  rank < @rank(best)
}

fn Search.try_entry(edit self, other: Entry) {
  if @is_beaten_by(@rank(other)) and not can_sail(@speed, @own.report, other.report) {
    @nearest = other
  }
}

// For each report, returns the position of the nearest one that it clashes with, if there is one.
fn nearest_clashes(reports: [Report], speed: TopSpeed) -> List<Size?> {
  is_lone = List.filled_by(reports.size, at => {
    (some(before), some(after)) = (reports.get(at - 1), reports.get(at + 1)) else return false
    not can_sail(speed, before, reports[at])
      and not can_sail(speed, reports[at], after)
      and can_sail(speed, before, after)
  })

  entries = List.filled_by(reports.size, at => Entry { at, report: reports[at] })
  others = entries.filter(entry => not is_lone[entry.at])
  entries.map(own => {
    var search = Search { own, speed }
    if entries.get(own.at - 1) is some(before) { search.try_entry(before) }
    if entries.get(own.at + 1) is some(after) { search.try_entry(after) }
    if not is_lone[own.at] {
      for other in others { search.try_entry(other) }
    }

    search.nearest?.at
  })
}
