// Puts a boat's reports in order, and sets aside those that clash.
part clashes, proofs/clashes, proofs/track

import ./chart { Chart, Place }
import ./clock { Span, micros_a_minute }
import ./fleet { Boat, Report, TopSpeed }
import ./geometry

// Two positions that were rounded to whole metres may be this much farther apart than the boat
// went.
pub const rounding_metres = 2.0

// A report that's used as evidence, and the place that it came from. On an outline that harbors
// share, it's from all of them, and `place` is only the one that's shown.
pub type Fix {
  pub readonly report: Report,
  pub readonly place: Place,
  pub readonly harbors: List<Place>,
}
  claim every harbor in @harbors { harbor is :harbor(_) }
  claim if @place is :harbor(_) { @harbors.has(@place) } else { @harbors.is_empty() }

pub fn Fix.new(report: Report, chart: Chart) -> Fix {
  claim result.report == report
  claim is_placed(result, chart)

  harbors = chart.harbors_at(report.position)
  place = harbors.first() else chart.waters_at(report.position)
  Fix { report, place, harbors }
}

spec fn is_placed(fix: Fix, chart: Chart) -> Bool {
  fix.place == chart.place_at(fix.report.position) and every index: Size {
    fix.harbors.has(:harbor(index))
      == (index < chart.harbors.size and chart.harbors[index].outline.contains(fix.report.position))
  }
}

pub spec fn share_a_harbor(one: Fix, other: Fix) -> Bool {
  any harbor in one.harbors { other.harbors.has(harbor) }
}

// The time between two fixes. A boat is also silent before its first and after its last.
pub data Silence {
  from: Fix?,
  to: Fix?,
  has_clash: Bool = false,  // A report in it was set aside.
}

// Includes the minutes that are only partly silent.
pub fn Silence.span(self) -> Span {
  Span {
    start: @from.map(fix => clock.minute_at_or_before(fix.report.time)) else clock.first_minute,
    end: @to.map(fix => clock.minute_at_or_after(fix.report.time)) else clock.end_minute,
  }
}

// Two reports that the boat couldn't have sailed between.
pub data Clash { earlier: Report, later: Report }

pub type Track {
  pub readonly reports: List<Report>,  // These are in order, and include those that were set aside.
  pub readonly fixes: List<Fix>,
  pub readonly clashes: List<Clash>,
  pub readonly has_clash: List<Bool>,  // There's one for each silence.
}
  claim @has_clash.size == @fixes.size + 1
  claim is_in_order(@reports) and is_in_order(@fixes.map(fix => fix.report))
  claim every fix in @fixes { @reports.has(fix.report) }
  claim every clash in @clashes { clash.earlier.time <= clash.later.time }

spec fn is_in_order(reports: [Report]) -> Bool {
  every later in 0..reports.size {
    every earlier in 0..later { reports[earlier].time <= reports[later].time }
  }
}

spec fn has_no_repeats(reports: [Report]) -> Bool {
  every later in 0..reports.size {
    every earlier in 0..later { reports[earlier] != reports[later] }
  }
}

// Of the harbors that a boat was in at one time, returns those that it was in at the other too.
pub fn common_harbors(one: [Place], other: [Place]) -> List<Place> {
  claim every place: Place { result.has(place) == (one.has(place) and other.has(place)) }

  one.filter(harbor => other.has(harbor))
}

// Two fixes in a row that have a harbor in common are at most a move between its berths.
pub fn is_berth_move(from: Fix, to: Fix) -> Bool {
  claim result == share_a_harbor(from, to)

  not common_harbors(from.harbors, to.harbors).is_empty()
}

// In metres a second. No top speed that can be written is over this.
pub type Speed = F64 where 0.0 <= it <= 1e17

pub fn metres_a_second(speed: TopSpeed) -> Speed { F64(speed) * 1852.0 / 3600.0 }

// The whole calendar is shorter.
type Micros = Int where 0 <= it <= 400_000_000_000_000_000

fn metres_sailed(speed: Speed, micros: Micros) -> F64 {
  claim 0.0 <= result <= 1e30

  speed * clock.seconds(micros)
}

fn micros_between(one: Report, other: Report) -> Int { (other.time - one.time).abs() }

// Whether the boat can have sailed between the two, whichever came first.
fn can_sail(speed: Speed, one: Report, other: Report) -> Bool {
  micros = micros_between(one, other) + one.leeway() + other.leeway()
  one.position.metres_to(other.position) <= metres_sailed(speed, micros) + rounding_metres
}

pub fn of(boat: Boat, chart: Chart) -> Track {
  claim result.reports == in_order(boat.reports)
  claim is_accounted_for(in_order(boat.reports), result.fixes, result.clashes)
  claim uses_what_is_undisputed(
    in_order(boat.reports),
    result.fixes,
    metres_a_second(boat.top_speed),
  )
  claim every at in 1..result.fixes.size {
    can_sail(metres_a_second(boat.top_speed), result.fixes[at - 1].report, result.fixes[at].report)
  }

  claim every clash in result.clashes {
    not can_sail(metres_a_second(boat.top_speed), clash.earlier, clash.later)
  }

  claim every fix in result.fixes { fix.place == chart.place_at(fix.report.position) }

  // A step is a move between berths just when some harbor has both its ends, wherever it's listed.
  claim every at in 1..result.fixes.size {
    is_berth_move(result.fixes[at - 1], result.fixes[at]) == any harbor in chart.harbors {
      harbor.outline.contains(result.fixes[at - 1].report.position)
        and harbor.outline.contains(result.fixes[at].report.position)
    }
  } by {
    shares_by_outline(result.fixes[at - 1], result.fixes[at], chart)
  }

  screen(in_order(boat.reports), metres_a_second(boat.top_speed), chart)
}

// Two reports with the same key are one that was sent twice. The position breaks ties in time, so
// that the order of the files and their lines never matters.
fn key(report: Report) -> (Int, Int, Int) { (report.time, report.position.x, report.position.y) }

fn in_order(sent: [Report]) -> List<Report> {
  // Each report is there once, and has seconds if any copy of it had.
  claim every report in result { sent.has(report) }
  claim every report in sent {
    any kept in result {
      key(kept) == key(report) and (kept.has_seconds or not report.has_seconds)
    }
  }

  claim every later in 0..result.size {
    every earlier in 0..later { key(result[earlier]) < key(result[later]) }
  }

  var reports = sent.sorted_by(report => (key(report), not report.has_seconds))
  reports.dedup_by(report => key(report))
  reports
}

fn screen(reports: [Report], speed: Speed, chart: Chart) -> Track {
  proved require is_in_order(reports), has_no_repeats(reports)

  claim result.reports == reports
  claim uses_what_is_undisputed(reports, result.fixes, speed)
  claim is_accounted_for(reports, result.fixes, result.clashes)
  claim every fix in result.fixes { is_placed(fix, chart) }
  claim every at in 1..result.fixes.size {
    can_sail(speed, result.fixes[at - 1].report, result.fixes[at].report)
  }

  claim every clash in result.clashes { not can_sail(speed, clash.earlier, clash.later) }

  partners = nearest_clashes(reports, speed)
  used = undisputed(reports, partners)
  sailed = nearest_first(used)
  fixes = sailed.map(report => Fix(report, chart))
  proof keeps_used(used, sailed, fixes, reports, partners)

  pairs = clashing_pairs(partners)
  clashes = pairs.map(pair => Clash { earlier: reports[pair.0], later: reports[pair.1] })
  proof follows_partners(reports, speed, partners, fixes, pairs, clashes)
  Track { reports, fixes, clashes, has_clash: clashes_by_silence(partners) }
}

// Nothing says which report of a clash is the wrong one, so neither is kept.
fn undisputed(reports: [Report], partners: [Size?]) -> List<Report> {
  proved require is_in_order(reports), has_no_repeats(reports), partners.size == reports.size
  claim are_used_until(reports.size, result, reports, partners) and is_in_order(result)
  claim result.size == partners.count(partner => partner is none)

  var used = List<Report>()
  for at, report in reports {
    invariant are_used_until(at, used, reports, partners) and is_in_order(used)

    if partners[at] is none { used.push(report) }
  }

  used
}

// Returns the positions of each report that's set aside and its partner, once and in order.
fn clashing_pairs(partners: [Size?]) -> List<(Size, Size)> {
  proved require every partner in partners {
    if partner is some(other) { other < partners.size }
  }

  claim are_pairs_until(partners.size, result, partners)

  var pairs = List<(Size, Size)>()
  for at, partner in partners {
    invariant are_pairs_until(at, pairs, partners)

    if partner is some(other) { pairs.push((min(at, other), max(at, other))) }
  }

  pairs.sort()
  pairs.dedup()
  pairs
}

// Says of each silence whether a report in it was set aside. That goes by the order of time, x and
// y, so the guess in `nearest_first` can't move a clash to another silence.
fn clashes_by_silence(partners: [Size?]) -> List<Bool> {
  claim result.size == partners.count(partner => partner is none) + 1

  var silences = List<Bool>(), has_clash = false
  for partner in partners {
    if partner is none { silences.push(has_clash) }
    has_clash = partner is not none
  }

  silences + [has_clash]
}

// Nothing settles the order of reports with the same time, so this guesses that the boat went on
// from its last earlier one. Any that are equally near, or have no earlier one, stay as they were.
fn nearest_first(reports: [Report]) -> List<Report> {
  proved require is_in_order(reports)
  claim is_permutation(result, reports) and is_in_order(result)

  var taken = copy reports, start = 0
  for end in 1..taken.size + 1 {
    invariant is_permutation(taken, reports) and taken.size == reports.size
    invariant every at, report in taken { report.time == reports[at].time }
    invariant 0 <= start < end
      and (end > reports.size or reports[start].time == reports[end - 1].time)

    if reports.get(end)?.time == reports[start].time { continue }
    if taken.get(start - 1)?.position is some(last) {
      taken[start..end].sort_by(report => last.square_to(report.position))
    }

    start = end
  }

  taken
}

// A report is used if, and only if, it clashes with no other.
spec fn uses_what_is_undisputed(reports: [Report], fixes: [Fix], speed: Speed) -> Bool {
  every at, report in reports {
    (any fix in fixes { fix.report == report })
      == every other in 0..reports.size { not do_clash(reports, at, other, speed) }
  }
}

// Each of the reports is either used once or named in a clash, and no other report is.
spec fn is_accounted_for(reports: [Report], fixes: [Fix], clashes: [Clash]) -> Bool {
  every report: Report {
    uses_of(report, fixes, clashes) == if reports.has(report) { 1 } else { 0 }
  }
}

spec fn uses_of(report: Report, fixes: [Fix], clashes: [Clash]) -> Int {
  fixes.count(fix => fix.report == report) + if is_named(report, clashes) { 1 } else { 0 }
}

spec fn is_named(report: Report, clashes: [Clash]) -> Bool {
  any clash in clashes { clash.earlier == report or clash.later == report }
}

// A report that's in two of the clashes counts once.
pub fn count_reports(clashes: [Clash]) -> Int {
  Set.of(clashes.map(it => it.earlier) + clashes.map(it => it.later)).size
}

// The silence before the fix at this position. The last one, at `fixes.size`, has no fix after it.
pub fn Track.silence_before(self, at: Size) -> Silence {
  Silence { from: @fixes.get(at - 1), to: @fixes.get(at), has_clash: @has_clash[at] }
}

// Returns this report, and any others that missing seconds could have put on the wrong side of it.
pub fn Track.mixed_with(self, report: Report) -> List<Report> {
  claim every other: Report {
    result.has(other)
      == (@reports.has(other)
        and (other == report
          or (other.earliest() < report.latest() and report.earliest() < other.latest())))
  }

  first = @reports.partition_point(it => it.time < report.time - 2 * micros_a_minute)
  end = @reports.partition_point(it => it.time <= report.time + 2 * micros_a_minute)
  @reports[first..end].filter(
    it => it == report or (it.earliest() < report.latest() and report.earliest() < it.latest())
  )
}

// Whether a fix lies between `period` and all the times from `first` to `last`.
spec fn Track.is_cut_off(self, first: Int, last: Int, period: Span) -> Bool {
  any fix in @fixes {
    last < fix.report.time <= period.start * micros_a_minute
      or period.end * micros_a_minute <= fix.report.time < first
  }
}

// Returns the clashes that fall in a silence that reaches into `period`.
pub fn Track.clashes_affecting(self, period: Span) -> List<Clash> {
  // One is left out only if a report that was kept lies between it and the period.
  claim every clash: Clash {
    result.has(clash)
      == (@clashes.has(clash) and not @is_cut_off(clash.earlier.time, clash.later.time, period))
  }

  before = @fixes.last_where(fix => fix.report.time <= period.start * micros_a_minute)
  after = @fixes.first_where(fix => fix.report.time >= period.end * micros_a_minute)
  @clashes.filter(clash => {
    is_too_early = before is some(fix) and clash.later.time < fix.report.time
    is_too_late = after is some(fix) and clash.earlier.time > fix.report.time
    not is_too_early and not is_too_late
  })
}

// No report is dropped without a word. Each is used or listed, unless it's outside the period and
// beyond a report that was kept.
pub proof fn no_report_vanishes(
  boat: Boat,
  chart: Chart,
  period: Span,
  track: Track,
  listed: List<Clash>,
) {
  require track == of(boat, chart), listed == track.clashes_affecting(period)

  claim every report in boat.reports {
    track.fixes.any(fix => key(fix.report) == key(report))
      or listed.any(it => key(it.earlier) == key(report) or key(it.later) == key(report))
      or track.is_cut_off(report.time, report.time, period)
  }
}
