import math { tau }
import random
import ./fleet { Knots }
import ./geometry { Point }
import ./plain { Screening }
import ./samples { boat_with, report_at, rough_at, rounded, sample_chart }

fn track_of(reports: [Report]) -> Track { of(boat_with(reports), sample_chart()) }

test "reports are sorted and placed, and one that was sent twice counts once" {
  (first, second) = (report_at(0, 0), report_at(30, 25_000))
  expect track_of([second, first, second]) == Track {
    reports: [first, second],
    fixes: [
      Fix { report: first, place: :harbor(0), harbors: [:harbor(0)] },
      Fix { report: second, place: :zone(1), harbors: [] },
    ],
    clashes: [],
    has_clash: [false, false, false],
  }
}

test "a report that's sent both with and without seconds counts once, and is exact" {
  (exact, rough) = (report_at(0, 0), rough_at(0, 0))
  expect track_of(each([exact, rough], [rough, exact])) == track_of([exact])
}

test "a boat may sail at its top speed, and no faster" {
  // 32.4 knots is 60,004.8 m an hour.
  expect track_of([report_at(0, 0), report_at(60, 60_006)]).clashes.is_empty()
  expect track_of([report_at(0, 0), report_at(60, 60_007)]).fixes.is_empty()
}

type Positive = u16 where it > 0

test "the speed check agrees with exact arithmetic" (hundredths: Positive, size: Positive) {
  // The step is 5 m for each unit of its size, and rounding excuses 2 m.
  speed = metres_a_second(Knots.units(hundredths))
  needed = ((5 * Int(size) - 2) * 3600 * 1_000_000 * 100) / (1852 * Int(hundredths))
  from = report_at(each(-1_000_000_000, 0, 3_000_000_000), 100_000_000)
  position = Point { x: from.position.x - 3 * Int(size), y: 4 * Int(size) }
  expect can_sail(speed, from, Report { time: from.time + needed + 2, position })
  expect not can_sail(speed, from, Report { time: from.time + needed - 1, position })
}

test "a boat can't be in two places at once" {
  (here, there) = (report_at(5, 0), report_at(5, 900))
  expect track_of([there, here]).clashes == [Clash { earlier: here, later: there }]
}

test "a stray report is set aside even if only the next one contradicts it" {
  reports = [report_at(0, 0), report_at(600, 90_000), report_at(601, 5000), report_at(700, 0)]
  track = track_of(reports)
  expect track.fixes.map(fix => fix.report) == [reports[0], reports[3]]
  expect track.clashes == [Clash { earlier: reports[1], later: reports[2] }]
}

type Few = Int where 0 <= it <= 5

test "the order of the reports doesn't matter" (sent: List<(Few, Few)>) {
  reports = sent.map(((minute, km)) => report_at(minute, km * 1000))
  expect track_of(reports) == track_of(reports.reversed())
}

// Within these minutes, a stray contradicts every other report.
test "no stray is used, however many there are among the true reports" (sent: List<(Few, Bool)>) {
  var reports: List<Report> = [report_at(3, 0)]
  for at, (minute, is_stray) in sent {
    reports.push(report_at(minute, if is_stray { (at + 1) * 10_000 } else { 0 }))
  }

  expect track_of(reports).fixes.all(fix => fix.report.position.x == 0)
}

fn screening_of(reports: [Report]) -> Screening {
  track = track_of(reports)
  Screening { used: track.fixes.map(fix => fix.report), clashes: track.clashes }
}

test "a few reports, with many ties, are screened as the plain model says" (
  sent: List<(Few, Few, Bool)>,
) {
  reports =
    sent.map(((minute, km, has_seconds)) => Report { ..report_at(minute, km * 900), has_seconds })
  expect screening_of(reports) == plain.screening(boat_with(reports))
}

// Many have the same time, and many are equally far from another. Some of the exact ones clash.
fn crowded_track(edit rng: random.Rng) -> List<Report> {
  var reports = List<Report>()
  for _ in 0..rng.below(12) {
    report = report_at(rng.below(4), 100 * rng.below(4), 100 * rng.below(4))
    reports.push(Report { ..report, has_seconds: rng.chance(0.3) })
  }

  reports
}

test "used reports with the same time are taken nearest first" (seed: Int) {
  var rng = random.new(seed)
  reports = crowded_track(edit rng)
  expect screening_of(reports) == plain.screening(boat_with(reports))
}

test "time, x and y still decide which silence a report that's set aside falls in" (seed: Int) {
  var rng = random.new(seed)
  reports = crowded_track(edit rng)
  (track, sorted) = (track_of(reports), plain.in_order(reports))
  used = plain.screening(boat_with(reports)).used
  var silence = 0
  for at, report in sorted {
    if not used.has(report) { continue }
    expect track.silence_before(silence + 1).has_clash
      == (sorted.get(at + 1) is some(next) and not used.has(next))
    silence += 1
  }
}

// The boat keeps its course for a while, and goes at up to 1% over its top speed. Now and then its
// receiver gives a wrong position, which may be near or far, and may stick.
fn long_track(edit rng: random.Rng) -> List<Report> {
  (fault_rate, stick_rate) = (rng.float().powi(3) * 0.3, rng.float())
  seconds_rate = F64(rng.below(3)) / 2.0
  var reports = List<Report>(), wrong: Point? = none
  var minute = 0, x = 0, y = 0, east = 0, north = 0
  for _ in 0..rng.below(300) {
    if rng.chance(0.05) {
      (angle, metres) =
        (rng.float() * tau, rng.choice([0.0, 500.0, 999.0, 1000.0, 1010.0]) else 0.0)
      (east, north) = (rounded(metres * angle.cos()), rounded(metres * angle.sin()))
    }

    if not rng.chance(stick_rate) { wrong = none }
    if rng.chance(fault_rate) {
      off = 1 << rng.below(19)
      wrong = Point { x: x + rng.between(-off, off), y: y + rng.between(-off, off) }
    }

    minutes = rng.below(4)
    (minute, x, y) = (minute + minutes, x + minutes * east, y + minutes * north)
    report = report_at(minute, wrong?.x else x, wrong?.y else y)
    reports.push(Report { ..report, has_seconds: rng.chance(seconds_rate) })
  }

  reports
}

test "a long track, with strays and a stuck receiver, is screened as the plain model says" (
  seed: Int,
) {
  var rng = random.new(seed)
  reports = long_track(edit rng)
  expect screening_of(reports) == plain.screening(boat_with(reports))
}

test "a clash affects the periods that its silence reaches into" {
  track = track_of([report_at(10, 0), report_at(20, 0), report_at(20, 900), report_at(30, 0)])
  for (start, end, count) in [(0, 10, 0), (0, 11, 1), (29, 40, 1), (30, 40, 0)] {
    expect track.clashes_affecting(Span { start, end }).size == count
  }
}
