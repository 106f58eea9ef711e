import math { tau }
import random
import ./clock { Minute }
import ./fleet { Report }
import ./samples { boat_with, report_at, rough_at, rounded, sample_chart, timeline_of }

fn voyages_of(reports: [Report]) -> List<Voyage> {
  (boat, sample) = (boat_with(reports), sample_chart())
  of(track.of(boat, sample).fixes, timeline_of(boat, sample))
}

fn vik(start: Minute, end: Minute) -> PortCall {
  PortCall { harbor: :harbor(0), window: Span { start, end } }
}

fn nes(start: Minute, end: Minute) -> PortCall {
  PortCall { harbor: :harbor(1), window: Span { start, end } }
}

test "moving between berths is no voyage, however long it takes" {
  expect voyages_of([report_at(0, 0), report_at(3, 2000, 2000), report_at(9000, -1500)]).is_empty()
  expect voyages_of([]).is_empty()
}

test "a voyage starts from the last berth, and ends at the first" {
  reports = [
    report_at(0, -1000),
    report_at(100, 0),
    report_at(130, 15_500),
    report_at(150, 0),
    report_at(200, 900),
  ]
  expect voyages_of(reports) == [Voyage { departure: vik(101, 117), arrival: vik(143, 149) }]
}

test "a move to another harbor is a voyage, even with no report from the sea" {
  expect voyages_of([report_at(0, 0, 500), report_at(50, 0, 39_500), report_at(100, 0, 500)]) == [
    Voyage { departure: vik(1, 13), arrival: nes(37, 49) },
    Voyage { departure: nes(51, 63), arrival: vik(87, 99) },
  ]
}

test "a track may begin or end at sea" {
  expect voyages_of([report_at(0, 9000)]) == [Voyage { departure: none, arrival: none }]
  expect voyages_of([report_at(0, 9500), report_at(20, 500), report_at(40, 9500)]) == [
    Voyage { departure: none, arrival: vik(7, 19) },
    Voyage { departure: vik(21, 33), arrival: none },
  ]
}

test "two reports at one moment may be on either side of a harbor's edge" {
  expect voyages_of([report_at(5, 2000), report_at(5, 2001)])
    == [Voyage { departure: vik(5, 5), arrival: none }]
}

test "a window may reach a minute past a time without seconds" {
  expect voyages_of([rough_at(0, 1900), rough_at(10, 2100), rough_at(20, 1900)])
    == [Voyage { departure: vik(-1, 11), arrival: vik(9, 21) }]
}

test "a minute that's certainly at sea isn't part of two voyages" {
  // The boat has to have left the berth before the time that it wrote.
  expect voyages_of([report_at(0, 9500), rough_at(20, 1900), report_at(30, 12_500)]) == [
    Voyage { departure: none, arrival: vik(7, 20) },
    Voyage { departure: vik(19, 20), arrival: none },
  ]

  // Here it can't have reached the berth by then.
  expect voyages_of([report_at(10, 12_500), rough_at(20, 1900), report_at(40, 9500)]) == [
    Voyage { departure: none, arrival: vik(20, 21) },
    Voyage { departure: vik(20, 33), arrival: none },
  ]
}

test "a boat that sails straight out and in has just its real voyages, on any heading" (seed: Int) {
  var rng = random.new(seed)
  var reports: List<Report> = [rough_at(0, 0)], real = List<Int>(), minute = 0
  angle = rng.float() * tau
  to_edge = 2000.0 / max(angle.cos().abs(), angle.sin().abs())
  (x, y) = (to_edge * angle.cos(), to_edge * angle.sin())
  for passage in 0..4 {
    // It reports from both sides of the edge, in the minute that it passes.
    minute += rng.between(30, 3000)
    real.push(minute)
    for share in [0.99 - rng.float() * 0.1, 1.01 + rng.float() * 0.1, 0.9 + rng.float() * 0.2] {
      reports.push(rough_at(minute, rounded(x * share), rounded(y * share)))
    }

    // It also reports where it turns, at sea or at its berth. Otherwise the guess can be wrong.
    turn = if passage % 2 == 0 { 5.0 } else { 0.0 }
    reports.push(rough_at(minute + 15, rounded(x * turn), rounded(y * turn)))
  }

  calls = voyages_of(reports).flat_map(voyage => [voyage.departure, voyage.arrival])
  expect calls.size == real.size
  for at, call in calls {
    expect call?.window is some(window) and window.start <= real[at] < window.end
  }
}

test "a wrong guess at the order adds a voyage" {
  // The boat moved in from its last report, which is nearest to one from outside.
  leaving: List<Report> = [
    rough_at(247, -433, 1833),
    rough_at(247, -482, 2044),
    rough_at(247, -510, 2159),
  ]
  expect voyages_of(leaving + [rough_at(0, -460, 1947)]) == [
    Voyage { departure: vik(-1, 248), arrival: vik(246, 248) },
    Voyage { departure: vik(246, 248), arrival: none },
  ]
}
