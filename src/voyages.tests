import ./clock { Minute }
import ./fleet { Report }
import ./samples { boat_with, report_at, sample_chart, timeline_of }

fn voyages_of(reports: [Report]) -> List<Voyage> {
  (boat, sample) = (boat_with(reports), sample_chart())
  of(track.of(boat, sample).fixes, timeline_of(boat, sample))
}

fn vik(start: Minute, end: Minute) -> PortCall {
  PortCall { harbor: :harbor(0), window: Span { start, end } }
}

fn nes(start: Minute, end: Minute) -> PortCall {
  PortCall { harbor: :harbor(1), window: Span { start, end } }
}

test "moving between berths is no voyage, however long it takes" {
  expect voyages_of([report_at(0, 0), report_at(3, 2000, 2000), report_at(9000, -1500)]).is_empty()
  expect voyages_of([]).is_empty()
}

test "a voyage starts from the last berth, and ends at the first" {
  reports = [
    report_at(0, -1000),
    report_at(100, 0),
    report_at(130, 15_500),
    report_at(150, 0),
    report_at(200, 900),
  ]
  expect voyages_of(reports) == [Voyage { departure: vik(101, 117), arrival: vik(143, 149) }]
}

test "a move to another harbor is a voyage, even with no report from the sea" {
  expect voyages_of([report_at(0, 0, 500), report_at(50, 0, 39_500), report_at(100, 0, 500)]) == [
    Voyage { departure: vik(1, 13), arrival: nes(37, 49) },
    Voyage { departure: nes(51, 63), arrival: vik(87, 99) },
  ]
}

test "a track may begin or end at sea" {
  expect voyages_of([report_at(0, 9000)]) == [Voyage { departure: none, arrival: none }]
  expect voyages_of([report_at(0, 9500), report_at(20, 500), report_at(40, 9500)]) == [
    Voyage { departure: none, arrival: vik(7, 19) },
    Voyage { departure: vik(21, 33), arrival: none },
  ]
}

test "two reports at one moment may be on either side of a harbor's edge" {
  expect voyages_of([report_at(5, 2000), report_at(5, 2001)])
    == [Voyage { departure: vik(5, 5), arrival: none }]
}
