import ./fleet { Report }
import ./samples { boat_with, report_at, sample_chart, timeline_of }

fn describe(reports: [Report]) -> List<Text> {
  (boat, sample) = (boat_with(reports), sample_chart())
  of(track.of(boat, sample).fixes, timeline_of(boat, sample)).map(it => {
    "{sample.name_of(it.from)} to {sample.name_of(it.to)}, {it.window.start} to {it.window.end}"
  })
}

test "a crossing is narrowed down by the top speed" {
  expect describe([report_at(0, 10_500), report_at(30, 30_500)]) == ["Coast to Bank, 9 to 20"]
}

test "a crossing that was only possible isn't listed" {
  expect describe([report_at(0, 19_500), report_at(900, 19_500)]).is_empty()
  expect describe([]).is_empty()
}

test "a zone that the boat must have been in is listed, though it never reported there" {
  expect describe([report_at(0, 10_500), report_at(60, 70_500)])
    == ["Coast to Bank, 9 to 10", "Bank to Open sea, 49 to 50"]
}

test "a report just over the line shows a crossing, though no whole minute there is certain" {
  expect describe([report_at(0, 15_500), report_at(10, 20_001), report_at(20, 15_500)])
    == ["Coast to Bank, 4 to 10", "Bank to Coast, 10 to 16"]
}
