import random
import ./fleet { Report }
import ./geometry { Point }
import ./samples {
  Square, boat_with, random_chart, report_at, rough_at, rounded, sample_chart, timeline_of,
}

fn describe(reports: [Report]) -> List<Text> {
  (boat, sample) = (boat_with(reports), sample_chart())
  of(track.of(boat, sample).fixes, timeline_of(boat, sample), boat.cover).map(it => {
    (:place(from), :place(to)) = (it.from, it.to) else panic("both places are certain")
    "{sample.name_of(from)} to {sample.name_of(to)}, {it.window.start} to {it.window.end}"
  })
}

test "a crossing is narrowed down by the top speed" {
  expect describe([report_at(0, 10_500), report_at(30, 30_500)]) == ["Coast to Bank, 9 to 20"]
}

test "a crossing that was only possible isn't listed" {
  expect describe([report_at(0, 19_500), report_at(900, 19_500)]).is_empty()
  expect describe([]).is_empty()
}

test "a zone that the boat must have been in is listed, though it never reported there" {
  expect describe([report_at(0, 10_500), report_at(60, 70_500)])
    == ["Coast to Bank, 9 to 10", "Bank to Open sea, 49 to 50"]
}

test "a report just over the line shows a crossing, though no whole minute there is certain" {
  expect describe([report_at(0, 15_500), report_at(10, 20_001), report_at(20, 15_500)])
    == ["Coast to Bank, 4 to 10", "Bank to Coast, 10 to 16"]
}

test "a window allows for times without seconds" {
  expect describe([rough_at(0, 10_500), rough_at(30, 30_500)]) == ["Coast to Bank, 8 to 21"]
  expect describe([rough_at(0, 19_900), rough_at(10, 20_100)]) == ["Coast to Bank, -1 to 11"]
}

test "a time without seconds may be on either side of an exact one that's written the same" {
  expect describe([rough_at(5, 19_900), report_at(5, 20_100)]) == ["Coast to Bank, 4 to 6"]
  expect describe([report_at(5, 19_900), rough_at(5, 20_100)]) == ["Coast to Bank, 4 to 6"]
}

test "a certain minute closes a window, even beside a time without seconds" {
  expect describe([rough_at(5, 19_900), report_at(15, 30_500)]) == ["Coast to Bank, 4 to 5"]
}

test "a crossing is listed between a certain minute in outer waters and one out of them" (
  seed: Int,
) {
  var rng = random.new(seed)
  drawn = random_chart(edit rng, Square { left: 0, bottom: 0, side: 40_000 })

  // The boat is always near its top speed, so that it's often certain where it never reported.
  var reports: List<Report> = [report_at(0, 0)], minute = 0
  for at in 0..20 {
    position = Point { x: rng.below(40_000), y: rng.below(40_000) }
    minute += rounded(reports[at].position.metres_to(position)) / 1000 + 1
    reports.push(report_at(minute, position.x, position.y))
  }

  boat = boat_with(reports)
  line = timeline_of(boat, drawn)
  listed = of(track.of(boat, drawn).fixes, line, boat.cover)
  certain = line.stretches.filter_map(stretch => {
    outer = stretch.places.count(place => boat.cover.is_outer(place))
    if 0 < outer < stretch.places.size { none } else { (stretch.span, outer > 0) }
  })

  for at in 1..certain.size {
    ((before, was_outer), (after, is_outer)) = (certain[at - 1], certain[at])
    expect was_outer == is_outer or listed.any(it => {
      (it.from.is_outer(boat.cover), it.to.is_outer(boat.cover)) == (was_outer, is_outer)
        and it.window.start <= after.start
        and before.end <= it.window.end
    })
  }
}
