import ./samples {
  chart_json, chart_of, far_harbor, rectangle, sample_chart, with_duty, with_least_voyage,
}

fn name_at(x: Coordinate, y: Coordinate) -> Text {
  sample = sample_chart()
  sample.name_of(sample.place_at(Point { x, y }))
}

test name_at {
  0, 0       => "Vik"
  2000, 2000 => "Vik"
  2001, 0    => "Coast"
  0, 40_000  => "Nes"
  20_000, 0  => "Coast"
  20_001, 0  => "Bank"
  60_000, 0  => "Bank"
  60_001, 0  => "Open sea"
}

test "where zones overlap, the first one listed wins" {
  nested =
    chart_of([far_harbor()], [("Fjord", rectangle(2, 2, 4, 4)), ("Coast", rectangle(0, 0, 9, 9))])
  expect nested.place_at(Point { x: 3, y: 3 }) == :zone(0)
  expect nested.place_at(Point { x: 5, y: 3 }) == :zone(1)
}

// Returns what's wrong with the sample chart after an edit.
fn complaint(before: Str, after: Str) -> Text {
  _ = parse(chart_json.replace(before, after)) catch e { return e.message }
  "nothing"
}

test "a mistake in the chart is named" {
  expect complaint("Nes", "Bank") == "two places are called Bank"
  expect complaint("Nes", "Open sea") == "two places are called Open sea"
  expect complaint("Nes", "A;B").starts_with(`"harbors[1].name": can't be blank, have a semicolon`)
  expect complaint(`"hour_rate"`, `"hourly_rate"`).contains("hourly_rate isn't allowed here")
  expect complaint("1440", "-1") == `"day_rate": must be 0 to 1000000`
  expect complaint("1440", "0.001") == `"day_rate": must have at most 2 digits after the point`
  expect complaint("42000", "100000001")
    == `"harbors[1].outline[2][1]": must be -100000000 to 100000000`
  expect complaint("[2000, 2000]", "[-3000, 0]")
    == "the outline of Vik touches itself, on an edge at [2000, -2000]"
  expect complaint(", [2000, 2000], [-2000, 2000]", "")
    == "the outline of Vik needs at least three corners"
}

test "a chart may have a duty" {
  expect sample_chart().duty is none
  expect parse(with_duty(chart_json, 90, 600)).duty
    == Duty { report_minutes: 90, hour_rate: 120, max_charged_minutes: 600 }
}

fn duty_complaint(before: Str, after: Str) -> Text {
  _ = parse(with_duty(chart_json, 91, 601).replace(before, after)) catch e { return e.message }
  "nothing"
}

test duty_complaint {
  "91", "0"                         => `"duty.report_minutes": must be at least 1`
  "91", "1.5"                       => `"duty.report_minutes": must be a whole number`
  "601", "0"                        => `"duty.max_charged_minutes": must be at least 1`
  "120", "-1"                       => `"duty.hour_rate": must be 0 to 1000000`
  `"report_minutes": 91,`, ""       => `"duty.report_minutes": is needed`
  `"max_charged_minutes": 601,`, "" => `"duty.max_charged_minutes": is needed`
  `, "hour_rate": 120`, ""          => `"duty.hour_rate": is needed`
}

test "a chart may have a least time for a voyage, and needs no duty for it" {
  expect sample_chart().least_voyage_minutes is none
  minutes = each(1, 480, Int.max_value())
  expect parse(with_least_voyage(chart_json, minutes)).least_voyage_minutes == minutes
}

fn least_voyage_complaint(value: Str) -> Text {
  complaint(`"zones"`, "\"least_voyage_minutes\": {value}, \"zones\"")
}

test least_voyage_complaint {
  "0"     => `"least_voyage_minutes": must be at least 1`
  "-480"  => `"least_voyage_minutes": must be at least 1`
  "480.5" => `"least_voyage_minutes": must be a whole number`
}

// Returns the length of the border between two places.
fn Chart.metres_between(self, inside: Place, outside: Place) -> F64 {
  borders = @borders.flat_map(group => group.items)
  borders.filter(border => border.inside == inside and border.outside == outside).sum(border => {
    edge = border.edge
    (border.end - border.start) * F64(edge.to.x - edge.from.x).hypot(F64(edge.to.y - edge.from.y))
  })
}

test "a shared edge is one border, and an edge under a harbor is none" {
  zones: List<(Text, Text)> = [("West", rectangle(0, 0, 8, 8)), ("East", rectangle(8, 0, 16, 4))]
  coast = chart_of([("Vik", rectangle(-2, 2, 2, 4))], zones)
  expect coast.metres_between(:zone(0), :zone(1)) == 4.0
  expect coast.metres_between(:zone(1), :zone(0)) == 0.0
  expect coast.metres_between(:zone(0), :open_sea) == 26.0
  expect coast.metres_between(:zone(1), :open_sea) == 20.0
  expect coast.metres_between(:harbor(0), :zone(0)) == 6.0
  expect coast.metres_between(:harbor(0), :open_sea) == 6.0
}

test "harbors may touch, but not overlap" {
  vik: (Text, Text) = ("Vik", rectangle(0, 0, 4, 4))
  expect chart_of([vik, ("Nes", rectangle(4, 0, 8, 4))], []).harbors.size == 2
  nes = each(rectangle(3, 3, 8, 8), rectangle(1, 1, 2, 2), rectangle(0, 0, 4, 4))
  expect chart_of([vik, ("Nes", nes)], []) fails ChartError { message: "Vik overlaps Nes" }
}

test "a chart with no harbor is refused, since every boat would be at sea for ever" {
  expect chart_of([], [("Coast", rectangle(0, 0, 9, 9))]) fails ChartError {
    message: "it needs at least one harbor",
  }
}

test "a zone that no boat could ever be in is a mistake" {
  expect chart_of(
    [far_harbor()],
    [("Coast", rectangle(0, 0, 9, 9)), ("Fjord", rectangle(0, 2, 4, 4))],
  ) fails ChartError { message: "Fjord is hidden by harbors, or by zones listed before it" }
}
