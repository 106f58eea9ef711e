import ./samples { chart_json, chart_of, rectangle, sample_chart }

fn name_at(x: Coordinate, y: Coordinate) -> Text {
  sample = sample_chart()
  sample.name_of(sample.place_at(Point { x, y }))
}

test name_at {
  0, 0       => "Vik"
  2000, 2000 => "Vik"
  2001, 0    => "Coast"
  0, 40_000  => "Nes"
  20_000, 0  => "Coast"
  20_001, 0  => "Bank"
  60_000, 0  => "Bank"
  60_001, 0  => "Open sea"
}

test "where zones overlap, the first one listed wins" {
  nested = chart_of([], [("Fjord", rectangle(2, 2, 4, 4)), ("Coast", rectangle(0, 0, 9, 9))])
  expect nested.place_at(Point { x: 3, y: 3 }) == :zone(0)
  expect nested.place_at(Point { x: 5, y: 3 }) == :zone(1)
}

// Returns what's wrong with the sample chart after an edit.
fn complaint(before: Str, after: Str) -> Text {
  _ = parse(chart_json.replace(before, after)) catch e { return e.message }
  "nothing"
}

test "a mistake in the chart is named" {
  expect complaint("Nes", "Bank") == "two places are called Bank"
  expect complaint("Nes", "Open sea") == "two places are called Open sea"
  expect complaint("Nes", "A;B").starts_with(`"harbors[1].name": can't be blank, have a semicolon`)
  expect complaint(`"hour_rate"`, `"hourly_rate"`).contains("hourly_rate isn't allowed here")
  expect complaint("1440", "-1") == `"day_rate": must be 0 to 1000000`
  expect complaint("1440", "0.001") == `"day_rate": must have at most 2 digits after the point`
  expect complaint("42000", "100000001")
    == `"harbors[1].outline[2][1]": must be -100000000 to 100000000`
  expect complaint("[2000, 2000]", "[-3000, 0]")
    == "the outline of Vik touches itself, on an edge at [2000, -2000]"
  expect complaint(", [2000, 2000], [-2000, 2000]", "")
    == "the outline of Vik needs at least three corners"
}
