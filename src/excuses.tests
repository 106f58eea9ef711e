import ./clock { micros_a_minute }

fn minutes_excused(from: Int, to: Int) -> Int {
  of([Excuse { from, to }]).minutes_in(Span { start: -10, end: 10 })
}

test minutes_excused {
  0, 1                    => 1
  0, micros_a_minute      => 1
  0, micros_a_minute + 1  => 2
  -1, micros_a_minute     => 2
  0, 99 * micros_a_minute => 10
}

test "excuses may overlap, in any order, and each minute counts once" (
  drawn: List<(u8, u8)>,
  first: u8,
  length: u8,
) {
  // These count in steps of 20 seconds.
  times = drawn.map(((from, steps)) => (Int(from), Int(from) + Int(steps) % 20 + 1))
  given = times.map(((from, to)) => Excuse { from: from * 20_000_000, to: to * 20_000_000 })
  span = Span { start: Int(first) / 4, end: Int(first) / 4 + Int(length) / 4 }
  expect of(given).minutes_in(span) == List
    .filled_by(span.minutes(), at => span.start + at)
    .count(minute => times.any(((from, to)) => from < (minute + 1) * 3 and minute * 3 < to))
}
