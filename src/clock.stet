// Times, counted from the start of 1970 in UTC. Reports are read to the microsecond, and
// statements count whole minutes.
import time

pub const first_minute = -1_036_120_320  // The year 0 begins.
pub const end_minute = 4_223_371_680     // The year 9999 is over.
pub const minutes_a_day = 1440
pub const micros_a_minute = 60_000_000

// A time in microseconds. Whole seconds won't do: in an hour near its top speed, one more second
// lets a boat stray hundreds of metres farther from the straight course.
pub type Instant = Int where first_minute * micros_a_minute <= it < end_minute * micros_a_minute
pub type Minute = Int where first_minute <= it <= end_minute

// The minutes from `start` up to `end`, which isn't one of them.
pub data Span { start: Minute, end: Minute } where start <= end

pub fn Span.minutes(self) -> Int { @end - @start }
pub spec fn Span.has(self, minute: Int) -> Bool { @start <= minute < @end }

// Returns the part of this span that's within `period`, or none if there's no such part. A span of
// no minutes is a moment, and belongs to the period that goes on from it.
pub fn Span.within(self, period: Span) -> Span? {
  if @start >= period.end or (@start < period.start and @end <= period.start) { return none }
  Span { start: max(@start, period.start), end: min(@end, period.end) }
}

// The shortest span that holds both.
pub fn Span.joined(self, other: Span) -> Span {
  Span { start: min(@start, other.start), end: max(@end, other.end) }
}

pub fn Span.of_days(first: time.Date, last: time.Date) -> Span {
  require first.day_number() <= last.day_number()

  // It runs from midnight to midnight, so the period that starts the next day starts where it ends.
  claim result.start == first.day_number() * 24 * 60
  claim result.end == last.day_number() * 24 * 60 + 24 * 60

  Span { start: first.day_number() * minutes_a_day, end: (last.day_number() + 1) * minutes_a_day }
}

pub fn minute_at_or_before(instant: Instant) -> Minute {
  claim 0 <= instant - result * 60_000_000 < 60_000_000

  instant.floor_div(micros_a_minute)
}

pub fn minute_at_or_after(instant: Instant) -> Minute {
  claim 0 <= result * 60_000_000 - instant < 60_000_000

  instant.ceil_div(micros_a_minute)
}

pub fn seconds(micros: Int) -> F64 { F64(micros) / 1_000_000.0 }

test "the calendar's first and last days are in range" {
  first = time.Date.of(0, 1, 1) else panic("that's a date")
  last = time.Date.of(9999, 12, 31) else panic("that's a date")
  expect Span.of_days(first, last) == Span { start: first_minute, end: end_minute }
  expect Span.of_days(last, last).minutes() == 1440
}

fn within_ten(start: Minute, end: Minute) -> (Int, Int)? {
  part = try Span { start, end }.within(Span { start: 0, end: 10 })
  (part.start, part.end)
}

test within_ten {
  -5, 0  => none
  -5, 1  => (0, 1)
  0, 0   => (0, 0)
  9, 20  => (9, 10)
  10, 10 => none
}
