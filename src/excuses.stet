// The minutes that a boat's excuses reach into.
part proofs/excuses

import ./clock { Span }
import ./fleet { Excuse }

pub type Excused { spans: List<Span> }
  claim every later in 0..@spans.size {
    every earlier in 0..later { @spans[earlier].end <= @spans[later].start }
  }

pub spec fn Excused.has(self, minute: Int) -> Bool {
  any span in @spans { span.has(minute) }
}

// Whether the minute is even partly inside one of the excuses.
pub spec fn reach_into(excuses: [Excuse], minute: Int) -> Bool {
  any excuse in excuses {
    excuse.from < (minute + 1) * 60_000_000 and minute * 60_000_000 < excuse.to
  }
}

pub fn of(excuses: [Excuse]) -> Excused {
  claim every minute: Int { result.has(minute) == reach_into(excuses, minute) }

  in_order = excuses.sorted_by(it => it.from)
  var spans = List<Span>()
  for at, excuse in in_order {
    invariant every minute: Int {
      (any span in spans { span.has(minute) }) == reach_into(in_order[..at], minute)
    }

    // An excuse that began no later than this one runs to the end of the spans.
    invariant if spans.last() is some(last) {
      any earlier in in_order[..at] { (last.end - 1) * 60_000_000 < earlier.to }
    }

    (start, end) = (clock.minute_at_or_before(excuse.from), clock.minute_at_or_after(excuse.to))
    taken = spans.last()?.end else start
    if taken < end { spans.push(Span { start: max(start, taken), end }) }
  }

  Excused { spans }
}

pub fn Excused.minutes_in(self, span: Span) -> Int {
  claim result == range_list(span.start, span.end).count(minute => @has(minute))

  var minutes = 0, at = @spans.partition_point(it => it.end <= span.start)
  spec var done = span.start
  while at < @spans.size and @spans[at].start < span.end {
    invariant minutes == range_list(span.start, done).count(minute => @has(minute))
    invariant done == span.end or every earlier in 0..at { @spans[earlier].end <= done }

    proof counts_next_span(self, at, done, min(@spans[at].end, span.end), span.start)
    spec done = min(@spans[at].end, span.end)
    minutes += min(@spans[at].end, span.end) - max(@spans[at].start, span.start)
    at += 1
  }

  prove range_list(done, span.end).count(minute => @has(minute)) == 0
  minutes
}
