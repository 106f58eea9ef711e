// The minutes that a boat's excuses reach into.
import ./clock { Span }
import ./fleet { Excuse }

// The spans are in order, and don't overlap.
pub type Excused { spans: List<Span> }

pub fn of(excuses: [Excuse]) -> Excused {
  var spans = List<Span>()
  for excuse in excuses.sorted_by(it => it.from) {
    (start, end) = (clock.minute_at_or_before(excuse.from), clock.minute_at_or_after(excuse.to))
    taken = spans.last()?.end else start
    if taken < end { spans.push(Span { start: max(start, taken), end }) }
  }

  Excused { spans }
}

pub fn Excused.minutes_in(self, span: Span) -> Int {
  var minutes = 0, at = @spans.partition_point(it => it.end <= span.start)
  while at < @spans.size and @spans[at].start < span.end {
    minutes += min(@spans[at].end, span.end) - max(@spans[at].start, span.start)
    at += 1
  }

  minutes
}
