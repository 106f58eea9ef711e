// Why adding up whole spans gives the same figure as counting single minutes.
part of excuses

proof fn counts_next_span(excused: Excused, at: Int, done: Int, end: Int, first: Int) {
  require 0 <= at < excused.spans.size
  require first <= done <= max(excused.spans[at].start, first) <= end <= excused.spans[at].end
  require done == end or every earlier in 0..at { excused.spans[earlier].end <= done }
  claim range_list(first, end).count(minute => excused.has(minute))
    == range_list(first, done).count(minute => excused.has(minute))
      + end
      - max(excused.spans[at].start, first)

  start = max(excused.spans[at].start, first)
  range_list_join(first, done, start)
  range_list_join(first, start, end)
}
