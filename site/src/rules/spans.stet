// Parts of a step, measured from its start in hundredths of a pace.
import ./geometry { Length }

pub data Span { start: Int, stop: Int }

pub spec fn is_covered(spans: [Span], at: Int) -> Bool {
  any span in spans { span.start <= at < span.stop }
}

pub spec fn bare_length(spans: [Span], start: Int, stop: Int) -> Int {
  range_list(start, stop).count(at => not is_covered(spans, at))
}

// How much of the way from `start` to `stop` is in none of the spans, however they overlap.
pub fn uncovered(spans: [Span], start: Length, stop: Length) -> Int {
  proved require start <= stop
  claim result == bare_length(spans, start, stop)
  claim 0 <= result <= stop - start

  span = spans.first() else return stop - start
  if start == stop { return 0 }
  enter = span.start.clamp(start, stop)
  leave = span.stop.clamp(enter, stop)
  proof first_span_is_skipped(spans, start, enter, leave, stop)
  uncovered(spans[1..], start, enter) + uncovered(spans[1..], leave, stop)
}

proof fn first_span_is_skipped(spans: [Span], start: Int, enter: Int, leave: Int, stop: Int) {
  require spans.size > 0 and start <= enter <= leave <= stop
  require enter == min(max(spans[0].start, start), stop)
  require leave == min(max(spans[0].stop, enter), stop)
  claim bare_length(spans, start, stop)
    == bare_length(spans[1..], start, enter) + bare_length(spans[1..], leave, stop)

  range_list_join(start, enter, stop)
  range_list_join(enter, leave, stop)
  prove bare_length(spans, start, enter) == bare_length(spans[1..], start, enter)
  prove bare_length(spans, enter, leave) == 0
}
