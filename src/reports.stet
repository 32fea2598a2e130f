// What the reports share. Each is counted afresh from the events, and stops at the present until it
// `is_over`.
import error
import ./local_clock { Day }
import ./span { Span }
import ./workload { Expected, Figures }

// The part of a day, a shift or a period that has passed.
pub fn until_now(whole: Span, now: Moment) -> Span {
  whole.until(now) else fail error.new(404, code: "not_begun")
}

pub data Asked { day: Day, interval: Duration, now: Moment } where interval > 0s

pub spec fn Asked.part_of(self, whole: Span) -> Span {
  Span { start: whole.start, end: max(whole.start, min(whole.end, @now)) }
}

// Whether the total up to now, and the figures for each interval of that, count what's expected.
pub spec fn Asked.is_answered(
  self,
  whole: Span,
  total: Figures,
  intervals: [Figures],
  expected: Expected,
) -> Bool {
  spans = @part_of(whole).intervals(@interval)
  total.counts(@part_of(whole), expected)
    and intervals.size == spans.size
    and every i, interval in spans { intervals[i].counts(interval, expected) }
}
