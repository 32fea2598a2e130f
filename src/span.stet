// Stretches of time.

// Includes its start and not its end, so that spans that follow one another share no moment.
pub data Span { start: Moment, end: Moment } where start <= end

pub fn Span.has(self, moment: Moment) -> Bool { @start <= moment < @end }

pub fn Span.length(self) -> Duration { @end - @start }

pub fn Span.overlap(self, other: Span) -> Duration {
  max(min(@end, other.end) - max(@start, other.start), 0s)
}

// The part that has passed by `now`, or none if the span hasn't begun.
pub fn Span.until(self, now: Moment) -> Span? {
  if now < @start { none } else { Span { start: @start, end: min(now, @end) } }
}

// Cuts the span into intervals of one length, apart from the last, which may be shorter.
pub fn Span.intervals(self, length: Duration) -> List<Span> {
  require length > 0s

  // They cover the whole span, with no gap and no overlap.
  claim result.is_empty() == (@start == @end)
  claim if result.size > 0 {
    result[0].start == @start and result[result.size - 1].end == @end
  }

  claim every i in 1..result.size { result[i - 1].end == result[i].start }
  claim result.all(it => @start <= it.start and it.end <= @end)

  var intervals = List<Span>(), start = @start
  while start < @end {
    end = min(start + length, @end)
    intervals.push(Span { start, end })
    start = end
  }

  intervals
}

test "the last interval is cut short" {
  start = Moment.epoch()
  expect Span { start, end: start + 70m }.intervals(30m).map(it => it.length()) == [30m, 30m, 10m]
  expect Span { start, end: start }.intervals(30m).is_empty()
}
