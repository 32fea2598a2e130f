// How many agents were at work during a span of time.
import json { Json }
import ./hundredths { Hundredths, ratio, seconds }
import ./span { Span }

// `average_agents` is none for a span of no length.
pub data Staffing { staffed_seconds: Hundredths, average_agents: Hundredths? }
pub Staffing is Json { writes_null = true }

// `staffed` has a span for each stretch that an agent worked.
pub fn Staffing.during(span: Span, staffed: [Span]) -> Staffing {
  micros = staffed.sum(stretch => i128(span.overlap(stretch).micros()))
  length = span.length().micros()
  Staffing {
    staffed_seconds: seconds(micros),
    average_agents: if length == 0 { none } else { ratio(micros, length) },
  }
}
