// How many agents were at work during a span of time.
import json { Json }
import ./hundredths { Hundredths, ratio, seconds }
import ./span { Span }

// `average_agents` is none for a span of no length.
pub data Staffing { staffed_seconds: Hundredths, average_agents: Hundredths? }
pub Staffing is Json { writes_null = true }

// `micros` is all the time that agents worked during the span.
pub fn Staffing.of(span: Span, micros: i128) -> Staffing {
  length = span.length().micros()
  Staffing {
    staffed_seconds: seconds(micros),
    average_agents: if length == 0 { none } else { ratio(micros, length) },
  }
}
