// A client of the call center, and its definitions.
import json { Json }
import time { TimeOfDay }
import ./judging { Rules }
import ./local_clock { Day, LocalClock }
import ./names { Names }
import ./span { Span }

pub data Client is Json {
  queues: Names,  // A call belongs to the client of the first queue that it enters.
  clock: LocalClock,
  day_starts_at: TimeOfDay,
  rules: Rules,
}

pub fn Client.business_day(self, day: Day) -> Span {
  @clock.span(day, @day_starts_at, @day_starts_at)
}
