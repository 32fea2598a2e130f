// A client of the call center, and its definitions.
import json { Json }
import time { TimeOfDay }
import ./judging { Rules }
import ./local_clock { Day, LocalClock }
import ./names { Names }
import ./roster { Post, StaffedStatuses }
import ./span { Span }

pub data Client is Json {
  queues: Names,  // A call belongs to the client of the first queue that it enters.
  clock: LocalClock,
  day_starts_at: TimeOfDay,
  rules: Rules,
  staffed_statuses: StaffedStatuses,
}

pub fn Client.business_day(self, day: Day) -> Span {
  @clock.span(day, @day_starts_at, @day_starts_at)
}

pub fn Client.posts(self) -> List<Post> {
  @queues.map(queue => Post { queue, staffed_statuses: @staffed_statuses })
}
