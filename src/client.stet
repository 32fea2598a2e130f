// A client of the call center, and its definitions.
import json { Json }
import time { TimeOfDay }
import ./judging { Rules }
import ./local_clock { Day, LocalClock }
import ./names { Names }
import ./roster { Post, StaffedStatuses }
import ./span { Span }

pub data Client is Json {
  queues: Names,  // A call belongs to the client of the first queue that it enters.
  clock: LocalClock,
  day_starts_at: TimeOfDay,
  rules: Rules,
  staffed_statuses: StaffedStatuses,
}

pub fn Client.business_day(self, day: Day) -> Span {
  @clock.span(day, @day_starts_at, @day_starts_at)
}

pub fn Client.posts(self) -> List<Post> {
  @queues.map(queue => Post { queue, staffed_statuses: @staffed_statuses })
}

// No moment falls between two of a client's days, or in two of them, whatever its clock does.
pub proof fn days_follow_on(client: Client, day: Day, later: Day) {
  require day.day_number() < later.day_number()

  claim client.business_day(day).end <= client.business_day(later).start
  claim if later.day_number() == day.day_number() + 1 {
    client.business_day(day).end == client.business_day(later).start
  }
}
