// A client of the call center, and its definitions.
import json { Json }
import time { Date, TimeOfDay }
import ./judging { Rules }
import ./local_clock { Day, LocalClock }
import ./names { Names }
import ./roster { Post, StaffedStatuses }
import ./span { Span }

// It holds from the start of the business day `from`, until the next change.
pub data RuleChange { from: Date, rules: Rules }

pub type RuleChanges = List<RuleChange>
  where it.size <= 100 and every i in 1..it.size { it[i - 1].from < it[i].from },
    "must be at most 100 changes, each dated later than the last"

pub data Client is Json {
  queues: Names,  // A call belongs to the client of the first queue that it enters.
  clock: LocalClock,
  day_starts_at: TimeOfDay,
  rules: Rules,  // These hold until the first change.
  rule_changes: RuleChanges = [],
  staffed_statuses: StaffedStatuses,
}

pub fn Client.business_day(self, day: Day) -> Span {
  @clock.span(day, @day_starts_at, @day_starts_at)
}

pub fn Client.changes_rules_on(self, day: Day) -> Bool {
  @rule_changes.any(change => change.from == day)
}

pub fn Client.rules_on(self, day: Day) -> Rules {
  @rule_changes.last_where(change => change.from <= day)?.rules else @rules
}

// The rules of the business day that the moment is in. It's asked of every call, so it bisects.
pub fn Client.rules_at(self, moment: Moment) -> Rules {
  begun = @rule_changes.partition_point(it => @clock.reaches(it.from, @day_starts_at) <= moment)
  if begun == 0 { @rules } else { @rule_changes[begun - 1].rules }
}

pub fn Client.posts(self) -> List<Post> {
  @queues.map(queue => Post { queue, staffed_statuses: @staffed_statuses })
}

// No moment falls between two of a client's days, or in two of them, whatever its clock does.
pub proof fn days_follow_on(client: Client, day: Day, later: Day) {
  require day.day_number() < later.day_number()

  claim client.business_day(day).end <= client.business_day(later).start
  claim if later.day_number() == day.day_number() + 1 {
    client.business_day(day).end == client.business_day(later).start
  }
}
