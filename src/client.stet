// A client of the call center, and its definitions.
import json { Json }
import time { Date, TimeOfDay }
import ./judging { Rules }
import ./local_clock { Day, LocalClock }
import ./names { Names }
import ./roster { Post, StaffedStatuses }
import ./span { Span }

// It holds from the start of the business day `from`, until the next change.
pub data RuleChange { from: Date, rules: Rules }

pub type RuleChanges = List<RuleChange>
  where it.size <= 100 and every i in 1..it.size { it[i - 1].from < it[i].from },
    "must be at most 100 changes, each dated later than the last"

pub data Client is Json {
  queues: Names,  // A call belongs to the client of the first queue that it enters.
  clock: LocalClock,
  day_starts_at: TimeOfDay,
  rules: Rules,  // These hold until the first change.
  rule_changes: RuleChanges = [],
  staffed_statuses: StaffedStatuses,
}

pub fn Client.business_day(self, day: Day) -> Span {
  @clock.span(day, @day_starts_at, @day_starts_at)
}

pub fn Client.changes_rules_on(self, day: Day) -> Bool {
  @rule_changes.any(change => change.from == day)
}

pub fn Client.rules_on(self, day: Day) -> Rules {
  claim if @rule_changes.all(change => day < change.from) { result == @rules }
  claim every i, change in @rule_changes {
    if change.from <= day and (i + 1 == @rule_changes.size or day < @rule_changes[i + 1].from) {
      result == change.rules
    }
  }

  @rule_changes.last_where(change => change.from <= day)?.rules else @rules
}

// The rules of the business day that the moment is in. It's asked of every call, so it bisects.
pub fn Client.rules_at(self, moment: Moment) -> Rules {
  claim never panics
  claim terminates

  begun = @rule_changes.partition_point(it => @clock.reaches(it.from, @day_starts_at) <= moment)
  if begun == 0 { @rules } else { @rule_changes[begun - 1].rules }
}

pub fn Client.posts(self) -> List<Post> {
  @queues.map(queue => Post { queue, staffed_statuses: @staffed_statuses })
}

// No moment falls between two of a client's days, or in two of them, whatever its clock does.
pub proof fn days_follow_on(client: Client, day: Day, later: Day) {
  require day.day_number() < later.day_number()

  claim client.business_day(day).end <= client.business_day(later).start
  claim if later.day_number() == day.day_number() + 1 {
    client.business_day(day).end == client.business_day(later).start
  }
}

// Every moment of a business day has that day's rules, whatever the clock does.
pub proof fn rules_hold_all_day(client: Client, day: Day, moment: Moment) {
  require client.business_day(day).has(moment)

  claim client.rules_at(moment) == client.rules_on(day)

  prove every change in client.rule_changes {
    (client.clock.reaches(change.from, client.day_starts_at) <= moment) == (change.from <= day)
  }
}

// Whether this is `before` with one more change of rules, at that position.
pub spec fn Client.adds_change(self, before: Client, position: Int) -> Bool {
  0 <= position < @rule_changes.size
    and @rule_changes.without(position) == before.rule_changes
    and identical(self, Client { ..before, rule_changes: @rule_changes })
}

pub proof fn earlier_rules_stay(before: Client, after: Client, position: Int, day: Day) {
  require after.adds_change(before, position), day < after.rule_changes[position].from

  claim after.business_day(day) == before.business_day(day)
  claim after.rules_on(day) == before.rules_on(day)
}
