// A whole call center for tests to draw: two clients with contracts of their own, calls and agents.
import json
import random
import time { Date }
import ./agent_stories { Agent }
import ./call_stories { Queue, Story }
import ./client { Client, RuleChange }
import ./event { Event }
import ./judging {
  CallbackRule, Deadline, OutsideRule, Rules, SentOutside, ShortHangUpRule, ShortHangUps,
}
import ./local_clock { Day }
import ./recording
import ./roster { StaffedStatuses }
import ./sample_clients { definition, fixed_clock, manila, new_york, night_shift }
import ./shift { Shift }
import ./state { State }
import ./targets { Percent, Targets }

pub type Account = acme | zen

pub table owner(queue: Queue) -> Account? {
  :sales or :help => :acme
  :sales_desk     => :zen
  :spare          => none
}

// Each is one of the lengths that a story's scenes have.
pub table Limit | seconds: judging.Seconds {
  zero          | 0
  five          | 5
  twenty        | 20
  an_hour       | 3_600
}

pub type Callbacks = excluded | abandoned | prompt_within(Limit)

// Each is on or beside a share that a few calls can have.
pub table Target  | percent: Percent {
  nil             | 0
  under_a_third   | 33.33
  half            | 50
  over_two_thirds | 66.67
  whole           | 100
}

pub data Terms {
  prompt_within: Limit,
  short_under: Limit,
  short_counts_as: ShortHangUpRule,
  callbacks: Callbacks,
  outside_counts_as: OutsideRule,
  prompt_target: Target?,
  abandoned_target: Target?,
}

pub fn Terms.rules(self) -> Rules {
  callbacks: CallbackRule = match @callbacks {
    :excluded => :excluded
    :abandoned => :abandoned
    :prompt_within(limit) => :prompt_if_returned(Deadline { within_seconds: limit.seconds })
  }

  Rules {
    prompt_within_seconds: @prompt_within.seconds,
    short_hang_ups: ShortHangUps {
      under_seconds: @short_under.seconds,
      count_as: @short_counts_as,
    },
    callbacks,
    sent_outside: SentOutside { count_as: @outside_counts_as },
    targets: Targets {
      prompt_percent: @prompt_target?.percent,
      abandoned_percent: @abandoned_target?.percent,
    },
  }
}

// Every story begins in one of these business days.
pub const dates: [Day; 3] = [
  Date { year: 2026, month: 10, day: 31 },
  Date { year: 2026, month: 11, day: 1 },
  Date { year: 2026, month: 11, day: 2 },
]

// The terms may change on each of the `dates`.
pub data Contract { terms: Terms, changes: [Terms?; 3], staffed_statuses: StaffedStatuses }

pub fn Contract.terms_on(self, day: Day) -> Terms {
  var terms = @terms
  for i, date in dates {
    if date <= day and @changes[i] is some(changed) { terms = changed }
  }

  terms
}

fn Contract.added_to(self, definition: Str) -> Client {
  var rule_changes = List<RuleChange>()
  for i, from in dates {
    if @changes[i] is some(terms) { rule_changes.push(RuleChange { from, rules: terms.rules() }) }
  }

  Client {
    ..json.decode<Client>(definition),
    rules: @terms.rules(),
    rule_changes,
    staffed_statuses: @staffed_statuses,
  }
}

pub data Center { acme: Contract, zen: Contract, stories: List<Story>, agents: List<Agent> }

pub fn Center.contract(self, account: Account) -> Contract {
  if account is :acme { @acme } else { @zen }
}

pub const long_after = Moment.from_seconds(2_000_000_000)

// What's stored once the events have been sent, shuffled and with some of them twice.
pub fn Center.state(self, seed: u64) -> State {
  var events = List<Event>(), rng = random.new(seed), state = State {}
  for id, story in @stories { events.append(story.events("{id}")) }
  for id, agent in @agents { events.append(agent.events("{id}")) }
  distinct = events.size
  events.append(events.filter(_ => rng.below(4) == 0))
  rng.shuffle(edit events)

  var added = 0
  for part in events.chunks(3) { added += recording.record(edit state, part, long_after) }
  expect added == distinct

  state.clients.insert("acme", @acme.added_to(definition(["sales", "help"], new_york)))
  india = definition(["sales_desk"], fixed_clock(330), day_starts_at: "08:30")
  state.clients.insert("zen", @zen.added_to(india))
  state.shifts.insert("night", json.decode<Shift>(night_shift(manila)))
  state
}
