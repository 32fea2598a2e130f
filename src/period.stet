// A client's report on several business days in a row, such as a month.
//
// A period's calls may not fit in a request's memory. So it's counted a day at a time, and only
// each day's exact totals are kept.
import error
import json { Json }
import ./client { Client }
import ./history
import ./judging { Rules }
import ./local_clock { Day }
import ./reports
import ./span { Span }
import ./state { State }
import ./targets { TargetsMet }
import ./workload { Expected, Figures, Totals, Workload }

const max_days = 92

pub data PeriodDay { day: Day, is_over: Bool, total: Figures, targets_met: TargetsMet }

// The days between one change of rules and the next.
pub data Part { from: Day, to: Day, rules: Rules, total: Figures, targets_met: TargetsMet }

// `days` and `parts` have only the days that have begun.
pub data PeriodReport is Json {
  client: Text,
  from: Day,
  to: Day,
  is_over: Bool,
  total: Figures,
  days: List<PeriodDay>,
  parts: List<Part>,
}

// The client's business days `from` through `to`, as far as the present.
spec fn so_far(client: Client, from: Day, to: Day, now: Moment) -> Span {
  start = client.business_day(from).start
  Span { start, end: max(start, min(client.business_day(to).end, now)) }
}

spec fn PeriodDay.counts(self, client: Client, expected: Expected, now: Moment) -> Bool {
  @total.counts(so_far(client, @day, @day, now), expected)
    and @targets_met.is_true_of(client.rules_on(@day).targets, @total.answering.verdicts)
}

spec fn Part.counts(self, client: Client, expected: Expected, now: Moment) -> Bool {
  @total.counts(so_far(client, @from, @to, now), expected)
    and @rules == client.rules_on(@from)
    and @targets_met.is_true_of(@rules.targets, @total.answering.verdicts)
}

pub fn report(state: State, id: Str, from: Day, to: Day, now: Moment) -> PeriodReport {
  // What's expected is just what a day's own report counts, with the same verdicts.
  claim if succeeds and history.index_missed_none(state, now) {
    state.clients.row(id) is some(own)
      and result.total.counts(so_far(own, from, to, now), workload.expected_of(own, state, now))
      and result.days.all(day => day.counts(own, workload.expected_of(own, state, now), now))
      and result.parts.all(part => part.counts(own, workload.expected_of(own, state, now), now))
  }

  client = error.found(state.clients.get(id))
  length = to.day_number() - from.day_number() + 1
  if length < 1 or length > max_days {
    fail error.bad_request("a period has 1 to {max_days} days", code: "bad_period")
  }

  whole = Span { start: client.business_day(from).start, end: client.business_day(to).end }
  span = reports.until_now(whole, now)
  days = days_begun(state, client, from, to, now)
  parts = joined_between_changes(days, client)
  prove if history.index_missed_none(state, now) {
    parts.all(part => part.counts(client, workload.expected_of(client, state, now), now))
  }

  PeriodReport {
    client: id,
    from,
    to,
    is_over: span == whole,
    total: joined(days).totals.figures(client.clock),
    days: days.map(day => PeriodDay.of(day, client, now)),
    parts: parts.map(part => Part.of(part, client)),
  }
}

// The business days `from` through `to`, as far as the present.
data CountedDays { from: Day, to: Day, totals: Totals }

spec fn CountedDays.counts(self, client: Client, expected: Expected, now: Moment) -> Bool {
  @totals.span.start == client.business_day(@from).start
    and @totals.span.end == min(client.business_day(@to).end, now)
    and @totals.counts(expected)
}

fn CountedDays.followed_by(self, next: CountedDays) -> CountedDays {
  claim every client: Client, expected: Expected, now: Moment {
    if @counts(client, expected, now) and next.counts(client, expected, now) {
      result.counts(client, expected, now)
    }
  }

  CountedDays { from: @from, to: next.to, totals: @totals.followed_by(next.totals) }
}

// Returns one for each day.
fn days_begun(state: State, client: Client, from: Day, to: Day, now: Moment) -> List<CountedDays> {
  spec expected = workload.expected_of(client, state, now)
  claim if history.index_missed_none(state, now) {
    result.all(day => day.counts(client, expected, now))
  }

  claim result.all(day => day.from == day.to)
  claim if result.last() is some(last) {
    result[0].from == from and so_far(client, from, last.to, now) == so_far(client, from, to, now)
  }

  var days = List<CountedDays>()
  for done, day in from.through(to) {
    invariant days.size == done
    invariant every i, done_day in days {
      done_day.from == done_day.to and done_day.to.day_number() == from.day_number() + i
    }

    invariant if history.index_missed_none(state, now) {
      days.all(it => it.counts(client, expected, now))
    }

    span = client.business_day(day).until(now) else break
    totals = Workload.of_day(state, client, span, now).totals(span)
    days.push(CountedDays { from: day, to: day, totals })
  }

  days
}

// Whether it's a true count of whatever all the days are.
spec fn CountedDays.counts_as(self, days: [CountedDays]) -> Bool {
  every client: Client, expected: Expected, now: Moment {
    if days.all(day => day.counts(client, expected, now)) { @counts(client, expected, now) }
  }
}

fn joined(days: [CountedDays]) -> CountedDays {
  require not days.is_empty()

  claim result.from == days[0].from and result.to == days[days.size - 1].to
  claim result.counts_as(days)

  var whole = days[0]
  for done in 1..days.size {
    invariant whole.from == days[0].from and whole.to == days[done - 1].to

    whole = whole.followed_by(days[done])
  }

  whole
}

fn joined_between_changes(days: [CountedDays], client: Client) -> List<CountedDays> {
  claim result.all(part => part.counts_as(days))

  var parts = List<CountedDays>()
  for day in days {
    if parts.is_empty() or client.changes_rules_on(day.from) {
      parts.push(day)
    } else {
      parts[parts.size - 1] = parts[parts.size - 1].followed_by(day)
    }
  }

  parts
}

fn PeriodDay.of(day: CountedDays, client: Client, now: Moment) -> PeriodDay {
  claim every expected: Expected {
    if day.from == day.to and day.counts(client, expected, now) {
      result.counts(client, expected, now)
    }
  }

  PeriodDay {
    day: day.from,
    is_over: client.business_day(day.from).end <= now,
    total: day.totals.figures(client.clock),
    targets_met: TargetsMet.of(client.rules_on(day.from).targets, day.totals.calls.verdicts),
  }
}

fn Part.of(days: CountedDays, client: Client) -> Part {
  claim every expected: Expected, now: Moment {
    if days.counts(client, expected, now) { result.counts(client, expected, now) }
  }

  rules = client.rules_on(days.from)
  Part {
    from: days.from,
    to: days.to,
    rules,
    total: days.totals.figures(client.clock),
    targets_met: TargetsMet.of(rules.targets, days.totals.calls.verdicts),
  }
}
