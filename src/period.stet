// A client's report on a run of business days, such as a month.
//
// A period's calls may not fit in a request's memory. So it's counted a day at a time, and only
// each day's exact totals are kept.
import error
import json { Json }
import ./client { Client }
import ./history
import ./judging { Rules }
import ./local_clock { Day }
import ./span { Span }
import ./state { State }
import ./targets { TargetsMet }
import ./workload { Figures, Totals, Workload }

const max_days = 92

pub data PeriodDay { day: Day, is_over: Bool, total: Figures, targets_met: TargetsMet }

// The days between one change of rules and the next.
pub data Part { from: Day, to: Day, rules: Rules, total: Figures, targets_met: TargetsMet }

// `days` and `parts` have only the days that have begun.
pub data PeriodReport is Json {
  client: Text,
  from: Day,
  to: Day,
  is_over: Bool,
  total: Figures,
  days: List<PeriodDay>,
  parts: List<Part>,
}

pub fn report(state: State, id: Str, from: Day, to: Day, now: Moment) -> PeriodReport {
  client = error.found(state.clients.get(id))
  length = to.day_number() - from.day_number() + 1
  if length < 1 or length > max_days {
    fail error.bad_request("a period has 1 to {max_days} days", code: "bad_period")
  }

  days = days_begun(state, client, from, to, now)
  if days.is_empty() { fail error.new(404, code: "not_begun") }

  PeriodReport {
    client: id,
    from,
    to,
    is_over: client.business_day(to).end <= now,
    total: joined(days).totals.figures(client.clock),
    days: days.map(run => PeriodDay.of(run, client, now)),
    parts: joined_between_changes(days, client).map(run => Part.of(run, client)),
  }
}

// The business days `from` through `to`, as far as the present.
data Run { from: Day, to: Day, totals: Totals }

fn Run.followed_by(self, next: Run) -> Run {
  Run { from: @from, to: next.to, totals: @totals.followed_by(next.totals) }
}

// Returns a run for each day.
fn days_begun(state: State, client: Client, from: Day, to: Day, now: Moment) -> List<Run> {
  var days = List<Run>()
  for day in from.through(to) {
    span = client.business_day(day).until(now) else break
    days.push(Run { from: day, to: day, totals: count(state, client, span, now) })
  }

  days
}

fn count(state: State, client: Client, span: Span, now: Moment) -> Totals {
  roster = history.roster(state, client.posts(), span)
  work = Workload.of(state, client, roster, span, now)
  work.totals(span)
}

fn joined(days: [Run]) -> Run {
  require not days.is_empty()

  var whole = days[0]
  for day in days[1..] { whole = whole.followed_by(day) }
  whole
}

fn joined_between_changes(days: [Run], client: Client) -> List<Run> {
  var parts = List<Run>()
  for day in days {
    if parts.is_empty() or client.changes_rules_on(day.from) {
      parts.push(day)
    } else {
      parts[parts.size - 1] = parts[parts.size - 1].followed_by(day)
    }
  }

  parts
}

fn PeriodDay.of(run: Run, client: Client, now: Moment) -> PeriodDay {
  PeriodDay {
    day: run.from,
    is_over: client.business_day(run.from).end <= now,
    total: run.totals.figures(client.clock),
    targets_met: TargetsMet.of(client.rules_on(run.from).targets, run.totals.calls.verdicts),
  }
}

fn Part.of(run: Run, client: Client) -> Part {
  rules = client.rules_on(run.from)
  Part {
    from: run.from,
    to: run.to,
    rules,
    total: run.totals.figures(client.clock),
    targets_met: TargetsMet.of(rules.targets, run.totals.calls.verdicts),
  }
}
