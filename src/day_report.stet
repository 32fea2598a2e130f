// A client's report on one of its business days.
import error
import json { Json }
import ./history
import ./judging { Rules }
import ./local_clock { Day }
import ./names { Names }
import ./reports { Asked }
import ./roster { StaffedStatuses }
import ./state { State }
import ./targets { TargetsMet }
import ./workload { Figures, Workload }

pub data DayReport is Json {
  client: Text,
  day: Day,
  is_over: Bool,
  queues: Names,
  rules: Rules,
  staffed_statuses: StaffedStatuses,
  total: Figures,
  targets_met: TargetsMet,
  intervals: List<Figures>,
}

pub fn client_day(state: State, id: Str, asked: Asked) -> DayReport {
  claim if succeeds and history.index_missed_none(state, asked.now) {
    state.clients.row(id) is some(own)
      and asked.is_answered(
        own.business_day(asked.day),
        result.total,
        result.intervals,
        workload.expected_of(own, state, asked.now),
      )
  }

  claim if succeeds {
    state.clients.row(id) is some(own)
      and result.rules == own.rules_on(asked.day)
      and result.targets_met.is_true_of(result.rules.targets, result.total.answering.verdicts)
  }

  client = error.found(state.clients.get(id))
  whole = client.business_day(asked.day)
  span = reports.until_now(whole, asked.now)
  work = Workload.of_day(state, client, span, asked.now)
  rules = client.rules_on(asked.day)
  total = work.figures(span, client.clock)
  DayReport {
    client: id,
    day: asked.day,
    is_over: span == whole,
    queues: client.queues,
    rules,
    staffed_statuses: client.staffed_statuses,
    total,
    targets_met: TargetsMet.of(rules.targets, total.answering.verdicts),
    intervals: span.intervals(asked.interval).map(it => work.figures(it, client.clock)),
  }
}
