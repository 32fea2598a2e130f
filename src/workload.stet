// The work of some queues, from which a day's, a shift's or an interval's figures are all counted.
import json { Json }
import ./answering { Answering, Judged }
import ./call { Call, Wait }
import ./client { Client }
import ./flow { Flow }
import ./history
import ./judging { Rules }
import ./local_clock { LocalClock }
import ./roster { Roster }
import ./span { Span }
import ./staffing { Staffing }
import ./state { State }

pub type Workload { incoming: List<Judged> = [], waits: List<Wait> = [], staffed: List<Span> }

pub fn Workload.staffed_by(take staffed: List<Span>) -> Workload { Workload { staffed } }

pub fn Workload.of(
  state: State,
  client: Client,
  roster: Roster,
  span: Span,
  now: Moment,
) -> Workload {
  var work = Workload.staffed_by(roster.staffed(client.posts()))
  for queue in client.queues {
    work.add_queue(queue, history.calls(state, queue, span, now), client.rules, now)
  }

  work
}

// A call that passes through several queues is an incoming call only in the first.
fn Workload.add_queue(edit self, queue: Str, calls: [Call], rules: Rules, now: Moment) {
  for call in calls {
    if call.first_queue() == queue { @incoming.push(Judged.of(call, rules, now)) }
    @waits.append(call.waits_in(queue))
  }
}

pub fn Workload.add_calls_of(edit self, take other: Workload) {
  @incoming.append(take other.incoming)
  @waits.append(take other.waits)
}

pub data Figures is Json {
  start: Text,
  end: Text,
  answering: Answering,
  queue: Flow,
  staffing: Staffing,
}

pub fn Workload.figures(self, span: Span, clock: LocalClock) -> Figures {
  Figures {
    start: clock.format(span.start),
    end: clock.format(span.end),
    answering: Answering.during(span, @incoming),
    queue: Flow.during(span, @waits),
    staffing: Staffing.during(span, @staffed),
  }
}
