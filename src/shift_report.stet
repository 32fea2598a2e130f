// The supervisors' report on one shift, with every client's share of it.
import json { Json }
import ./client { Client }
import ./flow { Flow }
import ./history
import ./local_clock { Day }
import ./long_status { LongStatus }
import ./reports { Asked }
import ./shift_so_far { ShiftSoFar }
import ./span { Span }
import ./state { State }
import ./workload { Figures, Workload }

pub data ClientShare { client: Text, total: Figures }
pub data Unassigned { name: Text, queue: Flow }

// `total` and `intervals` are of all the clients' calls, each judged by its own client's rules.
pub data ShiftReport is Json {
  shift: Text,
  day: Day,
  is_over: Bool,
  total: Figures,
  intervals: List<Figures>,
  clients: List<ClientShare>,
  unassigned_queues: List<Unassigned>,
  long_statuses: List<LongStatus>,
}

// Whether there's a share for each client, which counts what that client's own days would.
spec fn are_shares(
  shares: [ClientShare],
  clients: [(Text, Client)],
  state: State,
  span: Span,
  now: Moment,
) -> Bool {
  shares.size == clients.size and every i, (id, client) in clients {
    shares[i].client == id
      and shares[i].total.counts(span, workload.expected_of(client, state, now))
  }
}

pub fn shift_day(state: State, id: Str, asked: Asked) -> ShiftReport {
  spec everyone = state.clients.entries()
  claim if succeeds and history.index_missed_none(state, asked.now) {
    state.shifts.row(id) is some(own)
      and are_shares(result.clients, everyone, state, asked.part_of(own.on(asked.day)), asked.now)
      and asked.is_answered(
        own.on(asked.day),
        result.total,
        result.intervals,
        workload.expected_of_all(everyone, state, asked.now),
      )
  }

  shift = ShiftSoFar.of(state, id, asked)
  span = shift.span

  // Staffing isn't added up from the clients', since they may share an agent.
  var center = Workload.staffed_by(shift.roster.staffed(shift.posts)), clients = List<ClientShare>()
  for done, (name, client) in state.clients.all().to_list() {
    invariant if history.index_missed_none(state, asked.now) {
      are_shares(clients, everyone[..done], state, span, asked.now)
        and center.matches_expected(
          workload.expected_of_all(everyone[..done], state, asked.now),
          span,
        )
    }

    work = Workload.of(state, client, shift.roster, span, asked.now)
    clients.push(ClientShare { client: name, total: work.figures(span, shift.clock) })

    spec before = center
    spec added = work
    center.add_calls_and_waits_of(work)

    // The center now has this client's calls and waits, besides those of the clients before it.
    proof workload.one_more_client(before, added, center, everyone, done, state, span, asked.now)
  }

  ShiftReport {
    shift: id,
    day: asked.day,
    is_over: shift.is_over,
    total: center.figures(span, shift.clock),
    intervals: span.intervals(asked.interval).map(it => center.figures(it, shift.clock)),
    clients,
    unassigned_queues: unassigned(state, span, asked.now),
    long_statuses: shift.long_statuses(state, asked.now),
  }
}

// With no client there are no rules to judge a queue's calls by, but they mustn't go unnoticed.
fn unassigned(state: State, span: Span, now: Moment) -> List<Unassigned> {
  state.queues.all().keys().filter_map(name => {
    if state.clients.count_by(it => it.queue, name) > 0 { return none }
    flow = Flow.during(span, history.waits(state, name, span, now))
    was_used = flow.waiting_at_start + flow.arrived_new + flow.arrived_by_transfer > 0
    if was_used { Unassigned { name, queue: flow } } else { none }
  })
}
