// The reports. Each is counted afresh from the events, and stops at the present until it `is_over`.
import error
import json { Json }
import ./client { Client }
import ./history
import ./judging { Rules }
import ./local_clock { Day }
import ./roster { StaffedStatuses }
import ./span { Span }
import ./state { State }
import ./workload { Figures, Workload }

pub data Asked { day: Day, interval: Duration, now: Moment } where interval > 0s

fn Asked.so_far(self, whole: Span) -> Span {
  whole.until(@now) else fail error.new(404, code: "not_begun")
}

pub data DayReport is Json {
  client: Text,
  day: Day,
  is_over: Bool,
  rules: Rules,
  staffed_statuses: StaffedStatuses,
  total: Figures,
  intervals: List<Figures>,
}

pub fn client_day(state: State, id: Str, asked: Asked) -> DayReport {
  client = error.found(state.clients.get(id))
  whole = client.business_day(asked.day)
  span = asked.so_far(whole)
  roster = history.roster(state, client.posts(), span)
  work = Workload.of(state, client, roster, span, asked.now)
  DayReport {
    client: id,
    day: asked.day,
    is_over: span == whole,
    rules: client.rules,
    staffed_statuses: client.staffed_statuses,
    total: work.figures(span, client.clock),
    intervals: span.intervals(asked.interval).map(it => work.figures(it, client.clock)),
  }
}

pub data ClientShare { client: Text, total: Figures }

// `total` and `intervals` are of all the clients' calls, each judged by its own client's rules.
pub data ShiftReport is Json {
  shift: Text,
  day: Day,
  is_over: Bool,
  total: Figures,
  intervals: List<Figures>,
  clients: List<ClientShare>,
}

pub fn shift_day(state: State, id: Str, asked: Asked) -> ShiftReport {
  shift = error.found(state.shifts.get(id))
  whole = shift.on(asked.day)
  span = asked.so_far(whole)
  posts = state.clients.all().values().flat_map(client => client.posts())
  roster = history.roster(state, posts, span)

  // Staffing isn't added up from the clients', since they may share an agent.
  var center = Workload.staffed_by(roster.staffed(posts)), clients = List<ClientShare>()
  for row in state.clients.all() {
    work = Workload.of(state, row.value(), roster, span, asked.now)
    clients.push(ClientShare { client: row.key(), total: work.figures(span, shift.clock) })
    center.add_calls_of(work)
  }

  ShiftReport {
    shift: id,
    day: asked.day,
    is_over: span == whole,
    total: center.figures(span, shift.clock),
    intervals: span.intervals(asked.interval).map(it => center.figures(it, shift.clock)),
    clients,
  }
}
