// The reports. Each is counted afresh from the events, and stops at the present until it `is_over`.
import error
import json { Json }
import ./call { Wait }
import ./client { Client }
import ./flow { Flow }
import ./history
import ./hundredths { Hundredths, seconds }
import ./judging { Rules }
import ./local_clock { Day, LocalClock }
import ./long_status { LongStatus }
import ./names { Names }
import ./outrun { Activity, Shortfall }
import ./roster { Post, StaffedStatuses }
import ./span { Span }
import ./state { State }
import ./targets { TargetsMet }
import ./workload { Expected, Figures, Workload }

pub data Asked { day: Day, interval: Duration, now: Moment } where interval > 0s

fn Asked.so_far(self, whole: Span) -> Span {
  whole.until(@now) else fail error.new(404, code: "not_begun")
}

spec fn Asked.part_of(self, whole: Span) -> Span {
  Span { start: whole.start, end: max(whole.start, min(whole.end, @now)) }
}

// Whether the total up to now, and the figures for each interval of that, count what's expected.
spec fn Asked.is_answered(
  self,
  whole: Span,
  total: Figures,
  intervals: [Figures],
  expected: Expected,
) -> Bool {
  periods = @part_of(whole).intervals(@interval)
  total.counts(@part_of(whole), expected)
    and intervals.size == periods.size
    and every i, period in periods { intervals[i].counts(period, expected) }
}

pub data DayReport is Json {
  client: Text,
  day: Day,
  is_over: Bool,
  queues: Names,
  rules: Rules,
  staffed_statuses: StaffedStatuses,
  total: Figures,
  targets_met: TargetsMet,
  intervals: List<Figures>,
}

pub fn client_day(state: State, id: Str, asked: Asked) -> DayReport {
  claim if succeeds and history.index_missed_none(state, asked.now) {
    state.clients.row(id) is some(own)
      and asked.is_answered(
        own.business_day(asked.day),
        result.total,
        result.intervals,
        workload.expected_of(own, state, asked.now),
      )
  }

  claim if succeeds {
    state.clients.row(id) is some(own)
      and result.rules == own.rules_on(asked.day)
      and result.targets_met.is_true_of(result.rules.targets, result.total.answering.verdicts)
  }

  client = error.found(state.clients.get(id))
  whole = client.business_day(asked.day)
  span = asked.so_far(whole)
  roster = history.roster(state, client.posts(), span)
  work = Workload.of(state, client, roster, span, asked.now)
  proof workload.figures_are_true(work, workload.expected_of(client, state, asked.now), span)
  rules = client.rules_on(asked.day)
  total = work.figures(span, client.clock)
  DayReport {
    client: id,
    day: asked.day,
    is_over: span == whole,
    queues: client.queues,
    rules,
    staffed_statuses: client.staffed_statuses,
    total,
    targets_met: TargetsMet.of(rules.targets, total.answering.verdicts),
    intervals: span.intervals(asked.interval).map(it => work.figures(it, client.clock)),
  }
}

pub data ClientShare { client: Text, total: Figures }
pub data Unassigned { name: Text, queue: Flow }

// `total` and `intervals` are of all the clients' calls, each judged by its own client's rules.
pub data ShiftReport is Json {
  shift: Text,
  day: Day,
  is_over: Bool,
  total: Figures,
  intervals: List<Figures>,
  clients: List<ClientShare>,
  unassigned_queues: List<Unassigned>,
  long_statuses: List<LongStatus>,
}

// Whether there's a share for each client, which counts what that client's own days would.
spec fn are_shares(
  shares: [ClientShare],
  clients: [(Text, Client)],
  state: State,
  span: Span,
  now: Moment,
) -> Bool {
  shares.size == clients.size and every i, (id, client) in clients {
    shares[i].client == id
      and shares[i].total.counts(span, workload.expected_of(client, state, now))
  }
}

pub fn shift_day(state: State, id: Str, asked: Asked) -> ShiftReport {
  spec everyone = state.clients.entries()
  claim if succeeds and history.index_missed_none(state, asked.now) {
    state.shifts.row(id) is some(own)
      and are_shares(result.clients, everyone, state, asked.part_of(own.on(asked.day)), asked.now)
      and asked.is_answered(
        own.on(asked.day),
        result.total,
        result.intervals,
        workload.expected_of_all(everyone, state, asked.now),
      )
  }

  shift = error.found(state.shifts.get(id))
  whole = shift.on(asked.day)
  span = asked.so_far(whole)
  posts = all_posts(state)
  roster = history.roster(state, posts, span)

  // Staffing isn't added up from the clients', since they may share an agent.
  var center = Workload.staffed_by(roster.staffed(posts)), clients = List<ClientShare>()
  for done, (name, client) in state.clients.all().to_list() {
    invariant if history.index_missed_none(state, asked.now) {
      are_shares(clients, everyone[..done], state, span, asked.now)
        and center.has_just(workload.expected_of_all(everyone[..done], state, asked.now), span)
    }

    work = Workload.of(state, client, roster, span, asked.now)
    proof workload.figures_are_true(work, workload.expected_of(client, state, asked.now), span)
    clients.push(ClientShare { client: name, total: work.figures(span, shift.clock) })

    spec before = center
    spec added = work
    center.add_calls_of(work)
    proof workload.one_more_client(before, added, center, everyone, done, state, span, asked.now)
  }

  proof workload.figures_are_true(
    center,
    workload.expected_of_all(everyone, state, asked.now),
    span,
  )
  ShiftReport {
    shift: id,
    day: asked.day,
    is_over: span == whole,
    total: center.figures(span, shift.clock),
    intervals: span.intervals(asked.interval).map(it => center.figures(it, shift.clock)),
    clients,
    unassigned_queues: unassigned(state, span, asked.now),
    long_statuses: long_status.during(state, posts, span, asked.now, shift.clock),
  }
}

// With no client there are no rules to judge a queue's calls by, but they mustn't go unnoticed.
fn unassigned(state: State, span: Span, now: Moment) -> List<Unassigned> {
  state.queues.all().keys().filter_map(name => {
    if state.clients.count_by(it => it.queue, name) > 0 { return none }
    flow = Flow.during(span, history.waits(state, name, span, now))
    was_used = flow.waiting_at_start + flow.arrived_new + flow.arrived_by_transfer > 0
    if was_used { Unassigned { name, queue: flow } } else { none }
  })
}

fn all_posts(state: State) -> List<Post> {
  state.clients.all().values().flat_map(client => client.posts())
}

pub data QueueShortfall { client: Text, queue: Text, outrun_seconds: Hundredths, worst: Worst }
pub data Worst { at: Text, waiting: Int, available: Int, staffed: Int }
pub data ShortInterval { start: Text, end: Text, queues: List<QueueShortfall> = [] }

// Has only the intervals in which some queue outran its staffing.
pub data ShortfallReport is Json {
  shift: Text,
  day: Day,
  is_over: Bool,
  intervals: List<ShortInterval>,
  long_statuses: List<LongStatus>,
}

// Each queue is taken alone, so that agents who are idle on one can't hide callers on another.
pub fn shortfalls(state: State, id: Str, asked: Asked) -> ShortfallReport {
  shift = error.found(state.shifts.get(id))
  whole = shift.on(asked.day)
  span = asked.so_far(whole)
  posts = all_posts(state)
  roster = history.roster(state, posts, span)
  intervals = span.intervals(asked.interval)
  clock = shift.clock

  var listed =
    intervals.map(it => ShortInterval { start: clock.format(it.start), end: clock.format(it.end) })
  for row in state.clients.all() {
    client = row.value()
    for post in client.posts() {
      activity = Activity {
        stays: history.waits(state, post.queue, span, asked.now).map(it => with_limit(it, client)),
        available: roster.available(post.queue),
        staffed: roster.staffed([post]),
      }

      list_queue(edit listed, row.key(), post.queue, activity, span, intervals, clock)
    }
  }

  listed.retain(interval => not interval.queues.is_empty())
  ShortfallReport {
    shift: id,
    day: asked.day,
    is_over: span == whole,
    intervals: listed,
    long_statuses: long_status.during(state, posts, span, asked.now, clock),
  }
}

fn with_limit(wait: Wait, client: Client) -> outrun.Stay {
  outrun.Stay.of(wait, 1s * client.rules_at(wait.entered).prompt_within_seconds)
}

// Adds the queue to each interval in which it was outrun. `listed` has an item for each interval.
fn list_queue(
  edit listed: List<ShortInterval>,
  client: Str,
  queue: Str,
  activity: Activity,
  span: Span,
  intervals: [Span],
  clock: LocalClock,
) {
  require listed.size == intervals.size

  claim listed.size == intervals.size
  claim every i, interval in intervals {
    listed[i].follows((old listed)[i], client, queue, activity, interval, clock)
  }

  for done, found in activity.shortfalls(span, intervals) {
    short = found else continue
    entry = QueueShortfall {
      client,
      queue,
      outrun_seconds: seconds(short.length.micros()),
      worst: Worst {
        at: clock.format(short.worst_at),
        waiting: short.worst.waiting,
        available: short.worst.available,
        staffed: short.worst.staffed,
      },
    }

    listed[done].queues.push(entry)
  }
}

// Whether this is `before` with one true entry for the queue, or with none if it was never outrun.
spec fn ShortInterval.follows(
  self,
  before: ShortInterval,
  client: Str,
  queue: Str,
  activity: Activity,
  interval: Span,
  clock: LocalClock,
) -> Bool {
  if activity.is_calm(interval) { return self == before }

  entry = @queues.last() else return false
  @start == before.start
    and @end == before.end
    and @queues == before.queues + [entry]
    and entry.client == client
    and entry.queue == queue
    and any short: Shortfall {
      activity.has_shortfall(interval, short) and entry.shows(short, clock)
    }
}

spec fn QueueShortfall.shows(self, short: Shortfall, clock: LocalClock) -> Bool {
  -5_000 <= short.length.micros() - 10_000 * @outrun_seconds.units < 5_000
    and @worst.at == clock.format(short.worst_at)
    and @worst.waiting == short.worst.waiting
    and @worst.available == short.worst.available
    and @worst.staffed == short.worst.staffed
}
