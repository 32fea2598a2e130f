// The work of some queues, from which a day's, a shift's or an interval's figures are all counted.
part proofs/workload

import json { Json }
import ./answering { Answering, Judged, Tally }
import ./call { Call, Wait }
import ./client { Client }
import ./counting
import ./flow { Flow }
import ./history
import ./local_clock { LocalClock }
import ./names { Name }
import ./roster { Roster }
import ./span { Span }
import ./staffing { Staffing }
import ./state { State }

pub type Workload { incoming: List<Judged> = [], waits: List<Wait> = [], staffed: List<Span> }

pub fn Workload.staffed_by(take staffed: List<Span>) -> Workload { Workload { staffed } }

// The calls and waits that a report ought to count.
pub spec data Expected { calls: List<Judged>, waits: List<Wait> }

// Out of all that's stored, a client's calls are those that first entered one of its queues, each
// judged by its rules. Its waits are the stays in those queues.
pub spec fn expected_of(client: Client, state: State, now: Moment) -> Expected {
  all = history.all_calls(state, now)
  own = all.filter(call => client.queues.has(call.waits[0].queue))
  Expected {
    calls: own.map(call => Judged.of(call, client, now)),
    waits: history.waits_of(all).filter(wait => client.queues.has(wait.queue)),
  }
}

pub spec fn expected_of_all(clients: [(Text, Client)], state: State, now: Moment) -> Expected {
  Expected {
    calls: clients.flat_map(((_, client)) => expected_of(client, state, now).calls),
    waits: clients.flat_map(((_, client)) => expected_of(client, state, now).waits),
  }
}

// Whether it has just the expected calls and waits, with none missed and none doubled, as far as
// the span goes.
pub spec fn Workload.matches_expected(self, expected: Expected, span: Span) -> Bool {
  has_calls = every call: Judged {
    if span.has(call.arrived) { @incoming.count_of(call) == expected.calls.count_of(call) }
  }

  has_waits = every wait: Wait {
    if history.touches(wait, span) { @waits.count_of(wait) == expected.waits.count_of(wait) }
  }

  has_calls and has_waits
}

// A client's work during one of its days, or as much of that as has passed.
pub fn Workload.of_day(state: State, client: Client, day: Span, now: Moment) -> Workload {
  claim if history.index_missed_none(state, now) {
    result.matches_expected(expected_of(client, state, now), day)
  }

  Workload.of(state, client, history.roster(state, client.posts(), day), day, now)
}

pub fn Workload.of(
  state: State,
  client: Client,
  roster: Roster,
  span: Span,
  now: Moment,
) -> Workload {
  claim if history.index_missed_none(state, now) {
    result.matches_expected(expected_of(client, state, now), span)
  }

  spec all = history.all_calls(state, now)
  var work = Workload.staffed_by(roster.staffed(client.posts()))
  queues = client.queues.keys()
  for done, queue in queues {
    invariant if history.index_missed_none(state, now) {
      work.has_queues(queues[..done], all, client, span, now)
    }

    calls = history.calls(state, queue, span, now)
    spec before = work
    work.add_queue(queue, calls, client, now)

    // The queues are a set, so none is added twice.
    prove not queues[..done].has(queue)
    proof one_more_queue(before, work, queues[..done], queue, calls, all, client, span, now)
  }

  proof all_queues(work, client, state, span, now)
  work
}

// A call that passes through several queues is an incoming call only in the first.
fn Workload.add_queue(edit self, queue: Str, calls: [Call], client: Client, now: Moment) {
  claim @adds(old self, queue, calls, client, now)

  for done, call in calls {
    invariant @adds(old self, queue, calls[..done], client, now)

    if call.first_queue() == queue { @incoming.push(Judged.of(call, client, now)) }
    @waits.append(call.waits_in(queue))
  }
}

// Whether its calls and waits are `a`'s and then `b`'s.
pub spec fn Workload.is_concatenation_of(self, a: Workload, b: Workload) -> Bool {
  identical(@incoming, a.incoming + b.incoming) and identical(@waits, a.waits + b.waits)
}

// It leaves the staffing alone.
pub fn Workload.add_calls_and_waits_of(edit self, take other: Workload) {
  claim @is_concatenation_of(old self, old other)

  @incoming.append(take other.incoming)
  @waits.append(take other.waits)
}

pub data Figures is Json {
  start: Text,
  end: Text,
  answering: Answering,
  queue: Flow,
  staffing: Staffing,
}

pub spec fn Figures.counts(self, span: Span, expected: Expected) -> Bool {
  @answering.counts(span, expected.calls) and @queue.counts(span, expected.waits)
}

pub fn Workload.figures(self, span: Span, clock: LocalClock) -> Figures {
  claim every expected: Expected, whole: Span {
    if @matches_expected(expected, whole) and whole.start <= span.start and span.end <= whole.end {
      result.counts(span, expected)
    }
  }

  @totals(span).figures(clock)
}

// What the figures of a span are worked out from, with nothing rounded.
pub data Totals { span: Span, calls: Tally, queue: Flow, staffed_micros: i128 }

pub spec fn Totals.counts(self, expected: Expected) -> Bool {
  @calls.counts(@span, expected.calls) and @queue.counts(@span, expected.waits)
}

pub fn Workload.totals(self, span: Span) -> Totals {
  claim result.span == span
  claim every expected: Expected {
    if @matches_expected(expected, span) { result.counts(expected) }
  } by {
    totals_are_true(self, expected, result)
  }

  Totals {
    span,
    calls: Tally.during(span, @incoming),
    queue: Flow.during(span, @waits),
    staffed_micros: @staffed.sum(stretch => i128(span.overlap(stretch).micros())),
  }
}

pub fn Totals.followed_by(self, next: Totals) -> Totals {
  require @span.end == next.span.start

  claim result.span.start == @span.start and result.span.end == next.span.end
  claim every expected: Expected {
    if @counts(expected) and next.counts(expected) { result.counts(expected) }
  } by {
    answering.counts_add_up(result.span, @span, next.span, expected.calls)
    flow.counts_add_up(result.span, @span, next.span, expected.waits)
  }

  Totals {
    span: Span { start: @span.start, end: next.span.end },
    calls: @calls.plus(next.calls),
    queue: @queue.followed_by(next.queue),
    staffed_micros: @staffed_micros + next.staffed_micros,
  }
}

pub fn Totals.figures(self, clock: LocalClock) -> Figures {
  claim every expected: Expected {
    if @counts(expected) { result.counts(@span, expected) }
  }

  Figures {
    start: clock.format(@span.start),
    end: clock.format(@span.end),
    answering: Answering.of(@calls),
    queue: @queue,
    staffing: Staffing.of(@span, @staffed_micros),
  }
}
