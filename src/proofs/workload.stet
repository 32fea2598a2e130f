// Why going through a client's queues one at a time picks up each call and each wait once.
part of workload

spec fn is_judged_as(call: Call, judged: Judged, client: Client, now: Moment) -> Bool {
  identical(Judged.of(call, client, now), judged)
}

spec fn first_in(queue: Str, calls: [Call], judged: Judged, client: Client, now: Moment) -> Int {
  calls.sum(call => Int(call.waits[0].queue == queue and is_judged_as(call, judged, client, now)))
}

spec fn Workload.adds(
  self,
  before: Workload,
  queue: Str,
  calls: [Call],
  client: Client,
  now: Moment,
) -> Bool {
  every judged: Judged {
    @incoming.count_of(judged)
      == before.incoming.count_of(judged) + first_in(queue, calls, judged, client, now)
  }
    and every wait: Wait {
      @waits.count_of(wait)
        == before.waits.count_of(wait)
          + if wait.queue == queue { history.waits_of(calls).count_of(wait) } else { 0 }
    }
}

spec fn first_in_any(
  queues: [Name],
  calls: [Call],
  judged: Judged,
  client: Client,
  now: Moment,
) -> Int {
  calls.sum(
    call => Int(queues.has(call.waits[0].queue) and is_judged_as(call, judged, client, now))
  )
}

spec fn Workload.has_queues(
  self,
  queues: [Name],
  all: [Call],
  client: Client,
  span: Span,
  now: Moment,
) -> Bool {
  every judged: Judged {
    if span.has(judged.arrived) {
      @incoming.count_of(judged) == first_in_any(queues, all, judged, client, now)
    }
  }
    and every wait: Wait {
      if history.touches(wait, span) {
        @waits.count_of(wait)
          == if queues.has(wait.queue) { history.waits_of(all).count_of(wait) } else { 0 }
      }
    }
}

proof fn one_more_queue(
  before: Workload,
  after: Workload,
  done: [Name],
  queue: Name,
  calls: [Call],
  all: [Call],
  client: Client,
  span: Span,
  now: Moment,
) {
  require not done.has(queue), after.adds(before, queue, calls, client, now)

  claim if before.has_queues(done, all, client, span, now)
      and history.have_same_callers(calls, all, queue, span) {
    after.has_queues(done + [queue], all, client, span, now)
  }

  if not history.have_same_callers(calls, all, queue, span) { return }
  history.same_callers_have_same_waits(calls, all, queue, span)
  prove every judged: Judged {
    if span.has(judged.arrived) {
      first_in_any(done + [queue], all, judged, client, now)
        == first_in_any(done, all, judged, client, now)
          + first_in(queue, calls, judged, client, now)
    }
  } by {
    counting.same_sum(
      calls,
      all,
      it => history.waited(it, queue, span),
      call => Int(call.waits[0].queue == queue and is_judged_as(call, judged, client, now)),
    )
    prove first_in(queue, calls, judged, client, now) == first_in(queue, all, judged, client, now)
  }
}

proof fn all_queues(work: Workload, client: Client, state: State, span: Span, now: Moment) {
  spec all = history.all_calls(state, now)
  claim if work.has_queues(client.queues.keys(), all, client, span, now) {
    work.matches_expected(expected_of(client, state, now), span)
  }

  prove every judged: Judged {
    expected_of(client, state, now).calls.count_of(judged)
      == first_in_any(client.queues.keys(), all, judged, client, now)
  } by {
    counting.filtered_map_count(
      all,
      call => client.queues.has(call.waits[0].queue),
      call => Judged.of(call, client, now),
      judged,
    )
    prove every queue: Name { client.queues.has(queue) == client.queues.keys().has(queue) }
    prove every call in all {
      identical(Judged.of(call, client, now), judged) == is_judged_as(call, judged, client, now)
    }

    sum_same(
      all,
      call => Int(
        client.queues.has(call.waits[0].queue) and identical(Judged.of(call, client, now), judged)
      ),
      call => Int(
        client.queues.keys().has(call.waits[0].queue) and is_judged_as(call, judged, client, now)
      ),
    )
  }
}

pub proof fn one_more_client(
  before: Workload,
  added: Workload,
  after: Workload,
  clients: [(Text, Client)],
  done: Int,
  state: State,
  span: Span,
  now: Moment,
) {
  require 0 <= done < clients.size, after.is_concatenation_of(before, added)

  spec earlier = expected_of_all(clients[..done], state, now)
  spec own = expected_of(clients[done].1, state, now)
  spec both = expected_of_all(clients[..done + 1], state, now)
  claim if before.matches_expected(earlier, span) and added.matches_expected(own, span) {
    after.matches_expected(both, span)
  }
}

// If a workload has just what's expected, a count of its own calls and waits is a count of that.
proof fn totals_are_true(work: Workload, expected: Expected, totals: Totals) {
  require totals.counts(Expected { calls: work.incoming, waits: work.waits })

  claim if work.matches_expected(expected, totals.span) { totals.counts(expected) }

  if not work.matches_expected(expected, totals.span) { return }
  answering.same_calls_count_alike(totals.span, work.incoming, expected.calls)
  flow.same_waits_count_alike(totals.queue, totals.span, work.waits, expected.waits)
}
