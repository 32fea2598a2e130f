// Why looking up a set of ids finds each call once.
part of history

spec fn call_with(id: Text, state: State, now: Moment) -> Call? { state.calls.row(id)?.as_of(now) }

spec fn calls_with(ids: [Text], state: State, now: Moment) -> List<Call> {
  ids.filter_map(id => call_with(id, state, now))
}

proof fn lookups_are_exact(ids: Set<Text>, state: State, queue: Str, span: Span, now: Moment) {
  spec found = calls_with(ids.keys(), state, now)
  claim if names_every_caller(ids, state, queue, span, now) {
    have_same_callers(found, all_calls(state, now), queue, span)
  }

  if not names_every_caller(ids, state, queue, span, now) { return }
  prove every call in found + all_calls(state, now) {
    if waited(call, queue, span) { found.count_of(call) == all_calls(state, now).count_of(call) }
  } by {
    lookup_is_exact(ids, state, call, now)
  }
}

proof fn lookup_is_exact(ids: Set<Text>, state: State, call: Call, now: Moment) {
  require every (id, log) in state.calls.entries() {
    if identical(log.as_of(now), some(call)) { ids.has(id) }
  }

  claim calls_with(ids.keys(), state, now).count_of(call) == all_calls(state, now).count_of(call)

  rows = state.calls.entries()
  stored = rows.map(it => it.0)
  prove stored.all_distinct(it => it)
  prove ids.keys().all_distinct(it => it)
  counting.same_members_count(
    ids.keys(),
    stored,
    id => identical(call_with(id, state, now), some(call)),
  )
  counting.filter_map_count(ids.keys(), id => call_with(id, state, now), call)
  counting.filter_map_count(rows, ((_, log)) => log.as_of(now), call)
  prove stored.count(id => identical(call_with(id, state, now), some(call)))
    == rows.count(((_, log)) => identical(log.as_of(now), some(call)))
}

pub proof fn same_callers_have_same_waits(found: [Call], all: [Call], queue: Str, span: Span) {
  claim if have_same_callers(found, all, queue, span) {
    every wait: Wait {
      if wait.queue == queue and touches(wait, span) {
        waits_of(found).count_of(wait) == waits_of(all).count_of(wait)
      }
    }
  }

  if not have_same_callers(found, all, queue, span) { return }
  prove every wait: Wait {
    if wait.queue == queue and touches(wait, span) {
      waits_of(found).count_of(wait) == waits_of(all).count_of(wait)
    }
  } by {
    counting.flat_map_count(found, call => call.waits, wait)
    counting.flat_map_count(all, call => call.waits, wait)
    counting.same_sum(found, all, it => waited(it, queue, span), it => it.waits.count_of(wait))
  }
}
