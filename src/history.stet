// Finds what was going on during a span of time, without reading the rest of the stored history.
part proofs/history

import ./call { Call, Wait }
import ./call_log { brief_wait }
import ./counting
import ./roster { Post, Roster, Timesheet }
import ./span { Span }
import ./state { State }

// Every stored call, as it stood at `now`. What's found is proved against this.
pub spec fn all_calls(state: State, now: Moment) -> List<Call> {
  state.calls.entries().filter_map(((_, log)) => log.as_of(now))
}

pub spec fn waits_of(calls: [Call]) -> List<Wait> { calls.flat_map(call => call.waits) }

// Whether the wait can count in any of the span's figures.
pub spec fn touches(wait: Wait, span: Span) -> Bool {
  wait.entered < span.end and not (wait.exit is some(exit) and exit.at < span.start)
}

pub spec fn waited(call: Call, queue: Str, span: Span) -> Bool {
  call.waits.any(wait => wait.queue == queue and touches(wait, span))
}

// Whether the two have the same calls that waited in the queue during the span, and as many of
// each.
pub spec fn have_same_callers(found: [Call], all: [Call], queue: Str, span: Span) -> Bool {
  is_permutation(
    found.filter(it => waited(it, queue, span)),
    all.filter(it => waited(it, queue, span)),
  )
}

spec fn names_every_caller(
  ids: Set<Text>,
  state: State,
  queue: Str,
  span: Span,
  now: Moment,
) -> Bool {
  every (id, log) in state.calls.entries() {
    if log.as_of(now) is some(call) and waited(call, queue, span) { ids.has(id) }
  }
}

// A proof can't see into an index on disk, so the claims suppose this. history.tests checks it.
pub spec fn index_missed_none(state: State, now: Moment) -> Bool {
  every search(_, queue, span) returned ids { names_every_caller(ids, state, queue, span, now) }
}

// The ids of the calls that waited in the queue during the span, and perhaps of a few others.
fn search(state: State, queue: Str, span: Span) -> Set<Text> {
  brief = state.calls.all_by(it => it.brief_wait_entered)
  long = state.calls.all_by(it => it.long_wait_left)
  var ids = Set.of(brief.from((queue, span.start - brief_wait)).before((queue, span.end)).keys())
  ids.extend(long.under(queue).from((queue, span.start)).keys())
  ids
}

// Each call that waited in the queue during the span, once, as it stood at `now`. There may be a
// few others too, since whatever counts them tests their times again.
pub fn calls(state: State, queue: Str, span: Span, now: Moment) -> List<Call> {
  claim if index_missed_none(state, now) {
    have_same_callers(result, all_calls(state, now), queue, span)
  }

  ids = search(state, queue, span)
  found = ids.filter_map(id => {
    log = state.calls.get(id) else panic("an indexed call is stored")
    log.as_of(now)
  })

  prove identical(found, calls_with(ids.keys(), state, now))
  proof lookups_are_exact(ids, state, queue, span, now)
  found
}

pub fn waits(state: State, queue: Str, span: Span, now: Moment) -> List<Wait> {
  claim result.all(wait => wait.queue == queue)
  claim if index_missed_none(state, now) {
    every wait: Wait {
      if wait.queue == queue and touches(wait, span) {
        result.count_of(wait) == waits_of(all_calls(state, now)).count_of(wait)
      }
    }
  }

  found = calls(state, queue, span, now)
  kept = found.flat_map(call => call.waits_in(queue))
  proof same_callers_have_same_waits(found, all_calls(state, now), queue, span)
  prove every wait: Wait {
    if wait.queue == queue { kept.count_of(wait) == waits_of(found).count_of(wait) }
  } by {
    counting.flat_map_count(found, call => call.waits_in(queue), wait)
    counting.flat_map_count(found, call => call.waits, wait)
  }

  kept
}

// Everyone who has ever served one of the posts.
pub fn agents_on(state: State, posts: [Post]) -> Set<Text> {
  var agents = Set<Text>()
  for post in posts {
    for (_, agent) in state.queue_agents.all().under(post.queue).keys() { agents.add(agent) }
  }

  agents
}

// The duties of everyone who has ever served one of the posts.
pub fn roster(state: State, posts: [Post], span: Span) -> Roster {
  var found = Roster()
  for agent in agents_on(state, posts) {
    var sheet = Timesheet(span)
    for row in state.statuses.all().under(agent).before((agent, span.end)).reversed() {
      sheet.add_earlier(row.key().1, row.value())
      if sheet.is_complete() { break }
    }

    found.add_agent(sheet)
  }

  found
}
