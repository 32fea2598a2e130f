// Finds what was going on during a span of time, without reading the rest of the stored history.
import ./call { Call, Wait }
import ./call_log { brief_wait }
import ./roster { Post, Roster }
import ./span { Span }
import ./state { State }

// Each call that waited in the queue during the span, once, as it stood at `now`. There may be a
// few others too, since whatever counts them tests their times again.
pub fn calls(state: State, queue: Str, span: Span, now: Moment) -> List<Call> {
  brief = state.calls.all_by(it => it.brief_wait_entered)
  long = state.calls.all_by(it => it.long_wait_left)
  var ids = Set.of(brief.from((queue, span.start - brief_wait)).before((queue, span.end)).keys())
  ids.extend(long.under(queue).from((queue, span.start)).keys())

  ids.filter_map(id => {
    log = state.calls.get(id) else panic("an indexed call is stored")
    call.rebuild(log.events.filter(event => event.at < now))
  })
}

pub fn waits(state: State, queue: Str, span: Span, now: Moment) -> List<Wait> {
  calls(state, queue, span, now).flat_map(call => call.waits_in(queue))
}

// The duties of everyone who has ever served one of the posts.
pub fn roster(state: State, posts: [Post], span: Span) -> Roster {
  var agents = Set<Text>()
  for post in posts {
    for (_, agent) in state.queue_agents.all().under(post.queue).keys() { agents.add(agent) }
  }

  var found = Roster()
  for agent in agents {
    at_start = state.statuses.all().under(agent).before((agent, span.start)).reversed().limit(1)
    during = state.statuses.all().from((agent, span.start)).before((agent, span.end))
    rows = at_start.to_list() + during.to_list()
    found.add_agent(rows.map(((key, change)) => (key.1, change)), span)
  }

  found
}
