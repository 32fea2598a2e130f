// Finds the statuses that have lasted so long that the agent's sign-off was probably lost.
import json { Json }
import ./agent { Status, StatusChange, StatusKey }
import ./history
import ./local_clock { LocalClock }
import ./roster { Post }
import ./span { Span }
import ./state { State }

const shortest = 12h

// `until` is none while the status lasts.
pub data LongStatus { agent: Text, status: Status, since: Text, until: Text? }
pub LongStatus is Json { writes_null = true }

data Stint { agent: Text, status: Status, since: Moment, until: Moment? }

// Those that name one of the posts and cover some moment of the span, which ends by `now`.
pub fn during(
  state: State,
  posts: [Post],
  span: Span,
  now: Moment,
  clock: LocalClock,
) -> List<LongStatus> {
  queues = Set.of(posts.map(post => post.queue))
  var found = List<Stint>()
  for agent in history.agents_on(state, posts) {
    found.append(long_stints(state, agent, queues, span, now))
  }

  // They're sorted first, since times don't sort as text when the clock changes.
  found.sort_by(stint => (stint.since, stint.agent[..]))
  found.map(stint => LongStatus {
    agent: stint.agent,
    status: stint.status,
    since: clock.format(stint.since),
    until: stint.until.map(at => clock.format(at)),
  })
}

// An agent may change status thousands of times in a shift, so this goes back in long steps.
fn long_stints(
  state: State,
  agent: Str,
  queues: Set<Text>,
  span: Span,
  now: Moment,
) -> List<Stint> {
  var found = List<Stint>(), moment = span.end - 1us
  while status_at(state, agent, moment) is some((key, change)) {
    (since, until) = (key.1, next_change(state, key, now))
    lasted = Span { start: since, end: until else now }
    if span.overlap(lasted) == 0s { break }

    is_on_queue = change.status is not :offline and change.queues.any(queue => queues.has(queue))
    if is_on_queue and lasted.length() >= shortest {
      found.push(Stint { agent, status: change.status, since, until })
    }

    // Any earlier status that's long enough had begun by then.
    moment = since - shortest
  }

  found
}

fn status_at(state: State, agent: Str, moment: Moment) -> (StatusKey, StatusChange)? {
  state.statuses.all().under(agent).through((agent, moment)).reversed().limit(1).to_list().first()
}

fn next_change(state: State, key: StatusKey, now: Moment) -> Moment? {
  later = state.statuses.all().after(key).before((key.0, now))
  later.limit(1).keys().first().map(next => next.1)
}
