import ./call { Exit }
import ./sample_calls { second }

type Second = Int where 0 <= it <= 12

fn span(a: Int, b: Int) -> Span { Span { start: second(min(a, b)), end: second(max(a, b)) } }

fn wait(a: Int, b: Int?) -> Wait {
  exit = b.map(other => Exit { at: second(max(a, other)), kind: :answered })
  Wait { queue: "q", is_transfer: false, entered: second(min(a, b else a)), exit }
}

// Each agent is free, and nobody waits long enough to be overdue.
fn calm(waits: [Wait], agents: [Span]) -> Activity {
  stays = waits.map(it => Stay.of(it, 20s))
  Activity { stays, available: agents, staffed: agents }
}

test "one agent taking over from another leaves no gap" {
  expect find(span(0, 10), calm([wait(2, 8)], [span(5, 10), span(0, 5)])).is_empty()
}

test "a caller who waits in an unstaffed queue is a shortfall in every interval" {
  outruns = find(span(0, 10), calm([wait(3, none)], []))
  expect Shortfall.during(span(0, 3), outruns) is none
  expect Shortfall.during(span(5, 10), outruns)
    == Shortfall { length: 5s, worst_at: second(5), worst: Heads { waiting: 1 } }
}

test "a wait that's a microsecond past the limit is a shortfall" {
  busy = Activity { stays: [Stay.of(wait(0, 5), 5s - 1us)], available: [], staffed: [span(0, 10)] }

  expect Shortfall.during(span(0, 10), find(span(0, 10), busy))?.length == 1us
}

test "agrees with a head count at every second" (
  waits_and_limits: List<(Second, Second?, Second)>,
  free_stretches: List<(Second, Second)>,
  stretches: List<(Second, Second)>,
  ends: (Second, Second),
) {
  stays = waits_and_limits.map(((a, b, limit)) => Stay.of(wait(a, b), 1s * limit))
  available = free_stretches.map(((a, b)) => span(a, b))
  staffed = stretches.map(((a, b)) => span(a, b))
  interval = span(ends.0, ends.1)

  var expected: Shortfall? = none
  for n in max(interval.start.seconds(), 2)..min(interval.end.seconds(), 11) {
    at = second(n)
    callers = stays.filter(it => it.entered <= at and (it.exit is not some(exit) or at < exit.at))
    heads = Heads {
      waiting: callers.size,
      overdue: callers.count(it => at - it.entered >= it.prompt_within),
      available: available.count(it => it.start <= at < it.end),
      staffed: staffed.count(it => it.start <= at < it.end),
    }

    gap = heads.waiting - heads.available
    if heads.waiting <= heads.staffed and (gap <= 0 or heads.overdue == 0) { continue }

    this_second = Shortfall { length: 1s, worst_at: at, worst: heads }
    so_far = expected else Shortfall { ..this_second, length: 0s }
    worst = if gap > so_far.worst.waiting - so_far.worst.available { this_second } else { so_far }
    expected = Shortfall { ..worst, length: so_far.length + 1s }
  }

  activity = Activity { stays, available, staffed }
  expect Shortfall.during(interval, find(span(2, 11), activity)) == expected
}
