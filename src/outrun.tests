import ./call { Exit }
import ./sample_calls { second }

type Second = Int where 0 <= it <= 12

fn span(a: Int, b: Int) -> Span { Span { start: second(min(a, b)), end: second(max(a, b)) } }

fn wait(a: Int, b: Int?) -> Wait {
  exit = b.map(other => Exit { at: second(max(a, other)), kind: :answered })
  Wait { queue: "q", is_transfer: false, entered: second(min(a, b else a)), exit }
}

test "one agent taking over from another leaves no gap" {
  expect find(span(0, 10), [wait(2, 8)], [span(5, 10), span(0, 5)]).is_empty()
}

test "a caller who waits in an unstaffed queue is a shortfall in every interval" {
  outruns = find(span(0, 10), [wait(3, none)], [])
  expect Shortfall.during(span(0, 3), outruns) is none
  expect Shortfall.during(span(5, 10), outruns)
    == Shortfall { length: 5s, worst_at: second(5), waiting: 1, staffed: 0 }
}

test "agrees with a head count at every second" (
  stays: List<(Second, Second?)>,
  stretches: List<(Second, Second)>,
  ends: (Second, Second),
) {
  waits = stays.map(((a, b)) => wait(a, b))
  staffed = stretches.map(((a, b)) => span(a, b))
  interval = span(ends.0, ends.1)

  var expected: Shortfall? = none
  for n in max(interval.start.seconds(), 2)..min(interval.end.seconds(), 11) {
    at = second(n)
    callers = waits.count(it => it.entered <= at and (it.exit is not some(exit) or at < exit.at))
    agents = staffed.count(it => it.start <= at < it.end)
    if callers <= agents { continue }

    this_second = Shortfall { length: 1s, worst_at: at, waiting: callers, staffed: agents }
    so_far = expected else Shortfall { ..this_second, length: 0s }
    worst = if callers - agents > so_far.waiting - so_far.staffed { this_second } else { so_far }
    expected = Shortfall { ..worst, length: so_far.length + 1s }
  }

  expect Shortfall.during(interval, find(span(2, 11), waits, staffed)) == expected
}
