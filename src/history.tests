// The proofs suppose that a search of the indexes misses no call. This checks that against a walk
// of every stored call, with events in any order and of any kind.
import ./call { Action, CallEvent }
import ./call_log { CallLog }
import ./call_stories { Nudge, Queue, hour }

// An hour is the longest that a brief wait can be, so these are on both sides of every edge.
type Hour = Int where 0 <= it <= 4
data Time { hour: Hour, nudge: Nudge }

fn Time.moment(self) -> Moment { hour(@hour) + 1us * @nudge }

type Step = enters(Queue) | other(Action)

fn log_of(steps: [(Time, Step)]) -> CallLog {
  events = List.filled_by(steps.size, i => {
    action: Action = match steps[i].1 {
      :enters(queue) => :queued(queue.name)
      :other(action) => action
    }

    CallEvent { id: "{i}", at: steps[i].0.moment(), sequence: 0, action }
  })

  CallLog { events }
}

test "a search names every call that waited in the queue during the span" (
  stories: List<List<(Time, Step)>>,
  times: [Time; 3],
) {
  // Each call is stored anew as its events arrive, which moves it about in the indexes.
  var state = State {}
  for id, steps in stories {
    for sent in 1..=steps.size { state.calls.put("{id}", log_of(steps[..sent])) }
  }

  [start, end, now] = times.map(it => it.moment()).sorted() else panic("there are three")
  for queue in Queue.all {
    ids = search(state, queue.name, Span { start, end })
    for (id, log) in state.calls.all().to_list() {
      waits = log.as_of(now)?.waits_in(queue.name) else continue
      if waits.any(it => it.entered < end and (it.exit?.at else now) >= start) {
        expect ids.has(id)
      }
    }
  }
}
