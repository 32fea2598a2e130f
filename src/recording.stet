// Adds a batch of events to the stored data.
import error
import ./agent { StatusChange, StatusKey }
import ./call_log { Addition, CallLog }
import ./event { Event, Fact, earliest_time }
import ./state { Seen, State }

// An event that's stamped later than this after it arrives comes from a clock that's wrong.
const max_clock_error = 1h

spec fn is_stored(fact: Fact, state: State) -> Bool {
  match fact {
    :call(id, event) => state.calls.row(id) is some(log) and log.events.has(event)
    :agent(key, change) => state.statuses.row(key) == change
  }
}

// A call's events are in `logs` until the end of the batch.
spec fn is_gathered(fact: Fact, logs: Map<Text, CallLog>, state: State) -> Bool {
  match fact {
    :call(id, event) => logs.get(id) is some(log) and log.events.has(event)
    :agent(key, change) => state.statuses.row(key) == change
  }
}

// Whether `later` has all of `earlier`, and then only events of the batch whose ids were new.
spec fn is_extended(earlier: CallLog?, later: CallLog?, id: Text, batch: [Event]) -> Bool {
  log = later else return earlier is none
  known = earlier?.events else []
  known.is_prefix_of(log.events) and every i in known.size..log.events.size {
    (every j in 0..i { log.events[j].id != log.events[i].id })
      and batch.any(event => event.fact() is :call(call, it) and call == id and it == log.events[i])
  }
}

// These three are what the rules in state.stet ask of statuses.
spec fn keeps_statuses(earlier: State, later: State) -> Bool {
  every key: StatusKey {
    if earlier.statuses.row(key) is some(change) {
      identical(later.statuses.row(key), some(change))
    }
  }
}

spec fn adds_no_early_status(earlier: State, later: State) -> Bool {
  every key: StatusKey {
    if earlier.statuses.row(key) is none and later.statuses.row(key) is not none {
      key.1 >= earliest_time
    }
  }
}

// Whether each new status's queues list its agent, and nobody has left a list.
spec fn lists_agents(earlier: State, later: State) -> Bool {
  lists_grow = every key: StatusKey {
    if earlier.statuses.row(key) is none and later.statuses.row(key) is some(change) {
      every queue in change.queues { later.queue_agents.row((queue, key.0)) is not none }
    }
  }

  lists_grow and every key: (Text, Text) {
    earlier.queue_agents.row(key) is none or later.queue_agents.row(key) is not none
  }
}

// Returns how many of the events were new.
pub fn record(edit state: State, events: [Event], now: Moment) -> Int {
  claim if succeeds {
    every event in events { event.at >= earliest_time and is_stored(event.fact(), state) }
  }

  claim if succeeds {
    every id: Text {
      is_extended((old state).calls.row(id), state.calls.row(id), id, events)
    }
  }

  claim if succeeds { keeps_statuses(old state, state) }
  claim if succeeds { adds_no_early_status(old state, state) }
  claim if succeeds { lists_agents(old state, state) }

  var logs = Map<Text, CallLog>(), added = 0
  for position, event in events {
    invariant every i in 0..position { is_gathered(events[i].fact(), logs, state) }
    invariant every i in 0..position { events[i].at >= earliest_time }
    invariant every id, log in logs { is_extended(state.calls.row(id), log, id, events) }

    if not earliest_time <= event.at <= now + max_clock_error {
      fail at_event(
        position,
        error.bad_request("is before 2020 or in the future", code: "bad_time"),
      )
    }

    addition = match event.fact() {
      :call(id, call_event) => {
        if call_event.action.queue() is some(queue) and not state.queues.has(queue) {
          state.queues.insert(queue, Seen {})
        }

        logs.get_or_insert_by(id, () => state.calls.get(id) else CallLog {}).add(call_event)
      }
      :agent(key, change) => add_status(edit state, key, change)
    }

    if is_new(addition, position) { added += 1 }
  }

  // A call is written once for the batch, since each write rebuilds it for the indexes.
  for id, log in take logs { state.calls.put(id, log) }

  added
}

fn add_status(edit state: State, key: StatusKey, change: StatusChange) -> Addition {
  proved require key.1 >= earliest_time

  claim if result is :added | :duplicate { state.statuses.row(key) == change }
  claim keeps_statuses(old state, state)
  claim adds_no_early_status(old state, state)
  claim lists_agents(old state, state)

  (agent, _, _, id) = key
  if state.statuses.find(it => it.event, (agent, id)) is some(known) {
    return if known == (key, change) { :duplicate } else { :id_reused }
  }

  state.statuses.insert(key, change)
  for queue in change.queues {
    if not state.queue_agents.has((queue, agent)) {
      state.queue_agents.insert((queue, agent), Seen {})
    }
  }

  :added
}

fn is_new(addition: Addition, position: Int) -> Bool {
  match addition {
    :added => true
    :duplicate => false
    :id_reused => {
      fail at_event(position, error.conflict("has the id of a different event", code: "id_reused"))
    }
    :full =>
      fail at_event(position, error.conflict("is one too many for its call", code: "call_full"))
  }
}

fn at_event(position: Int, take problem: error.Error) -> error.Error {
  error.with_field(problem, "events[{position}]")
}
