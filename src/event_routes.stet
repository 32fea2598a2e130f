// The route by which the phone system posts events.
import error
import json { Json }
import server/http { Request, Response }
import server/verbs { Verbs }
import ./access { PhoneSystem }
import ./call_log { Addition, CallLog }
import ./event { Event }
import ./state { State, database }

pub fn add_routes(edit router: http.Router<Text>) {
  router.with(http.Options { max_body: 1 << 20, cpu: 2s }, group => {
    group.write("POST /events", post_events)
  })
}

type Events = List<Event> where it.size <= 1_000
data Batch is Json { events: Events }
data Receipt is Json { added: Int, duplicates: Int }

// An event that's stamped later than this after it arrives comes from a clock that's wrong.
const max_clock_error = 1h

// Saves the whole batch or none of it, so it's always safe to send again.
fn post_events(phone: PhoneSystem, request: Request, batch: Batch) -> Response {
  database.write(request, phone.caller, (state, tx) => {
    added = record(edit state, batch.events, tx.now)
    http.json_of(200, Receipt { added, duplicates: batch.events.size - added })
  })
}

// Returns how many of the events were new.
fn record(edit state: State, events: [Event], now: Moment) -> Int {
  var logs = Map<Text, CallLog>(), added = 0
  for position, event in events {
    if not Moment.epoch() <= event.at <= now + max_clock_error {
      fail at_event(
        position,
        error.bad_request("is before 1970 or in the future", code: "bad_time"),
      )
    }

    (id, call_event) = event.on_call()
    edit log = logs.get_or_insert_by(id, () => state.calls.get(id) else CallLog {})
    if is_new(log.add(call_event), position) { added += 1 }
  }

  for id, log in logs { state.calls.put(id, log) }

  added
}

fn is_new(addition: Addition, position: Int) -> Bool {
  match addition {
    :added => true
    :duplicate => false
    :id_reused => {
      fail at_event(position, error.conflict("has the id of a different event", code: "id_reused"))
    }
    :full =>
      fail at_event(position, error.conflict("is one too many for its call", code: "call_full"))
  }
}

fn at_event(position: Int, take problem: error.Error) -> error.Error {
  error.with_field(problem, "events[{position}]")
}
