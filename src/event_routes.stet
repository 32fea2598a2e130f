// The route by which the phone system posts events.
import json { Json }
import server/http { Request, Response }
import server/verbs { Verbs }
import ./access { PhoneSystem }
import ./event { Event }
import ./recording
import ./state { database }

pub fn add_routes(edit router: http.Router<Text>) {
  router.with(http.Options { max_body: 1 << 20, cpu: 2s }, group => {
    group.write("POST /events", post_events)
  })
}

type Events = List<Event> where it.size <= 1_000
data Batch is Json { events: Events }
data Receipt is Json { added: Int, duplicates: Int }

// Saves the whole batch or none of it, so it's always safe to send again.
fn post_events(phone: PhoneSystem, request: Request, batch: Batch) -> Response {
  database.write(request, phone.caller, (state, tx) => {
    added = recording.record(edit state, batch.events, tx.now)
    http.json_of(200, Receipt { added, duplicates: batch.events.size - added })
  })
}
