// Writes events as the phone system posts them.
import json
import time
import server/scenarios { TestClient }
import ./agent { Status }
import ./call_stories { Queue }
import ./event { Event }
import ./scene { batch }

// `words` are such as "queued sales", "answered ann", "hung_up callback" or "transferred outside".
pub fn call_event(id: Str, at: Moment, call: Str, words: Str) -> Text {
  (kind, detail) = words.cut(' ')
  event = json.object().put("id", id).put("at", at).put("call", call).put("type", kind)
  match (kind, detail) {
    (_, none) => event.finish()
    ("transferred", some("outside")) => event.put("outside", true).finish()
    ("queued" | "transferred", some(queue)) => event.put("queue", queue).finish()
    ("hung_up", some(_)) => event.put("wants_callback", true).finish()
    (_, some(agent)) => event.put("agent", agent).finish()
  }
}

// A step is a number of seconds after `start`, and the words for its event.
pub fn call_events(id: Str, start: Str, steps: [(Int, Str)]) -> List<Text> {
  List.filled_by(steps.size, i => call_event("{i}", after(start, steps[i].0), id, steps[i].1))
}

// `sequence` is left out unless it's given.
pub fn status_event(
  id: Str,
  at: Moment,
  agent: Str,
  status: Str,
  queues: [Str],
  sequence: Int? = none,
) -> Text {
  event = json.object()
    .put("id", id)
    .put("at", at)
    .put("type", "agent_status")
    .put("agent", agent)
    .put("status", status)
    .put("queues", queues)
  if sequence is some(number) { event.put("sequence", number).finish() } else { event.finish() }
}

// A step's words are a status and then its queues, as in "available sales help".
pub fn status_events(agent: Str, start: Str, steps: [(Int, Str)]) -> List<Text> {
  List.filled_by(steps.size, i => {
    words = steps[i].1.words().list()
    status_event("{i}", after(start, steps[i].0), agent, words[0], words[1..])
  })
}

// For the statuses that tests draw. The ids run backward, so only the sequence numbers put those
// with the same time in order.
pub fn nth_status(n: Int, at: Moment, agent: Str, status: Status, queues: Set<Queue>) -> Event {
  names = queues.map(queue => queue.name[..])
  json.decode<Event>(status_event("{9_999 - n}", at, agent, status.name, names, sequence: n))
}

pub fn after(start: Str, seconds: Int) -> Moment {
  (time.parse(start) else panic("{start} is a time")) + 1s * seconds
}

pub fn post_events(phone: TestClient, events: [Text]) {
  expect phone.post("/events", batch(events)).status() == 200
}

pub fn post_call(phone: TestClient, id: Str, start: Str, steps: [(Int, Str)]) {
  post_events(phone, call_events(id, start, steps))
}

pub fn post_statuses(phone: TestClient, agent: Str, start: Str, steps: [(Int, Str)]) {
  post_events(phone, status_events(agent, start, steps))
}
