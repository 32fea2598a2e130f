// Writes events as the phone system posts them.
import json
import time
import server/scenarios { TestClient }
import ./scene { batch }

// A step is a number of seconds after `start`, and words such as "queued sales", "answered ann",
// "hung_up callback" or "transferred outside".
pub fn call_events(id: Str, start: Str, steps: [(Int, Str)]) -> List<Text> {
  List.filled_by(steps.size, i => {
    (kind, detail) = steps[i].1.cut(' ')
    event = json.object()
      .put("id", "{i}")
      .put("at", after(start, steps[i].0))
      .put("call", id)
      .put("type", kind)
    match (kind, detail) {
      (_, none) => event.finish()
      ("transferred", some("outside")) => event.put("outside", true).finish()
      ("queued" | "transferred", some(queue)) => event.put("queue", queue).finish()
      ("hung_up", some(_)) => event.put("wants_callback", true).finish()
      (_, some(agent)) => event.put("agent", agent).finish()
    }
  })
}

// A step's words are a status and then its queues, as in "available sales help".
pub fn status_events(agent: Str, start: Str, steps: [(Int, Str)]) -> List<Text> {
  List.filled_by(steps.size, i => {
    words = steps[i].1.words().list()
    json.object()
      .put("id", "{i}")
      .put("at", after(start, steps[i].0))
      .put("type", "agent_status")
      .put("agent", agent)
      .put("status", words[0])
      .put("queues", words[1..])
      .finish()
  })
}

fn after(start: Str, seconds: Int) -> Moment {
  (time.parse(start) else panic("{start} is a time")) + 1s * seconds
}

pub fn post_call(phone: TestClient, id: Str, start: Str, steps: [(Int, Str)]) {
  expect phone.post("/events", batch(call_events(id, start, steps))).status() == 200
}

pub fn post_statuses(phone: TestClient, agent: Str, start: Str, steps: [(Int, Str)]) {
  expect phone.post("/events", batch(status_events(agent, start, steps))).status() == 200
}
