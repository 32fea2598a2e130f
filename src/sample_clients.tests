// Definitions of clients and shifts, as an admin sends them.
import json
import ./scene { admin }

pub const utc = `{"offset_minutes":0}`

// Its clocks go back on 2026-11-01, and forward on 2027-03-14.
pub const new_york = `{"offset_minutes":-240,"changes":[{"at":"2026-11-01T06:00:00Z","offset_minutes":-300},{"at":"2027-03-14T07:00:00Z","offset_minutes":-240}]}`

// Prompt is within 20 s, a hang-up under 5 s is left out, and a callback has ten minutes.
pub fn definition(queues: [Str], clock: Str = utc, day_starts_at: Str = "00:00") -> Text {
  """
    \{
      "queues": [{queues.map(queue => json.quote(queue)).join(",")}],
      "clock": {clock},
      "day_starts_at": "{day_starts_at}",
      "staffed_statuses": ["available", "on_call", "wrap_up"],
      "rules": \{
        "prompt_within_seconds": 20,
        "short_hang_ups": \{"under_seconds": 5, "count_as": "excluded"},
        "callbacks": \{"count_as": "prompt_if_returned", "within_seconds": 600}
      }
    }
    """
}

pub fn define(client: Str, body: Str) {
  expect admin().put("/clients/{client}", body).status() == 200
}

// 22:00 to 07:00 in Manila, which is 14:00 to 23:00 UTC.
pub fn define_night_shift() {
  night = `{"clock":{"offset_minutes":480},"starts_at":"22:00","ends_at":"07:00"}`
  expect admin().put("/shifts/night", night).status() == 200
}

// Two clients and a night shift from 22:00 to 07:00, all on UTC.
pub fn define_acme_and_bolt() {
  define("acme", definition(["sales", "help"]))
  define("bolt", definition(["orders"]))
  night = `{"clock":{"offset_minutes":0},"starts_at":"22:00","ends_at":"07:00"}`
  expect admin().put("/shifts/night", night).status() == 200
}
