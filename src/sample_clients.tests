// Definitions of clients and shifts, as an admin sends them.
import json
import server/scenarios { Reply }
import ./scene { admin }

pub const utc = `{"offset_minutes":0}`

// Its clocks go back on 2026-11-01, and forward on 2027-03-14.
pub const new_york = `{"offset_minutes":-240,"changes":[{"at":"2026-11-01T06:00:00Z","offset_minutes":-300},{"at":"2027-03-14T07:00:00Z","offset_minutes":-240}]}`

pub fn fixed_clock(offset_minutes: Int) -> Text { "\{\"offset_minutes\":{offset_minutes}}" }

// A hang-up under 5 s is excluded. `sent_outside` and `targets` are left out unless they're given.
pub fn rules_with(
  prompt_within: Int = 20,
  callback_within: Int = 600,
  sent_outside: Str? = none,
  targets: Str? = none,
) -> Text {
  object([
    ("prompt_within_seconds", "{prompt_within}"),
    ("short_hang_ups", `{"under_seconds":5,"count_as":"excluded"}`),
    ("callbacks", "\{\"count_as\":\"prompt_if_returned\",\"within_seconds\":{callback_within}}"),
    ("sent_outside", sent_outside.map(rule => "\{\"count_as\":\"{rule}\"}")),
    ("targets", targets.map(it => copy it)),
  ])
}

pub const usual_rules = rules_with()
pub const stricter_rules = rules_with(prompt_within: 10, callback_within: 60)

pub fn change(from: Str, to: Str = stricter_rules) -> Text {
  object([("from", json.quote(from)), ("rules", copy to)])
}

// `rule_changes` is left out unless `changes` is given.
pub fn definition(
  queues: [Str],
  clock: Str = utc,
  day_starts_at: Str = "00:00",
  rules: Str = usual_rules,
  changes: List<Text>? = none,
  staffed_statuses: [Str] = ["available", "on_call", "wrap_up"],
) -> Text {
  object([
    ("queues", json.encode(queues)),
    ("clock", copy clock),
    ("day_starts_at", json.quote(day_starts_at)),
    ("rules", copy rules),
    ("rule_changes", changes.map(it => "[{it.join(",")}]")),
    ("staffed_statuses", json.encode(staffed_statuses)),
  ])
}

// Each value is JSON already, and a member with none is left out.
fn object(members: [(Str, Text?)]) -> Text {
  written = members.filter_map(((name, value)) => value.map(it => "{json.quote(name)}:{it}"))
  "\{{written.join(",")}}"
}

pub fn try_define(client: Str, body: Str, take_history: Bool? = none) -> Reply {
  query = take_history.map(it => "?take_history={it}") else ""
  admin().put("/clients/{client}{query}", body)
}

pub fn define(client: Str, body: Str, take_history: Bool? = none) {
  expect try_define(client, body, take_history).status() == 200
}

// 22:00 to 07:00 in Manila, which is 14:00 to 23:00 UTC.
pub fn define_night_shift() {
  night = `{"clock":{"offset_minutes":480},"starts_at":"22:00","ends_at":"07:00"}`
  expect admin().put("/shifts/night", night).status() == 200
}

// Two clients and a night shift from 22:00 to 07:00, all on UTC.
pub fn define_acme_and_bolt() {
  define("acme", definition(["sales", "help"]))
  define("bolt", definition(["orders"]))
  night = `{"clock":{"offset_minutes":0},"starts_at":"22:00","ends_at":"07:00"}`
  expect admin().put("/shifts/night", night).status() == 200
}
