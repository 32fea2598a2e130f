// Definitions of clients and shifts, as an admin sends them.
import json
import server/scenarios { Reply }
import ./scene { admin, with_server }

pub fn fixed_clock(offset_minutes: Int) -> Text { "\{\"offset_minutes\":{offset_minutes}}" }

pub const utc = fixed_clock(0)
pub const manila = fixed_clock(480)

// Its clocks go back on 2026-11-01, and forward on 2027-03-14.
pub const new_york = `{"offset_minutes":-240,"changes":[{"at":"2026-11-01T06:00:00Z","offset_minutes":-300},{"at":"2027-03-14T07:00:00Z","offset_minutes":-240}]}`

// A hang-up under 5 s is excluded. `sent_outside` and `targets` are left out unless they're given.
pub fn rules_with(
  prompt_within: Int = 20,
  callback_within: Int = 600,
  sent_outside: Str? = none,
  targets: Str? = none,
) -> Text {
  object([
    ("prompt_within_seconds", "{prompt_within}"),
    ("short_hang_ups", `{"under_seconds":5,"count_as":"excluded"}`),
    ("callbacks", "\{\"count_as\":\"prompt_if_returned\",\"within_seconds\":{callback_within}}"),
    ("sent_outside", sent_outside.map(rule => "\{\"count_as\":\"{rule}\"}")),
    ("targets", targets.map(it => copy it)),
  ])
}

pub const usual_rules = rules_with()
pub const stricter_rules = rules_with(prompt_within: 10, callback_within: 60)

pub fn change(from: Str, to: Str = stricter_rules) -> Text {
  object([("from", json.quote(from)), ("rules", copy to)])
}

// `rule_changes` is left out unless `changes` is given.
pub fn definition(
  queues: [Str],
  clock: Str = utc,
  day_starts_at: Str = "00:00",
  rules: Str = usual_rules,
  changes: List<Text>? = none,
  staffed_statuses: [Str] = ["available", "on_call", "wrap_up"],
) -> Text {
  object([
    ("queues", json.encode(queues)),
    ("clock", copy clock),
    ("day_starts_at", json.quote(day_starts_at)),
    ("rules", copy rules),
    ("rule_changes", changes.map(it => "[{it.join(",")}]")),
    ("staffed_statuses", json.encode(staffed_statuses)),
  ])
}

// Each value is JSON already, and a member with none is left out.
fn object(members: [(Str, Text?)]) -> Text {
  written = members.filter_map(((name, value)) => value.map(it => "{json.quote(name)}:{it}"))
  "\{{written.join(",")}}"
}

pub fn try_define(client: Str, body: Str, take_history: Bool? = none) -> Reply {
  query = take_history.map(it => "?take_history={it}") else ""
  admin().put("/clients/{client}{query}", body)
}

pub fn define(client: Str, body: Str, take_history: Bool? = none) {
  expect try_define(client, body, take_history).status() == 200
}

pub fn shift_definition(clock: Str, starts_at: Str, ends_at: Str) -> Text {
  "\{\"clock\":{clock},\"starts_at\":\"{starts_at}\",\"ends_at\":\"{ends_at}\"}"
}

pub fn define_shift(shift: Str, body: Str) {
  expect admin().put("/shifts/{shift}", body).status() == 200
}

pub fn night_shift(clock: Str) -> Text { shift_definition(clock, "22:00", "07:00") }

pub fn define_night_shift(clock: Str) { define_shift("night", night_shift(clock)) }

// When the night shift of 2026-12-01 starts in Manila. That's 14:00 UTC, and 09:00 in New York.
pub const manila_night = "2026-12-01T22:00:00+08:00"

// README.md's acme, which is in New York, and its night shift in Manila. Bolt is like acme, but has
// just the queue "bolt".
pub fn with_manila_center(scene: fn()) {
  with_server(() => {
    rules = rules_with(sent_outside: "late", targets: `{"prompt_percent":80,"abandoned_percent":5}`)
    define("acme", definition(["sales", "help"], new_york, rules: rules))
    define("bolt", definition(["bolt"], new_york, rules: rules))
    define_night_shift(manila)
    scene()
  })
}

// For tests that aren't about clocks. The clients and the night shift are all on UTC.
pub fn with_utc_center(scene: fn()) {
  with_server(() => {
    define("acme", definition(["sales", "help"]))
    define("bolt", definition(["orders"]))
    define_night_shift(utc)
    scene()
  })
}
