import server/scenarios { anonymous, kill, start }
import ./sample_clients { definition, fixed_clock, rules_with, try_define }
import ./scene { with_server }

with scenarios

test "a queue belongs to one client at a time, even after a crash" {
  with_server(() => {
    expect try_define("acme", definition(["sales", "sales"])).status() == 400
    expect try_define("acme", definition(["sales"])).status() == 200
    kill()
    start([])
    expect try_define("zen", definition(["sales"])).text_at("error") == "queue_taken"
    expect try_define("acme", definition(["help"])).status() == 200
    expect try_define("zen", definition(["sales"]), take_history: true).status() == 200
  })
}

test "a stranger can't define a client" {
  with_server(() => {
    expect anonymous().put("/clients/acme", definition([])).status() == 401
  })
}

test "a definition that makes no sense is refused" {
  out_of_order = `{"offset_minutes":-240,"changes":[{"at":"2027-11-01T06:00:00Z","offset_minutes":-300},{"at":"2027-03-14T07:00:00Z","offset_minutes":-240}]}`
  bad = each(
    definition([], staffed_statuses: ["available", "on_call", "offline"]),
    definition([], fixed_clock(900)),
    definition([], out_of_order),
    definition([], day_starts_at: "24:00"),
    definition([], rules: rules_with(prompt_within: -1)),
    definition([], rules: rules_with(sent_outside: "prompt")),
  )

  with_server(() => { expect try_define("acme", bad).status() == 400 })
}
