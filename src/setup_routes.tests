import server/scenarios { anonymous, kill, start }
import ./sample_clients { definition, new_york }
import ./scene { admin, with_server }

with scenarios

test "a queue belongs to one client at a time, even after a crash" {
  with_server(() => {
    expect admin().put("/clients/acme", definition(["sales", "sales"])).status() == 400
    expect admin().put("/clients/acme", definition(["sales"])).status() == 200
    kill()
    start([])
    expect admin().put("/clients/zen", definition(["sales"])).text_at("error") == "queue_taken"
    expect admin().put("/clients/acme", definition(["help"])).status() == 200
    expect admin().put("/clients/zen?take_history=true", definition(["sales"])).status() == 200
  })
}

test "a stranger can't define a client" {
  with_server(() => {
    expect anonymous().put("/clients/acme", definition([])).status() == 401
  })
}

test "a definition that makes no sense is refused" {
  (good, bad) = each(
    (`"wrap_up"`, `"offline"`),
    (`"offset_minutes":-240,`, `"offset_minutes":900,`),
    ("2026-11-01", "2027-11-01"),
    ("00:00\"", "24:00\""),
    (": 20,", ": -1,"),
    (`"callbacks"`, `"sent_outside": {"count_as": "prompt"}, "callbacks"`),
  )

  with_server(() => {
    expect admin().put("/clients/acme", definition([], new_york).replace(good, bad)).status() == 400
  })
}
