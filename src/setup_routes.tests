import server/scenarios { anonymous, kill, start }
import ./sample_clients { definition }
import ./scene { admin, with_server }

with scenarios

test "a queue belongs to one client at a time, even after a crash" {
  with_server(() => {
    expect admin().put("/clients/acme", definition(["sales", "sales"])).status() == 400
    expect admin().put("/clients/acme", definition(["sales"])).status() == 200
    kill()
    start([])
    expect admin().put("/clients/zen", definition(["sales"])).text_at("error") == "queue_taken"
    expect admin().put("/clients/acme", definition(["help"])).status() == 200
    expect admin().put("/clients/zen", definition(["sales"])).status() == 200
  })
}

test "a stranger can't define a client" {
  with_server(() => {
    expect anonymous().put("/clients/acme", definition([])).status() == 401
  })
}
