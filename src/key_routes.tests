import server/scenarios { count_writes_containing }
import ./sample_clients { define, definition }
import ./scene { admin, as_client, client_key, holder, phone, supervisor, with_server }

with scenarios

test "a client's key reads that client and no other" {
  with_server(() => {
    define("acme", definition([]))
    define("zen", definition([]))
    acme = as_client("acme")
    expect acme.get("/clients/acme").status() == 200
    expect acme.get("/clients/zen").status() == 404
    expect phone().get("/clients/zen").status() == 404
    expect supervisor().get("/clients/zen").status() == 200
    expect client_key("nobody").text_at("error") == "unknown_client"
  })
}

test "only an admin issues keys and defines clients" {
  with_server(() => {
    define("acme", definition([]))
    for caller in [as_client("acme"), phone(), supervisor()] {
      expect caller.post("/keys", `{"role":"supervisor"}`).status() == 403
      expect caller.get("/keys").status() == 403
      expect caller.put("/clients/acme", definition([])).status() == 403
    }
  })
}

test "a key is never stored, and stops working once it's revoked" {
  with_server(() => {
    define("acme", definition([]))
    issued = client_key("acme")
    id = issued.text_at("id")
    expect count_writes_containing(issued.text_at("key")) == 0
    expect admin().get("/keys").text_at("keys.0.id") == id
    expect admin().delete("/keys/{id}").status() == 204
    expect holder("acme", issued).get("/clients/acme").status() == 401
    expect admin().delete("/keys/{id}").status() == 404
  })
}
