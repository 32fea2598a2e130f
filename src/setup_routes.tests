import server/scenarios { anonymous, kill, start }
import ./scene { admin, with_server }

with scenarios

test "a queue belongs to one client at a time, even after a crash" {
  with_server(() => {
    expect admin().put("/clients/acme", `{"queues":["sales","sales"]}`).status() == 200
    kill()
    start([])
    expect admin().put("/clients/zen", `{"queues":["sales"]}`).text_at("error") == "queue_taken"
    expect admin().put("/clients/acme", `{"queues":["help"]}`).status() == 200
    expect admin().put("/clients/zen", `{"queues":["sales"]}`).status() == 200
  })
}

test "a stranger can't define a client" {
  with_server(() => {
    expect anonymous().put("/clients/acme", `{"queues":[]}`).status() == 401
  })
}
