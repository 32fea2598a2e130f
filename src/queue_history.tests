// What becomes of a queue's past calls when it's taken from one client and given to another.
import server/scenarios { Reply, kill, start }
import ./sample_clients { define, definition, new_york }
import ./sample_events { post_call }
import ./scene { admin, client_key, holder, phone, with_server }

with scenarios

const night = "2026-12-01T22:00:00+08:00"
const asking = "?take_history=true"

// Acme has had one prompt call in sales.
fn with_acmes_call(scene: fn()) {
  with_server(() => {
    define("acme", definition(["sales", "help"], new_york))
    define("bolt", definition(["bolt"], new_york))
    post_call(phone(), "c1", night, [(300, "queued sales"), (312, "answered ann")])
    scene()
  })
}

// Returns "ok", or the status and the code of a refusal.
fn give(client: Str, queues: [Str], query: Str = "") -> Text {
  reply = admin().put("/clients/{client}{query}", definition(queues, new_york))
  if reply.status() == 200 { "ok" } else { "{reply.status()} {reply.text_at("error")}" }
}

fn read(client: Str, path: Str) -> Reply {
  holder(client, client_key(client)).get("/clients/{client}{path}")
}

fn prompt_calls(client: Str) -> Int {
  read(client, "/days/2026-12-01").int_at("total.answering.verdicts.prompt")
}

test "a queue that one client gave up isn't given to another, even after a restart" {
  with_acmes_call(() => {
    expect give("acme", ["help"]) == "ok"
    expect give("bolt", ["bolt", "sales"]) == "409 queue_has_history"
    kill()
    start([])
    expect give("bolt", ["bolt", "sales"]) == "409 queue_has_history"
    expect read("bolt", "").json_at("queues") == `["bolt"]`
    expect read("bolt", "/days/2026-12-01").int_at("total.answering.incoming") == 0
    expect read("bolt", "/calls/c1").status() == 404

    expect give("acme", ["sales", "help"]) == "ok"
    expect prompt_calls("acme") == 1
  })
}

test "an admin may ask to move a queue's history, once its client has given it up" {
  with_acmes_call(() => {
    expect give("bolt", ["bolt", "sales"], each("", asking)) == "409 queue_taken"
    expect give("acme", ["help"]) == "ok"
    expect give("bolt", ["sales", "help"]) == "409 queue_taken"
    expect give("bolt", ["bolt", "sales"], "?take_history=false") == "409 queue_has_history"
    expect give("bolt", ["bolt", "sales"], asking) == "ok"
    expect prompt_calls("bolt") == 1
    expect give("bolt", ["bolt", "sales"]) == "ok"

    expect give("bolt", ["bolt"]) == "ok"
    expect give("acme", ["sales", "help"]) == "409 queue_has_history"
  })
}

test "a queue that has had calls but never a client can be given to anyone" {
  client = each("acme", "bolt")
  with_acmes_call(() => {
    post_call(phone(), "c2", night, [(300, "queued spare"), (312, "answered ann")])
    expect give(client, ["spare"]) == "ok"
    expect prompt_calls(client) == 1
  })
}
