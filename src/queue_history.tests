// What becomes of a queue's past calls when it's taken from one client and given to another.
import random
import server/scenarios { Reply, kill, start }
import ./sample_clients { definition, manila_night, new_york, try_define, with_manila_center }
import ./sample_events { post_call }
import ./scene { admin, as_client, phone, with_server }

with scenarios

// Acme has had one prompt call in sales.
fn with_acmes_call(scene: fn()) {
  with_manila_center(() => {
    post_call(phone(), "c1", manila_night, [(300, "queued sales"), (312, "answered ann")])
    scene()
  })
}

// Returns "ok", or the status and the code of a refusal.
fn give(client: Str, queues: [Str], take_history: Bool? = none) -> Text {
  reply = try_define(client, definition(queues, new_york), take_history)
  if reply.status() == 200 { "ok" } else { "{reply.status()} {reply.text_at("error")}" }
}

fn read(client: Str, path: Str) -> Reply { as_client(client).get("/clients/{client}{path}") }

fn prompt_calls(client: Str) -> Int {
  read(client, "/days/2026-12-01").int_at("total.answering.verdicts.prompt")
}

test "a queue that one client gave up isn't given to another, even after a restart" {
  with_acmes_call(() => {
    expect give("acme", ["help"]) == "ok"
    expect give("bolt", ["bolt", "sales"]) == "409 queue_has_history"
    kill()
    start([])
    expect give("bolt", ["bolt", "sales"]) == "409 queue_has_history"
    expect read("bolt", "").json_at("queues") == `["bolt"]`
    expect read("bolt", "/days/2026-12-01").int_at("total.answering.incoming") == 0
    expect read("bolt", "/calls/c1").status() == 404

    expect give("acme", ["sales", "help"]) == "ok"
    expect prompt_calls("acme") == 1
  })
}

test "an admin may ask to move a queue's history, once its client has given it up" {
  with_acmes_call(() => {
    expect give("bolt", ["bolt", "sales"], take_history: each(none, some(true)))
      == "409 queue_taken"
    expect give("acme", ["help"]) == "ok"
    expect give("bolt", ["sales", "help"]) == "409 queue_taken"
    expect give("bolt", ["bolt", "sales"], take_history: false) == "409 queue_has_history"
    expect give("bolt", ["bolt", "sales"], take_history: true) == "ok"
    expect prompt_calls("bolt") == 1
    expect give("bolt", ["bolt", "sales"]) == "ok"

    expect give("bolt", ["bolt"]) == "ok"
    expect give("acme", ["sales", "help"]) == "409 queue_has_history"
  })
}

test "a queue that has had calls but never a client can be given to anyone" {
  client = each("acme", "bolt")
  with_acmes_call(() => {
    post_call(phone(), "c2", manila_night, [(300, "queued spare"), (312, "answered ann")])
    expect give(client, ["spare"]) == "ok"
    expect prompt_calls(client) == 1
  })
}

type Account = acme | bolt | zen
type Queue = sales | help | desk
data Put { client: Account, queues: List<Queue>, takes_history: Bool }

// A scene is drawn only a few times, so each one is long.
fn drawn_puts(seed: u64) -> List<Put> {
  var rng = random.new(seed)
  List.filled_by(60, _ => Put {
    client: Account.all[rng.below(Account.all.size)],
    queues: Queue.all.filter(_ => rng.below(3) == 0),
    takes_history: rng.below(3) == 0,
  })
}

// Each queue has one old call, with the queue's name for its id.
fn readers(queue: Queue) -> List<Account> {
  Account.all.filter(it => admin().get("/clients/{it.name}/calls/{queue.name}").status() == 200)
}

test "a call never gains a second reader unless an admin asks, and no other PUT is refused" (
  seed: u64,
) {
  with_server(() => {
    for queue in Queue.all {
      post_call(phone(), queue.name, manila_night, [(0, "queued {queue.name}")])
    }

    var present = Map<Queue, Account>(), latest = Map<Queue, Account>()
    for put in drawn_puts(seed) {
      is_taken = put.queues.any(it => present.get(it) is some(other) and other != put.client)
      has_history = put.queues.any(it => latest.get(it) is some(other) and other != put.client)
      names = put.queues.map(it => it.name[..])
      answer = give(put.client.name, names, if put.takes_history { true } else { none })
      if is_taken {
        expect answer == "409 queue_taken"
      } else if has_history and not put.takes_history {
        expect answer == "409 queue_has_history"
      } else {
        expect answer == "ok"
        present.retain((_, client) => client != put.client)
        for queue in put.queues { (present[queue], latest[queue]) = (put.client, put.client) }
      }

      for queue in Queue.all {
        expect readers(queue) == Account.all.filter(it => present.get(queue) == it)
      }
    }
  })
}
