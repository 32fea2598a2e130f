// A client's look at one of its calls.
import server/scenarios { Reply, anonymous, wait }
import ./sample_clients { change, define, definition, rules_with, with_utc_center }
import ./sample_events { post_call }
import ./scene { admin, as_client, batch, phone, supervisor }

with scenarios

const ten = "2026-12-01T10:00:00Z"

fn look_up(id: Str, client: Str = "acme") -> Reply {
  as_client(client).get("/clients/{client}/calls/{id}")
}

fn is_not_found(reply: Reply) -> Bool {
  reply.status() == 404 and reply.text_at("error") == "not_found"
}

fn waits(shown: Reply) -> List<Text> {
  List.filled_by(shown.int_at("rebuilt.waits.size"), i => {
    fields = ["queue", "entered", "exit.at"].map(name => shown.text_at("rebuilt.waits.{i}.{name}"))
    fields.join(" ").replace("2026-12-01T", "").replace(".000Z", "")
  })
}

const answered_and_held: List<(Int, Str)> = [
  (0, "queued sales"),
  (12, "answered ann"),
  (72, "held"),
  (102, "resumed"),
  (162, "hung_up"),
]

test "a client sees what happened on its call, and its verdict" {
  with_utc_center(() => {
    post_call(phone(), "c1", ten, answered_and_held)
    shown = look_up("c1")
    expect shown.text_at("id") == "c1" and shown.text_at("verdict") == "prompt"
    expect shown.text_at("rebuilt.outcome") == "answered"
    expect waits(shown) == ["sales 10:00:00 10:00:12"]
    expect shown.json_at("rebuilt.talk_seconds") == "120.00"
    expect shown.json_at("rebuilt.hold_seconds") == "30.00"
    expect shown.json_at("rebuilt") == supervisor().get("/calls/c1").json_at("rebuilt")
  })
}

test "a call that's moved between the client's queues is judged on its whole wait" {
  with_utc_center(() => {
    steps = [(0, "queued sales"), (15, "transferred help"), (25, "answered ann"), (85, "hung_up")]
    post_call(phone(), "c", ten, steps)
    shown = look_up("c")
    expect shown.text_at("verdict") == "late"
    expect shown.json_at("rebuilt.was_transferred") == "true"
    expect shown.json_at("rebuilt.talk_seconds") == "60.00"
    expect waits(shown) == ["sales 10:00:00 10:00:15", "help 10:00:15 10:00:25"]
  })
}

test "a callback that's posted late shows in the next reply" {
  with_utc_center(() => {
    steps = [(0, "queued sales"), (30, "hung_up callback"), (330, "called_back ann")]
    post_call(phone(), "c", ten, steps[..2])
    expect look_up("c").text_at("verdict") == "late"

    post_call(phone(), "c", ten, steps)
    shown = look_up("c")
    expect shown.text_at("verdict") == "prompt"
    expect shown.text_at("rebuilt.callback_returned_at") == "2026-12-01T10:05:30.000Z"
  })
}

test "a very short hang-up is excluded, and shows the event that was set aside" {
  with_utc_center(() => {
    post_call(phone(), "pbx/7", ten, [(0, "queued sales"), (4, "hung_up")])
    hold = `{"id":"h","at":"2026-12-01T10:00:02Z","type":"held","call":"pbx/7"}`
    expect phone().post("/events", batch([hold])).status() == 200
    shown = look_up("pbx%2F7")
    expect shown.text_at("id") == "pbx/7" and shown.text_at("verdict") == "excluded"
    expect shown.text_at("rebuilt.outcome") == "hung_up"
    expect shown.json_at("rebuilt.events_set_aside") == `["h"]`
  })
}

test "a call's id has the limits that it has for a supervisor" {
  with_utc_center(() => {
    ids: List<(Text, Int)> = [("é".repeat(50), 200), ("/a b?%/", 200), ("a/../b", 400), ("\t", 400)]
    for (id, status) in ids {
      post_call(phone(), id, ten, [(0, "queued sales")])
      expect look_up(id.percent_encode()).status() == status
      expect supervisor().get("/calls/{id.percent_encode()}").status() == status
    }

    expect is_not_found(look_up("x".repeat(4_000)))
  })
}

test "a call has the rules of the day in which it arrived, as the client is defined now" {
  with_utc_center(() => {
    steps = [(0, "queued sales"), (15, "answered ann")]
    post_call(phone(), "first", "2026-12-01T23:59:55Z", steps)
    post_call(phone(), "second", "2026-12-02T00:00:00Z", steps)
    expect look_up("second").text_at("verdict") == "prompt"

    define("acme", definition(["sales"], changes: [change("2026-12-02")]))
    expect look_up("first").text_at("verdict") == "prompt"
    expect look_up("second").text_at("verdict") == "late"
  })
}

test "a call that's under way is shown and judged so far" {
  with_utc_center(() => {
    define("acme", definition(["sales", "help"], rules: rules_with(prompt_within: 3_600)))
    present = "2027-03-01T09:00:00Z"
    post_call(phone(), "c", present, [(-60, "queued sales"), (600, "answered ann")])
    post_call(phone(), "later", present, [(600, "queued sales")])
    shown = look_up("c")
    expect shown.text_at("verdict") == "pending" and shown.text_at("rebuilt.outcome") == "waiting"
    expect shown.json_at("rebuilt.waits")
      == `[{"queue":"sales","is_transfer":false,"entered":"2027-03-01T08:59:00.000Z"}]`
    expect is_not_found(look_up("later"))
    expect supervisor().get("/calls/c").text_at("rebuilt.outcome") == "answered"

    wait(11m)
    expect look_up("c").text_at("verdict") == "prompt"
    expect look_up("later").text_at("verdict") == "pending"
  })
}

test "a call that the client's days don't count is refused like one that was never posted" {
  with_utc_center(() => {
    pbx = phone()
    post_call(pbx, "direct", ten, [(0, "answered ann")])
    post_call(pbx, "nobodys", ten, [(0, "queued menu")])
    post_call(pbx, "from-menu", ten, [(0, "queued menu"), (5, "transferred sales")])
    post_call(pbx, "bolts", ten, [(0, "queued orders")])
    post_call(pbx, "from-bolt", ten, [(0, "queued orders"), (5, "transferred sales")])
    unknown = look_up("never-posted")
    expect is_not_found(unknown)
    for id in ["direct", "nobodys", "from-menu", "bolts", "from-bolt"] {
      refusal = look_up(id)
      expect refusal.status() == 404 and refusal.body == unknown.body
    }

    expect is_not_found(supervisor().get("/clients/nobody/calls/bolts"))
  })
}

test "a queue that's given to another client with its history takes its calls with it" {
  with_utc_center(() => {
    post_call(phone(), "c1", ten, answered_and_held)
    before = look_up("c1")
    define("acme", definition(["help"]))
    define("bolt", definition(["orders", "sales"]), take_history: true)
    expect is_not_found(look_up("c1"))
    expect look_up("c1", client: "bolt").json_at("rebuilt") == before.json_at("rebuilt")
  })
}

test "a call is shown to whoever may read the client's days" {
  with_utc_center(() => {
    post_call(phone(), "c1", ten, answered_and_held)
    (acme, bolt) = (as_client("acme"), as_client("bolt"))
    path = "/clients/acme/calls/c1"
    expect acme.get(path).status() == 200
    for reader in [supervisor(), admin()] { expect reader.get(path).body == acme.get(path).body }
    for other in [phone(), bolt] { expect is_not_found(other.get(path)) }
    expect anonymous().get(path).status() == 401
    expect acme.get("/calls/c1").status() == 403
  })
}
