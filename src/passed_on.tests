// Whose talk and hold it is, when acme passes a call on to bolt.
import server/scenarios { Reply }
import ./replies { read_day }
import ./sample_clients { define, definition, with_utc_center }
import ./sample_events { post_call }
import ./scene { admin, as_client, phone }

with scenarios

fn with_call(steps: [(Int, Str)], scene: fn()) {
  with_utc_center(() => {
    post_call(phone(), "c", "2026-12-01T23:00:00Z", steps)
    scene()
  })
}

fn times(reply: Reply, path: Str) -> Text {
  "talk {reply.json_at("{path}.talk_seconds")}, hold {reply.json_at("{path}.hold_seconds")}"
}

const until_resumed_at_bolt: List<(Int, Str)> = [
  (0, "queued sales"),
  (9, "answered ann"),
  (19, "transferred orders"),
  (29, "answered bo"),
  (100, "held"),
  (130, "resumed"),
]

fn expect_only_acmes_part() {
  shift = admin().get("/shifts/night/days/2026-12-01")
  for (report, path) in [
    (read_day("acme", "2026-12-01"), "total.answering"),
    (shift, "clients.0.total.answering"),
    (shift, "total.answering"),
  ] {
    expect report.int_at("{path}.incoming") == 1 and report.int_at("{path}.verdicts.prompt") == 1
    expect times(report, path) == "talk 10.00, hold 0.00"
  }
}

test "talk and hold at another client, or in a queue that has none, are in nobody's figures" {
  with_call(until_resumed_at_bolt + [(1_029, "hung_up")], () => {
    expect_only_acmes_part()
    bolt = read_day("bolt", "2026-12-01")
    expect bolt.int_at("total.answering.incoming") == 0
    expect times(bolt, "total.answering") == "talk 0.00, hold 0.00"
    expect bolt.int_at("total.queue.arrived_by_transfer") == 1

    call = admin().get("/calls/c")
    expect times(call, "rebuilt") == "talk 980.00, hold 30.00"
    expect call.json_at("rebuilt.waits.1")
      == `{"queue":"orders","is_transfer":true,"entered":"2026-12-01T23:00:19.000Z","exit":{"at":"2026-12-01T23:00:29.000Z","kind":"answered"}}`

    define("bolt", definition([]))
    expect_only_acmes_part()
  })
}

test "talk counts again once the call is back in one of the client's queues" {
  back: List<(Int, Str)> = [(500, "transferred help"), (510, "answered ann"), (600, "hung_up")]
  with_call(until_resumed_at_bolt + back, () => {
    expect times(read_day("acme", "2026-12-01"), "total.answering") == "talk 100.00, hold 0.00"
    expect times(admin().get("/calls/c"), "rebuilt") == "talk 541.00, hold 30.00"
  })
}

test "a callback's talk goes by the queue that the caller asked for it from" {
  (queue, talk) = each(("help", "60.00"), ("orders", "0.00"))
  moved = "transferred {queue}"
  steps: List<(Int, Str)> = [
    (0, "queued sales"),
    (5, moved),
    (30, "hung_up callback"),
    (90, "called_back bo"),
    (150, "hung_up"),
  ]

  with_call(steps, () => {
    expect read_day("acme", "2026-12-01").int_at("total.answering.callbacks_returned") == 1
    expect times(read_day("acme", "2026-12-01"), "total.answering") == "talk {talk}, hold 0.00"
  })
}

test "a call that another client answers has its verdict and its wait, but no talk" {
  steps = [(0, "queued sales"), (5, "transferred orders"), (15, "answered bo"), (115, "hung_up")]
  with_call(steps, () => {
    acme = read_day("acme", "2026-12-01")
    expect acme.int_at("total.answering.verdicts.prompt") == 1
    expect acme.json_at("total.answering.average_answer_seconds") == "15.00"
    expect times(acme, "total.answering") == "talk 0.00, hold 0.00"
  })
}

fn shown_to_acme() -> Reply { as_client("acme").get("/clients/acme/calls/c") }

test "acme's look at a call leaves out its time in another queue, whether that has a client or not" {
  back: List<(Int, Str)> = [
    (140, "resumed"),  // This one and the hold don't fit.
    (500, "transferred help"),
    (505, "held"),
    (510, "answered ann"),
    (600, "hung_up"),
  ]

  with_call(until_resumed_at_bolt + back, () => {
    shown = shown_to_acme()
    expect times(shown, "rebuilt") == "talk 100.00, hold 0.00"
    expect shown.int_at("rebuilt.waits.size") == 2 and not shown.contains("orders")
    expect shown.json_at("rebuilt.events_set_aside") == `["8"]`
    expect admin().get("/clients/acme/calls/c").body == shown.body
    expect admin().get("/calls/c").json_at("rebuilt.events_set_aside") == `["6","8"]`

    define("bolt", definition([]))
    expect shown_to_acme().body == shown.body
  })
}

test "acme sees the outcome and the callback that its verdict rests on, even if they were at bolt" {
  steps = [
    (0, "queued sales"),
    (5, "transferred orders"),
    (30, "hung_up callback"),
    (90, "called_back bo"),
    (150, "hung_up"),
  ]

  with_call(steps, () => {
    shown = shown_to_acme()
    expect shown.text_at("verdict") == "prompt"
    expect read_day("acme", "2026-12-01").int_at("total.answering.verdicts.prompt") == 1
    expect shown.text_at("rebuilt.outcome") == "asked_for_callback"
    expect shown.text_at("rebuilt.callback_returned_at") == "2026-12-01T23:01:30.000Z"
    expect shown.int_at("rebuilt.waits.size") == 1
    expect times(shown, "rebuilt") == "talk 0.00, hold 0.00"
  })
}
