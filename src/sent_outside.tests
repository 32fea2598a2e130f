// Calls that overflow to an outside line.
import server/scenarios { kill, start }
import ./replies { expect_members, read_day }
import ./sample_clients { define, definition, rules_with, try_define, with_utc_center }
import ./sample_events { call_events, post_call }
import ./scene { admin, batch, phone, with_server }

with scenarios

const evening = "2026-12-01T23:00:00Z"

fn listed_as(concern: Str) -> Int { admin().get("/calls?only={concern}").int_at("calls.size") }

fn acme_counting_it_as(rule: Str) -> Text {
  definition(["sales", "help"], rules: rules_with(sent_outside: rule))
}

const overflow: List<(Int, Str)> = [
  (0, "queued sales"),
  (10, "transferred outside"),
  (300, "hung_up"),
]

test "a call that's sent outside is late and isn't waiting, with or without a hang-up" {
  posted = each(2, 3)
  with_utc_center(() => {
    post_call(phone(), "c", evening, overflow[..posted])
    expect_members(read_day("acme", "2026-12-01"), [
      ("total.answering.outcomes.sent_outside", "1"),
      ("total.answering.outcomes.hung_up", "0"),
      ("total.answering.verdicts.late", "1"),
      ("total.answering.abandoned_percent", "0.00"),
      ("total.queue.left_by_transfer", "1"),
    ])
    expect admin().get("/calls/c").text_at("rebuilt.outcome") == "sent_outside"
    expect listed_as("waiting") == 0
  })
}

test "a client may leave such calls out, or count them as abandoned" {
  with_utc_center(() => {
    post_call(phone(), "c", evening, overflow)
    define("acme", acme_counting_it_as("excluded"))
    expect_members(read_day("acme", "2026-12-01"), [
      ("total.answering.verdicts.excluded", "1"),
      ("total.answering.prompt_percent", "null"),
      ("total.answering.abandoned_percent", "null"),
    ])

    define("acme", acme_counting_it_as("abandoned"))
    kill()
    start([])
    expect_members(read_day("acme", "2026-12-01"), [
      ("total.answering.abandoned_percent", "100.00"),
    ])
  })
}

test "every reply with a client's rules shows this one, even if it was left out" {
  (body, rule) =
    each((definition(["sales"]), "late"), (acme_counting_it_as("excluded"), "excluded"))
  with_server(() => {
    for reply in [
      try_define("acme", body),
      admin().get("/clients/acme"),
      read_day("acme", "2026-12-01"),
    ] {
      expect reply.text_at("rules.sent_outside.count_as") == rule
    }
  })
}

test "a transfer that doesn't say that it's outside leaves a hang-up abandoned" {
  with_utc_center(() => {
    pbx = phone()
    said = batch(call_events("c", evening, overflow))
    expect pbx.post("/events", said.replace(`,"outside":true`, "")).int_at("added") == 3
    expect pbx.post("/events", said.replace("true", "false")).int_at("duplicates") == 3
    expect pbx.post("/events", said).text_at("error") == "id_reused"
    expect_members(read_day("acme", "2026-12-01"), [
      ("total.answering.outcomes.sent_outside", "0"),
      ("total.answering.outcomes.hung_up", "1"),
      ("total.answering.verdicts.abandoned", "1"),
    ])
  })
}

test "a call that's sent outside as it's queued has left, and isn't a very short hang-up" {
  (first, second) =
    each(("queued sales", "transferred outside"), ("transferred outside", "queued sales"))
  with_utc_center(() => {
    post_call(phone(), "c", evening, [(0, first), (0, second), (3, "hung_up")])
    expect_members(read_day("acme", "2026-12-01"), [
      ("total.answering.outcomes.sent_outside", "1"),
      ("total.answering.verdicts.late", "1"),
      ("total.answering.short_hang_ups", "0"),
      ("total.queue.arrived_new", "1"),
      ("total.queue.left_by_transfer", "1"),
      ("total.queue.waiting_at_end", "0"),
    ])
    expect listed_as("irregular") == 0
  })
}

test "a batch with a transfer both outside and to a queue saves nothing" {
  with_utc_center(() => {
    pbx = phone()
    both = batch(call_events("c", evening, overflow)).replace("true", `true,"queue":"help"`)
    refusal = pbx.post("/events", both)
    expect refusal.status() == 400 and refusal.contains("events[1]")
    expect admin().get("/calls/c").status() == 404
    expect pbx.post("/events", both.replace("true", "false")).int_at("added") == 3
  })
}

test "whichever comes first of an answer and a transfer outside is final" {
  with_utc_center(() => {
    pbx = phone()
    post_call(pbx, "a", evening, [
      (0, "queued sales"),
      (9, "answered ann"),
      (60, "transferred outside"),
      (300, "hung_up"),
    ])

    returned = overflow[..2] + [(15, "queued sales")]
    post_call(pbx, "b", evening, returned)
    expect listed_as("waiting") == 1

    post_call(pbx, "b", evening, returned + [(18, "answered ann"), (48, "hung_up")])
    expect listed_as("waiting") == 0
    expect_members(read_day("acme", "2026-12-01"), [
      ("total.answering.incoming", "2"),
      ("total.answering.outcomes.answered", "1"),
      ("total.answering.outcomes.sent_outside", "1"),
      ("total.answering.verdicts.prompt", "1"),
      ("total.answering.verdicts.late", "1"),
      ("total.answering.average_answer_seconds", "9.00"),
      ("total.answering.talk_seconds", "81.00"),
      ("total.queue.left_answered", "2"),
      ("total.queue.arrived_by_transfer", "1"),
    ])
  })
}
