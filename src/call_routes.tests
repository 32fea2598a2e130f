import server/scenarios
import ./replies { expect_members, read_day }
import ./sample_clients { manila_night, with_manila_center }
import ./sample_events { after, call_event, call_events, post_call, post_events }
import ./scene { batch, phone, supervisor, with_server }

with scenarios

test "a call is rebuilt from events that arrive backward" {
  with_server(() => {
    pbx = phone()
    steps = [
      (0, "queued sales"),
      (10, "answered ann"),
      (40, "held"),
      (55, "transferred help"),
      (70, "hung_up"),
    ]
    for event in reverse call_events("c", manila_night, steps) {
      expect pbx.post("/events", batch([event])).status() == 200
    }

    shown = supervisor().get("/calls/c")
    expect shown.text_at("rebuilt.outcome") == "answered"
    expect shown.json_at("rebuilt.waits.1.exit")
      == `{"at":"2026-12-01T14:01:10.000Z","kind":"abandoned"}`
    expect shown.json_at("rebuilt.talk_seconds") == "30.00"
    expect shown.json_at("rebuilt.hold_seconds") == "15.00"
    expect supervisor().get("/calls/d").status() == 404
    expect pbx.get("/calls/c").status() == 403
  })
}

test "a callback shows when the caller was reached" {
  with_server(() => {
    steps = [(0, "queued sales"), (30, "hung_up callback"), (90, "called_back ann")]
    post_call(phone(), "c", manila_night, steps)
    shown = supervisor().get("/calls/c")
    expect shown.text_at("rebuilt.outcome") == "asked_for_callback"
    expect shown.text_at("rebuilt.callback_returned_at") == "2026-12-01T14:01:30.000Z"
  })
}

test "a call is listed until its missing events arrive" {
  with_server(() => {
    pbx = phone()
    boss = supervisor()
    events = call_events("c", manila_night, [(0, "queued sales"), (9, "hung_up")])
    expect pbx.post("/events", batch([events[1]])).status() == 200
    post_call(pbx, "d", manila_night, [(0, "queued sales")])
    expect boss.get("/calls?only=irregular").json_at("calls") == `[{"id":"c","rebuilt":null}]`
    expect boss.get("/calls?only=waiting").text_at("calls.0.id") == "d"

    expect pbx.post("/events", batch([events[0]])).status() == 200
    post_call(pbx, "d", manila_night, [(0, "queued sales"), (9, "hung_up"), (12, "held")])
    expect boss.get("/calls?only=waiting").int_at("calls.size") == 0
    irregular = boss.get("/calls?only=irregular")
    expect irregular.int_at("calls.size") == 1
    expect irregular.json_at("calls.0.rebuilt.events_set_aside") == `["2"]`
  })
}

test "a call that begins with a transfer is irregular, until an earlier entry arrives" {
  with_server(() => {
    pbx = phone()
    boss = supervisor()
    events = call_events("c", manila_night, [(0, "queued sales"), (9, "transferred help")])
    expect pbx.post("/events", batch([events[1]])).status() == 200
    irregular = boss.get("/calls?only=irregular")
    expect irregular.json_at("calls.0.rebuilt.began_with_transfer") == "true"
    expect irregular.text_at("calls.0.rebuilt.waits.0.queue") == "help"
    expect boss.get("/calls?only=waiting").text_at("calls.0.id") == "c"

    expect pbx.post("/events", batch([events[0]])).status() == 200
    expect boss.get("/calls?only=irregular").int_at("calls.size") == 0
    expect boss.get("/calls/c").text_at("rebuilt.waits.0.queue") == "sales"
  })
}

test "a long list comes in pages, oldest first" {
  with_server(() => {
    events = List.filled_by(101, i => call_events("c{i}", manila_night, [(-i, "queued sales")])[0])
    expect phone().post("/events", batch(events)).status() == 200
    first = supervisor().get("/calls?only=waiting")
    expect first.int_at("calls.size") == 100 and first.text_at("calls.0.id") == "c100"
    rest = supervisor().get("/calls?only=waiting&cursor={first.text_at("next")}")
    expect rest.int_at("calls.size") == 1 and rest.text_at("calls.0.id") == "c0"
  })
}

test "a call that was sent out of its queue and never heard of again is listed as waiting" {
  with_server(() => {
    post_call(phone(), "c", manila_night, [(0, "queued sales"), (9, "transferred")])
    expect supervisor().get("/calls?only=waiting").text_at("calls.0.id") == "c"
  })
}

test "a caller who was answered, and then left in another queue, is listed as waiting" {
  with_server(() => {
    steps = [(0, "queued sales"), (9, "answered ann"), (60, "transferred help")]
    post_call(phone(), "c", manila_night, steps)
    expect supervisor().get("/calls?only=waiting").text_at("calls.0.id") == "c"
  })
}

test "a call's id may have a slash, and its times may have nanoseconds" {
  entry =
    `{"id":"1","at":"2026-12-01T14:00:00.123456789Z","type":"queued","call":"SIP/42","queue":"q"}`
  with_server(() => {
    expect phone().post("/events", batch([entry])).int_at("added") == 1
    expect phone().post("/events", batch([entry])).int_at("added") == 0
    expect supervisor().get("/calls/SIP%2F42").text_at("rebuilt.waits.0.entered")
      == "2026-12-01T14:00:00.123456Z"
    expect supervisor().get("/calls/{"x".repeat(4_000)}").status() == 404
  })
}

test "a repeated entry to a queue doesn't give a transfer 2 more seconds to be late in" {
  with_manila_center(() => {
    post_call(phone(), "c", manila_night, [
      (300, "queued sales"),
      (309, "answered ann"),
      (360, "queued help"),
      (363, "transferred"),
    ])
    post_events(phone(), [
      call_event("again", after(manila_night, 361) + 500ms, "c", "queued help"),
    ])

    expect_members(supervisor().get("/calls/c"), [
      ("rebuilt.waits.size", "2"),
      ("rebuilt.waits.1.queue", `"help"`),
      ("rebuilt.waits.1.entered", `"2026-12-01T14:06:00.000Z"`),
      ("rebuilt.waits.1.exit", `{"at":"2026-12-01T14:06:03.000Z","kind":"transferred"}`),
    ])
    expect supervisor().get("/calls?only=irregular").int_at("calls.size") == 0
  })
}

test "a callback that's asked for after an answer isn't shown as returned" {
  with_manila_center(() => {
    post_call(phone(), "c", manila_night, [
      (300, "queued sales"),
      (309, "answered ann"),
      (360, "transferred help"),
      (420, "hung_up callback"),
      (520, "called_back ann"),
      (600, "hung_up"),
    ])

    expect_members(read_day("acme", "2026-12-01"), [
      ("total.answering.incoming", "1"),
      ("total.answering.verdicts.prompt", "1"),
      ("total.queue.left_for_callback", "1"),
      ("total.answering.callbacks_returned", "0"),
      ("total.answering.talk_seconds", "131.00"),
    ])
    shown = supervisor().get("/calls/c")
    expect shown.text_at("rebuilt.outcome") == "answered"
    expect not shown.contains("callback_returned_at")
  })
}

test "a call whose id was used before is swallowed by the first, which is then irregular" {
  with_manila_center(() => {
    steps = [(300, "queued sales"), (312, "answered ann"), (360, "hung_up")]
    post_call(phone(), "c", manila_night, steps)
    week_later = after(manila_night, 7 * 86_400)
    post_events(phone(), [
      call_event("n0", week_later + 5m, "c", "queued bolt"),
      call_event("n1", week_later + 6m, "c", "hung_up"),
    ])

    expect_members(read_day("acme", "2026-12-01"), [
      ("total.answering.incoming", "1"),
      ("total.answering.verdicts.prompt", "1"),
    ])
    expect read_day("bolt", "2026-12-08").int_at("total.answering.incoming") == 0
    expect_members(supervisor().get("/calls?only=irregular"), [
      ("calls.size", "1"),
      ("calls.0.id", `"c"`),
      ("calls.0.rebuilt.events_set_aside", `["n0","n1"]`),
    ])
  })
}

test "a list of calls has to be of the waiting or the irregular ones" {
  with_manila_center(() => {
    for path in ["/calls", "/calls?only=late"] { expect supervisor().get(path).status() == 400 }
  })
}
