import server/scenarios { kill, start }
import ./sample_clients { manila_night, with_manila_center }
import ./sample_events { after, call_events, status_event, status_events }
import ./scene { admin, batch, phone, supervisor, with_server }
import ./call_log

with scenarios

const entry = `{"id":"1","at":"2026-12-01T22:00:00+08:00","type":"queued","call":"c","queue":"q"}`
const hang_up = `{"id":"2","at":"2026-12-01T14:00:09Z","type":"hung_up","call":"c"}`

test "an event that's sent again is a duplicate, even after a crash or with another offset" {
  with_server(() => {
    pbx = phone()
    expect pbx.post("/events", batch([entry, entry])).body == `{"added":1,"duplicates":1}`
    kill()
    start([])
    in_utc = entry.replace("22:00:00+08:00", "14:00:00Z")
    expect pbx.post("/events", batch([in_utc, hang_up])).body == `{"added":1,"duplicates":1}`
  })
}

test "a change of status is stored once too" {
  at = after(manila_night, 0)
  status = status_event("1", at, "ann", "away", ["a", "b"])
  with_server(() => {
    pbx = phone()
    expect pbx.post("/events", batch([status, entry, status])).body == `{"added":2,"duplicates":1}`
    reordered = status_event("1", at, "ann", "away", ["b", "a"])
    expect pbx.post("/events", batch([reordered])).int_at("added") == 0
    other_agent = status_event("1", at, "bo", "away", ["a", "b"])
    expect pbx.post("/events", batch([other_agent])).int_at("added") == 1
    for altered in [
      status_event("1", at, "ann", "offline", ["a", "b"]),
      status_event("1", at + 1h, "ann", "away", ["a", "b"]),
    ] {
      expect pbx.post("/events", batch([altered])).text_at("error") == "id_reused"
    }
  })
}

test "an id need only be unique within its call" {
  with_server(() => {
    other_call = entry.replace(`"c"`, `"d"`)
    expect phone().post("/events", batch([entry, other_call])).int_at("added") == 2
  })
}

test "a batch with a bad event saves nothing, and says which it was" {
  (bad, status, code) = each(
    (entry.replace(`"q"`, `"other"`), 409, "id_reused"),
    (
      hang_up.replace("2026-12-01T14", "2027-03-01T10").replace(":00:09", ":05:00"),
      400,
      "bad_time",
    ),
    (hang_up.replace("2026", "1969"), 400, "bad_time"),
    (hang_up.replace("hung_up", "parked"), 400, "bad_request"),
    (hang_up.replace("hung_up", "answered"), 400, "bad_request"),
    (hang_up.replace(`"c"`, `"c","wants_calback":true`), 400, "unknown_name"),
  )

  with_server(() => {
    pbx = phone()
    refusal = pbx.post("/events", batch([entry, bad]))
    expect refusal.status() == status and refusal.text_at("error") == code
    expect refusal.contains("events[1]")
    expect pbx.post("/events", batch([entry])).int_at("added") == 1
  })
}

test "a call that's stamped by an unset clock is refused, and can be sent with the right time" {
  with_manila_center(() => {
    pbx = phone()
    [queued, answered] = call_events("c1", manila_night, [
      (300, "queued sales"),
      (312, "answered ann"),
    ]) else panic("there are two")
    unset = queued.replace("2026-12-01T14:05:00.000Z", "1970-01-01T00:00:05Z")
    refusal = pbx.post("/events", batch([answered, unset]))
    expect refusal.status() == 400 and refusal.text_at("error") == "bad_time"
    expect refusal.text_at("field") == "events[1]"
    expect supervisor().get("/calls/c1").status() == 404

    expect pbx.post("/events", batch([answered, queued])).int_at("added") == 2
    expect supervisor().get("/clients/acme/calls/c1").text_at("verdict") == "prompt"
  })
}

test "events of every kind are taken from the start of 2020" {
  start = "2020-01-01T00:00:00.000Z"
  kinds = [
    "queued q", "transferred", "answered ann", "called_back ann", "held", "resumed", "hung_up",
  ]
  events = call_events("c", start, kinds.map(kind => (0, kind)))
    + status_events("ann", start, [(0, "away q")])
  with_server(() => {
    pbx = phone()
    for event in events {
      refusal = pbx.post("/events", batch([event.replace(start, "2019-12-31T23:59:59.999999Z")]))
      expect refusal.status() == 400 and refusal.text_at("error") == "bad_time"
      expect pbx.post("/events", batch([event])).int_at("added") == 1
    }
  })
}

test "a full call takes duplicates, and nothing new but a hang-up" {
  with_server(() => {
    pbx = phone()
    events = List.filled_by(call_log.max_events, i => entry.replace(`"1"`, "\"e{i}\""))
    expect pbx.post("/events", batch(events)).int_at("added") == call_log.max_events
    expect pbx.post("/events", batch([events[0]])).int_at("duplicates") == 1
    expect pbx.post("/events", batch([entry])).text_at("error") == "call_full"
    expect pbx.post("/events", batch([hang_up])).int_at("added") == 1
  })
}

test "a call that has looped 1,000 times takes its hang-up, whichever is sent first" {
  looping = List.filled_by(
    1_000,
    i => (300 + 5 * i, if i % 2 == 0 { "queued sales"[..] } else { "queued help" }),
  )
  events = call_events(
    "long",
    manila_night,
    looping + [(5_400, "hung_up"), (5_401, "hung_up"), (5_300, "queued sales")],
  )
  ending = batch(
    [events[1_000]]
      + call_events("c1", manila_night, [(300, "queued sales"), (312, "answered ann")])
  )
  bodies = [batch(events[..1_000]), ending]
  with_manila_center(() => {
    (pbx, boss) = (phone(), supervisor())
    for i in each([0, 1], [1, 0]) { expect pbx.post("/events", bodies[i]).status() == 200 }

    expect boss.get("/clients/acme/days/2026-12-01").json_at("total.answering.verdicts")
      == `{"prompt":1,"late":0,"abandoned":1,"excluded":0,"pending":0}`
    expect boss.get("/calls?only=waiting").int_at("calls.size") == 0
    expect boss.get("/shifts/night/days/2026-12-15/shortfalls").int_at("intervals.size") == 0

    expect pbx.post("/events", ending).body == `{"added":0,"duplicates":3}`
    for extra in events[1_001..] {
      refusal = pbx.post("/events", batch([extra]))
      expect refusal.status() == 409 and refusal.text_at("error") == "call_full"
    }
  })
}

test "only the phone system posts events" {
  with_server(() => {
    for caller in [admin(), supervisor()] {
      expect caller.post("/events", batch([entry])).status() == 403
    }
  })
}
