// What supervisors are told of a night on which acme's callers are prompt within 20 seconds.
import json
import server/scenarios { TestClient }
import ./replies { expect_members, read_day }
import ./sample_clients { define, definition, manila_night, new_york, with_manila_center }
import ./sample_events { after, post_call, post_events, post_statuses, status_event }
import ./scene { batch, phone, supervisor }

with scenarios

// A line for each queue in each interval, with its times of day in Manila.
fn listed() -> List<Text> {
  report = json.parse(supervisor().get("/shifts/night/days/2026-12-01/shortfalls").body)
  var lines = List<Text>()
  for interval in report.at("intervals").items() {
    start = interval.at("start").text()
    for queue in interval.at("queues").items() {
      worst = queue.at("worst")
      at = worst.at("at").text()
      counts = ["waiting", "available", "staffed"].map(name => "{name} {worst.at(name).int()}")
      outrun = "{queue.at("queue").text()} {queue.at("outrun_seconds").float()} s"
      lines.push("{start[11..16]} {outrun}, worst at {at[11..19]}: {counts.join(", ")}")
    }
  }

  lines
}

test "a swamped queue is listed, though it has more agents than callers" {
  with_manila_center(() => {
    pbx = phone()
    for n in 0..20 {
      post_statuses(pbx, "agent{n}", manila_night, [(0, "on_call sales")])
    }

    for n in 0..15 {
      post_call(pbx, "c{n}", manila_night, [(300, "queued sales"), (900, "hung_up")])
    }

    expect listed() == ["22:00 sales 580 s, worst at 22:05:20: waiting 15, available 0, staffed 20"]
  })
}

test "a wait of just the limit isn't a shortfall, and a second more is" {
  with_manila_center(() => {
    pbx = phone()
    post_statuses(pbx, "ana", manila_night, [(0, "on_call sales")])
    post_call(pbx, "a", manila_night, [(300, "queued sales"), (320, "answered ana")])
    post_call(pbx, "b", manila_night, [(2_100, "queued sales"), (2_121, "answered ana")])
    expect listed() == ["22:30 sales 1 s, worst at 22:35:20: waiting 1, available 0, staffed 1"]
  })
}

test "a long wait is a shortfall only while callers outnumber the free agents" {
  with_manila_center(() => {
    pbx = phone()
    post_statuses(pbx, "ana", manila_night, [(0, "available sales")])
    post_statuses(pbx, "bo", manila_night, [(0, "wrap_up sales")])
    post_call(pbx, "a", manila_night, [(300, "queued sales"), (420, "hung_up")])
    post_call(pbx, "b", manila_night, [(360, "queued sales"), (370, "hung_up")])
    expect listed() == ["22:00 sales 10 s, worst at 22:06:00: waiting 2, available 1, staffed 2"]
  })
}

test "a wait runs on across the edge of an interval" {
  with_manila_center(() => {
    pbx = phone()
    post_statuses(pbx, "ana", manila_night, [(0, "on_call sales")])
    post_call(pbx, "c", manila_night, [(1_770, "queued sales"), (1_840, "hung_up callback")])
    expect listed() == [
      "22:00 sales 10 s, worst at 22:29:50: waiting 1, available 0, staffed 1",
      "22:30 sales 40 s, worst at 22:30:00: waiting 1, available 0, staffed 1",
    ]
  })
}

test "a wait runs on across the start of the shift" {
  with_manila_center(() => {
    pbx = phone()
    post_statuses(pbx, "ana", manila_night, [(-60, "on_call sales")])
    post_call(pbx, "c", manila_night, [(-15, "queued sales"), (30, "hung_up")])
    expect listed() == ["22:00 sales 25 s, worst at 22:00:05: waiting 1, available 0, staffed 1"]
  })
}

test "a transfer starts a new wait, and leaves the call prompt" {
  with_manila_center(() => {
    pbx = phone()
    post_statuses(pbx, "ana", manila_night, [(0, "on_call sales help")])
    post_call(pbx, "c", manila_night, [
      (300, "queued sales"),
      (305, "answered ana"),
      (600, "transferred help"),
      (650, "answered ana"),
    ])

    expect listed() == ["22:00 help 30 s, worst at 22:10:20: waiting 1, available 0, staffed 1"]
    shift = supervisor().get("/shifts/night/days/2026-12-01")
    expect shift.int_at("total.answering.incoming") == 1
    expect shift.int_at("total.answering.verdicts.prompt") == 1
  })
}

// The call is answered in sales, and queued in help at 22:06:00. A transfer with no queue is
// stamped `seconds` after that.
fn post_late_transfer(pbx: TestClient, seconds: Str, outside: Bool = false) {
  post_statuses(pbx, "ana", manila_night, [(0, "on_call sales help")])
  post_call(pbx, "c", manila_night, [
    (300, "queued sales"),
    (309, "answered ana"),
    (360, "queued help"),
    (450, "answered ana"),
    (500, "hung_up"),
  ])

  transfer = json.object()
    .put("id", "late")
    .put("at", "2026-12-01T22:06:{seconds}+08:00")
    .put("type", "transferred")
    .put("call", "c")
    .put("outside", outside)
  expect pbx.post("/events", batch([transfer.finish()])).status() == 200
}

test "a wait is seen, though its transfer is stamped up to 2 seconds after the queue entry" {
  with_manila_center(() => {
    pbx = phone()
    post_late_transfer(pbx, each("00.1", "02"))
    expect listed() == ["22:00 help 70 s, worst at 22:06:20: waiting 1, available 0, staffed 1"]

    shown = supervisor().get("/clients/acme/calls/c")
    expect shown.text_at("rebuilt.waits.1.entered") == "2026-12-01T14:06:00.000Z"
    expect shown.json_at("rebuilt.waits.1.exit")
      == `{"at":"2026-12-01T14:07:30.000Z","kind":"answered"}`
    expect shown.text_at("verdict") == "prompt"
      and shown.json_at("rebuilt.talk_seconds") == "101.00"
    expect supervisor().get("/calls?only=irregular").int_at("calls.size") == 0
  })
}

test "a transfer that's any later, or goes outside, ends the wait" {
  (seconds, outside) = each(("02.001", false), ("00.100", true))
  with_manila_center(() => {
    pbx = phone()
    post_late_transfer(pbx, seconds, outside)
    expect listed().is_empty()
    exit = supervisor().get("/calls/c").json_at("rebuilt.waits.1.exit")
    expect exit == "\{\"at\":\"2026-12-01T14:06:{seconds}Z\",\"kind\":\"transferred\"}"
  })
}

test "a caller whose first queue is one that they're transferred to is seen waiting there" {
  with_manila_center(() => {
    pbx = phone()
    post_statuses(pbx, "ana", manila_night, [(0, "on_call sales")])
    post_call(pbx, "c", manila_night, [
      (0, "answered bo"),
      (300, "transferred sales"),
      (900, "hung_up"),
    ])

    expect listed() == ["22:00 sales 580 s, worst at 22:05:20: waiting 1, available 0, staffed 1"]
    shift = supervisor().get("/shifts/night/days/2026-12-01")
    expect shift.int_at("total.answering.incoming") == 1
    expect shift.int_at("total.queue.left_abandoned") == 1
  })
}

test "a queue with nobody on it is listed, though its caller is answered promptly" {
  with_manila_center(() => {
    pbx = phone()
    start = "2026-12-02T00:10:00+08:00"
    post_statuses(pbx, "ana", start, [(9, "available sales")])
    post_call(pbx, "c1", start, [(0, "queued sales"), (12, "answered ana"), (240, "hung_up")])
    expect listed() == ["00:00 sales 9 s, worst at 00:10:00: waiting 1, available 0, staffed 0"]
  })
}

test "an available agent is free, even if the client doesn't count that as staffing" {
  with_manila_center(() => {
    pbx = phone()
    define("acme", definition(["sales"], new_york, staffed_statuses: ["on_call", "wrap_up"]))
    post_statuses(pbx, "ana", manila_night, [(0, "available sales")])
    post_statuses(pbx, "bo", manila_night, [(0, "on_call sales"), (400, "away sales")])
    post_call(pbx, "c", manila_night, [(300, "queued sales"), (420, "hung_up")])
    expect listed() == ["22:00 sales 20 s, worst at 22:06:40: waiting 1, available 1, staffed 0"]
  })
}

test "a queue is listed even if it was outrun for a time that rounds to nothing" {
  with_manila_center(() => {
    pbx = phone()
    post_call(pbx, "c", manila_night, [(300, "queued sales"), (305, "answered ana")])
    signed_in = after(manila_night, 300) + 4ms
    post_events(pbx, [status_event("1", signed_in, "ana", "available", ["sales"])])
    expect listed() == ["22:00 sales 0 s, worst at 22:05:00: waiting 1, available 0, staffed 0"]
  })
}

test "a caller who is moved between queues faster than the limit isn't a shortfall" {
  with_manila_center(() => {
    pbx = phone()
    post_statuses(pbx, "ana", manila_night, [(0, "on_call sales help")])
    post_call(pbx, "c", manila_night, [
      (300, "queued sales"),
      (315, "queued help"),
      (330, "queued sales"),
      (345, "queued help"),
      (360, "hung_up"),
    ])

    expect listed().is_empty()
    expect_members(read_day("acme", "2026-12-01"), [
      ("total.answering.incoming", "1"),
      ("total.answering.verdicts.abandoned", "1"),
      ("total.queue.arrived_by_transfer", "3"),
    ])
  })
}
