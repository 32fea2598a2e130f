// Rules that change from a date on.
import server/scenarios { Reply, kill, start }
import ./replies { read_day }
import ./sample_clients { change, define, definition, try_define, with_utc_center }
import ./sample_events { post_call, post_statuses }
import ./scene { admin, phone, with_server }

with scenarios

const midnight = "2026-12-02T00:00:00Z"

fn shortfalls() -> Reply { admin().get("/shifts/night/days/2026-12-01/shortfalls") }

test "a call is judged wholly by the rules of the day in which it arrived" {
  with_utc_center(() => {
    define("acme", definition(["sales"]))
    pbx = phone()
    post_call(pbx, "a", "2026-12-01T23:59:50Z", [
      (0, "queued sales"),
      (30, "hung_up callback"),
      (330, "called_back ann"),
    ])
    post_call(pbx, "b", "2026-12-01T23:59:55Z", [(0, "queued sales"), (15, "answered ann")])
    post_call(pbx, "c", midnight, [(0, "queued sales"), (15, "answered ann")])
    before = read_day("acme", "2026-12-01")
    define("acme", definition(["sales"], changes: [change("2026-12-02")]))

    (first, second) = (read_day("acme", "2026-12-01"), read_day("acme", "2026-12-02"))
    expect first.body == before.body
    expect first.int_at("total.answering.verdicts.prompt") == 2
    expect first.int_at("rules.prompt_within_seconds") == 20
    expect second.int_at("total.answering.verdicts.late") == 1
    expect second.int_at("rules.prompt_within_seconds") == 10

    period = admin().get("/clients/acme/periods/2026-12-01/2026-12-02")
    for report in [admin().get("/shifts/night/days/2026-12-01"), period] {
      expect report.int_at("total.answering.incoming") == 3
      expect report.int_at("total.answering.verdicts.prompt") == 2
      expect report.int_at("total.answering.verdicts.late") == 1
    }

    expect period.int_at("total.queue.waiting_at_start") == 0
    expect period.int_at("total.queue.waiting_at_end") == 0
    expect period.int_at("parts.size") == 2
    expect period.int_at("parts.1.total.queue.waiting_at_start") == 2
  })
}

test "a stay in a queue keeps the limit that it began with" {
  (from, outrun_seconds, worst_at, waiting) =
    each(("2026-12-02", "15.00", "00:00:12", 2), ("2026-12-03", "12.00", "00:00:18", 1))
  with_utc_center(() => {
    define("acme", definition(["sales"], changes: [change(from)]))
    pbx = phone()
    for agent in ["ann", "bo"] {
      post_statuses(pbx, agent, "2026-12-01T22:00:00Z", [(0, "on_call sales")])
    }

    post_call(pbx, "a", midnight, [(-2, "queued sales"), (30, "answered ann")])
    post_call(pbx, "b", midnight, [(2, "queued sales"), (15, "answered bo")])
    report = shortfalls()
    expect report.int_at("intervals.size") == 1
    expect report.text_at("intervals.0.start").starts_with("2026-12-02T00:00:00")
    expect report.json_at("intervals.0.queues.0.outrun_seconds") == outrun_seconds
    expect report.text_at("intervals.0.queues.0.worst.at").starts_with("2026-12-02T{worst_at}")
    expect report.int_at("intervals.0.queues.0.worst.waiting") == waiting
  })
}

test "a transfer after a change has the new limit of the queue's client, whoever's call it is" {
  with_utc_center(() => {
    define("acme", definition(["sales"], changes: [change("2026-12-02")]))
    pbx = phone()
    post_statuses(pbx, "ann", midnight, [(-60, "on_call sales orders")])
    post_call(pbx, "c", midnight, [
      (-5, "queued orders"),
      (1, "transferred sales"),
      (14, "hung_up"),
    ])
    expect shortfalls().json_at("intervals.0.queues.0.outrun_seconds") == "3.00"
  })
}

test "a client that leaves out its changes and targets has none" {
  with_server(() => {
    body = each(definition(["sales"]), definition(["sales"], changes: []))
    expect try_define("acme", body).json_at("rule_changes") == "[]"
    expect admin().get("/clients/acme").json_at("rule_changes") == "[]"
    post_call(phone(), "c", midnight, [(0, "queued sales"), (15, "answered ann")])
    expect read_day("acme", "2026-12-02").json_at("targets_met")
      == `{"prompt":null,"abandoned":null}`
  })
}

fn yearly(count: Size) -> List<Text> { List.filled_by(count, n => change("{2000 + n}-01-01")) }

test "changes that make no sense are refused, and leave the client as it was" {
  no_callbacks =
    `{"prompt_within_seconds":10,"short_hang_ups":{"under_seconds":5,"count_as":"excluded"}}`
  refused: List<List<Text>> = [
    [change("2026-12-02"), change("2026-12-02")],
    [change("2026-12-02"), change("2026-12-01")],
    yearly(101),
    [change("2026-12-02", no_callbacks)],
    [change("2026-02-30")],
    [`{"from":"2026-12-02"}`],
  ]

  with_server(() => {
    define("acme", definition(["sales"], changes: [change("2026-11-01")]))
    before = admin().get("/clients/acme")
    for changes in refused {
      expect try_define("acme", definition(["sales"], changes: changes)).status() == 400
      expect admin().get("/clients/acme").body == before.body
    }
  })
}

test "a client may have the most queues, clock changes and rule changes all at once" {
  queues = List.filled_by(200, n => n.zero_pad(100))
  offsets = List.filled_by(
    500,
    n => "\{\"at\":\"{1800 + n}-06-01T00:00:00+00:00\",\"offset_minutes\":-300}",
  )
  clock = "\{\"offset_minutes\":0,\"changes\":[{offsets.join(",")}]}"
  largest = definition(queues.map(it => it[..]), clock, changes: yearly(100))
  expect largest.size > 65_536

  with_server(() => {
    define("acme", largest)
    kill()
    start([])
    expect admin().get("/clients/acme").text_at("rule_changes.99.from") == "2099-01-01"
  })
}
