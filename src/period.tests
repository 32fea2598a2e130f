import json
import time { Date }
import server/scenarios { Reply }
import ./replies { expect_members, read_day }
import ./sample_clients {
  change, define, definition, new_york, rules_with, usual_rules, with_utc_center,
}
import ./sample_events { call_events, post_call, post_statuses }
import ./scene { admin, as_client, batch, phone, supervisor, with_server }

with scenarios

fn period(dates: Str) -> Reply { admin().get("/clients/acme/periods/{dates}") }

test "a period's percentages and averages come from its calls, and not from its days'" {
  with_server(() => {
    define(
      "acme",
      definition(
        ["sales"],
        rules: rules_with(targets: `{"prompt_percent":80,"abandoned_percent":20}`),
      ),
    )
    pbx = phone()
    post_call(pbx, "a", "2026-12-01T12:00:00Z", [(0, "queued sales"), (10, "answered ann")])
    endings: List<(Int, Str)> = [
      (20, "answered ann"),
      (30, "answered ann"),
      (40, "answered ann"),
      (60, "hung_up"),
    ]
    for id, ending in endings {
      post_call(pbx, "{id}", "2026-12-02T12:00:00Z", [(0, "queued sales"), ending])
    }

    expect_members(period("2026-12-01/2026-12-03"), [
      ("client", `"acme"`),
      ("from", `"2026-12-01"`),
      ("to", `"2026-12-03"`),
      ("is_over", "true"),
      ("total.answering.incoming", "5"),
      ("total.answering.prompt_percent", "40.00"),
      ("total.answering.abandoned_percent", "20.00"),
      ("total.answering.average_answer_seconds", "25.00"),
      ("total.answering.longest_answer_seconds", "40.00"),
      ("days.0.targets_met", `{"prompt":true,"abandoned":true}`),
      ("days.1.targets_met", `{"prompt":false,"abandoned":false}`),
      ("days.2.targets_met", `{"prompt":null,"abandoned":null}`),
      ("parts.size", "1"),
      ("parts.0.from", `"2026-12-01"`),
      ("parts.0.to", `"2026-12-03"`),
      ("parts.0.targets_met", `{"prompt":false,"abandoned":true}`),
    ])
  })
}

test "a period's days and rules go by the client's clock, even as it goes back" {
  with_server(() => {
    define("acme", definition(["sales"], new_york, day_starts_at: "09:00", changes: [
      change("2026-11-01"),
    ]))
    pbx = phone()
    for id, queued in ["2026-11-01T13:30:00Z", "2026-11-01T14:00:00Z"] {
      post_call(pbx, "{id}", queued, [(0, "queued sales"), (15, "answered ann")])
    }

    post_statuses(pbx, "ann", "2026-10-31T13:00:00Z", [
      (0, "available sales"),
      (25 * 3_600, "offline"),
    ])
    expect_members(period("2026-10-31/2026-11-01"), [
      ("days.0.total.answering.verdicts.prompt", "1"),
      ("days.1.total.answering.verdicts.late", "1"),
      ("total.staffing.staffed_seconds", "90000.00"),
      ("total.staffing.average_agents", "0.51"),
    ])
  })
}

test "a period's time is rounded once" {
  with_server(() => {
    define("acme", definition(["sales"]))
    steps: List<(Int, Str)> = [(0, "queued sales"), (5, "answered ann"), (6, "hung_up")]
    for date in ["2026-12-01", "2026-12-02"] {
      events = batch(call_events(date, "{date}T12:00:00Z", steps)).replace("06.000Z", "06.004Z")
      expect phone().post("/events", events).status() == 200
    }

    expect_members(period("2026-12-01/2026-12-02"), [
      ("days.0.total.answering.talk_seconds", "1.00"),
      ("days.1.total.answering.talk_seconds", "1.00"),
      ("total.answering.talk_seconds", "2.01"),
      ("parts.0.total.answering.talk_seconds", "2.01"),
    ])
  })
}

test "a period is split at each change within it, even one that alters nothing" {
  with_server(() => {
    dates = ["2026-11-01", "2026-12-01", "2026-12-10", "2026-12-31", "2027-01-01"]
    define("acme", definition(["sales"], changes: dates.map(date => change(date, usual_rules))))
    report = json.parse(period("2026-12-01/2026-12-31").body)
    expect report.at("parts").items().map(it => "{it.at("from").text()} {it.at("to").text()}")
      == ["2026-12-01 2026-12-09", "2026-12-10 2026-12-30", "2026-12-31 2026-12-31"]
  })
}

test "a period has 1 to 92 days, and only those who may read it are told so" {
  longest = "/clients/acme/periods/2026-10-01/2026-12-31"
  bad = [
    "/clients/acme/periods/2026-09-30/2026-12-31", "/clients/acme/periods/2026-12-02/2026-12-01",
  ]
  with_utc_center(() => {
    for reader in [as_client("acme"), supervisor()] {
      expect reader.get(longest).int_at("days.size") == 92
      for path in bad {
        refusal = reader.get(path)
        expect refusal.status() == 400 and refusal.text_at("error") == "bad_period"
      }
    }

    for outsider in [as_client("bolt"), phone()] {
      for path in [longest, bad[0], bad[1]] { expect outsider.get(path).status() == 404 }
    }
  })
}

test "a period stops at the present" {
  with_server(() => {
    define("acme", definition(["sales"], changes: [change("2027-03-02")]))
    so_far = period("2027-02-28/2027-03-02")
    expect so_far.int_at("days.size") == 2
    expect so_far.text_at("total.end").starts_with("2027-03-01T09:00")
    expect_members(so_far, [
      ("to", `"2027-03-02"`),
      ("is_over", "false"),
      ("days.0.is_over", "true"),
      ("days.1.is_over", "false"),
      ("parts.size", "1"),
      ("parts.0.to", `"2027-03-01"`),
    ])

    tomorrow = period("2027-03-02/2027-03-02")
    expect tomorrow.status() == 404 and tomorrow.text_at("error") == "not_begun"
    expect period("2027-03-03/2027-03-02").text_at("error") == "bad_period"
  })
}

test "a period takes the dates that a day does" {
  with_server(() => {
    define("acme", definition(["sales"], changes: [change("0000-01-01"), change("9999-12-31")]))
    refusal = read_day("acme", "2027-02-30")
    expect period("2027-02-30/2027-03-01").body == refusal.body.replace("day", "from")
    expect period("2027-02-01/2027-02-30").body == refusal.body.replace("day", "to")
    for dates in [
      "2027-02-01/2027-02-30", "9998-12-31/9999-01-01", "2027-02-01",
      "2027-02-01/2027-02-02/2027-02-03",
    ] {
      expect period(dates).status() == 404
      expect period(dates).text_at("error") == refusal.text_at("error")
    }

    expect period("0001-01-01/0001-01-02").int_at("days.size") == 2
    expect period("0001-01-01/9998-12-31").text_at("error") == "bad_period"
    expect period("9998-12-31/9998-12-31").text_at("error") == "not_begun"
  })
}

type DaysLater = Int where -2 <= it <= 93

test "any two days get a report or the refusal that's due" (from: Day, later: DaysLater) {
  to = Day.of(from.plus_days(later) else return) else return
  today = Date { year: 2027, month: 3, day: 1 }
  with_server(() => {
    define("acme", definition(["sales"], new_york, changes: [change("{to}")]))
    expect period("{from}/{to}").status()
      == if later < 0 or later > 91 { 400 } else if from > today { 404 } else { 200 }
  })
}
