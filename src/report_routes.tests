import server/scenarios { wait }
import ./replies { expect_members, read_day }
import ./sample_clients {
  define, define_night_shift, define_shift, definition, fixed_clock, manila, manila_night, new_york,
  rules_with, shift_definition, with_manila_center,
}
import ./sample_events { post_call, post_statuses }
import ./scene { as_client, phone, supervisor, with_server }

with scenarios

test "a call that waits across the client's midnight arrives on one day and leaves on the next" {
  with_server(() => {
    define("acme", definition(["sales"], new_york))
    post_call(phone(), "c", "2026-12-02T12:59:55+08:00", [
      (0, "queued sales"),
      (15, "answered ann"),
    ])

    first = read_day("acme", "2026-12-01")
    expect first.text_at("total.start") == "2026-12-01T00:00:00-05:00"
    expect first.int_at("intervals.47.answering.verdicts.prompt") == 1
    expect first.int_at("total.queue.waiting_at_end") == 1

    second = read_day("acme", "2026-12-02")
    expect second.int_at("total.answering.incoming") == 0
    expect second.json_at("total.answering.prompt_percent") == "null"
    expect second.int_at("total.queue.waiting_at_start") == 1
    expect second.int_at("total.queue.left_answered") == 1
  })
}

test "the day that the clocks go back has 25 hours, and tells its two 1:30s apart" {
  with_server(() => {
    define("acme", definition(["sales"], new_york))
    post_call(phone(), "c", "2026-11-01T01:30:00-05:00", [(0, "queued sales"), (9, "hung_up")])
    report = read_day("acme", "2026-11-01")
    expect report.int_at("intervals.size") == 50
    expect report.text_at("intervals.3.start") == "2026-11-01T01:30:00-04:00"
    expect report.text_at("intervals.5.start") == "2026-11-01T01:30:00-05:00"
    expect report.int_at("intervals.5.answering.incoming") == 1
  })
}

test "a transferred call is incoming once, for the client that it first reached" {
  with_server(() => {
    define("acme", definition(["sales", "help"]))
    define("zen", definition(["desk"]))
    post_call(phone(), "c", "2026-12-01T10:00:00Z", [
      (0, "queued sales"),
      (5, "answered ann"),
      (60, "transferred help"),
      (70, "transferred sales"),
      (80, "transferred desk"),
      (400, "answered bo"),
    ])

    acme = read_day("acme", "2026-12-01")
    expect acme.int_at("total.answering.incoming") == 1
    expect acme.json_at("total.answering.prompt_percent") == "100.00"
    expect acme.int_at("total.queue.arrived_by_transfer") == 2

    zen = read_day("zen", "2026-12-01")
    expect zen.int_at("total.answering.incoming") == 0
    expect zen.int_at("total.queue.arrived_by_transfer") == 1
  })
}

test "a quiet interval weighs no more than its calls" {
  with_server(() => {
    define("acme", definition(["sales"]))
    pbx = phone()
    post_call(pbx, "quiet", "2026-12-01T03:00:00Z", [(0, "queued sales"), (5, "answered ann")])
    for i in 0..3 {
      post_call(pbx, "busy{i}", "2026-12-01T10:00:00Z", [(0, "queued sales"), (90, "answered ann")])
    }

    expect read_day("acme", "2026-12-01").json_at("total.answering.prompt_percent") == "25.00"
  })
}

test "a wait is found however long before the day it began" {
  with_server(() => {
    define("acme", definition(["sales"]))
    pbx = phone()
    midnight = "2026-12-01T00:00:00Z"
    for entered in [-3599, -3600, -3601, -900_000] {
      post_call(pbx, "left{entered}", midnight, [(entered, "queued sales"), (0, "hung_up")])
      post_call(pbx, "gone{entered}", midnight, [(entered, "queued sales"), (-1, "hung_up")])
      post_call(pbx, "stuck{entered}", midnight, [(entered, "queued sales")])
    }

    report = read_day("acme", "2026-12-01")
    expect report.int_at("total.queue.waiting_at_start") == 8
    expect report.int_at("total.queue.waiting_at_end") == 4
  })
}

test "each client counts a shared agent by its own statuses, from before its day began" {
  with_server(() => {
    define("acme", definition(["sales", "help"]))
    define("zen", definition(["desk"], staffed_statuses: ["available", "on_call"]))
    post_statuses(phone(), "ann", "2026-12-01T00:00:00Z", [
      (-7200, "available sales help desk"),
      (900, "wrap_up sales help desk"),
      (1800, "available desk"),
      (2700, "offline"),
    ])

    acme = read_day("acme", "2026-12-01")
    expect acme.json_at("intervals.0.staffing")
      == `{"staffed_seconds":1800.00,"average_agents":1.00}`
    expect acme.json_at("total.staffing.staffed_seconds") == "1800.00"

    zen = read_day("zen", "2026-12-01")
    expect zen.json_at("intervals.0.staffing.average_agents") == "0.50"
    expect zen.json_at("intervals.1.staffing.average_agents") == "0.50"
    expect zen.json_at("intervals.2.staffing.average_agents") == "0.00"
  })
}

test "today's figures stop at the present, even if the phone system's clock is fast" {
  with_server(() => {
    define("acme", definition(["sales"]))
    post_call(phone(), "c", "2027-03-01T08:59:50Z", [(0, "queued sales"), (100, "answered ann")])
    today = read_day("acme", "2027-03-01")
    expect today.json_at("is_over") == "false" and today.int_at("intervals.size") == 19
    expect today.int_at("total.answering.verdicts.pending") == 1

    wait(2m)
    expect read_day("acme", "2027-03-01").int_at("total.answering.outcomes.answered") == 1
    expect read_day("acme", "2027-03-02").text_at("error") == "not_begun"
  })
}

test "a change of definitions restates a past day" {
  with_server(() => {
    post_call(phone(), "c", "2026-12-01T05:00:00Z", [(0, "queued sales"), (25, "answered ann")])
    define("acme", definition(["sales"]))
    expect read_day("acme", "2026-12-01").int_at("total.answering.verdicts.late") == 1
    rules = rules_with(prompt_within: 30)
    define("acme", definition(["sales"], day_starts_at: "06:00", rules: rules))
    expect read_day("acme", "2026-11-30").int_at("total.answering.verdicts.prompt") == 1
  })
}

test "a client reads its own days alone, by any real date" {
  with_server(() => {
    define("acme", definition(["sales"], new_york))
    define("zen", definition(["desk"]))
    acme = as_client("acme")
    expect acme.get("/clients/zen/days/2026-12-01").status() == 404
    expect acme.get("/clients/acme/days/2026-12-01?interval_minutes=15").int_at("intervals.size")
      == 96
    expect acme.get("/clients/acme/days/2026-12-01?interval_minutes=0").status() == 400
    for (date, status) in [
      ("0001-01-01", 200),
      ("9998-12-31", 404),
      ("9999-12-31", 404),
      ("2027-02-30", 404),
    ] {
      expect acme.get("/clients/acme/days/{date}").status() == status
    }
  })
}

test "a shift spans midnight and two of a client's days, and judges each client's calls its way" {
  with_server(() => {
    define_night_shift(manila)
    define("acme", definition(["sales"], new_york))
    define("tokyo", definition(["desk"], fixed_clock(540), rules: rules_with(prompt_within: 60)))
    pbx = phone()
    post_call(pbx, "early", manila_night, [(-1, "queued sales"), (29, "answered ann")])
    post_call(pbx, "a", manila_night, [(0, "queued sales"), (30, "answered ann")])
    post_call(pbx, "b", manila_night, [(60, "queued desk"), (90, "answered ann")])
    post_call(pbx, "c", manila_night, [(9_000, "queued desk"), (9_030, "answered ann")])
    post_call(pbx, "late", manila_night, [(9 * 3_600, "queued desk")])
    post_statuses(pbx, "ann", manila_night, [(-60, "available sales desk")])

    report = supervisor().get("/shifts/night/days/2026-12-01")
    expect report.text_at("total.end") == "2026-12-02T07:00:00+08:00"
    expect report.int_at("intervals.size") == 18
    expect report.json_at("total.answering.prompt_percent") == "66.67"
    expect report.int_at("total.queue.waiting_at_start") == 1
    expect report.json_at("total.staffing.average_agents") == "1.00"
    expect report.int_at("clients.0.total.answering.verdicts.late") == 1
    expect report.int_at("clients.1.total.answering.verdicts.prompt") == 2
    expect report.json_at("clients.1.total.staffing.average_agents") == "1.00"
    expect read_day("tokyo", "2026-12-01").int_at("total.answering.incoming") == 1
  })
}

test "shifts that overlap each count a call, in intervals from their own start" {
  with_manila_center(() => {
    define_shift("early", shift_definition(manila, "06:15", "14:00"))
    post_call(phone(), "c", "2026-12-02T06:30:00+08:00", [
      (0, "queued sales"),
      (12, "answered ann"),
    ])
    night = supervisor().get("/shifts/night/days/2026-12-01")
    early = supervisor().get("/shifts/early/days/2026-12-02?interval_minutes=60")
    for report in [night, early, read_day("acme", "2026-12-01")] {
      expect report.int_at("total.answering.incoming") == 1
      expect report.int_at("total.answering.verdicts.prompt") == 1
    }

    expect_members(early, [
      ("intervals.size", "8"),
      ("intervals.0.end", `"2026-12-02T07:15:00+08:00"`),
      ("intervals.0.answering.incoming", "1"),
      ("intervals.7.start", `"2026-12-02T13:15:00+08:00"`),
      ("intervals.7.end", `"2026-12-02T14:00:00+08:00"`),
    ])
  })
}

test "a queue that outruns its agents is listed, however many are idle on the next one" {
  with_server(() => {
    define_night_shift(manila)
    define("acme", definition(["sales", "help"]))
    pbx = phone()
    midnight = "2026-12-02T00:00:00+08:00"
    post_statuses(pbx, "ann", midnight, [(-600, "on_call sales"), (30, "away sales")])
    for idle in ["bo", "cy"] {
      post_statuses(pbx, idle, midnight, [(-600, "available help")])
    }

    post_call(pbx, "a", midnight, [(-100, "queued sales"), (60, "hung_up")])
    post_call(pbx, "b", midnight, [(-20, "queued sales"), (40, "hung_up")])
    post_call(pbx, "c", midnight, [(0, "queued help"), (40, "answered bo")])

    report = supervisor().get("/shifts/night/days/2026-12-01/shortfalls")
    expect report.int_at("intervals.size") == 2
    expect report.text_at("intervals.0.start") == "2026-12-01T23:30:00+08:00"
    expect report.json_at("intervals.0.queues.0.outrun_seconds") == "80.00"
    expect report.json_at("intervals.1.queues")
      == `[{"client":"acme","queue":"sales","outrun_seconds":60.00,"worst":{"at":"2026-12-02T00:00:00+08:00","waiting":2,"available":0,"staffed":1}}]`
  })
}

test "a queue with no client is shown apart, until it's given one" {
  with_server(() => {
    define_night_shift(manila)
    post_call(phone(), "c", "2026-12-01T23:00:00+08:00", [
      (0, "queued new"),
      (9, "transferred newer"),
      (15, "answered ann"),
    ])
    post_call(phone(), "d", "2026-12-01T21:59:00+08:00", [(0, "queued gone"), (9, "hung_up")])
    report = supervisor().get("/shifts/night/days/2026-12-01")
    expect report.int_at("total.answering.incoming") == 0
    expect report.int_at("unassigned_queues.size") == 2
    expect report.int_at("unassigned_queues.0.queue.arrived_new") == 1

    define("acme", definition(["new"]))
    restated = supervisor().get("/shifts/night/days/2026-12-01")
    expect restated.int_at("total.answering.incoming") == 1
    expect restated.text_at("unassigned_queues.0.name") == "newer"
  })
}

test "shifts are for supervisors" {
  with_server(() => {
    define_night_shift(manila)
    define("acme", definition(["sales"]))
    expect supervisor().get("/shifts").int_at("shifts.night.clock.offset_minutes") == 480
    expect supervisor().get("/shifts/morning/days/2026-12-01").status() == 404
    expect as_client("acme").get("/shifts/night/days/2026-12-01").status() == 403
  })
}

test "the earliest day can be read by any clock" {
  offset = each(-720, 840)
  with_server(() => {
    define("acme", definition(["sales"], fixed_clock(offset)))
    expect read_day("acme", "0001-01-01").text_at("total.start").starts_with("0001-01-01T00:00:00")
    expect read_day("acme", "0000-01-01").status() == 404
  })
}
