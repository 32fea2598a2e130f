// What supervisors are told of sign-offs that never came.
import json
import server/scenarios { wait }
import ./sample_clients { define_night_shift, new_york, with_utc_center }
import ./sample_events { after, post_statuses, status_event }
import ./scene { as_client, batch, phone, supervisor }

with scenarios

fn listed(date: Str) -> Text {
  (boss, shift) = (supervisor(), "/shifts/night/days/{date}")
  list = boss.get(shift).json_at("long_statuses")
  expect boss.get("{shift}/shortfalls").json_at("long_statuses") == list
  list
}

test "a lost sign-off is listed in the shift that it covers, until it's posted" {
  sign_off = status_event("lost", after("2026-12-02T00:00:00Z", 7 * 3_600), "ana", "offline", [])
  with_utc_center(() => {
    post_statuses(phone(), "ana", "2026-12-02T00:00:00Z", [
      (6 * 3_600 + 50 * 60, "available sales"),
      (22 * 3_600, "on_call sales"),
      (23 * 3_600, "offline"),
    ])
    expect listed("2026-12-01")
      == `[{"agent":"ana","status":"available","since":"2026-12-02T06:50:00Z","until":"2026-12-02T22:00:00Z"}]`
    expect listed("2026-12-02") == "[]"

    // It still counts as staffing, and the client isn't told of it.
    day = as_client("acme").get("/clients/acme/days/2026-12-02")
    expect day.json_at("total.staffing.staffed_seconds") == "58200.00"
    expect not day.contains("long_statuses") and not day.contains("ana")

    expect phone().post("/events", batch([sign_off])).status() == 200
    expect listed("2026-12-01") == "[]"
  })
}

test "only statuses of 12 hours on a client's queue are listed, oldest first, and once each" {
  with_utc_center(() => {
    pbx = phone()
    (month_before, shift_start) = ("2026-11-01T00:00:00Z", "2026-12-01T22:00:00Z")
    post_statuses(pbx, "cy", month_before, [(0, "available sales orders")])
    post_statuses(pbx, "di", month_before, [(0, "offline sales")])
    post_statuses(pbx, "ed", month_before, [(0, "available spare")])
    post_statuses(pbx, "ben", shift_start, [(0, "away help"), (12 * 3_600, "offline")])
    post_statuses(pbx, "fay", shift_start, [(0, "away help"), (12 * 3_600 - 1, "offline")])

    cy = `{"agent":"cy","status":"available","since":"2026-11-01T00:00:00Z","until":null}`
    ben = `{"agent":"ben","status":"away","since":"2026-12-01T22:00:00Z","until":"2026-12-02T10:00:00Z"}`
    expect listed("2026-12-01") == "[{cy},{ben}]"
  })
}

test "statuses that began together are in order of their agents as text" {
  with_utc_center(() => {
    for (agent, status) in [("9", "away sales"), ("100", "away help"), ("10", "away orders")] {
      post_statuses(phone(), agent, "2026-12-01T22:00:00Z", [(0, status)])
    }

    list = json.parse(listed("2026-12-01"))
    expect list.root().items().map(it => copy it.at("agent").text()) == ["10", "100", "9"]
  })
}

test "a status of just 12 hours is listed, and so is the repeat that ended it" {
  with_utc_center(() => {
    steps = [(0, "away help"), (12 * 3_600, "away help")]
    post_statuses(phone(), "ana", "2026-12-01T12:00:00Z", steps)

    first = `{"agent":"ana","status":"away","since":"2026-12-01T12:00:00Z","until":"2026-12-02T00:00:00Z"}`
    repeat = `{"agent":"ana","status":"away","since":"2026-12-02T00:00:00Z","until":null}`
    expect listed("2026-12-01") == "[{first},{repeat}]"
  })
}

test "a status runs only to the present, even if the phone system's clock is fast" {
  with_utc_center(() => {
    post_statuses(phone(), "ana", "2027-02-28T21:10:00Z", [(0, "away help"), (45_000, "offline")])
    expect listed("2027-02-28") == "[]"
    wait(15m)
    expect listed("2027-02-28").ends_with(`"until":null}]`)
    wait(30m)
    expect listed("2027-02-28").ends_with(`"until":"2027-03-01T09:40:00Z"}]`)
  })
}

test "times are on the shift's clock, and in order even as it goes back" {
  with_utc_center(() => {
    define_night_shift(new_york)
    post_statuses(phone(), "al", "2026-11-01T06:10:00Z", [(0, "away help")])
    post_statuses(phone(), "bo", "2026-11-01T05:50:00Z", [(0, "away help"), (86_400, "offline")])

    bo = `{"agent":"bo","status":"away","since":"2026-11-01T01:50:00-04:00","until":"2026-11-02T00:50:00-05:00"}`
    al = `{"agent":"al","status":"away","since":"2026-11-01T01:10:00-05:00","until":null}`
    expect listed("2026-10-31") == "[{bo},{al}]"
  })
}
