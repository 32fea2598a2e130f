import server/scenarios { wait }
import ./replies { read_day }
import ./sample_clients { change, define, definition, rules_with, try_define }
import ./sample_events { post_call }
import ./scene { admin, phone, with_server }

with scenarios

test "a prompt target goes by the exact counts" {
  with_server(() => {
    pbx = phone()
    for id, waited in [5, 5, 30] {
      post_call(pbx, "{id}", "2026-12-01T12:00:00Z", [
        (0, "queued sales"),
        (waited, "answered ann"),
      ])
    }

    define("acme", definition(["sales"], rules: rules_with(targets: `{"prompt_percent":66.67}`)))
    expect read_day("acme", "2026-12-01").json_at("total.answering.prompt_percent") == "66.67"
    expect read_day("acme", "2026-12-01").json_at("targets_met")
      == `{"prompt":false,"abandoned":null}`

    define("acme", definition(["sales"], rules: rules_with(targets: `{"prompt_percent":66.66}`)))
    expect read_day("acme", "2026-12-01").json_at("targets_met")
      == `{"prompt":true,"abandoned":null}`
  })
}

test "an abandoned target goes by the exact counts, without excluded or pending calls" {
  a_third = Verdicts { prompt: 1, late: 1, abandoned: 1, excluded: 5, pending: 5 }
  expect TargetsMet.of(Targets { abandoned_percent: 33.33 }, a_third).abandoned == false
  expect TargetsMet.of(Targets { abandoned_percent: 33.34 }, a_third).abandoned == true
}

test "a day that's under way is judged so far, and a target that's just reached is met" {
  with_server(() => {
    define(
      "acme",
      definition(
        ["sales"],
        rules: rules_with(targets: `{"prompt_percent":100,"abandoned_percent":0}`),
      ),
    )
    pbx = phone()
    post_call(pbx, "a", "2027-03-01T08:59:00Z", [(0, "queued sales"), (9, "hung_up callback")])
    expect read_day("acme", "2027-03-01").json_at("targets_met")
      == `{"prompt":null,"abandoned":null}`

    post_call(pbx, "b", "2027-03-01T08:00:00Z", [(0, "queued sales"), (9, "answered ann")])
    expect read_day("acme", "2027-03-01").json_at("targets_met")
      == `{"prompt":true,"abandoned":true}`

    wait(10m)
    expect read_day("acme", "2027-03-01").json_at("targets_met")
      == `{"prompt":false,"abandoned":true}`
  })
}

test "a target is from 0 to 100, with at most two decimals" {
  with_server(() => {
    for name in ["prompt_percent", "abandoned_percent"] {
      for bad in ["66.666", "-1", "100.01", `"100.01"`, "true"] {
        rules = rules_with(targets: "\{\"{name}\":{bad}}")
        for body in [
          definition(["sales"], rules: rules),
          definition(["sales"], changes: [change("2026-12-02", rules)]),
        ] {
          expect try_define("acme", body).status() == 400
        }
      }
    }
  })
}

test "replies show only the targets that were given" {
  given = each(`{"abandoned_percent":5}`, `{"prompt_percent":null,"abandoned_percent":"5"}`)
  with_server(() => {
    expect not try_define("acme", definition(["sales"])).contains("targets")

    body = definition(["sales"], rules: rules_with(targets: given))
    for reply in [
      try_define("acme", body),
      admin().get("/clients/acme"),
      read_day("acme", "2026-12-01"),
    ] {
      expect reply.json_at("rules.targets") == `{"abandoned_percent":5.00}`
    }
  })
}
