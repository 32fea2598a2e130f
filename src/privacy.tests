// What acme can learn about zen, which is another client. It's nothing, unless a call is
// transferred between them.
import json
import server/scenarios { Reply, TestClient, anonymous }
import server/two_worlds
import ./agent_stories { Agent, Change }
import ./call_stories { Queue }
import ./day_report
import ./drawn_center { Center, Contract, dates, long_after, owner }
import ./local_clock { Day }
import ./period
import ./reports { Asked }
import ./sample_clients { define, define_night_shift, definition, manila, manila_night }
import ./sample_events { call_events, post_call, post_statuses, status_events }
import ./scene { admin, as_client, batch, phone, with_server }

const acmes_day_path = "/clients/acme/days/2026-12-01"

// Returns the phone system, and acme. Ann is acme's agent, and has taken one call.
fn set_up_acme() -> (TestClient, TestClient) {
  define("acme", definition(["sales"]))
  define_night_shift(manila)
  pbx = phone()
  post_statuses(pbx, "ann", manila_night, [(0, "available sales")])
  post_call(pbx, "a", manila_night, [(0, "queued sales"), (10, "answered ann"), (70, "hung_up")])
  (pbx, as_client("acme"))
}

const paths: List<Text> = [
  acmes_day_path,
  "/clients/acme/periods/2026-12-01/2026-12-02",
  "/clients/acme/calls/a",
  "/clients/acme/calls/z",
  "/clients/zen/calls/z",
  "/clients/zen/days/2026-12-01",
  "/clients/zen/periods/2026-12-01/2026-12-02",
  "/shifts/night/days/2026-12-01",
]

test "acme can't tell that zen is a client" with scenarios {
  set_time_limit(5m)
  two_worlds.run(with_server, worlds => {
    (pbx, acme) = set_up_acme()
    post_call(pbx, "z", manila_night, [(5, "queued desk")])
    _ = worlds.secretly(
      owner: admin(),
      outsiders: [acme, anonymous()],
      () => admin().put("/clients/zen", definition(["desk"])),
    )
    worlds.also_get(paths)
  })
}

test "acme can't tell that zen has calls and agents, or that they share Ann" with scenarios {
  set_time_limit(5m)
  two_worlds.run(with_server, worlds => {
    (pbx, acme) = set_up_acme()
    define("zen", definition(["desk"]))
    events = call_events("z", manila_night, [
      (5, "queued desk"),
      (90, "answered ann"),
      (99, "hung_up"),
    ])
      + call_events("stuck", manila_night, [(6, "queued desk")])
      + status_events("bo", manila_night, [(0, "on_call desk")])
      + status_events("ann", manila_night, [(0, "available sales"), (80, "available sales desk")])
    _ = worlds.secretly(
      owner: admin(),
      outsiders: [acme, anonymous()],
      () => pbx.post("/events", batch(events)),
    )
    worlds.also_get(paths)
  })
}

test "of a call that zen passes on, acme can tell only how it waited in acme's queue"
    with scenarios {
  set_time_limit(5m)
  two_worlds.run(with_server, worlds => {
    (pbx, acme) = set_up_acme()
    define("zen", definition(["desk"]))
    talked = call_events("z", manila_night, [
      (0, "queued desk"),
      (5, "answered bo"),
      (100, "transferred sales"),
      (130, "answered ann"),
      (140, "hung_up"),
    ])
    unanswered = call_events("z", manila_night, [
      (-7_200, "queued desk"),
      (100, "transferred sales"),
      (130, "answered ann"),
      (135, "held"),
      (600, "transferred desk"),
    ])
    _ = worlds.secretly_either(
      owner: admin(),
      outsiders: [acme],
      () => pbx.post("/events", batch(talked)),
      () => pbx.post("/events", batch(unanswered)),
    )
    worlds.also_get(paths)
    expect acme.get(acmes_day_path).int_at("total.queue.arrived_by_transfer") == 1
  })
}

// Acme's day, with nothing in it but a call that acme passed to zen after 10 seconds.
fn day_after_passing_on(then: [(Int, Str)]) -> Reply {
  define("acme", definition(["sales"]))
  define("zen", definition(["desk"]))
  start: List<(Int, Str)> = [(0, "queued sales"), (10, "transferred desk")]
  post_call(phone(), "c", manila_night, start + then)
  as_client("acme").get(acmes_day_path)
}

test "a call that acme passes on is still acme's, but not its talk and hold at zen" with scenarios {
  with_server(() => {
    day = day_after_passing_on([(45, "answered bo"), (145, "held"), (152, "hung_up")])
    expect day.int_at("total.answering.verdicts.late") == 1
    expect day.json_at("total.answering.longest_answer_seconds") == "45.00"
    expect day.json_at("total.answering.talk_seconds") == "0.00"
    expect day.json_at("total.answering.hold_seconds") == "0.00"

    // Its stay in zen's queue is zen's.
    expect day.int_at("total.queue.left_by_transfer") == 1
    expect day.int_at("total.queue.arrived_by_transfer") == 0
    expect day.int_at("total.queue.left_answered") == 0
    expect not day.contains("desk") and not day.contains("zen")
  })
}

fn is_acmes(queue: Queue) -> Bool { owner(queue) is some(:acme) }

// Keeps the calls that enter acme's queues, and what the agents' statuses say of those queues.
fn only_acmes(center: Center, zen: Contract) -> Center {
  stories = center.stories.filter(story => {
    story.scenes().any(it => it.doing is :waiting(queue) and is_acmes(queue))
  })

  agents = center.agents.map(agent => {
    changes = agent.changes.map(change => {
      queues = change.queues.filter(queue => is_acmes(queue))
      Change { ..change, queues, status: if queues.is_empty() { :offline } else { change.status } }
    })

    Agent { ..agent, changes }
  })

  Center { acme: center.acme, zen, stories, agents }
}

test "acme's reports are the same without the others' calls, statuses and rules" (
  center: Center,
  other_contract: Contract,
  seed: u64,
) {
  (whole, bare) = (center.state(seed), only_acmes(center, other_contract).state(seed))
  for date in ["2026-10-31", "2026-11-01", "2026-11-02"] {
    asked = Asked { day: json.decode<Day>(json.quote(date)), interval: 1h, now: long_after }
    expect json.encode(day_report.client_day(whole, "acme", asked))
      == json.encode(day_report.client_day(bare, "acme", asked))
  }

  expect period.report(whole, "acme", dates[0], dates[2], long_after)
    == period.report(bare, "acme", dates[0], dates[2], long_after)
}
