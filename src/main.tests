// Tests of the whole server under races, faults and hostile callers.
import tasks
import server/access_test { Customer }
import server/request_search
import server/scenarios { TestClient, power_loss, start }
import ./sample_clients {
  change, define, define_night_shift, define_shift, definition, manila, manila_night, new_york,
  shift_definition, try_define,
}
import ./sample_events { call_events, post_call, post_statuses, status_events }
import ./scene { admin, as_client, batch, client_key, holder, phone, supervisor, with_server }

with scenarios

// Three batches. Each has a part of one call, and they all have the same change of status.
fn overlapping_batches() -> List<Text> {
  status = status_events("ann", manila_night, [(0, "available sales")])
  steps = [(0, "queued sales"), (10, "answered ann"), (70, "hung_up")]
  call_events("c", manila_night, steps).map(event => batch([event] + status))
}

fn expect_one_whole_call(reader: TestClient) {
  report = reader.get("/clients/acme/days/2026-12-01?interval_minutes=60")
  expect report.int_at("total.answering.incoming") == 1
  expect report.json_at("total.answering.talk_seconds") == "60.00"
  expect report.json_at("intervals.14.staffing.average_agents") == "1.00"
}

test "batches that are posted at the same time lose and repeat nothing" {
  with_server(() => {
    define("acme", definition(["sales"]))
    pbx = phone()
    batches = overlapping_batches()
    simulate(only: [], () => {
      receipts = tasks.map_index(6, i => pbx.post("/events", batches[i % 3]))
      expect receipts.sum(receipt => receipt.int_at("added")) == 4
    })

    expect_one_whole_call(admin())
  })
}

test "a report shows all of a batch that's being posted, or none of it" {
  with_server(() => {
    define("acme", definition(["sales", "help"]))
    pbx = phone()
    both = call_events("a", manila_night, [(0, "queued sales")])
      + call_events("b", manila_night, [(0, "queued help")])
    simulate(only: [], () => {
      (_, report) = tasks.all(
        () => pbx.post("/events", batch(both)),
        () => admin().get("/clients/acme/days/2026-12-01"),
      )
      expect report.int_at("total.answering.incoming") is 0 | 2
    })
  })
}

test "a call that's looked up as its answer is posted has the verdict for what's shown" {
  with_server(() => {
    define("acme", definition(["sales"]))
    pbx = phone()
    steps = [(0, "queued sales"), (10, "answered ann")]
    post_call(pbx, "c", manila_night, steps[..1])
    simulate(only: [], () => {
      (_, shown) = tasks.all(
        () => pbx.post("/events", batch(call_events("c", manila_night, steps))),
        () => admin().get("/clients/acme/calls/c"),
      )
      seen = (shown.text_at("rebuilt.outcome"), shown.text_at("verdict"))
      expect seen is ("waiting", "late") | ("answered", "prompt")
    })
  })
}

test "of two clients that claim a queue at the same time, one gets it" {
  with_server(() => {
    simulate(only: [], () => {
      replies = tasks.map_index(2, i => try_define("c{i}", definition(["sales"])))
      expect replies.map(reply => reply.status()).sorted() == [200, 409]
    })
  })
}

test "a queue that's claimed just as it's given up isn't handed over" {
  with_server(() => {
    define("acme", definition(["sales"]))
    simulate(only: [], () => {
      (_, claimed) = tasks.all(
        () => define("acme", definition([])),
        () => try_define("bolt", definition(["sales"])),
      )
      expect claimed.text_at("error") is "queue_taken" | "queue_has_history"
    })
  })
}

test "a batch that's posted as its key is revoked is saved before the key goes, or refused" {
  with_server(() => {
    issued = admin().post("/keys", `{"role":"phone_system"}`)
    entry = batch(call_events("c", manila_night, [(0, "queued sales")]))
    simulate(only: [], () => {
      (posted, seen_after_revoking) = tasks.all(
        () => holder("phone", issued).post("/events", entry).status(),
        () => {
          expect admin().delete("/keys/{issued.text_at("id")}").status() == 204
          admin().get("/calls/c").status()
        },
      )
      expect (posted, seen_after_revoking) is (200, 200) | (401, 404)
      expect admin().get("/calls/c").status() == seen_after_revoking
    })
  })
}

test "whatever fails, an acknowledged event is kept, and one that's sent again counts once" {
  set_time_limit(120s)
  with_server(() => {
    define("acme", definition(["sales"]))
    pbx = phone()
    batches = overlapping_batches()
    var acknowledged = List<Bool>()
    simulate(() => {
      acknowledged = tasks.map_index(3, i => pbx.post("/events", batches[i]).end is :status(200))
    })

    power_loss()
    start([])
    for i, body in batches {
      added = pbx.post("/events", body).int_at("added")
      if acknowledged[i] { expect added == 0 }
    }

    expect_one_whole_call(admin())
  })
}

fn set_up_customer(name: Str) -> Customer {
  queue = "{name}-sales"
  define(name, definition([queue], new_york))
  define(name, definition([queue], new_york, changes: [change("2026-11-01"), change("2026-12-01")]))
  define_night_shift(manila)
  define_shift("onshore", shift_definition(new_york, "09:00", "17:00"))
  pbx = phone()
  boss = supervisor()
  post_statuses(pbx, "{name}-agent", manila_night, [
    (0, "on_call {queue} {name}-help"),
    (5, "wrap_up {queue}"),
    (9, "offline"),
  ])
  post_call(pbx, "{name}-call", manila_night, [(0, "queued {queue}")])

  client = as_client(name)
  expect client.get("/clients/{name}/days/2026-12-01?interval_minutes=60").status() == 200
  expect client.get("/clients/{name}/calls/{name}-call").status() == 200
  for path in [
    "/calls/{name}-call",
    "/calls?only=waiting",
    "/shifts/night/days/2026-12-01?interval_minutes=60",
    "/shifts/night/days/2026-12-01/shortfalls?interval_minutes=60",
  ] {
    expect boss.get(path).status() == 200
  }

  spare_key = client_key(name)
  Customer {
    people: [client],
    staff: [admin(), boss, pbx],
    staff_only: ["/keys/*", "/shifts/*", "/calls/*", "/events", "PUT /clients/:client"],
    leavers: [
      (
        holder("{name}-spare", spare_key),
        admin().new_request("DELETE", "/keys/{spare_key.text_at("id")}", ""),
      ),
    ],
  }
}

test "each route keeps clients apart" {
  set_time_limit(5m)
  access_test.run(with_server, name => {
    customer = set_up_customer(name)

    // The search below can't replay a `*` that has a slash, so period.tests draws dates instead.
    expect customer.people[0].get("/clients/{name}/periods/2026-11-30/2026-12-01").status() == 200
    customer
  })
}

// The search sends its requests as a customer's people, and here only the staff can write.
fn set_up_everyone(name: Str) -> Customer {
  customer = set_up_customer(name)
  Customer { people: customer.staff + customer.people }
}

test "no request breaks a rule or gets a 500" (seed: request_search.Seed) {
  set_time_limit(5m)
  request_search.run(with_server, seed, set_up_everyone)
}
