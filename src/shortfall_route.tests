// What supervisors are told of a night on which acme's callers are prompt within 20 seconds.
import json
import server/scenarios { TestClient }
import ./sample_clients { define, define_night_shift, definition, new_york }
import ./sample_events { post_call, post_statuses }
import ./scene { phone, supervisor, with_server }

with scenarios

const night = "2026-12-01T22:00:00+08:00"

fn with_night(scene: fn(TestClient)) {
  with_server(() => {
    define_night_shift()
    define("acme", definition(["sales", "help"], new_york))
    scene(phone())
  })
}

// A line for each queue in each interval, with its times of day in Manila.
fn listed() -> List<Text> {
  report = json.parse(supervisor().get("/shifts/night/days/2026-12-01/shortfalls").body)
  var lines = List<Text>()
  for interval in report.at("intervals").items() {
    start = interval.at("start").text()
    for queue in interval.at("queues").items() {
      worst = queue.at("worst")
      at = worst.at("at").text()
      counts = ["waiting", "available", "staffed"].map(name => "{name} {worst.at(name).int()}")
      outrun = "{queue.at("queue").text()} {queue.at("outrun_seconds").float()} s"
      lines.push("{start[11..16]} {outrun}, worst at {at[11..19]}: {counts.join(", ")}")
    }
  }

  lines
}

test "a swamped queue is listed, though it has more agents than callers" {
  with_night(pbx => {
    for n in 0..20 {
      post_statuses(pbx, "agent{n}", night, [(0, "on_call sales")])
    }

    for n in 0..15 {
      post_call(pbx, "c{n}", night, [(300, "queued sales"), (900, "hung_up")])
    }

    expect listed() == ["22:00 sales 580 s, worst at 22:05:20: waiting 15, available 0, staffed 20"]
  })
}
