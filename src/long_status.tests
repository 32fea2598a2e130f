// Draws agents' statuses, and checks both lists against a look at every status that was posted.
import json
import time
import ./call_stories { Nudge, Queue, hour }
import ./client { Client }
import ./drawn_center { long_after, owner }
import ./local_clock { Day }
import ./recording
import ./reports { Asked }
import ./sample_clients { definition, shift_definition, utc }
import ./sample_events { nth_status }
import ./shift { Shift }
import ./shift_report
import ./shortfall_report

// On or beside every sixth hour, so that many are at the edge of the shift or of 12 hours.
type Quarter = Int where 0 <= it <= 9
data Time { quarter: Quarter, nudge: Nudge }

fn Time.moment(self) -> Moment { hour(6 * @quarter) + 1us * @nudge }

// One id begins with another, which a search by agent could confuse it with.
table Person | id: Str {
  nine       | "9"
  hundred    | "100"
  ten        | "10"
}

// Of two at one moment, the later in the list stands.
data Posted { person: Person, at: Time, status: Status, queues: Set<Queue> }

// Each starts at hour 18. A whole day has room for several long statuses of one agent.
table Hours | ends_at: Str | end_hour: Int {
  six       | "00:00"      | 24
  whole_day | "18:00"      | 42
}

fn stored(posted: [Posted], hours: Hours) -> State {
  var state = State {}
  state.clients.insert("acme", json.decode<Client>(definition(["sales", "help"])))
  state.clients.insert("zen", json.decode<Client>(definition(["sales_desk"])))
  shift = shift_definition(utc, "18:00", hours.ends_at)
  state.shifts.insert("late", json.decode<Shift>(shift))
  for n, it in posted {
    event = nth_status(n, it.at.moment(), it.person.id, it.status, it.queues)
    _ = recording.record(edit state, [event], long_after)
  }

  state
}

fn expected(posted: [Posted], start: Moment, end: Moment, now: Moment) -> List<Stint> {
  so_far = posted.filter(it => it.at.moment() < now).sorted_by(it => (it.at.moment(), it.person.id))

  var stints = List<Stint>()
  for n, it in so_far {
    since = it.at.moment()
    until = so_far[n + 1..].first_where(next => next.person == it.person)?.at.moment()
    if it.status is :offline or it.queues.all(queue => owner(queue) is none) { continue }
    if max(since, start) < min(until else now, end) and since + 12h <= (until else now) {
      stints.push(Stint { agent: it.person.id, status: it.status, since, until })
    }
  }

  stints
}

fn parsed(text: Str) -> Moment { time.parse(text) else panic("{text} is a time") }

test "a shift and its shortfalls list just the long statuses on clients' queues, in order" (
  posted: List<Posted>,
  hours: Hours,
  read_at: Time,
) {
  (start, now) = (hour(18), max(read_at.moment(), hour(18)))
  state = stored(posted, hours)
  asked = Asked { day: json.decode<Day>(`"2026-11-01"`), interval: 1h, now }
  listed = shift_report.shift_day(state, "late", asked).long_statuses
  expect shortfall_report.shortfalls(state, "late", asked).long_statuses == listed

  stints = listed.map(it => Stint {
    agent: it.agent,
    status: it.status,
    since: parsed(it.since),
    until: it.until.map(text => parsed(text)),
  })

  expect stints == expected(posted, start, hour(hours.end_hour), now)
}
