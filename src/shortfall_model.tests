// Draws short, crowded shifts, records their events, and checks the shortfalls that are reported
// against a head count at every second.
import json
import ./agent { Status }
import ./client { Client, RuleChange }
import ./event { Event }
import ./judging { Rules }
import ./local_clock { Day }
import ./recording
import ./reports { Asked }
import ./sample_clients { definition, manila, shift_definition }
import ./sample_events { call_events, status_events }
import ./shift { Shift }
import ./shortfall_report { QueueShortfall, ShortfallReport }
import ./state { State }

// The shift lasts a minute, in intervals of 15 seconds. Times are in seconds from its start.
const one_minute = shift_definition(manila, "22:00", "22:01")
const interval_starts = [0, 15, 30, 45]

fn shown(second: Int) -> Text { "2026-12-01T22:00:{second.zero_pad(2)}+08:00" }

type Second = Int where -20 <= it <= 65
type Length = Int where 1 <= it <= 25
type Limit = Int where 0 <= it <= 12

type Queue = sales | desk  // Each has a client of its own, with the same name.

// The client's day starts as the shift does, and a `new_limit` holds from then.
data Terms { limit: Limit, new_limit: Limit?, staffed_statuses: Set<Status> }
  where not staffed_statuses.has(:offline)

fn Terms.limit_of(self, stay: Stay) -> Limit {
  if stay.entered >= 0 and @new_limit is some(limit) { limit } else { @limit }
}

// With no `talk`, the call is transferred to its next leg unanswered.
data Leg { wait: Length, talk: Length? }
type Ending = answered | hung_up | callback | never_left

// Each leg is in the other queue from the one before.
data Caller { arrives: Second, queue: Queue, transfers: List<Leg>, wait: Length, ending: Ending }
  where transfers.size <= 3

data Stay { queue: Queue, entered: Int, left: Int? }

fn Stay.has(self, second: Int) -> Bool {
  @entered <= second and (@left is not some(left) or second < left)
}

// Returns the caller's stays, and the steps that the phone system reports.
fn Caller.play(self) -> (List<Stay>, List<(Int, Text)>) {
  var stays = List<Stay>(), queue = @queue, at = @arrives
  var steps: List<(Int, Text)> = [(at, "queued {queue.name}")]
  for leg in @transfers {
    stays.push(Stay { queue, entered: at, left: at + leg.wait })
    if leg.talk is not none { steps.push((at + leg.wait, "answered ann")) }
    at += leg.wait + (leg.talk else 0)
    queue = if queue is :sales { :desk } else { :sales }
    steps.push((at, "transferred {queue.name}"))
  }

  left = at + @wait
  stays.push(Stay { queue, entered: at, left: if @ending is :never_left { none } else { left } })
  match @ending {
    :answered => steps.push((left, "answered ann"))
    :hung_up => steps.push((left, "hung_up"))
    :callback => steps.push((left, "hung_up callback"))
    :never_left => {}
  }

  (stays, steps)
}

// Of two changes at one second, the later in the list stands.
data Change { at: Second, status: Status, queues: Set<Queue> }
type Agent = List<Change> where it.size <= 4

// The report is read `unfinished` seconds before the shift ends.
data Night { terms: [Terms; 2], callers: List<Caller>, agents: List<Agent>, unfinished: Limit }
  where callers.size <= 6 and agents.size <= 12

fn Night.end(self) -> Int { 60 - @unfinished }

fn Night.report(self) -> ShortfallReport {
  var state = State {}, events = List<Text>()
  shift = json.decode<Shift>(one_minute)
  state.shifts.insert("night", shift)
  day = json.decode<Day>(`"2026-12-01"`)
  for queue in Queue.all {
    var client = json.decode<Client>(definition([queue.name], day_starts_at: "14:00"))
    client.rules.prompt_within_seconds = @terms[Int(queue)].limit
    if @terms[Int(queue)].new_limit is some(limit) {
      rules = Rules { ..client.rules, prompt_within_seconds: limit }
      client.rule_changes = [RuleChange { from: day, rules }]
    }

    client.staffed_statuses = @terms[Int(queue)].staffed_statuses
    state.clients.insert(queue.name, client)
  }

  for id, caller in @callers {
    (_, steps) = caller.play()
    events.append(call_events("{id}", shown(0), steps.map(((at, words)) => (at, words[..]))))
  }

  for id, changes in @agents {
    steps = changes.map(it => {
      (Int(it.at), "{it.status.name} {it.queues.map(queue => queue.name).join(" ")}")
    })

    events.append(status_events("{id}", shown(0), steps.map(((at, words)) => (at, words[..]))))
  }

  now = shift.on(day).start + 1s * @end()
  _ = recording.record(edit state, events.map(event => json.decode<Event>(event)), now)
  shortfall_report.shortfalls(state, "night", Asked { day, interval: 15s, now })
}

fn entry(report: ShortfallReport, queue: Queue, start: Int) -> QueueShortfall? {
  interval = try report.intervals.first_where(it => it.start == shown(start))
  interval.queues.first_where(it => it.queue == queue.name)
}

// One queue at one second. `overdue` is how many of its callers go past the limit by its end.
data Heads { second: Int, waiting: Int, overdue: Int, available: Int, staffed: Int }

// Has an item for each second of the interval that has passed.
fn Night.count_heads(self, queue: Queue, start: Int) -> List<Heads> {
  terms = @terms[Int(queue)]
  stays = @callers.flat_map(caller => caller.play().0).filter(stay => stay.queue == queue)

  var counts = List<Heads>()
  for second in start..min(start + 15, @end()) {
    statuses = @agents.filter_map(changes => {
      in_order = changes.sorted_by(it => it.at)
      latest = try in_order.last_where(it => it.at <= second)
      if latest.queues.has(queue) { latest.status } else { none }
    })

    counts.push(Heads {
      second,
      waiting: stays.count(it => it.has(second)),
      overdue: stays.count(it => it.has(second) and second + 1 - it.entered > terms.limit_of(it)),
      available: statuses.count(it => it is :available),
      staffed: statuses.count(it => terms.staffed_statuses.has(it)),
    })
  }

  counts
}

test "a wait past the limit with nobody free is seen, however many are signed in" (night: Night) {
  report = night.report()
  for queue in Queue.all {
    for start in interval_starts {
      if night.count_heads(queue, start).any(it => it.overdue > 0 and it.available == 0) {
        expect entry(report, queue, start) is not none
      }
    }
  }
}

test "a queue with prompt waits and an agent for each caller isn't listed" (night: Night) {
  report = night.report()
  for queue in Queue.all {
    for start in interval_starts {
      if night.count_heads(queue, start).all(it => it.overdue == 0 and it.waiting <= it.staffed) {
        expect entry(report, queue, start) is none
      }
    }
  }
}

test "each shortfall's length and worst moment agree with the head counts" (night: Night) {
  report = night.report()
  expect report.is_over == (night.unfinished == 0)
  expect report.intervals.all(it => not it.queues.is_empty())
  for queue in Queue.all {
    for start in interval_starts {
      outrun = night.count_heads(queue, start).filter(it => {
        it.waiting > if it.overdue == 0 { it.staffed } else { min(it.staffed, it.available) }
      })

      listed = entry(report, queue, start)
      expect (listed is none) == outrun.is_empty()
      short = listed else continue

      worst = outrun.sorted_by(it => (it.available - it.waiting, it.second))[0]
      expect short.client == queue.name
      expect short.outrun_seconds.units == 100 * outrun.size
      expect short.worst == shortfall_report.Worst {
        at: shown(worst.second),
        waiting: worst.waiting,
        available: worst.available,
        staffed: worst.staffed,
      }
    }
  }
}
