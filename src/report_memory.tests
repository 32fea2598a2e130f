// A request's memory is limited, and events can't be removed. So a report that needed memory for
// each queue of each status could never be read again, once enough of them had been posted.
import json
import tasks
import ./agent { StatusChange }
import ./client { Client }
import ./day_report
import ./local_clock { Day }
import ./names { Name, Names }
import ./reports { Asked }
import ./sample_clients { definition, shift_definition, utc }
import ./shift { Shift }
import ./shift_report
import ./shortfall_report
import ./state { Seen, State }

const statuses = 4_000
const bytes_per_status = 500  // A status that names 200 queues takes several times this.

fn queue(n: Int) -> Name { "q{n % 200}" }

// Each agent is available on every queue, and then on a call, by turns.
fn center(agents: Int, call_names_its_queue: Bool) -> State {
  var state = State {}
  all = List.filled_by(200, n => queue(n))
  state.clients.insert("acme", json.decode<Client>(definition(all.map(it => it[..]))))
  all_day = shift_definition(utc, "00:00", "00:00")
  state.shifts.insert("all-day", json.decode<Shift>(all_day))

  for n in 0..agents {
    for name in all { state.queue_agents.insert((name, "{n}"), Seen {}) }
    for turn in 0..statuses / agents {
      is_on_call = turn % 2 == 1
      queues: Names = Set.of(if is_on_call and call_names_its_queue { [queue(turn)] } else { all })
      change = StatusChange { status: if is_on_call { :on_call } else { :available }, queues }
      state.statuses.insert(("{n}", Moment.epoch() + 1s * turn, 0, "{turn}"), change)
    }
  }

  state
}

test "a report's memory doesn't grow with the queues that each status names" {
  agents = each(1, 40)
  state = center(agents, call_names_its_queue: each(false, true))
  asked = Asked { day: json.decode<Day>(`"1970-01-01"`), interval: 1h, now: Moment.epoch() + 24h }
  limits = tasks.Limits { memory: statuses * bytes_per_status }

  day = tasks.isolated(limits: limits, () => day_report.client_day(state, "acme", asked))
  shift = tasks.isolated(limits: limits, () => shift_report.shift_day(state, "all-day", asked))
  short = tasks.isolated(limits: limits, () => shortfall_report.shortfalls(state, "all-day", asked))
  expect day.total.staffing.average_agents?.units == 100 * agents
  expect shift.total.staffing == day.total.staffing and short.intervals.is_empty()
}
