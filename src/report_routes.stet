// The routes that report figures. Each report is counted afresh, from one version of the data.
import error
import json { Json }
import server/http { Request }
import server/verbs { Verbs }
import ./access { ClientReader }
import ./history
import ./judging { Rules }
import ./local_clock { Day }
import ./roster { StaffedStatuses }
import ./state { database }
import ./workload { Figures, Workload }

pub fn add_routes(edit router: http.Router<Text>) {
  router.read("GET /clients/:client/days/:day", client_day)
}

type IntervalMinutes = Int where it == 15 or it == 30 or it == 60, "must be 15, 30 or 60"
data Detail is http.Query { interval_minutes: IntervalMinutes = 30 }

// The figures stop at the present, until the day `is_over`.
data DayReport is Json {
  client: Text,
  day: Day,
  is_over: Bool,
  rules: Rules,
  staffed_statuses: StaffedStatuses,
  total: Figures,
  intervals: List<Figures>,
}

fn client_day(reader: ClientReader, request: Request, day: Day, detail: Detail) -> DayReport {
  now = Clock.now()
  database.read(request, state => {
    client = error.found(state.clients.get(reader.client))
    whole_day = client.business_day(day)
    so_far = whole_day.until(now) else fail not_begun()
    roster = history.roster(state, client.posts(), so_far)
    work = Workload.of(state, client, roster, so_far, now)
    DayReport {
      client: reader.client,
      day,
      is_over: whole_day.end <= now,
      rules: client.rules,
      staffed_statuses: client.staffed_statuses,
      total: work.figures(so_far, client.clock),
      intervals: so_far.intervals(1m * detail.interval_minutes)
        .map(it => work.figures(it, client.clock)),
    }
  })
}

fn not_begun() -> error.Error { error.new(404, code: "not_begun") }
