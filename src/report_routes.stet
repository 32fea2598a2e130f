// The routes that report figures. Each reads one version of the data, so its figures agree.
import error
import time { Date }
import server/http { Request }
import server/verbs { Verbs }
import ./access { ClientReader, Supervisor }
import ./day_report { DayReport }
import ./local_clock { Day }
import ./names { Name }
import ./period { PeriodReport }
import ./reports { Asked }
import ./shift_report { ShiftReport }
import ./shortfall_report { ShortfallReport }
import ./state { database }

pub fn add_routes(edit router: http.Router<Text>) {
  // A very busy night takes longer than a request's usual share, so it goes on behind other work.
  router.with(http.Options { slow: :finish }, group => {
    group.read("GET /clients/:client/days/:day", client_day)
    group.read("GET /shifts/:shift/days/:day", shift_day)
    group.read("GET /shifts/:shift/days/:day/shortfalls", shortfalls)
  })

  // A period may have a million calls, which can take more than a request's usual 30 seconds.
  router.with(http.Options { time_limit: 5m }, group => {
    group.read("GET /clients/:client/periods/*", client_period)
  })
}

type IntervalMinutes = Int where it == 15 or it == 30 or it == 60, "must be 15, 30 or 60"
data Detail is http.Query { interval_minutes: IntervalMinutes = 30 }

fn Detail.about(self, day: Day) -> Asked {
  Asked { day, interval: 1m * @interval_minutes, now: Clock.now() }
}

fn client_day(reader: ClientReader, request: Request, day: Day, detail: Detail) -> DayReport {
  asked = detail.about(day)
  database.read(request, state => day_report.client_day(state, reader.client, asked))
}

// `dates` is ":from/:to". They're one input because privacy.tests tries every combination of words
// in a path's inputs, and can't finish with three.
fn client_period(reader: ClientReader, request: Request, dates: http.Rest) -> PeriodReport {
  (first, last) = dates.text.cut('/')
  (from, to) = (day_in_path("from", first), day_in_path("to", error.found(last)))
  now = Clock.now()
  database.read(request, state => period.report(state, reader.client, from, to, now))
}

// Refuses a date just as the router does for a `:day`.
fn day_in_path(field: Str, text: Str) -> Day {
  if Date.parse(text) is some(date) and Day.of(date) is some(day) { return day }
  fail error.with_field(error.not_found(), field)
}

fn shift_day(
  _: Supervisor,
  request: Request,
  shift: Name,
  day: Day,
  detail: Detail,
) -> ShiftReport {
  asked = detail.about(day)
  database.read(request, state => shift_report.shift_day(state, shift, asked))
}

fn shortfalls(
  _: Supervisor,
  request: Request,
  shift: Name,
  day: Day,
  detail: Detail,
) -> ShortfallReport {
  asked = detail.about(day)
  database.read(request, state => shortfall_report.shortfalls(state, shift, asked))
}
