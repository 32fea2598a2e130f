# Night Shift Call Figures

An HTTP service that rebuilds calls from a phone system's events. Each client reads answering speed
and staffing in its own business day, by its own rules. Supervisors read the same work by shift, and
see when queues outran their staffing. It stores only events and definitions, and counts each report
afresh, so an event that comes late corrects the figures. NOTES.md has the open questions, and the
finer rules.

## Running it
```sh
stet build
export ADMIN=$(python3 -c 'import secrets; print(secrets.token_hex(24))')
ADMIN_TOKENS=root:$ADMIN tmp/main &
```
It listens on `HOST` and `PORT` (127.0.0.1:8080), and keeps its data in `DATA` (./data).

```sh
api() { curl -s -X "$2" "localhost:8080$3" -H "authorization: Bearer $1" ${4:+--json "$4"}; echo; }

api $ADMIN PUT /clients/acme '{
  "queues": ["sales", "help"],
  "clock": {"offset_minutes": -240, "changes": [{"at": "2026-11-01T06:00:00Z", "offset_minutes": -300}]},
  "day_starts_at": "00:00",
  "rules": {
    "prompt_within_seconds": 20,
    "short_hang_ups": {"under_seconds": 5, "count_as": "excluded"},
    "callbacks": {"count_as": "prompt_if_returned", "within_seconds": 600}
  },
  "staffed_statuses": ["available", "on_call", "wrap_up"]
}'
api $ADMIN PUT /shifts/night '{"clock": {"offset_minutes": 480}, "starts_at": "22:00", "ends_at": "07:00"}'
PHONE=$(api $ADMIN POST /keys '{"role": "phone_system"}' | python3 -c 'import json; print(json.loads(input())["key"])')

api $PHONE POST /events '{"events": [
  {"id": "1", "at": "2026-12-02T00:10:00+08:00", "type": "queued", "call": "c1", "queue": "sales"},
  {"id": "2", "at": "2026-12-02T00:10:09+08:00", "type": "agent_status", "agent": "ana", "status": "available", "queues": ["sales"]},
  {"id": "3", "at": "2026-12-02T00:10:12+08:00", "type": "answered", "call": "c1", "agent": "ana"},
  {"id": "4", "at": "2026-12-02T00:14:00+08:00", "type": "hung_up", "call": "c1"}
]}'

api $ADMIN GET /clients/acme/days/2026-12-01            # one call, at 11:10 in New York, 100% prompt
api $ADMIN GET /shifts/night/days/2026-12-01            # the same call, after midnight in Manila
api $ADMIN GET /shifts/night/days/2026-12-01/shortfalls # sales had nobody for 9 seconds
```

## Routes
An admin may do all that a supervisor may. Reports take `?interval_minutes=` 15, 30 (the default) or 60.

| Route | Who | What |
|-|-|-|
| `PUT /clients/:id`, `PUT /shifts/:id` | admin | Defines a client or a shift |
| `POST /keys`, `GET /keys`, `DELETE /keys/:id` | admin | Keys whose `role` is `phone_system`, `supervisor`, or `client` with a `client`. A key is shown once |
| `POST /events` | phone system | Saves all of up to 1,000 events (1 MiB), or none. It's safe to send again |
| `GET /clients/:id` | that client, supervisor | Its definitions |
| `GET /clients/:id/days/:date` | that client, supervisor | The business day that starts on that date: its `total` and its `intervals` |
| `GET /shifts` | supervisor | The shifts' definitions |
| `GET /shifts/:id/days/:date` | supervisor | The shift that starts on that date: its `total`, `intervals`, `clients` and `unassigned_queues` |
| `GET /shifts/:id/days/:date/shortfalls` | supervisor | The intervals in which a queue outran its staffing |
| `GET /calls/:id` | supervisor | One rebuilt call |
| `GET /calls?only=waiting` or `irregular` | supervisor | Calls still waiting, or with events that don't fit. Pass a page's `next` as `cursor` |
| `GET /healthz` | anyone | Whether it's up |

## Events
Each has an `id`, a time `at`, a `type`, and optionally a `sequence` number to order those with the
same time. They may be sent in any order.

| `type` | Other fields |
|-|-|
| `queued` | `call`, `queue` |
| `answered`, `called_back` | `call`, `agent` |
| `held`, `resumed` | `call` |
| `transferred` | `call`, and `queue` unless it goes to an agent or an outside line |
| `hung_up` | `call`, and `"wants_callback": true` if the caller asked for one |
| `agent_status` | `agent`, `queues`, and `status`: `available`, `on_call`, `wrap_up`, `away` or `offline` |

## Figures
- **`answering`** is about the calls that first arrived in the period, whenever they ended. Each has
  one verdict: `prompt`, `late`, `abandoned`, `excluded` or `pending`. `prompt_percent` and
  `abandoned_percent` are out of the first three, and null if there are none.
  - An answer is prompt if it comes within `prompt_within_seconds`, inclusive.
  - A hang-up before `under_seconds` counts as `excluded`, `abandoned` or `prompt`.
  - A request for a callback counts as `excluded`, `abandoned` or `prompt_if_returned`. That's prompt
    if the caller is reached `within_seconds` of asking, and otherwise late.
- **`queue`** is about what happened in the queues during the period: who was waiting at its start and
  end, who arrived and who left. A transferred call arrives again here, as `arrived_by_transfer`.
- **`staffing`** is the time that agents spent on those queues in the client's `staffed_statuses`.

## Shortfalls
A queue has outrun its staffing whenever either of these is true:
- More callers are waiting in it than agents are staffing it.
- More callers are waiting in it than agents are free on it, and at least one of those callers has
  waited there for the client's `prompt_within_seconds` or longer.

An agent is free on a queue while their status is `available` and names that queue, whatever the
client's `staffed_statuses` are. A wait runs from the start of that stay in that queue, so a transfer
starts a new one, and the edge of an interval or a shift doesn't.

Each interval that's listed has these for each queue that was outrun:
- **`outrun_seconds`** is for how long. A time when both are true counts once.
- **`worst`** is the outrun moment when `waiting` less `available` was greatest, or the earliest if
  there's a tie. It has its time `at`, the callers `waiting`, the free agents `available`, and the
  agents staffing the queue, `staffed`.

An agent on several queues counts in full on each, so shared agents can hide a shortfall. One free
agent on two queues, with one caller waiting in each, leaves both unlisted.

## What's proved, and what's only tested
| Rule | Proved | Only tested |
|-|-|-|
| A transferred call counts once | A rebuilt call has exactly one queue entry that isn't a transfer | That a report picks up each call once, for its first queue's client |
| Queues balance | In any period, waiting at the start plus arrivals equals those leaving plus those still waiting. Each is a true count of the waits that were found, and an interval starts with as many as the last one ended with | Rebuilding the waits from events, and finding them in the store |
| Percentages come from counts | Each is the rounded ratio of the period's own counts of verdicts, and those counts add up across intervals | Finding the calls. Outcomes, averages, and talk and hold times |
| Every call is in one day | Each day starts as the one before it ends, whatever offsets are supplied, and its intervals cover it with no gap or overlap | That a day has the right local hours, and that shifts and days agree |
| A client's own rules | The verdict on a rebuilt call follows the rules that it's judged by | Rebuilding the call's outcome, and picking its client's rules |
| No event is lost or doubled | A call's log takes an event just when its id is new and there's room | Crashes, power cuts, full disks, simultaneous posts, order of sending, and agents' events |
| Clients are kept apart | The check on a client's routes lets in only that client, a supervisor or an admin | Signing in, and that every route makes its check |
| Long waits are seen, and calm queues aren't listed | From the waits and agents that were found, a queue is outrun at just the moments that the rule says, each counted once. So an interval has a shortfall if a caller waits past the limit with nobody free, and none if every wait is within the limit and callers never outnumber the staff | Finding the waits, the free and staffing agents, and the client's limit. Adding up `outrun_seconds`, picking `worst`, and putting them in the report |

Staffing is only tested, against a model. Every write is checked as it runs: only the phone system
adds events, only an admin changes the setup, and no event is changed or removed.

test/busy_night.py runs the built server. On four cores, it took 200,000 calls with their agents'
statuses in 25 s, and reported that shift in 1 s, using 150 MB. 600,000 calls took 4 to 6 s to
report. With the whole night in one queue, it listed the shortfalls of 300,000 calls, and 400,000 got
507 `over_memory`.
