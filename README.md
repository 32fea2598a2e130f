# Night Shift Call Figures

This HTTP service is for a call center in Manila whose night shift serves clients in other time zones.
The phone system posts what happens to each call and each agent, and the service rebuilds whole calls
from those events. Each client reads how quickly its calls were answered and how its queues were staffed,
in its own business day or month and by its own rules, and can look up any of its calls. Supervisors read
the same work by shift, and see when queues outran their staffing.

The service stores only events and definitions, and counts each report afresh, so an event that comes late
corrects the figures. Before you rely on them, read [Limits](#limits) and
[What's proved, and what's only tested](#whats-proved-and-whats-only-tested). NOTES.md lists the rules that
must always hold, and some finer ones.

## Running it
This example needs `stet`, Python 3 and curl 7.82 or later. Run its steps in one bash shell, from the
project's top. The lines that start with `#` show what's printed.

First build the server, start it with an admin's token, and wait until it's up. It listens
on `HOST` and `PORT` (127.0.0.1:8080), and keeps its data in `DATA` (./data).

```sh
stet build
ADMIN=$(python3 -c 'import secrets; print(secrets.token_hex(24))')
ADMIN_TOKENS=root:$ADMIN tmp/main > server.log 2>&1 &
SERVER=$!
curl -s --retry 30 --retry-delay 1 --retry-connrefused 127.0.0.1:8080/healthz; echo
# ok
```

Replies are long, so define two helpers. `api` sends a request, and `pick` prints parts of its reply.

```sh
api() { curl -s -X "$2" "127.0.0.1:8080$3" -H "authorization: Bearer $1" ${4:+--json "$4"}; echo; }
pick() { python3 -c '
import json, sys
reply = json.load(sys.stdin)
for path in sys.argv[1:]:
    part = reply
    for name in path.split("."):
        part = part[int(name) if name.isdigit() else name]
    print(part if isinstance(part, str) else json.dumps(part))' "$@"; }
```

As the admin, define the client `acme` in New York and the shift `night` in Manila, and make a key for the
phone system. Each PUT prints the definition that it saved.

```sh
api $ADMIN PUT /clients/acme '{
  "queues": ["sales", "help"],
  "clock": {"offset_minutes": -240, "changes": [{"at": "2026-11-01T06:00:00Z", "offset_minutes": -300}]},
  "day_starts_at": "00:00",
  "rules": {
    "prompt_within_seconds": 20,
    "short_hang_ups": {"under_seconds": 5, "count_as": "excluded"},
    "callbacks": {"count_as": "prompt_if_returned", "within_seconds": 600},
    "sent_outside": {"count_as": "late"},
    "targets": {"prompt_percent": 80, "abandoned_percent": 5}
  },
  "staffed_statuses": ["available", "on_call", "wrap_up"]
}'
api $ADMIN PUT /shifts/night '{"clock": {"offset_minutes": 480}, "starts_at": "22:00", "ends_at": "07:00"}'
PHONE=$(api $ADMIN POST /keys '{"role": "phone_system"}' | pick key)
```

As the phone system, post one call. It's queued just after midnight in Manila, and answered 12 seconds later.

```sh
api $PHONE POST /events '{"events": [
  {"id": "1", "at": "2026-12-02T00:10:00+08:00", "type": "queued", "call": "c1", "queue": "sales"},
  {"id": "2", "at": "2026-12-02T00:10:09+08:00", "type": "agent_status", "agent": "ana", "status": "available", "queues": ["sales"]},
  {"id": "3", "at": "2026-12-02T00:10:12+08:00", "type": "answered", "call": "c1", "agent": "ana"},
  {"id": "4", "at": "2026-12-02T00:14:00+08:00", "type": "hung_up", "call": "c1"}
]}'
# {"added":4,"duplicates":0}
```

It was still December 1 in New York, so the call is in that day of Acme's. It was prompt, and Acme's targets
were met.

```sh
api $ADMIN GET /clients/acme/days/2026-12-01 | pick total.answering.verdicts targets_met
# {"prompt": 1, "late": 0, "abandoned": 0, "excluded": 0, "pending": 0}
# {"prompt": true, "abandoned": true}
```

Acme can also read its whole month, or look up the call.

```sh
api $ADMIN GET /clients/acme/periods/2026-12-01/2026-12-31 | pick total.answering.prompt_percent
# 100.0
api $ADMIN GET /clients/acme/calls/c1 | pick verdict rebuilt.waits.0.entered rebuilt.waits.0.exit
# prompt
# 2026-12-01T16:10:00.000Z
# {"at": "2026-12-01T16:10:12.000Z", "kind": "answered"}
```

A supervisor sees the same call in the shift that began on December 1, and sees that nobody was staffing
`sales` for the first 9 seconds of its wait.

```sh
api $ADMIN GET /shifts/night/days/2026-12-01 | pick total.answering.incoming
# 1
api $ADMIN GET /shifts/night/days/2026-12-01/shortfalls | pick intervals.0.queues.0.{queue,outrun_seconds,worst}
# sales
# 9.0
# {"at": "2026-12-02T00:10:00+08:00", "waiting": 1, "available": 0, "staffed": 0}
```

When you've finished, stop the server.

```sh
kill $SERVER
```

## Routes
An admin may do all that a supervisor may. Days, shifts and shortfalls take `?interval_minutes=` 15,
30 (the default) or 60.

| Route | Who | What |
|-|-|-|
| `PUT /clients/:id`, `PUT /shifts/:id` | admin | Defines a client or a shift. See "Moving a queue" for `?take_history=true` |
| `POST /keys`, `GET /keys`, `DELETE /keys/:id` | admin | Keys whose `role` is `phone_system`, `supervisor`, or `client` with a `client`. A key is shown once |
| `POST /events` | phone system | Saves all of up to 1,000 events (1 MiB), or none. It's safe to send again |
| `GET /clients/:id` | that client, supervisor | Its definitions |
| `GET /clients/:id/days/:date` | that client, supervisor | The business day that starts on that date: its `rules`, `total`, `targets_met` and `intervals` |
| `GET /clients/:id/periods/:from/:to` | that client, supervisor | Up to 92 business days, including both dates: their `total`, `days` and `parts` |
| `GET /clients/:id/calls/:call` | that client, supervisor | One of its incoming calls: its `id`, `rebuilt` and `verdict` |
| `GET /shifts` | supervisor | The shifts' definitions |
| `GET /shifts/:id/days/:date` | supervisor | The shift that starts on that date: its `total`, `intervals`, `clients`, `unassigned_queues` and `long_statuses` |
| `GET /shifts/:id/days/:date/shortfalls` | supervisor | The intervals in which a queue outran its staffing, and `long_statuses` |
| `GET /calls/:id` | supervisor | One rebuilt call |
| `GET /calls?only=waiting` or `irregular` | supervisor | Calls still waiting, or with events that are missing or don't fit. Pass a page's `next` as `cursor` |
| `GET /healthz` | anyone | Whether it's up |

## Events
Each has an `id`, a time `at`, a `type`, and optionally a `sequence` number to order those with the
same time. They may be sent in any order. A time before 2020-01-01T00:00:00Z, or over an hour ahead of
the server's clock, is 400 `bad_time`.

| `type` | Other fields |
|-|-|
| `queued` | `call`, `queue` |
| `answered`, `called_back` | `call`, `agent` |
| `held`, `resumed` | `call` |
| `transferred` | `call`, and its `queue`, or `"outside": true` for an outside line, or neither for an agent. Both is 400 |
| `hung_up` | `call`, and `"wants_callback": true` if the caller asked for one |
| `agent_status` | `agent`, `queues`, and `status`: `available`, `on_call`, `wrap_up`, `away` or `offline` |

A phone system may stamp a transfer a little after the queue entry that it led to. So a `transferred`
with no queue, and not outside, changes nothing if the call is waiting in a stay that began 2 seconds or
less before it, and that isn't the call's first stay. It isn't set aside, and doesn't make the call
irregular. One that's any later, or that comes in a first stay, ends the wait.

## Figures
Each day, shift, interval and period has three groups of figures.
- **`answering`** is about the calls that first arrived during it, whenever they ended. Each has
  one verdict: `prompt`, `late`, `abandoned`, `excluded` or `pending`. `prompt_percent` and
  `abandoned_percent` are out of the first three, and null if there are none.
  - `talk_seconds` and `hold_seconds` count only while the queue that the call last entered is one of
    its client's own. The rest is in no day or shift, and `GET /calls/:id` shows it all.
  - An answer is prompt if it comes within `prompt_within_seconds`, inclusive.
  - A hang-up before `under_seconds` counts as `excluded`, `abandoned` or `prompt`.
  - A request for a callback counts as `excluded`, `abandoned` or `prompt_if_returned`. That's prompt
    if the caller is reached `within_seconds` of asking, and otherwise late.
  - A call that's sent outside unanswered counts as `late`, `abandoned` or `excluded`, whatever
    happens to it afterward. It's `late` if the rules leave out `sent_outside`.
- **`queue`** is about what happened in the queues during it: who was waiting at its start and
  end, who arrived and who left. A transferred call arrives again here, as `arrived_by_transfer`.
- **`staffing`** is the time that agents spent on those queues in the client's `staffed_statuses`.

## Dated rules and targets
A client may have up to 100 `rule_changes`, in rising order of date. Each is `{"from": "2027-01-01",
"rules": {…}}` with whole rules, and holds from the start of that business day until the next change.
`rules` hold before the first. In every report, a call is judged by the rules of the day in which it
first arrived.

So enter a new contract as a change, which leaves earlier days alone. A PUT replaces the whole
definition, so send the earlier rules and changes again with it. The clock, the queues, the day's
start and the staffed statuses aren't dated. No day is ever closed, so changing them restates past days.

Any rules may have `targets`. Each is optional, and is from 0 to 100 with at most two decimals. In
`targets_met`, `prompt` says whether that share is at least its target, and `abandoned` whether that
one is at most its target. They go by the exact counts, so 2 prompt calls of 3 show as 66.67 and miss a
target of 66.67. Each is null if there's no such target, or no percentage.

## Moving a queue
A queue's past calls go with its name. So a PUT is refused, and changes nothing, if it gives a client:
- a queue that another client still has. That's 409 `queue_taken`, which comes first.
- a queue whose last client was a different one. That's 409 `queue_has_history`.

Give a new client new names. To correct a mistake, take the queue from its client, and then PUT the other
with `?take_history=true`. Its past days then count that queue's calls, and it can look them up.

A queue that has never had a client can be given to anyone. So can one that was given up before the
service began to record that.

## Periods
A period is several of a client's business days in a row, such as a month.
- **`total`** has all of a day's figures, counted over the whole period and rounded once.
- **`days`** has each day that has begun, with the `total` and `targets_met` of its own report.
- **`parts`** has those days split at each change of rules. Each has its `from`, `to`, `rules`, `total`
  and `targets_met`. The whole period has no `targets_met`, since its targets may differ.

## A client's call
A client can look up just the calls that its days count as incoming, and any other id is 404
`not_found`. As in a report, a call is shown and judged so far.
- **`verdict`** is the one that the call's day counts for it.
- **`rebuilt`** has the fields that it has in `GET /calls/:id`. But its `waits`, `talk_seconds`,
  `hold_seconds` and `events_set_aside` leave out whatever happened while the queue that the call last
  entered wasn't the client's own. So the waits of a call that was passed on may not add up to the wait
  that it's judged by. A supervisor gets the same reply here, and the whole call from `GET /calls/:id`.

## A call's id in a path
Both `GET /calls/:id` and `GET /clients/:id/calls/:call` take the id percent-encoded, so a slash is `%2F`.
A path can't carry these ids, and both routes answer 400 `odd_path`:
- One with a control character from U+0000 to U+001F, or U+007F.
- One that has a slash, and also has `.` or `..` as a whole part when it's split at each `/`, `\` and `;`,
  such as `a/../b` or `a/.;b`.

Such calls are still accepted, counted and listed. Every other id is found. But many HTTP clients rewrite
a path that ends in `/.` or `/..`, so for those two ids use `curl --path-as-is`. A proxy in front may also
read an id such as `..;7` as a step up, so don't rely on one to allow or refuse requests by their paths.

## Shortfalls
A queue has outrun its staffing whenever either of these is true:
- More callers are waiting in it than agents are staffing it.
- More callers are waiting in it than agents are free on it, and at least one of those callers has
  waited there for the client's `prompt_within_seconds` or longer.

An agent is free on a queue while their status is `available` and names that queue, whatever the
client's `staffed_statuses` are. A wait runs from the start of that stay in that queue, so a transfer
starts a new one, and the edge of an interval or a shift doesn't. A stay keeps the limit that the
queue's client had when it began.

Each interval that's listed has these for each queue that was outrun:
- **`outrun_seconds`** is for how long. A time when both are true counts once.
- **`worst`** is the outrun moment when `waiting` less `available` was greatest, or the earliest if
  there's a tie. It has its time `at`, the callers `waiting`, the free agents `available`, and the
  agents staffing the queue, `staffed`.

An agent on several queues counts in full on each, so shared agents can hide a shortfall. One free
agent on two queues, with one caller waiting in each, leaves both unlisted.

## Long statuses
A status that has lasted 12 hours or more has probably lost its sign-off. A shift and its shortfalls
list each one in `long_statuses`, if it isn't `offline`, names a queue of some client, and covers some
moment of the shift so far. Its length runs to the agent's next status or the present, and time outside
the shift counts.

Each has its `agent`, `status`, `since` and `until`, which is null while it lasts. They're in order of
`since`, and then of `agent`. The list changes no figure, and no client sees it.

## Limits
The figures are only as good as the events, and some rules have results that you might not expect.
- **A call's id must never be used again,** or the later call is swallowed by the first. If the first had
  hung up, it's listed as irregular. If that hang-up was lost, it may not be listed at all.
- **Without `sequence`, the order of events with the same time is a guess.** A resume and a new hold at
  one moment turn that hold into talk, and make the call irregular. Event "10" goes before "9" with no
  warning, which can leave an agent in the wrong status, or give a call to the wrong client.
- **The service can't tell that an event was lost.** No wait or status expires. A hang-up that's lost from
  a queue is a caller who waits for ever, so every later interval with nobody free on that queue is a
  shortfall. A lost `offline` adds to staffing, and can hide shortfalls. The remedy is to post the missing
  event. `GET /calls?only=waiting` points to the first kind, and `long_statuses` to the second once it has
  lasted 12 hours.
- **Some lost events change figures without the call being listed.** Without its `answered`, a call that
  was served counts as a hang-up. Without its `hung_up`, an answered call loses its last stretch of talk.
  Neither is listed as waiting or irregular.
- **A wrong time can't be corrected.** One that's after the start of 2020 is taken as true.
  A `queued` that's stamped too early is a caller who waited through all the days between.
- **A call whose first queue has no client is nobody's incoming call,** even once it reaches a client's
  queue. So don't post a shared menu as a queue.
- **A direct call can't be told from one whose first entry was lost.** So a direct call that's transferred
  to a queue counts as incoming, and it's abandoned if the caller gives up there.
- **A caller who is moved between queues faster than the limit isn't a shortfall by waiting,** however long
  that goes on, since each transfer starts a new wait.
- **A day that's over can show a target as met while callbacks are still pending.** Those calls are in no
  percentage yet, and only the count of `pending` warns of them.
- **A callback that's asked for after an answer is never shown as returned.** It counts in
  `left_for_callback` but not in `callbacks_returned`, and the call has no `callback_returned_at`.

## Where clients meet
No client sees another's figures (rule 7 in NOTES.md). A client's replies depend only on its own
definitions, the calls that entered its queues, and what agents' statuses say of those queues. The
rule stops where one of those is shared:
- **A call that's transferred to another client** is still the first one's, though its talk and hold
  there aren't. If nobody had answered yet, the first one's `answering` has the wait, the outcome, any
  callback and the verdict. With few calls in an interval, it can tell how quickly the other client
  answered that one call. Looking the call up shows its outcome, its verdict and when a callback was
  returned. It isn't told who had it.
- **A call that's passed straight to another client's agent,** with no queue, can't be told from one
  that stayed. Its talk and hold go on counting, so such a transfer must be posted with that client's
  queue. Rule 10 in NOTES.md stops there too.
- **The client that receives the call** sees only its stay in that client's own queue: that it came
  by transfer, when, and how it left. It can't look the call up.
- **A shared agent** has one status for all their queues. So a client whose `staffed_statuses` leave
  out `on_call` sees its staffing fall while that agent takes another client's call.
- **A queue that's given to another client,** with `?take_history=true`, takes its past calls with it.

## What's proved, and what's only tested
What's proved has been checked by Stet's prover for every possible input. What's only tested has been tried
on examples, many of them drawn at random. `stet prove` runs the proofs, and `stet test --scripts` the tests.

### What no proof covers
These gaps apply to everything that's called proved below.
- **Rebuilding a call is mostly only tested.** Apart from what's said below, that goes for its outcome,
  when and how each wait ends, that no wait is made up, and that events in the future are left out. The
  proofs about verdicts and figures take the rebuilt calls as true.
- **Finding the stored calls is only tested,** against a look at every one. So each proof of what a report
  counts supposes that the search missed no call that waited in that queue at that time.
- **Only the main figures are proved.** Those are `incoming`, `verdicts`, both percentages, talk, hold and
  `queue`. The others, such as outcomes and average waits, are only tested.
- **Reading requests and writing replies are only tested.** So is that a good request gets its report, or
  has its batch accepted, within the limits on time and memory.
- **The store library is trusted** to read and write rows. That they outlast crashes, power cuts and full
  disks is only tested.

### Counting calls
**A transferred call counts once.** It's proved that a call arrives once, at its earliest entry to a queue.
A client's day, and each of its intervals, is proved to count once each call that arrived in its queues
then, and no other.

**Queues balance.** It's proved that over any stretch of time, the callers waiting at the start plus those
who arrive equal those who leave plus those still waiting, and that an interval starts with as many as the
last one ended with. A call is proved to be in one queue at a time, and to reach each queue that it's sent to
until it hangs up. Each `queue` figure is proved to be a true count of the waits. For `unassigned_queues`,
the balance is proved and the figures are only tested.

**Percentages come from counts.** It's proved that a day, an interval and a shift each work out their
percentages from their own counts of verdicts, and that the intervals' counts add up to the total.

**Every call is in one day.** It's proved that a client's days follow one another with no gap or overlap,
whatever its clock does, and that a day's intervals do too. A shift is proved to count each client's calls and
waits just as that client's days do, and its total to count those of all the clients. It's only tested that a
day or a shift has the right local hours, and that intervals have the right length.

**A period counts each call once.** It's proved that the main figures of its total, days and parts count each
of the client's calls and waits once, with the verdicts that their days give them. It's only tested that the
right days are listed, that the parts are split at each change of rules, and that `is_over` is right.

### Judging calls
**A client's calls are judged by its own rules.** It's proved that a verdict follows the rules under
"Figures", and that every report uses those that the call's client has for the business day in which the call
arrived. A day is proved to show those rules.

**A change of rules leaves earlier days alone.** It's proved that adding a change alters neither the hours nor
the rules of a day before its date, nor how any of that day's calls is judged. It's only tested that the day's
whole report is the same.

**A target is met only by the exact counts.** It's proved that a day shows a target as met exactly when its
counts meet it, and shows null exactly when there's no target or no call that counts. The same is proved of a
period's days and parts.

**A call that's sent outside counts once, by the client's rule.** It's proved that a queued call that's sent
outside before any answer or hang-up has the outcome `sent_outside`, whatever follows, and that only a call
that was sent outside has it. Such a call is proved to count once, with the verdict that the rule names. It's
only tested that an earlier answer or hang-up stands, that the call isn't among the `short_hang_ups`, and when
it's listed as waiting.

**A call shows the verdict that its day counts.** It's proved that, once an id has been read from the path, a
client can look up every call that arrived in one of its queues, and no other. It's proved to see the verdict,
talk and hold that its day counts at that moment, and never a wait in a queue that isn't its own. It's only
tested that all its own waits are shown, that the rest of `rebuilt` is right, and that events set aside in
others' queues are hidden. So is that each refusal is the same 404, and which ids a path can carry.

### Keeping events
**No event is lost or doubled.** It's proved that every event of an accepted batch is stored, and that no route
changes or removes one. It's also proved that a call never gains an event that wasn't posted, or two with the
same id, and that its events are put in the same order however they were sent. It's only tested that a stored
event says what was posted, that an agent's event isn't doubled, that simultaneous posts are safe, and that
the order of sending changes no figure.

**An event from an unset clock is refused.** It's proved that no route adds an event from before 2020. It's
only tested that the answer is `bad_time`, and that later events are accepted.

**A waiting call can be ended.** It's proved that a call with no hang-up takes one with a new id, however many
events it has. If a hang-up comes after all its other events, the call is proved to be in no queue, with an
outcome other than `waiting`. It's also proved that a call takes 1,000 events besides one hang-up, in any
order, and no more. It's only tested that the batch is then accepted, and that the call leaves the list of
those waiting.

### Keeping clients apart
**No client sees another's figures.** It's proved that the check on a client's routes lets in that client, a
supervisor or an admin, and nobody else, and that a day's main figures count only the client's own calls and
waits. It's only tested that a key signs in as its holder, and that every route makes its check. So is that no
reply or refusal depends on another client's data, except as "Where clients meet" says. Nothing checks what a
reply's speed gives away.

**Talk and hold are the client's own.** It's proved that they count only time when the queue that the call last
entered was its client's own. "Where clients meet" says where that falls short. It's only tested that none of
that time is left out, and which of it is talk and which is hold.

**A queue's past moves only on request.** It's proved that a queue that a client gives up is marked as that
client's until it has one again, and that defining another client with it never succeeds without
`take_history`. It's only tested that the flag is read from the request, that the right refusal is given, and
that other PUTs are accepted.

**Three rules are checked on every write, and aren't proved.** Only the phone system adds events, only an admin
changes the setup, and no queue has two clients. A shift's total rests on that last check to count a call once.

### Shortfalls and staffing
**A wait after a transfer is seen.** It's proved that a stay other than the call's first ends only at the time
of an answer, a hang-up, a transfer outside, an entry to another queue, or a transfer with no queue that's over
2 seconds into it. It's only tested that a transfer within those 2 seconds changes nothing else, that a later
one does end the wait, and that this goes for calls that were already saved.

**Long waits are seen, and calm queues aren't listed.** Given a queue's waits, limits and agents, it's proved
to be listed in an interval exactly when it was outrun then, with the true `outrun_seconds` and `worst`. So
it's listed if a caller waits past the limit with nobody free, and it isn't if every wait is within the limit
and callers never outnumber the staff. Each of its waits is proved to be found once. Finding the free and
staffing agents, and each wait's limit, is only tested. So is that the report covers every client's queues,
and leaves out only the intervals with none listed.

**Staffing and `long_statuses` are only tested,** though it's proved that a queue's list of agents has
everyone whose status names it. The long statuses are compared with a look at every status, using
drawn times on and beside the edges of the shift and of 12 hours.

### How it's tested
The main test draws whole call centers, and compares every figure of their days, their periods and a
shift with a model, both afterward and while they're under way. They have callbacks, holds, every kind
of transfer, stray events, agents with many statuses, and clients whose rules and targets change from
day to day. Their clocks are fixed: one is New York's, on the day that it goes back. Each client also looks
up every call, whose verdict, waits, talk and hold are compared too. Shortfalls are compared with a head
count at every second.

test/old_data.py starts the built server on data that an earlier version saved.

## Size and speed
test/busy_night.py runs the built server. On four cores, it took 200,000 calls with their agents'
statuses in 25 s, and reported that shift in 1 s, using 125 MB. 600,000 calls took 4 to 6 s to
report. With the whole night in one queue, it listed the shortfalls of 400,000 calls, and 500,000 got
507 `over_memory`. slow/shared_agents.sh, which the gate doesn't run, has 50,000 calls with every
agent on 200 queues. Each of its reports took 3 to 6 s, using 90 MB. The limits do allow input that a
shift can't report: with 110 calls that each passed through 999 different queues, it got 503 after 30 s.

A period is counted a day at a time, so it needs about as much memory as its busiest day, and it may
take 5 minutes. test/busy_period.py reads one of 92 days. slow/longest_period.sh gives it 10,000 calls a
day in one queue, with three statuses for each call. That took 14 to 23 s to report, using 85 MB.
Looking up a call there took under 10 ms, even one with 1,000 events.

## Where the code is
`rebuild` in src/call.stet turns a call's events into a call, and src/judging.stet gives it its verdict. The
reports are in src/day_report.stet, src/period.stet, src/shift_report.stet and src/shortfall_report.stet.
src/state.stet has the stored tables and their rules, and src/access.stet says who may do what. Many tests of
routes start from one of the two call centers in src/sample_clients.tests.
