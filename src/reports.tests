// Checks whole reports against a model. The model starts from the story of each call and counts
// straight from that. The server gets only the stories' events, shuffled and with some sent twice.
import json
import random
import time
import ./answering { Answering, Outcomes, Verdicts }
import ./call_stories { Doing, Length, Queue, Scene, Story, When, hour }
import ./client { Client }
import ./event { Event }
import ./judging { Verdict }
import ./recording
import ./sample_clients { definition, new_york }
import ./shift { Shift }

fn owner(queue: Queue) -> Str {
  if queue is :desk { "zen" } else { "acme" }
}

// Each is an agent of its own, who serves two queues for a while and then goes away.
data Stint { begins: When, length: Length, queues: (Queue, Queue) }

fn Stint.events(self, id: Int) -> List<Event> {
  List.filled_by(2, n => {
    written = json.object()
      .put("id", "{n}")
      .put("at", @begins.moment() + @length.time * n)
      .put("type", "agent_status")
      .put("agent", "{id}")
      .put("status", ["available", "away"][n])
      .put("queues", Set.of([@queues.0.name, @queues.1.name]).keys())
    json.decode<Event>(written.finish())
  })
}

const now = Moment.from_seconds(2_000_000_000)

fn state_after(stories: [Story], stints: [Stint], seed: u64) -> State {
  var events = List<Event>(), rng = random.new(seed), state = State {}
  for id, story in stories { events.append(story.events("{id}")) }
  for id, stint in stints { events.append(stint.events(id)) }
  distinct = events.size
  events.append(events.filter(_ => rng.below(4) == 0))
  rng.shuffle(edit events)

  var added = 0
  for part in events.chunks(3) { added += recording.record(edit state, part, now) }
  expect added == distinct

  state.clients.insert("acme", json.decode<Client>(definition(["sales", "help"], new_york)))
  india = definition(["desk"], `{"offset_minutes":330}`, day_starts_at: "08:30")
  state.clients.insert("zen", json.decode<Client>(india.replace(": 20,", ": 21,")))
  night = `{"clock":{"offset_minutes":480},"starts_at":"22:00","ends_at":"07:00"}`
  state.shifts.insert("night", json.decode<Shift>(night))
  state
}

// A call, as the client of its first queue sees it.
data Incoming { scenes: List<Scene>, client: Text }

fn Incoming.arrived(self) -> Moment { @scenes[0].from }

// The scenes from when the caller first spoke to an agent or hung up.
fn Incoming.after_wait(self) -> List<Scene> {
  copy @scenes[@scenes.find_where(it => it.doing is :talking | :gone(_)) else @scenes.size..]
}

fn Incoming.ending(self) -> Doing? { @after_wait().first()?.doing }

fn Incoming.waited(self) -> Duration { (@after_wait().first()?.from else now) - @arrived() }

fn Incoming.is_short_hang_up(self) -> Bool { @ending() is some(:gone(false)) and @waited() < 5s }

fn Incoming.verdict(self) -> Verdict {
  is_in_time = @waited() <= if @client == "zen" { 21s } else { 20s }
  match @ending() {
    none => :late
    some(:talking) => if is_in_time { :prompt } else { :late }
    some(:gone(false)) => if @is_short_hang_up() { :excluded } else { :abandoned }
    some(_) => if @after_wait() is [asked, reached, ..] and reached.from - asked.from <= 10m {
      :prompt
    } else {
      :late
    }
  }
}

fn Incoming.micros_spent(self, doing: Doing) -> Int {
  var micros = 0
  for i in 1..@scenes.size {
    if @scenes[i - 1].doing == doing { micros += (@scenes[i].from - @scenes[i - 1].from).micros() }
  }

  micros
}

// Rounds a half upward, and is none if there's nothing to divide by.
fn share(part: Int, whole: Int) -> Hundredths? {
  if whole == 0 { return none }
  Hundredths.units(100 * part / whole + Int(2 * (100 * part % whole) >= whole))
}

fn in_seconds(micros: Int) -> Hundredths { share(micros, 1_000_000) else panic("it's not 0") }

fn answering_of(calls: [Incoming]) -> Answering {
  [prompt, late, abandoned, excluded, pending] =
    Verdict.all.map(verdict => calls.count(it => it.verdict() == verdict)) else panic("there are 5")
  waits = calls.filter(it => it.ending() is some(:talking)).map(it => it.waited().micros())
  callbacks = calls.filter(it => it.ending() is some(:gone(true)))
  Answering {
    incoming: calls.size,
    outcomes: Outcomes {
      answered: waits.size,
      hung_up: calls.count(it => it.ending() is some(:gone(false))),
      asked_for_callback: callbacks.size,
      waiting: calls.count(it => it.ending() is none),
    },
    verdicts: Verdicts { prompt, late, abandoned, excluded, pending },
    prompt_percent: share(100 * prompt, calls.size - excluded - pending),
    abandoned_percent: share(100 * abandoned, calls.size - excluded - pending),
    short_hang_ups: calls.count(it => it.is_short_hang_up()),
    callbacks_returned: callbacks.count(it => it.after_wait().size > 1),
    transferred: calls.count(it => it.scenes[1..].any(at => at.doing is :waiting(_) | :in_transit)),
    average_answer_seconds: share(waits.sum(), 1_000_000 * waits.size),
    longest_answer_seconds: waits.max().map(micros => in_seconds(micros)),
    talk_seconds: in_seconds(calls.sum(it => it.micros_spent(:talking))),
    hold_seconds: in_seconds(calls.sum(it => it.micros_spent(:on_hold))),
  }
}

data Stay { queue: Queue, is_first: Bool, entered: Moment, next: Scene? }

fn Stay.is_waiting_before(self, at: Moment) -> Bool {
  @entered < at and (@next is not some(next) or next.from >= at)
}

fn check_flow(flow: Flow, stays: [Stay], start: Moment, end: Moment) {
  arrivals = stays.filter(it => start <= it.entered < end)
  exits = stays.filter_map(it => it.next).filter(it => start <= it.from < end).map(it => it.doing)
  expect flow.waiting_at_start == stays.count(it => it.is_waiting_before(start))
  expect flow.arrived_new == arrivals.count(it => it.is_first)
  expect flow.arrived_by_transfer == arrivals.count(it => not it.is_first)
  expect flow.left_answered == exits.count(it => it is :talking)
  expect flow.left_abandoned == exits.count(it => it is :gone(false))
  expect flow.left_for_callback == exits.count(it => it is :gone(true))
  expect flow.left_by_transfer == exits.count(it => it is :waiting(_) | :in_transit)
  expect flow.waiting_at_end == stays.count(it => it.is_waiting_before(end))
}

data Model { calls: List<Incoming> = [], stays: List<Stay> = [], stints: List<Stint> }

fn Model.of(stories: [Story], stints: [Stint]) -> Model {
  var model = Model { stints }
  for story in stories {
    scenes = story.scenes()
    model.calls.push(Incoming { scenes, client: owner(story.queue) })
    for i, scene in scenes {
      :waiting(queue) = scene.doing else continue
      model.stays.push(Stay {
        queue,
        is_first: i == 0,
        entered: scene.from,
        next: scenes.get(i + 1),
      })
    }
  }

  model
}

fn Model.check(self, figures: Figures, clients: [Str], start: Moment, end: Moment) {
  expect time.parse(figures.start) == start and time.parse(figures.end) == end
  expect figures.answering
    == answering_of(@calls.filter(it => clients.has(it.client) and start <= it.arrived() < end))
  check_flow(figures.queue, @stays.filter(it => clients.has(owner(it.queue))), start, end)

  worked = @stints.sum(it => {
    serves = clients.has(owner(it.queues.0)) or clients.has(owner(it.queues.1))
    time_in = min(it.begins.moment() + it.length.time, end) - max(it.begins.moment(), start)
    if serves and time_in > 0s { time_in.micros() } else { 0 }
  })

  expect figures.staffing.staffed_seconds == in_seconds(worked)
}

fn Model.check_hours(self, intervals: [Figures], clients: [Str], first_hour: Int, end_hour: Int) {
  expect intervals.size == end_hour - first_hour
  for i, figures in intervals {
    @check(figures, clients, hour(first_hour + i), hour(first_hour + i + 1))
  }
}

fn asked(date: Str) -> Asked {
  Asked { day: json.decode<Day>(json.quote(date)), interval: 1h, now }
}

// Each day, and the hours at which it starts and ends, worked out by hand.
const days: List<(Text, Text, Int, Int)> = [
  ("acme", "2026-10-31", -20, 4),
  ("acme", "2026-11-01", 4, 29),
  ("acme", "2026-11-02", 29, 53),
  ("zen", "2026-10-31", -21, 3),
  ("zen", "2026-11-01", 3, 27),
  ("zen", "2026-11-02", 27, 51),
]

test "days and shifts agree with the calls' stories" (
  stories: List<Story>,
  stints: List<Stint>,
  seed: u64,
) {
  state = state_after(stories, stints, seed)
  model = Model.of(stories, stints)

  var incoming = 0
  for (client, date, first_hour, end_hour) in days {
    report = client_day(state, client, asked(date))
    model.check(report.total, [client], hour(first_hour), hour(end_hour))
    model.check_hours(report.intervals, [client], first_hour, end_hour)
    incoming += report.total.answering.incoming
  }

  // However it was transferred, each call was counted on one day, for one client.
  expect incoming == stories.size

  night = shift_day(state, "night", asked("2026-11-01"))
  model.check(night.total, ["acme", "zen"], hour(14), hour(23))
  model.check_hours(night.intervals, ["acme", "zen"], 14, 23)
  expect night.clients.size == 2
  for part in night.clients { model.check(part.total, [part.client], hour(14), hour(23)) }
}
