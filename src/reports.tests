// Checks whole reports against a model. The model starts from the story of each call and counts
// straight from that. The server gets only the stories' events, shuffled and with some sent twice.
import json
import random
import time
import ./event { Event }
import ./recording
import ./sample_clients { definition, new_york }
import ./client
import ./shift

// Times are in seconds from 2026-11-01 00:00 UTC. New York's clocks go back six hours later.
fn moment(seconds: Int) -> Moment { Moment.from_seconds(1_793_491_200 + seconds) }

// A second before, on or after the hour, so that many things happen at the edge of an interval.
type Hour = Int where 0 <= it <= 30
type Nudge = Int where -1 <= it <= 1
data When { hour: Hour, nudge: Nudge }

fn When.seconds(self) -> Int { @hour * 3_600 + @nudge }

table Length | seconds: Int {
  instant    | 0
  short      | 4
  limit      | 20
  over       | 21
  an_hour    | 3_600
  longer     | 3_601
  a_day      | 86_400
}

type Queue = sales | help | desk  // The first two are acme's, and the last is zen's.

fn Queue.client(self) -> Str {
  if self is :desk { "zen" } else { "acme" }
}

type Ending = answered | hung_up | never_left
data Leg { queue: Queue, wait: Length, talk: Length }

// Every leg but the last is answered, and then transferred to the next.
data Story { arrives: When, first: Leg, later: List<Leg>, ending: Ending }

data Stay { queue: Queue, is_first: Bool, entered: Int, left: Int, ending: Ending }

fn Story.stays(self) -> List<Stay> {
  var stays = List<Stay>(), entered = @arrives.seconds()
  for i, leg in [@first] + @later {
    left = entered + leg.wait.seconds
    ending: Ending = if i == @later.size { @ending } else { :answered }
    stays.push(Stay { queue: leg.queue, is_first: i == 0, entered, left, ending })
    entered = left + leg.talk.seconds
  }

  stays
}

fn Story.events(self, id: Int) -> List<Event> {
  var steps = List<(Int, Text)>()
  for stay in @stays() {
    kind = if stay.is_first { "queued" } else { "transferred" }
    steps.push((stay.entered, `"type":"` + kind + `","queue":"` + stay.queue.name + `"`))
    match stay.ending {
      :answered => steps.push((stay.left, `"type":"answered","agent":"ann"`))
      :hung_up => steps.push((stay.left, `"type":"hung_up"`))
      :never_left => {}
    }
  }

  List.filled_by(steps.size, i => event(i, steps[i].0, "\"call\":\"{id}\",{steps[i].1}"))
}

fn event(n: Int, at: Int, members: Str) -> Event {
  json.decode<Event>("\{\"id\":\"{n}\",\"sequence\":{n},\"at\":\"{moment(at)}\",{members}}")
}

// Each is an agent of its own, who serves two queues for a while and then goes away.
data Stint { begins: When, length: Length, queues: (Queue, Queue) }

fn Stint.events(self, id: Int) -> List<Event> {
  queues = json.encode(Set.of([@queues.0.name, @queues.1.name]).keys())
  members = "\"type\":\"agent_status\",\"agent\":\"{id}\",\"queues\":{queues},\"status\":"
  [
    event(0, @begins.seconds(), members + `"available"`),
    event(1, @begins.seconds() + @length.seconds, members + `"away"`),
  ]
}

const now = Moment.from_seconds(2_000_000_000)

fn state_after(stories: [Story], stints: [Stint], seed: u64) -> State {
  var events = List<Event>(), rng = random.new(seed), state = State {}
  for id, story in stories { events.append(story.events(id)) }
  for id, stint in stints { events.append(stint.events(id)) }
  distinct = events.size
  events.append(events.filter(_ => rng.below(4) == 0))
  rng.shuffle(edit events)

  var added = 0
  for part in events.chunks(3) { added += recording.record(edit state, part, now) }
  expect added == distinct

  state.clients.insert("acme", json.decode<client.Client>(definition(["sales", "help"], new_york)))
  india = definition(["desk"], `{"offset_minutes":330}`, day_starts_at: "08:30")
  state.clients.insert("zen", json.decode<client.Client>(india.replace(": 20,", ": 21,")))
  night = `{"clock":{"offset_minutes":480},"starts_at":"22:00","ends_at":"07:00"}`
  state.shifts.insert("night", json.decode<shift.Shift>(night))
  state
}

data Model { stays: List<Stay>, stints: List<Stint> }

fn Model.check(self, figures: Figures, clients: [Str], start: Int, end: Int) {
  expect time.parse(figures.start) == moment(start) and time.parse(figures.end) == moment(end)

  stays = @stays.filter(it => clients.has(it.queue.client()))
  arrivals = stays.filter(it => start <= it.entered < end)
  calls = arrivals.filter(it => it.is_first)
  prompt = calls.count(it => {
    it.ending is :answered and it.left - it.entered <= if it.queue is :desk { 21 } else { 20 }
  })

  counted = calls.count(it => not (it.ending is :hung_up and it.left - it.entered < 5))
  expect figures.answering.incoming == calls.size
  expect figures.answering.prompt_percent.map(it => it.units)
    == if counted == 0 { none } else { (20_000 * prompt + counted) / (2 * counted) }

  queue = figures.queue
  expect queue.waiting_at_start == stays.count(it => it.is_waiting_before(start))
  expect queue.arrived_new == calls.size
  expect queue.arrived_by_transfer == arrivals.size - calls.size
  expect queue.left_answered == stays.count(it => it.ending is :answered and start <= it.left < end)
  expect queue.left_abandoned == stays.count(it => it.ending is :hung_up and start <= it.left < end)
  expect queue.waiting_at_end == stays.count(it => it.is_waiting_before(end))

  worked = @stints.sum(it => {
    serves = clients.has(it.queues.0.client()) or clients.has(it.queues.1.client())
    seconds_in = min(it.begins.seconds() + it.length.seconds, end) - max(it.begins.seconds(), start)
    if serves and seconds_in > 0 { seconds_in } else { 0 }
  })

  expect figures.staffing.staffed_seconds.units == worked * 100
}

fn Stay.is_waiting_before(self, at: Int) -> Bool {
  @entered < at and (@ending is :never_left or @left >= at)
}

fn Model.check_hours(self, intervals: [Figures], clients: [Str], first_hour: Int, end_hour: Int) {
  expect intervals.size == end_hour - first_hour
  for i, figures in intervals {
    @check(figures, clients, (first_hour + i) * 3_600, (first_hour + i + 1) * 3_600)
  }
}

fn asked(date: Str) -> Asked {
  Asked { day: json.decode<Day>(json.quote(date)), interval: 1h, now }
}

// Each day, and the hours at which it starts and ends, worked out by hand.
const days: List<(Text, Text, Int, Int)> = [
  ("acme", "2026-10-31", -20, 4),
  ("acme", "2026-11-01", 4, 29),
  ("acme", "2026-11-02", 29, 53),
  ("zen", "2026-10-31", -21, 3),
  ("zen", "2026-11-01", 3, 27),
  ("zen", "2026-11-02", 27, 51),
]

test "days and shifts agree with the calls' stories" (
  stories: List<Story>,
  stints: List<Stint>,
  seed: u64,
) {
  state = state_after(stories, stints, seed)
  model = Model { stays: stories.flat_map(story => story.stays()), stints }

  var incoming = 0
  for (client, date, first_hour, end_hour) in days {
    report = client_day(state, client, asked(date))
    model.check(report.total, [client], first_hour * 3_600, end_hour * 3_600)
    model.check_hours(report.intervals, [client], first_hour, end_hour)
    incoming += report.total.answering.incoming
  }

  // However it was transferred, each call was counted on one day, for one client.
  expect incoming == stories.size

  night = shift_day(state, "night", asked("2026-11-01"))
  model.check(night.total, ["acme", "zen"], 14 * 3_600, 23 * 3_600)
  model.check_hours(night.intervals, ["acme", "zen"], 14, 23)
  expect night.clients.size == 2
  for share in night.clients {
    model.check(share.total, [share.client], 14 * 3_600, 23 * 3_600)
  }
}
