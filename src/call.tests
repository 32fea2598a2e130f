import random
import ./sample_calls { call_of, events_of, second }

fn stays(call: Call) -> Text {
  call.waits
    .map(wait => {
      exit = wait.exit else return "{wait.queue} {wait.entered.seconds()}-"
      "{wait.queue} {wait.entered.seconds()}-{exit.at.seconds()} {exit.kind.name}"
    })
    .join(", ")
}

fn Call.talk(self) -> Duration { @waits.sum(wait => wait.talk) }

fn Call.hold(self) -> Duration { @waits.sum(wait => wait.hold) }

fn strays(call: Call) -> List<Name> { call.set_aside.map(event => event.id) }

test "a call is followed through a hold and a transfer" {
  call = call_of([
    (0, :queued("sales")),
    (10, :answered("ana")),
    (40, :held),
    (45, :resumed),
    (50, :held),
    (60, :transferred("help")),
    (61, :queued("help")),
    (90, :answered("ben")),
    (190, :hung_up(false)),
  ])

  expect stays(call) == "sales 0-10 answered, help 60-90 answered"
  expect call.outcome == :answered(second(10)) and call.was_transferred
  expect call.talk() == 135s and call.hold() == 15s and call.set_aside.is_empty()
}

test "a caller who gives up after a transfer was still answered" {
  call = call_of([
    (0, :queued("sales")),
    (10, :answered("ana")),
    (20, :transferred("help")),
    (80, :hung_up(false)),
  ])

  expect stays(call) == "sales 0-10 answered, help 20-80 abandoned"
  expect call.outcome == :answered(second(10))
}

test "a call that's moved before anyone answers goes on waiting" {
  call = call_of([(0, :queued("sales")), (30, :transferred("help")), (40, :transferred(none))])
  expect stays(call) == "sales 0-30 transferred, help 30-40 transferred"
  expect call.outcome == :waiting
}

test "the first return of a callback is the one that counts" {
  call = call_of([
    (0, :queued("sales")),
    (30, :hung_up(true)),
    (600, :called_back("ana")),
    (660, :hung_up(false)),
    (900, :called_back("ana")),
  ])

  expect stays(call) == "sales 0-30 callback"
  expect call.outcome == :callback(second(30), second(600)) and call.talk() == 60s
}

test "events that don't fit are set aside" {
  call = call_of([
    (0, :answered("ana")),
    (1, :queued("sales")),
    (2, :held),
    (3, :called_back("ana")),
    (4, :hung_up(false)),
    (5, :queued("sales")),
  ])

  expect stays(call) == "sales 1-4 abandoned" and strays(call) == ["e0", "e2", "e3", "e5"]
  expect rebuild(events_of([(0, :answered("ana")), (9, :hung_up(false))])) is none
}

test "an event that's set aside has the queue that the call had last entered, even in a tie" {
  var events = events_of([
    (0, :held),
    (1, :queued("sales")),
    (9, :held),
    (9, :transferred("help")),
    (9, :held),
  ])

  for i in 0..events.size { events[i].sequence = i }
  call = rebuild(events) else panic("it has a queue entry")
  expect call.set_aside.map(it => "{it.id} {it.queue}") == ["e0 sales", "e2 sales", "e4 help"]
}

test "events at one moment go in their likeliest order, unless they're numbered" {
  var events = events_of([(0, :hung_up(false)), (0, :answered("ana")), (0, :queued("sales"))])
  expect rebuild(events)?.outcome == :answered(second(0))
  (events[0].sequence, events[1].sequence) = (1, 2)
  expect rebuild(events)?.outcome == :abandoned(second(0))
}

test "a transfer with no queue is taken to lead to the queue that's entered at that moment" {
  moved = call_of([(0, :queued("sales")), (9, :queued("help")), (9, :transferred(none))])
  expect stays(moved) == "sales 0-9 transferred, help 9-" and not moved.is_irregular()
}

test "a transfer with no queue ends a call's first stay, however soon it comes" {
  expect stays(call_of([(0, :queued("sales")), (1, :transferred(none))])) == "sales 0-1 transferred"
}

test "a transfer outside goes after a resume and before a hang-up at the same moment" {
  call = call_of([
    (0, :queued("sales")),
    (5, :answered("ana")),
    (10, :held),
    (20, :hung_up(false)),
    (20, :sent_outside),
    (20, :resumed),
  ])

  expect call.was_transferred and call.set_aside.is_empty()
  expect call.outcome == :answered(second(5))
}

test "a transfer outside is set aside before the first queue entry, or after a hang-up" {
  call =
    call_of([(0, :sent_outside), (1, :queued("sales")), (9, :hung_up(false)), (10, :sent_outside)])

  expect call.outcome == :abandoned(second(9)) and strays(call) == ["e0", "e3"]
}

// Without `sequence` the order is a guess, and the owner has settled that it stays one.
test "events at one moment that happened in a less likely order make the call irregular" {
  overflowed = call_of([(0, :queued("sales")), (0, :transferred(none))])
  expect stays(overflowed) == "sales 0-" and strays(overflowed) == ["e1"]

  held_again = call_of([
    (0, :queued("sales")),
    (5, :answered("ana")),
    (10, :held),
    (20, :resumed),
    (20, :held),
    (320, :resumed),
  ])
  expect held_again.hold() == 10s and strays(held_again) == ["e4", "e5"]
}

type Second = Int where 0 <= it <= 5

test "the order of sending makes no difference" (steps: List<(Second, Action)>, seed: u64) {
  events = events_of(steps.map(((at, action)) => (Int(at), action)))
  var shuffled = copy events, rng = random.new(seed)
  rng.shuffle(edit shuffled)
  expect rebuild(shuffled) == rebuild(events)
}

test "a call is in one queue at a time" (steps: List<(Second, Action)>) {
  call = rebuild(events_of(steps.map(((at, action)) => (Int(at), action)))) else return
  for i in 1..call.waits.size {
    expect call.waits[i - 1].exit is some(exit) and exit.at <= call.waits[i].entered
  }
}

type Lag = Int where 0 <= it <= 2_000_000

test "a transfer that's stamped up to 2 seconds after its queue entry changes nothing" (
  steps: List<(Second, Action)>,
  micros: Lag,
) {
  events = events_of(steps.map(((at, action)) => (Int(at), action)))
  call = rebuild(events) else return
  for wait in call.waits[1..] {
    at = wait.entered + 1us * micros
    if wait.exit is some(exit) and exit.at <= at { continue }
    expect rebuild(events + [CallEvent { id: "late", at, sequence: 1, action: :transferred(none) }])
      == call
  }
}
