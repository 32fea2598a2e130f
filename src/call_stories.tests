// The story of a call, for tests to draw: what its caller was doing from one time to the next. The
// phone system's events are written from the story, and a model counts straight from it.
import json
import ./event { Event }

// Hours are from 2026-11-01 00:00 UTC. New York's clocks go back six hours later.
pub fn hour(n: Int) -> Moment { Moment.from_seconds(1_793_491_200) + 1h * n }

// Just before, on or just after the hour, so that many things happen at the edge of an interval.
pub type Hour = Int where 0 <= it <= 30
pub type Nudge = Int where -1 <= it <= 1
pub data When { hour: Hour, nudge: Nudge }

pub fn When.moment(self) -> Moment { hour(@hour) + 1us * @nudge }

pub table Length | time: Duration {
  instant        | 0s
  blink          | 4ms  // One rounds to 0.00 seconds, and two to 0.01.
  skew           | 2s
  past_skew      | 2s + 1us
  short          | 5s - 1us
  not_short      | 5s
  limit          | 20s
  over           | 20s + 1us
  an_hour        | 1h
  longer         | 1h + 1us
  a_day          | 24h
}

// One name begins with another, which a search by queue could confuse it with.
pub type Queue = sales | help | sales_desk | spare

pub type Doing =
  | waiting(Queue)
  | talking
  | on_hold
  | in_transit
  | outside
  | gone(wants_callback: Bool)

// What can't happen next is still posted, as a stray event that has to make no difference.
fn Doing.can_follow(self, before: Doing) -> Bool {
  match (before, self) {
    (:gone(_), _) => self is :talking
    (_, :on_hold) => before is :talking
    (:waiting(_), :waiting(_)) => self != before
    else => true
  }
}

pub data Turn { after: Length, doing: Doing }

// The phone system may post any entry to a queue in either way, and in a story they alternate.
pub data Story { arrives: When, queue: Queue, is_posted_as_transfer: Bool, turns: List<Turn> }

// It lasts until the next scene begins.
pub data Scene { from: Moment, doing: Doing }

pub fn Story.scenes(self) -> List<Scene> { @play("any").0 }

pub fn Story.events(self, id: Str) -> List<Event> { @play(id).1 }

fn Story.play(self, id: Str) -> (List<Scene>, List<Event>) {
  var at = @arrives.moment()
  var scenes: List<Scene> = [Scene { from: at, doing: :waiting(@queue) }]
  var events: List<Event> = [@event(id, 0, at, none, scenes[0].doing)]
  for turn in @turns {
    at += turn.after.time
    before = copy scenes[scenes.size - 1].doing
    events.push(@event(id, events.size, at, before, turn.doing))

    // This is the transfer that brought the caller to their queue, stamped late.
    is_echo = turn.doing is :in_transit
      and before is :waiting(_)
      and scenes.size > 1
      and at <= scenes[scenes.size - 1].from + 2s
    if turn.doing.can_follow(before) and not is_echo {
      scenes.push(Scene { from: at, doing: turn.doing })
    }
  }

  (scenes, events)
}

fn Story.event(self, id: Str, n: Int, at: Moment, before: Doing?, doing: Doing) -> Event {
  members = json.object().put("id", "{n}").put("sequence", n).put("at", at).put("call", id)
  written = match doing {
    :waiting(queue) => members
      .put("type", if (n % 2 == 0) == @is_posted_as_transfer { "transferred" } else { "queued" })
      .put("queue", queue.name)
    :talking if before is some(:on_hold) => members.put("type", "resumed")
    :talking if before is some(:gone(_)) => members.put("type", "called_back").put("agent", "ann")
    :talking => members.put("type", "answered").put("agent", "ann")
    :on_hold => members.put("type", "held")
    :in_transit => members.put("type", "transferred")
    :outside => members.put("type", "transferred").put("outside", true)
    :gone(wants_callback) => members.put("type", "hung_up").put("wants_callback", wants_callback)
  }

  json.decode<Event>(written.finish())
}
