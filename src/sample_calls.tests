// Builds calls for tests. Times are in seconds since 1970.
import ./call { Action, Call, CallEvent }
import ./judging { Rules }

pub fn second(n: Int) -> Moment { Moment.from_seconds(n) }

pub fn events_of(steps: [(Int, Action)]) -> List<CallEvent> {
  List.filled_by(steps.size, i => {
    CallEvent { id: "e{i}", at: second(steps[i].0), sequence: 0, action: steps[i].1 }
  })
}

pub fn call_of(steps: [(Int, Action)]) -> Call {
  call.rebuild(events_of(steps)) else panic("the steps have a queue entry")
}

// Prompt is within 20 s, a hang-up under 5 s is left out, and a callback has ten minutes.
pub fn usual_rules() -> Rules {
  Rules {
    prompt_within_seconds: 20,
    short_hang_ups: judging.ShortHangUps { under_seconds: 5, count_as: :excluded },
    callbacks: :prompt_if_returned(judging.Deadline { within_seconds: 600 }),
  }
}
