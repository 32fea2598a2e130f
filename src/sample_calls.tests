// Builds calls for tests. Times are in seconds since 1970.
import ./call { Action, Call, CallEvent }

pub fn second(n: Int) -> Moment { Moment.from_seconds(n) }

pub fn events_of(steps: [(Int, Action)]) -> List<CallEvent> {
  List.filled_by(steps.size, i => {
    CallEvent { id: "e{i}", at: second(steps[i].0), sequence: 0, action: steps[i].1 }
  })
}

pub fn call_of(steps: [(Int, Action)]) -> Call {
  call.rebuild(events_of(steps)) else panic("the steps have a queue entry")
}
