// How a single call is shown.
import json { Json }
import ./call { Call, Wait }
import ./call_log { CallLog }
import ./hundredths { Hundredths, seconds }
import ./names { Name }

// `rebuilt` is none for a call that never entered a queue, which no report counts.
pub data CallView { id: Text, rebuilt: Rebuilt? }
pub CallView is Json { writes_null = true }

data Rebuilt {
  outcome: Text,
  waits: List<Wait>,
  callback_returned_at: Moment?,
  was_transferred: Bool,
  began_with_transfer: Bool,
  talk_seconds: Hundredths,
  hold_seconds: Hundredths,
  events_set_aside: List<Name>,
}

pub fn CallView.of(id: Str, log: CallLog) -> CallView {
  CallView { id, rebuilt: call.rebuild(log.events).map(it => Rebuilt.of(it)) }
}

fn Rebuilt.of(whole: Call) -> Rebuilt {
  Rebuilt {
    outcome: match whole.outcome {
      :waiting => "waiting"
      :answered(_) => "answered"
      :abandoned(_) => "hung_up"
      :callback(_, _) => "asked_for_callback"
      :sent_outside => "sent_outside"
    },
    waits: whole.waits,
    callback_returned_at: if whole.outcome is :callback(_, returned) { returned } else { none },
    was_transferred: whole.was_transferred,
    began_with_transfer: whole.began_with_transfer,
    talk_seconds: seconds(whole.talk().micros()),
    hold_seconds: seconds(whole.hold().micros()),
    events_set_aside: whole.set_aside.map(event => event.id),
  }
}
