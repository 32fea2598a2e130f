// How a single call is shown, to a supervisor and to its client.
import error
import json { Json }
import ./answering { Judged }
import ./call { Call, Wait }
import ./call_log { CallLog }
import ./hundredths { Hundredths, seconds }
import ./judging { Verdict }
import ./names { Name }
import ./state { State }

// `rebuilt` is none for a call that never entered a queue, which no report counts.
pub data CallView { id: Text, rebuilt: Rebuilt? }
pub CallView is Json { writes_null = true }

// `rebuilt` leaves out what happened in queues that aren't the client's.
pub data ClientCall { id: Text, rebuilt: Rebuilt, verdict: Verdict }
pub ClientCall is Json { writes_null = true }

pub data Rebuilt {
  outcome: Text,
  waits: List<Wait>,
  callback_returned_at: Moment?,
  was_transferred: Bool,
  began_with_transfer: Bool,
  talk_seconds: Hundredths,
  hold_seconds: Hundredths,
  events_set_aside: List<Name>,
}

pub fn CallView.of(id: Str, log: CallLog) -> CallView {
  CallView { id, rebuilt: call.rebuild(log.events).map(it => Rebuilt.of(it, _ => true)) }
}

// Another client's call is refused just as one that was never posted is.
pub fn for_client(state: State, client_id: Str, id: Str, now: Moment) -> ClientCall {
  client = error.found(state.clients.get(client_id))
  so_far = error.found(state.calls.get(id)?.as_of(now))
  if not client.queues.has(so_far.first_queue()) { fail error.not_found() }

  ClientCall {
    id,
    rebuilt: Rebuilt.of(so_far, queue => client.queues.has(queue)),
    verdict: Judged.of(so_far, client, now).verdict,
  }
}

fn Rebuilt.of(whole: Call, shows_queue: fn(Str) -> Bool) -> Rebuilt {
  waits = whole.waits.filter(wait => shows_queue(wait.queue))
  Rebuilt {
    outcome: match whole.outcome {
      :waiting => "waiting"
      :answered(_) => "answered"
      :abandoned(_) => "hung_up"
      :callback(_, _) => "asked_for_callback"
      :sent_outside => "sent_outside"
    },
    waits,
    callback_returned_at: if whole.outcome is :callback(_, returned) { returned } else { none },
    was_transferred: whole.was_transferred,
    began_with_transfer: whole.began_with_transfer,
    talk_seconds: seconds(waits.sum(wait => wait.talk).micros()),
    hold_seconds: seconds(waits.sum(wait => wait.hold).micros()),
    events_set_aside: whole.set_aside.filter(it => shows_queue(it.queue)).map(it => it.id),
  }
}
