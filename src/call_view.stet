// How a single call is shown, to a supervisor and to its client.
part proofs/call_view

import error
import json { Json }
import ./answering { Judged }
import ./call { Call, Wait }
import ./call_log { CallLog }
import ./client { Client }
import ./hundredths { Hundredths, seconds }
import ./judging { Verdict }
import ./names { Name }
import ./state { State }
import ./workload

// `rebuilt` is none for a call that never entered a queue, which no report counts.
pub data CallView { id: Text, rebuilt: Rebuilt? }
pub CallView is Json { writes_null = true }

// `rebuilt` leaves out what happened in queues that aren't the client's.
pub data ClientCall { id: Text, rebuilt: Rebuilt, verdict: Verdict }
pub ClientCall is Json { writes_null = true }

pub data Rebuilt {
  outcome: Text,
  waits: List<Wait>,
  callback_returned_at: Moment?,
  was_transferred: Bool,
  began_with_transfer: Bool,
  talk_seconds: Hundredths,
  hold_seconds: Hundredths,
  events_set_aside: List<Name>,
}

pub fn CallView.of(id: Str, log: CallLog) -> CallView {
  CallView { id, rebuilt: call.rebuild(log.events).map(it => Rebuilt.of(it, _ => true)) }
}

// What the client's days count for a stored call, if they count it.
spec fn judged_for(log: CallLog, client: Client, now: Moment) -> Judged? {
  so_far = try log.as_of(now)
  if client.queues.has(so_far.waits[0].queue) { Judged.of(so_far, client, now) } else { none }
}

// Those are just the calls that a day's report is proved to count.
pub proof fn days_count_the_same_calls(state: State, client: Client, now: Moment) {
  claim workload.expected_of(client, state, now).calls
    == state.calls.entries().filter_map(((_, log)) => judged_for(log, client, now))

  rows_are_judged(state.calls.entries(), client, now)
}

spec fn ClientCall.agrees_with(self, judged: Judged) -> Bool {
  @verdict == judged.verdict
    and answering.is_rounded(@rebuilt.talk_seconds, judged.talk.micros())
    and answering.is_rounded(@rebuilt.hold_seconds, judged.hold.micros())
}

// Another client's call is refused just as one that was never posted is.
pub fn for_client(state: State, client_id: Str, id: Str, now: Moment) -> ClientCall {
  claim if state.clients.row(client_id) is some(own)
      and state.calls.row(id) is some(log)
      and judged_for(log, own, now) is some(judged) {
    succeeds and result.id == id and result.agrees_with(judged)
  } else {
    fails
  }

  // It never shows a wait in anyone else's queue.
  claim if succeeds {
    state.clients.row(client_id) is some(own)
      and result.rebuilt.waits.all(wait => own.queues.has(wait.queue))
  }

  client = error.found(state.clients.get(client_id))
  so_far = error.found(state.calls.get(id)?.as_of(now))
  if not client.queues.has(so_far.first_queue()) { fail error.not_found() }

  ClientCall.of(id, so_far, client, now)
}

fn ClientCall.of(id: Str, call: Call, client: Client, now: Moment) -> ClientCall {
  claim result.id == id and result.agrees_with(Judged.of(call, client, now))
  claim result.rebuilt.waits == call.waits.filter(wait => client.queues.has(wait.queue))

  ClientCall {
    id,
    rebuilt: Rebuilt.of(call, queue => client.queues.has(queue)),
    verdict: Judged.of(call, client, now).verdict,
  }
}

fn Rebuilt.of(whole: Call, shows_queue: fn(Str) -> Bool) -> Rebuilt {
  waits = whole.waits.filter(wait => shows_queue(wait.queue))
  Rebuilt {
    outcome: match whole.outcome {
      :waiting => "waiting"
      :answered(_) => "answered"
      :abandoned(_) => "hung_up"
      :callback(_, _) => "asked_for_callback"
      :sent_outside => "sent_outside"
    },
    waits,
    callback_returned_at: if whole.outcome is :callback(_, returned) { returned } else { none },
    was_transferred: whole.was_transferred,
    began_with_transfer: whole.began_with_transfer,
    talk_seconds: seconds(waits.sum(wait => wait.talk).micros()),
    hold_seconds: seconds(waits.sum(wait => wait.hold).micros()),
    events_set_aside: whole.set_aside.filter(it => shows_queue(it.queue)).map(it => it.id),
  }
}
