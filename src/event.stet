// The events that the phone system posts, as they're written in JSON.
import format { Flat }
import json { Json }
import ./call { Action, CallEvent }
import ./names { Name }

// `sequence` orders events that have the same time.
pub data Event is Json { id: Name, at: Moment, sequence: Int = 0, details: Flat<Details> }

pub type Details =
  | queued(QueueEntry)
  | transferred(Transfer)
  | answered(Answer)
  | called_back(Answer)
  | held(OnCall)
  | resumed(OnCall)
  | hung_up(HangUp)

pub Details is Json { tag = :member("type") }

pub data QueueEntry { call: Name, queue: Name }
pub data Transfer { call: Name, queue: Name? = none }
pub data Answer { call: Name, agent: Name }
pub data OnCall { call: Name }
pub data HangUp { call: Name, wants_callback: Bool = false }

// Returns the id of the call, and what happened to it.
pub fn Event.on_call(self) -> (Name, CallEvent) {
  (call_id, action): (Name, Action) = match @details.value {
    :queued(entry) => (entry.call, :queued(entry.queue))
    :transferred(transfer) => (transfer.call, :transferred(transfer.queue))
    :answered(answer) => (answer.call, :answered(answer.agent))
    :called_back(answer) => (answer.call, :called_back(answer.agent))
    :held(hold) => (hold.call, :held)
    :resumed(hold) => (hold.call, :resumed)
    :hung_up(hang_up) => (hang_up.call, :hung_up(hang_up.wants_callback))
  }

  (call_id, CallEvent { id: @id, at: @at, sequence: @sequence, action })
}
