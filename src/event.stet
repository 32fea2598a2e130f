// The events that the phone system posts, as they're written in JSON.
import format { Flat }
import json { Json }
import ./agent { Status, StatusChange, StatusKey }
import ./call { Action, CallEvent }
import ./names { Name, Names }

// An event that's stamped before the start of 2020 comes from a clock that was never set.
pub const earliest_time = Moment.from_seconds(1_577_836_800)

// `sequence` orders events that have the same time.
pub data Event is Json { id: Name, at: Moment, sequence: Int = 0, details: Flat<Details> }

pub type Details =
  | queued(QueueEntry)
  | transferred(Transfer)
  | answered(Answer)
  | called_back(Answer)
  | held(OnCall)
  | resumed(OnCall)
  | hung_up(HangUp)
  | agent_status(NewStatus)

pub Details is Json { tag = :member("type") }

pub data QueueEntry { call: Name, queue: Name }

pub data Transfer { call: Name, queue: Name? = none, outside: Bool = false }
  where not outside or queue is none, "can't go both outside and to a queue"

pub data Answer { call: Name, agent: Name }
pub data OnCall { call: Name }
pub data HangUp { call: Name, wants_callback: Bool = false }
pub data NewStatus { agent: Name, status: Status, queues: Names }

pub type Fact = call(id: Name, event: CallEvent) | agent(key: StatusKey, change: StatusChange)

pub fn Event.fact(self) -> Fact {
  match @details.value {
    :queued(entry) => @on_call(entry.call, :queued(entry.queue))
    :transferred(transfer) if transfer.outside => @on_call(transfer.call, :sent_outside)
    :transferred(transfer) => @on_call(transfer.call, :transferred(transfer.queue))
    :answered(answer) => @on_call(answer.call, :answered(answer.agent))
    :called_back(answer) => @on_call(answer.call, :called_back(answer.agent))
    :held(hold) => @on_call(hold.call, :held)
    :resumed(hold) => @on_call(hold.call, :resumed)
    :hung_up(hang_up) => @on_call(hang_up.call, :hung_up(hang_up.wants_callback))
    :agent_status(new) => {
      :agent((new.agent, @at, @sequence, @id), StatusChange {
        status: new.status,
        queues: new.queues,
      })
    }
  }
}

fn Event.on_call(self, id: Name, take action: Action) -> Fact {
  :call(id, CallEvent { id: @id, at: @at, sequence: @sequence, action })
}
