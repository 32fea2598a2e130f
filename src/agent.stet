// What's stored of agents: each change of status, and the queues that it applies to.
import server/store
import ./names { Names }

pub type Status = available | on_call | wrap_up | away | offline

// It lasts until the agent's next one.
pub data StatusChange { status: Status, queues: Names }

// The agent, the time, the sequence number and the event's id, so each agent's are in order.
pub type StatusKey = (Text, Moment, Int, Text)

pub data StatusIndexes { event: store.Index<(Text, Text)> }

pub StatusIndexes is store.Indexes<StatusKey, StatusChange> {
  fn add_keys(edit self, key: StatusKey, _change: StatusChange) {
    (agent, _, _, id) = key
    @event.add_unique((agent, id))
  }
}
