// An agent's changes of status, for tests to draw.
import json
import ./agent { Status }
import ./call_stories { Length, Queue, When }
import ./event { Event }

pub data Change { after: Length, status: Status, queues: Set<Queue> }

// The first change comes `after` this agent `begins`, and each other after the one before it.
pub data Agent { begins: When, changes: List<Change> }

// An agent's last has no end.
pub data Stint { from: Moment, to: Moment?, status: Status, queues: Set<Queue> }

pub fn Agent.stints(self) -> List<Stint> {
  var stints = List<Stint>(), from = @begins.moment()
  for i, change in @changes {
    from += change.after.time
    to = @changes.get(i + 1).map(next => from + next.after.time)
    stints.push(Stint { from, to, status: change.status, queues: change.queues })
  }

  stints
}

// The ids run backward, so only the sequence numbers put those with the same time in order.
pub fn Agent.events(self, id: Str) -> List<Event> {
  stints = @stints()
  List.filled_by(stints.size, n => {
    written = json.object()
      .put("id", "{9_999 - n}")
      .put("sequence", n)
      .put("at", stints[n].from)
      .put("type", "agent_status")
      .put("agent", id)
      .put("status", stints[n].status.name)
      .put("queues", stints[n].queues.map(queue => queue.name))
    json.decode<Event>(written.finish())
  })
}
