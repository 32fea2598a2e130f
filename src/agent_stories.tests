// An agent's changes of status, for tests to draw.
import ./agent { Status }
import ./call_stories { Length, Queue, When }
import ./event { Event }
import ./sample_events { nth_status }

pub data Change { after: Length, status: Status, queues: Set<Queue> }

// The first change comes `after` this agent `begins`, and each other after the one before it.
pub data Agent { begins: When, changes: List<Change> }

// An agent's last has no end.
pub data Stint { from: Moment, to: Moment?, status: Status, queues: Set<Queue> }

pub fn Agent.stints(self) -> List<Stint> {
  var stints = List<Stint>(), from = @begins.moment()
  for i, change in @changes {
    from += change.after.time
    to = @changes.get(i + 1).map(next => from + next.after.time)
    stints.push(Stint { from, to, status: change.status, queues: change.queues })
  }

  stints
}

pub fn Agent.events(self, id: Str) -> List<Event> {
  stints = @stints()
  List.filled_by(
    stints.size,
    n => nth_status(n, stints[n].from, id, stints[n].status, stints[n].queues),
  )
}
