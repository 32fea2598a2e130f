// Who was staffing which queues during a span of time.
import ./agent { Status, StatusChange }
import ./span { Span }

pub type StaffedStatuses = Set<Status> where not it.has(:offline), "can't include offline"

// A queue, and the statuses in which its client counts an agent as staffing it.
pub data Post { queue: Text, staffed_statuses: StaffedStatuses }

// A stretch that one agent spent in one status. An agent's duties never overlap.
data Duty { span: Span, status: Status }

pub type Roster {
  duties: List<Duty> = [],
  by_queue: Map<Text, List<Int>> = Map(),  // positions in `duties`
}

pub fn Roster.new() -> Roster { Roster {} }

// Takes one agent's changes in order. Each lasts until the next, and the last until the span ends.
pub fn Roster.add_agent(edit self, changes: [(Moment, StatusChange)], span: Span) {
  for i, (at, change) in changes {
    start = max(at, span.start)
    end = min(changes.get(i + 1)?.0 else span.end, span.end)
    if start >= end { continue }

    for queue in change.queues { @by_queue.get_or_insert(queue, []).push(@duties.size) }
    @duties.push(Duty { span: Span { start, end }, status: change.status })
  }
}

// The stretches in which an agent was staffing any of the posts. One who staffs several of them at
// a time counts once.
pub fn Roster.staffed(self, posts: [Post]) -> List<Span> {
  var counted = Set<Int>()
  for post in posts {
    for position in @by_queue.get(post.queue) else continue {
      if post.staffed_statuses.has(@duties[position].status) { counted.add(position) }
    }
  }

  counted.map(position => @duties[position].span)
}

// The stretches in which an agent was free on the queue, whatever its client counts as staffing.
pub fn Roster.available(self, queue: Str) -> List<Span> {
  @staffed([Post { queue, staffed_statuses: Set.of([Status.available]) }])
}
