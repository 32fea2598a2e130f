// Who was staffing which queues during a span of time.
import ./agent { Status, StatusChange }
import ./names { Name }
import ./span { Span }

pub type StaffedStatuses = Set<Status> where not it.has(:offline), "can't include offline"

// A queue, and the statuses in which its client counts an agent as staffing it.
pub data Post { queue: Text, staffed_statuses: StaffedStatuses }

// A stretch that one agent spent in one status. An agent's duties never overlap.
data Duty { span: Span, status: Status }

// One agent's duties during a span. An agent may be on hundreds of queues and change status
// thousands of times, so each set of queues is kept only once.
pub type Timesheet {
  unknown: Span,                                // the part that's earlier than every change so far
  duties: Map<List<Name>, List<Duty>> = Map(),  // by their queues, sorted
}

pub fn Timesheet.new(span: Span) -> Timesheet { Timesheet { unknown: span } }

pub fn Timesheet.is_complete(self) -> Bool { @unknown.length() == 0s }

// Takes the changes latest first. Each lasts until the one after it, or until the span ends.
pub fn Timesheet.add_earlier(edit self, at: Moment, change: StatusChange) {
  start = max(at, @unknown.start)
  if start >= @unknown.end { return }

  duty = Duty { span: Span { start, end: @unknown.end }, status: change.status }
  @duties.get_or_insert(change.queues.keys().sorted(), []).push(duty)
  @unknown.end = start
}

// The positions of one agent's duties on one set of queues. Its fields are small because there can
// be millions, which must fit in a request's memory.
data DutyRange { start: u32, end: u32 }

pub type Roster { duties: List<Duty> = [], by_queue: Map<Text, List<DutyRange>> = Map() }

pub fn Roster.new() -> Roster { Roster {} }

pub fn Roster.add_agent(edit self, sheet: Timesheet) {
  for queues, duties in sheet.duties {
    range = DutyRange { start: u32(@duties.size), end: u32(@duties.size + duties.size) }
    for queue in queues { @by_queue.get_or_insert(queue, []).push(range) }
    @duties.extend(duties)
  }
}

// The stretches in which an agent was staffing any of the posts. One who staffs several of them at
// a time counts once.
pub fn Roster.staffed(self, posts: [Post]) -> List<Span> {
  var positions = Set<Int>()
  for post in posts {
    for range in @by_queue.get(post.queue) else continue {
      for position in range.start..range.end {
        if post.staffed_statuses.has(@duties[position].status) { positions.add(position) }
      }
    }
  }

  positions.map(position => @duties[position].span)
}

// The stretches in which an agent was free on the queue, whatever its client counts as staffing.
pub fn Roster.available(self, queue: Str) -> List<Span> {
  @staffed([Post { queue, staffed_statuses: Set.of([Status.available]) }])
}
