// What both of a shift's reports start from.
import error
import ./history
import ./local_clock { LocalClock }
import ./long_status { LongStatus }
import ./reports { Asked }
import ./roster { Post, Roster }
import ./span { Span }
import ./state { State }

// `posts` and `roster` are of every client's queues.
pub data ShiftSoFar {
  clock: LocalClock,
  span: Span,
  is_over: Bool,
  posts: List<Post>,
  roster: Roster,
}

pub fn ShiftSoFar.of(state: State, id: Str, asked: Asked) -> ShiftSoFar {
  claim if succeeds {
    state.shifts.row(id) is some(own) and result.span == asked.part_of(own.on(asked.day))
  }

  shift = error.found(state.shifts.get(id))
  whole = shift.on(asked.day)
  span = reports.until_now(whole, asked.now)
  posts = state.clients.all().values().flat_map(client => client.posts())
  roster = history.roster(state, posts, span)
  ShiftSoFar { clock: shift.clock, span, is_over: span == whole, posts, roster }
}

pub fn ShiftSoFar.long_statuses(self, state: State, now: Moment) -> List<LongStatus> {
  long_status.during(state, @posts, @span, now, @clock)
}
