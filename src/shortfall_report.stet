// The supervisors' list of when, during one shift, each queue outran its staffing.
import json { Json }
import ./call { Wait }
import ./client { Client }
import ./history
import ./hundredths { Hundredths, seconds }
import ./local_clock { Day, LocalClock }
import ./long_status { LongStatus }
import ./outrun { Activity, Shortfall }
import ./reports { Asked }
import ./shift_so_far { ShiftSoFar }
import ./span { Span }
import ./state { State }

pub data QueueShortfall { client: Text, queue: Text, outrun_seconds: Hundredths, worst: Worst }
pub data Worst { at: Text, waiting: Int, available: Int, staffed: Int }
pub data ShortInterval { start: Text, end: Text, queues: List<QueueShortfall> = [] }

// Has only the intervals in which some queue outran its staffing.
pub data ShortfallReport is Json {
  shift: Text,
  day: Day,
  is_over: Bool,
  intervals: List<ShortInterval>,
  long_statuses: List<LongStatus>,
}

// Each queue is taken alone, so that agents who are idle on one can't hide callers on another.
pub fn shortfalls(state: State, id: Str, asked: Asked) -> ShortfallReport {
  shift = ShiftSoFar.of(state, id, asked)
  span = shift.span
  intervals = span.intervals(asked.interval)
  clock = shift.clock

  var listed =
    intervals.map(it => ShortInterval { start: clock.format(it.start), end: clock.format(it.end) })
  for row in state.clients.all() {
    client = row.value()
    for post in client.posts() {
      activity = Activity {
        stays: history.waits(state, post.queue, span, asked.now).map(it => with_limit(it, client)),
        available: shift.roster.available(post.queue),
        staffed: shift.roster.staffed([post]),
      }

      list_queue(edit listed, row.key(), post.queue, activity, span, intervals, clock)
    }
  }

  listed.retain(interval => not interval.queues.is_empty())
  ShortfallReport {
    shift: id,
    day: asked.day,
    is_over: shift.is_over,
    intervals: listed,
    long_statuses: shift.long_statuses(state, asked.now),
  }
}

fn with_limit(wait: Wait, client: Client) -> outrun.Stay {
  outrun.Stay.of(wait, 1s * client.rules_at(wait.entered).prompt_within_seconds)
}

// Adds the queue to each interval in which it was outrun. `listed` has an item for each interval.
fn list_queue(
  edit listed: List<ShortInterval>,
  client: Str,
  queue: Str,
  activity: Activity,
  span: Span,
  intervals: [Span],
  clock: LocalClock,
) {
  require listed.size == intervals.size

  claim listed.size == intervals.size
  claim every i, interval in intervals {
    listed[i].follows((old listed)[i], client, queue, activity, interval, clock)
  }

  for done, found in activity.shortfalls(span, intervals) {
    short = found else continue
    entry = QueueShortfall {
      client,
      queue,
      outrun_seconds: seconds(short.length.micros()),
      worst: Worst {
        at: clock.format(short.worst_at),
        waiting: short.worst.waiting,
        available: short.worst.available,
        staffed: short.worst.staffed,
      },
    }

    listed[done].queues.push(entry)
  }
}

// Whether this is `before` with one true entry for the queue, or with none if it was never outrun.
spec fn ShortInterval.follows(
  self,
  before: ShortInterval,
  client: Str,
  queue: Str,
  activity: Activity,
  interval: Span,
  clock: LocalClock,
) -> Bool {
  if activity.is_calm(interval) { return self == before }

  entry = @queues.last() else return false
  @start == before.start
    and @end == before.end
    and @queues == before.queues + [entry]
    and entry.client == client
    and entry.queue == queue
    and any short: Shortfall {
      activity.has_shortfall(interval, short) and entry.shows(short, clock)
    }
}

spec fn QueueShortfall.shows(self, short: Shortfall, clock: LocalClock) -> Bool {
  -5_000 <= short.length.micros() - 10_000 * @outrun_seconds.units < 5_000
    and @worst.at == clock.format(short.worst_at)
    and @worst.waiting == short.worst.waiting
    and @worst.available == short.worst.available
    and @worst.staffed == short.worst.staffed
}
