// When a queue outran its staffing, which is when more callers were waiting than agents were on it.
import ./call { Wait }
import ./span { Span }

// Neither count changes during the span.
pub data Outrun { span: Span, waiting: Int, staffed: Int }

data Step { at: Moment, waiting: Int = 0, staffed: Int = 0 }

// Returns them in order of time. `staffed` has a span for each stretch that an agent worked.
pub fn find(span: Span, waits: [Wait], staffed: [Span]) -> List<Outrun> {
  claim result.all(outrun => outrun.waiting > outrun.staffed)

  var steps = [Step { at: span.end }] + waits.map(wait => Step { at: wait.entered, waiting: 1 })
  steps.append(waits.filter_map(wait => wait.exit.map(exit => Step { at: exit.at, waiting: -1 })))
  steps.append(staffed.map(stretch => Step { at: stretch.start, staffed: 1 }))
  steps.append(staffed.map(stretch => Step { at: stretch.end, staffed: -1 }))
  steps.sort_by_int(step => step.at.micros())

  var outruns = List<Outrun>(), since = span.start, callers = 0, agents = 0
  for step in steps {
    if step.at > span.end { break }

    // The counts are looked at only once every step at `since` has been taken.
    if step.at > since {
      if callers > agents {
        outruns.push(Outrun {
          span: Span { start: since, end: step.at },
          waiting: callers,
          staffed: agents,
        })
      }

      since = step.at
    }

    callers += step.waiting
    agents += step.staffed
  }

  outruns
}

// How long a queue was outrun during an interval, and when the gap first reached its widest.
pub data Shortfall { length: Duration, worst_at: Moment, waiting: Int, staffed: Int }

pub fn Shortfall.during(interval: Span, outruns: [Outrun]) -> Shortfall? {
  within = outruns.filter(outrun => interval.overlap(outrun.span) > 0s)
  worst = try within.min_by(outrun => (outrun.staffed - outrun.waiting, outrun.span.start))
  Shortfall {
    length: 1us * within.sum(outrun => interval.overlap(outrun.span).micros()),
    worst_at: max(worst.span.start, interval.start),
    waiting: worst.waiting,
    staffed: worst.staffed,
  }
}
