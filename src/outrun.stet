// When a queue outran its staffing.
import ./call { Wait }
import ./span { Span }

// Who is in a queue, and on it. The `overdue` are those of the `waiting` who have been there for
// their client's limit or longer.
pub data Heads { waiting: Int = 0, overdue: Int = 0, available: Int = 0, staffed: Int = 0 }

fn Heads.is_outrun(self) -> Bool {
  @waiting > @staffed or (@waiting > @available and @overdue > 0)
}

fn Heads.add(edit self, change: Heads) {
  @waiting += change.waiting
  @overdue += change.overdue
  @available += change.available
  @staffed += change.staffed
}

// What went on in one queue.
pub data Activity {
  waits: List<Wait>,
  prompt_within: Duration,
  available: List<Span>,  // a span for each stretch that an agent was free
  staffed: List<Span>,    // and for each that the client counts as staffing
} where prompt_within >= 0s

data Step { at: Moment, change: Heads }

// Every change to the head count, in order of time.
fn Activity.steps(self) -> List<Step> {
  var steps = List<Step>()
  for wait in @waits {
    due = wait.entered + @prompt_within
    steps.push(Step { at: wait.entered, change: Heads { waiting: 1 } })
    match wait.exit {
      none => steps.push(Step { at: due, change: Heads { overdue: 1 } })
      some(exit) if exit.at <= due =>
        steps.push(Step { at: exit.at, change: Heads { waiting: -1 } })
      some(exit) => {
        steps.push(Step { at: due, change: Heads { overdue: 1 } })
        steps.push(Step { at: exit.at, change: Heads { waiting: -1, overdue: -1 } })
      }
    }
  }

  for stretch in @available {
    steps.push(Step { at: stretch.start, change: Heads { available: 1 } })
    steps.push(Step { at: stretch.end, change: Heads { available: -1 } })
  }

  for stretch in @staffed {
    steps.push(Step { at: stretch.start, change: Heads { staffed: 1 } })
    steps.push(Step { at: stretch.end, change: Heads { staffed: -1 } })
  }

  steps.sort_by_int(step => step.at.micros())
  steps
}

// The head count doesn't change during the span.
pub data Outrun { span: Span, heads: Heads }

// Returns them in order of time.
pub fn find(span: Span, activity: Activity) -> List<Outrun> {
  claim result.all(outrun => outrun.heads.is_outrun())

  var outruns = List<Outrun>(), since = span.start, heads = Heads {}
  for step in activity.steps() {
    if step.at >= span.end { break }

    // The counts are looked at only once every step at `since` has been taken.
    if step.at > since {
      if heads.is_outrun() {
        outruns.push(Outrun { span: Span { start: since, end: step.at }, heads })
      }

      since = step.at
    }

    heads.add(step.change)
  }

  if since < span.end and heads.is_outrun() {
    outruns.push(Outrun { span: Span { start: since, end: span.end }, heads })
  }

  outruns
}

// How long a queue was outrun during an interval. The worst of that time is when callers first
// outnumbered the free agents by the most.
pub data Shortfall { length: Duration, worst_at: Moment, worst: Heads }

pub fn Shortfall.during(interval: Span, outruns: [Outrun]) -> Shortfall? {
  within = outruns.filter(outrun => interval.overlap(outrun.span) > 0s)
  worst = try within.min_by(it => (it.heads.available - it.heads.waiting, it.span.start))
  Shortfall {
    length: 1us * within.sum(outrun => interval.overlap(outrun.span).micros()),
    worst_at: max(worst.span.start, interval.start),
    worst: worst.heads,
  }
}
