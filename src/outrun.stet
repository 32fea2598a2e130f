// When a queue outran its staffing.
import ./call { Exit, Wait }
import ./span { Span }

// Who is in a queue, and on it. The `overdue` are those of the `waiting` who have been there for
// their stay's limit or longer.
pub data Heads { waiting: Int = 0, overdue: Int = 0, available: Int = 0, staffed: Int = 0 }

fn Heads.is_outrun(self) -> Bool {
  @waiting > @staffed or (@waiting > @available and @overdue > 0)
}

// Its fields are small because a busy queue has millions, which must fit in a request's memory.
data Change { waiting: i8 = 0, overdue: i8 = 0, available: i8 = 0, staffed: i8 = 0 }

fn Heads.add(edit self, change: Change) {
  @waiting += change.waiting
  @overdue += change.overdue
  @available += change.available
  @staffed += change.staffed
}

// A wait, and the limit that it keeps to its end, even if the client's rules change meanwhile.
pub data Stay { entered: Moment, exit: Exit?, prompt_within: Duration }
  where prompt_within >= 0s and (exit is not some(left) or entered <= left.at)

pub fn Stay.of(wait: Wait, prompt_within: Duration) -> Stay {
  Stay { entered: wait.entered, exit: wait.exit, prompt_within }
}

// What went on in one queue.
pub data Activity {
  stays: List<Stay>,
  available: List<Span>,  // a span for each stretch that an agent was free
  staffed: List<Span>,    // and for each that the client counts as staffing
}

spec fn is_waiting(stay: Stay, at: Moment) -> Bool {
  stay.entered <= at and not (stay.exit is some(exit) and exit.at <= at)
}

// Heads, in exact numbers that are counted straight from the waits and the stretches.
spec data Count { waiting: Int, overdue: Int, available: Int, staffed: Int }

spec fn Heads.count(self) -> Count {
  Count { waiting: @waiting, overdue: @overdue, available: @available, staffed: @staffed }
}

spec fn count_of(stays: [Stay], available: [Span], staffed: [Span], at: Moment) -> Count {
  Count {
    waiting: stays.count(it => is_waiting(it, at)),
    overdue: stays.count(it => is_waiting(it, at) and it.entered + it.prompt_within <= at),
    available: available.count(it => it.start <= at < it.end),
    staffed: staffed.count(it => it.start <= at < it.end),
  }
}

spec fn Activity.count_at(self, at: Moment) -> Count { count_of(@stays, @available, @staffed, at) }

spec fn Activity.is_outrun_at(self, at: Moment) -> Bool {
  count = @count_at(at)
  count.waiting > count.staffed or (count.waiting > count.available and count.overdue >= 1)
}

data Step { at: Moment, change: Change }

// What the steps add up to by `at`, including those at that very moment.
spec fn total_by(steps: [Step], at: Moment) -> Count {
  Count {
    waiting: steps.sum(it => if it.at <= at { it.change.waiting } else { 0 }),
    overdue: steps.sum(it => if it.at <= at { it.change.overdue } else { 0 }),
    available: steps.sum(it => if it.at <= at { it.change.available } else { 0 }),
    staffed: steps.sum(it => if it.at <= at { it.change.staffed } else { 0 }),
  }
}

// Every change to the head count, in order of time.
fn Activity.steps(self) -> List<Step> {
  claim every j in 0..result.size {
    every i in 0..j { result[i].at <= result[j].at }
  }

  claim every at: Moment { total_by(result, at) == @count_at(at) }

  var steps = List<Step>()
  for i, stay in @stays {
    invariant every at: Moment { total_by(steps, at) == count_of(@stays[..i], [], [], at) }

    due = stay.entered + stay.prompt_within
    steps.push(Step { at: stay.entered, change: Change { waiting: 1 } })
    match stay.exit {
      none => steps.push(Step { at: due, change: Change { overdue: 1 } })
      some(exit) if exit.at <= due =>
        steps.push(Step { at: exit.at, change: Change { waiting: -1 } })
      some(exit) => {
        steps.push(Step { at: due, change: Change { overdue: 1 } })
        steps.push(Step { at: exit.at, change: Change { waiting: -1, overdue: -1 } })
      }
    }
  }

  for i, stretch in @available {
    invariant every at: Moment {
      total_by(steps, at) == count_of(@stays, @available[..i], [], at)
    }

    steps.push(Step { at: stretch.start, change: Change { available: 1 } })
    steps.push(Step { at: stretch.end, change: Change { available: -1 } })
  }

  for i, stretch in @staffed {
    invariant every at: Moment {
      total_by(steps, at) == count_of(@stays, @available, @staffed[..i], at)
    }

    steps.push(Step { at: stretch.start, change: Change { staffed: 1 } })
    steps.push(Step { at: stretch.end, change: Change { staffed: -1 } })
  }

  steps.sort_by_int(step => step.at.micros())
  steps
}

// The head count doesn't change during the span.
pub data Outrun { span: Span, heads: Heads }

// Returns them in order of time.
pub fn find(span: Span, activity: Activity) -> List<Outrun> {
  claim result.all(outrun => outrun.heads.is_outrun())

  // Each has the true head count.
  claim every at: Moment {
    every outrun in result {
      if outrun.span.has(at) { outrun.heads.count() == activity.count_at(at) }
    }
  }

  // A moment that's outrun is in exactly one, even if both reasons apply, and no other is in any.
  claim every at: Moment {
    result.count(it => it.span.has(at))
      == if span.has(at) and activity.is_outrun_at(at) { 1 } else { 0 }
  }

  // The last step changes nothing, but carries the sweep to the end of the span.
  var steps = activity.steps()
  steps.push(Step { at: span.end, change: Change {} })
  prove every at: Moment { total_by(steps, at) == activity.count_at(at) }

  var outruns = List<Outrun>(), since = span.start, heads = Heads {}
  for i, step in steps {
    invariant span.start <= since <= span.end
    invariant if i == steps.size { since == span.end }
    invariant every at: Moment {
      if since <= at < span.end { total_by(steps[..i], at) == heads.count() }
    }

    invariant every at: Moment {
      outruns.count(it => it.span.has(at))
        == if span.start <= at < since and activity.is_outrun_at(at) { 1 } else { 0 }
    }

    // The counts are looked at only once every step at `since` has been taken.
    until = min(step.at, span.end)
    if until > since {
      prove every at: Moment {
        if since <= at < until { heads.count() == activity.count_at(at) }
      } by {
        later_steps_add_nothing(steps, i, at)
      }

      if heads.is_outrun() {
        outruns.push(Outrun { span: Span { start: since, end: until }, heads })
      }

      since = until
    }

    heads.add(step.change)
  }

  outruns
}

proof fn later_steps_add_nothing(steps: [Step], taken: Int, at: Moment) {
  require 0 <= taken <= steps.size
  claim if every j in taken..steps.size { at < steps[j].at } {
    total_by(steps, at) == total_by(steps[..taken], at)
  }

  if taken < steps.size { later_steps_add_nothing(steps, taken + 1, at) }
}

// How long a queue was outrun during an interval. The worst of that time is when callers first
// outnumbered the free agents by the most.
pub data Shortfall { length: Duration, worst_at: Moment, worst: Heads }

// Whether the worst moment has more callers for its free agents than this one, or as many and no
// later.
spec fn Shortfall.outranks(self, count: Count, at: Moment) -> Bool {
  gap = count.waiting - count.available
  worst_gap = @worst.waiting - @worst.available
  worst_gap > gap or (worst_gap == gap and @worst_at <= at)
}

spec fn micros_in(outruns: [Outrun], start: Moment, end: Moment) -> Int {
  outruns.sum(it => {
    max(min(end.micros(), it.span.end.micros()) - max(start.micros(), it.span.start.micros()), 0)
  })
}

pub fn Shortfall.during(interval: Span, outruns: [Outrun]) -> Shortfall? {
  claim (result is not none) == outruns.any(it => interval.overlap(it.span) > 0s)

  // Outruns that overlapped one another could add up to more than a Duration holds.
  spec total = micros_in(outruns, interval.start, interval.end)
  claim if result is some(short) and total <= interval.length().micros() {
    short.length.micros() == total
  }

  claim if result is some(short) {
    interval.has(short.worst_at)
      and outruns.any(it => it.span.has(short.worst_at) and it.heads == short.worst)
  }

  claim if result is some(short) {
    every at: Moment {
      every outrun in outruns {
        if interval.has(at) and outrun.span.has(at) { short.outranks(outrun.heads.count(), at) }
      }
    }
  }

  within = outruns.filter(outrun => interval.overlap(outrun.span) > 0s)
  worst = try within.min_by(it => (it.heads.available - it.heads.waiting, it.span.start))
  Shortfall {
    length: 1us * within.sum(outrun => interval.overlap(outrun.span).micros()),
    worst_at: max(worst.span.start, interval.start),
    worst: worst.heads,
  }
}

// How many of the microseconds from `start` to `end` the queue is outrun at.
pub spec fn Activity.micros_outrun(self, start: Moment, end: Moment) -> Int {
  decreases end.micros() - start.micros()
  claim 0 <= result <= max(end.micros() - start.micros(), 0)

  if end <= start {
    0
  } else {
    @micros_outrun(start, end - 1us) + Int(@is_outrun_at(end - 1us))
  }
}

// Whether `short` says just what a head count at every moment of the interval would.
pub spec fn Activity.has_shortfall(self, interval: Span, short: Shortfall) -> Bool {
  short.length.micros() == @micros_outrun(interval.start, interval.end)
    and interval.has(short.worst_at)
    and @is_outrun_at(short.worst_at)
    and short.worst.count() == @count_at(short.worst_at)
    and every at: Moment {
      if interval.has(at) and @is_outrun_at(at) { short.outranks(@count_at(at), at) }
    }
}

pub spec fn Activity.is_calm(self, interval: Span) -> Bool {
  every at: Moment { not (interval.has(at) and @is_outrun_at(at)) }
}

spec fn Activity.is_outrun_in(self, outruns: [Outrun], start: Moment, end: Moment) -> Bool {
  every at: Moment {
    if start <= at < end {
      outruns.count(it => it.span.has(at)) == Int(@is_outrun_at(at))
    }
  }
}

// Returns one for each of the intervals, which are parts of the span.
pub fn Activity.shortfalls(self, span: Span, intervals: [Span]) -> List<Shortfall?> {
  require intervals.all(it => span.start <= it.start and it.end <= span.end)

  claim result.size == intervals.size
  claim every i, interval in intervals {
    match result[i] {
      none => @is_calm(interval)
      some(short) => @has_shortfall(interval, short)
    }
  }

  outruns = find(span, self)
  found = intervals.map(interval => Shortfall.during(interval, outruns))
  prove every i, interval in intervals {
    if found[i] is some(short) { @has_shortfall(interval, short) }
  } by {
    lengths_add_up(self, outruns, interval.start, interval.end)
  }

  found
}

proof fn lengths_add_up(activity: Activity, outruns: [Outrun], start: Moment, end: Moment) {
  require activity.is_outrun_in(outruns, start, end)
  decreases end.micros() - start.micros()

  claim micros_in(outruns, start, end) == activity.micros_outrun(start, end)

  if start < end {
    last = end - 1us
    lengths_add_up(activity, outruns, start, last)
    prove micros_in(outruns, start, end)
      == micros_in(outruns, start, last) + outruns.count(it => it.span.has(last))
  }
}

// A caller who waits past the limit with nobody free is seen, however many agents are signed in.
pub proof fn long_wait_is_seen(
  span: Span,
  interval: Span,
  activity: Activity,
  stay: Stay,
  at: Moment,
) {
  require span.has(at), interval.has(at), activity.stays.has(stay)
  require is_waiting(stay, at), at - stay.entered >= stay.prompt_within
  require activity.available.all(it => not it.has(at))

  claim Shortfall.during(interval, find(span, activity)) is not none by {
    prove activity.is_outrun_at(at)
  }
}

// There's no shortfall if every wait is within the limit, and callers never outnumber the staff.
pub proof fn calm_queue_has_none(span: Span, interval: Span, activity: Activity) {
  require activity.stays.all(it => (it.exit?.at else span.end) - it.entered <= it.prompt_within)
  require every at: Moment {
    if span.has(at) {
      activity.count_at(at).waiting <= activity.count_at(at).staffed
    }
  }

  claim Shortfall.during(interval, find(span, activity)) is none by {
    prove every outrun in find(span, activity) {
      find(span, activity).count(it => it.span.has(outrun.span.start)) == 0
    }
  }
}
