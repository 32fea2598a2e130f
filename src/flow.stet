// How calls moved through queues during a span of time.
import json { Json }
import ./call { ExitKind, Wait }
import ./counting
import ./history
import ./span { Span }

// Each stay in a queue is counted here, so a transferred call can arrive more than once.
pub type Flow {
  pub readonly waiting_at_start: Size,
  pub readonly arrived_new: Size,
  pub readonly arrived_by_transfer: Size,
  pub readonly left_answered: Size,
  pub readonly left_abandoned: Size,
  pub readonly left_for_callback: Size,
  pub readonly left_by_transfer: Size,
  pub readonly waiting_at_end: Size,
}
  // Calls waiting at the start plus arrivals equal calls leaving plus those still waiting.
  claim @waiting_at_start + @arrived_new + @arrived_by_transfer
    == @left_answered + @left_abandoned + @left_for_callback + @left_by_transfer + @waiting_at_end

pub Flow is Json

// What happens exactly at `moment` belongs to the span that starts then.
spec fn waiting_before(waits: [Wait], moment: Moment) -> Int {
  waits.count(wait => wait.entered < moment and not (wait.exit is some(exit) and exit.at < moment))
}

spec fn arrivals(waits: [Wait], span: Span, is_transfer: Bool) -> Int {
  waits.count(wait => span.start <= wait.entered < span.end and wait.is_transfer == is_transfer)
}

spec fn exits(waits: [Wait], span: Span, kind: ExitKind) -> Int {
  waits.count(wait => {
    wait.exit is some(exit) and span.start <= exit.at < span.end and exit.kind == kind
  })
}

// Each figure is a count of its own, and none is worked out from the others.
pub spec fn Flow.counts(self, span: Span, waits: [Wait]) -> Bool {
  @waiting_at_start == waiting_before(waits, span.start)
    and @arrived_new == arrivals(waits, span, false)
    and @arrived_by_transfer == arrivals(waits, span, true)
    and @left_answered == exits(waits, span, :answered)
    and @left_abandoned == exits(waits, span, :abandoned)
    and @left_for_callback == exits(waits, span, :callback)
    and @left_by_transfer == exits(waits, span, :transferred)
    and @waiting_at_end == waiting_before(waits, span.end)
}

pub fn Flow.during(span: Span, waits: [Wait]) -> Flow {
  claim result.counts(span, waits)

  var flow = Flow {
    waiting_at_start: 0,
    arrived_new: 0,
    arrived_by_transfer: 0,
    left_answered: 0,
    left_abandoned: 0,
    left_for_callback: 0,
    left_by_transfer: 0,
    waiting_at_end: 0,
  }

  for wait in waits {
    has_left_before = wait.exit is some(exit) and exit.at < span.start
    if has_left_before or wait.entered >= span.end { continue }

    if wait.entered < span.start {
      flow.waiting_at_start += 1
    } else if wait.is_transfer {
      flow.arrived_by_transfer += 1
    } else {
      flow.arrived_new += 1
    }

    if wait.exit is some(exit) and exit.at < span.end {
      match exit.kind {
        :answered => flow.left_answered += 1
        :abandoned => flow.left_abandoned += 1
        :callback => flow.left_for_callback += 1
        :transferred => flow.left_by_transfer += 1
      }
    } else {
      flow.waiting_at_end += 1
    }
  }

  flow
}

// `next` is of the span that starts as this one's ends.
pub fn Flow.followed_by(self, next: Flow) -> Flow {
  require @waiting_at_end == next.waiting_at_start

  Flow {
    waiting_at_start: @waiting_at_start,
    arrived_new: @arrived_new + next.arrived_new,
    arrived_by_transfer: @arrived_by_transfer + next.arrived_by_transfer,
    left_answered: @left_answered + next.left_answered,
    left_abandoned: @left_abandoned + next.left_abandoned,
    left_for_callback: @left_for_callback + next.left_for_callback,
    left_by_transfer: @left_by_transfer + next.left_by_transfer,
    waiting_at_end: next.waiting_at_end,
  }
}

// Nobody appears or vanishes between one interval and the next.
pub proof fn waiting_carries_over(first: Span, second: Span, waits: [Wait]) {
  require first.end == second.start

  claim Flow.during(first, waits).waiting_at_end == Flow.during(second, waits).waiting_at_start
}

pub proof fn counts_add_up(whole: Span, first: Span, rest: Span, waits: [Wait]) {
  require whole.start == first.start, first.end == rest.start, rest.end == whole.end

  claim every is_transfer: Bool {
    arrivals(waits, whole, is_transfer)
      == arrivals(waits, first, is_transfer) + arrivals(waits, rest, is_transfer)
  }

  claim every kind: ExitKind {
    exits(waits, whole, kind) == exits(waits, first, kind) + exits(waits, rest, kind)
  }
}

// Neither the order of the waits matters, nor those that were at other times.
pub proof fn same_waits_count_alike(flow: Flow, span: Span, a: [Wait], b: [Wait]) {
  require every wait: Wait {
    not history.touches(wait, span) or a.count_of(wait) == b.count_of(wait)
  }

  claim flow.counts(span, a) == flow.counts(span, b)

  prove every moment in [span.start, span.end] {
    waiting_before(a, moment) == waiting_before(b, moment)
  } by {
    counting.same_count(
      a,
      b,
      wait => wait.entered < moment and not (wait.exit is some(exit) and exit.at < moment),
    )
  }

  prove every is_transfer: Bool {
    arrivals(a, span, is_transfer) == arrivals(b, span, is_transfer)
  } by {
    counting.same_count(
      a,
      b,
      wait => span.start <= wait.entered < span.end and wait.is_transfer == is_transfer,
    )
  }

  prove every kind: ExitKind { exits(a, span, kind) == exits(b, span, kind) } by {
    counting.same_count(a, b, wait => {
      wait.exit is some(exit) and span.start <= exit.at < span.end and exit.kind == kind
    })
  }
}
