// What's proved of every rebuilt call. The rules are numbered as in NOTES.md.
part of call

spec fn Call.keeps_the_rules(self, events: [CallEvent]) -> Bool {
  @starts_at_first_entry(events)  // rule 1
    and @is_in_one_queue_at_a_time()                       // rule 2
    and @reaches_each_queue(events)                        // rule 8
    and events.any(event => @keeps_stays_apart(event.at))  // rule 10
    and @is_outside_when_it_overflows(events)              // rule 11
    and @cuts_no_wait_short(events)                        // rule 18
    and @is_ended_by_its_hang_up(events)                   // rule 19
}

// Rule 1: a call arrives once, at its earliest entry to a queue.
spec fn Call.starts_at_first_entry(self, events: [CallEvent]) -> Bool {
  first = @waits[0]
  events.any(it => it.action.queue() == first.queue and it.at == first.entered)
    and events.all(it => it.action.queue() is none or first.entered <= it.at)
}

// Rule 2: a caller leaves one queue before they arrive in the next.
spec fn Call.is_in_one_queue_at_a_time(self) -> Bool {
  every i in 1..@waits.size {
    @waits[i - 1].exit is some(exit) and exit.at <= @waits[i].entered
  }
}

// Rule 8: a caller who hasn't hung up is never missing from a queue that they were sent to.
spec fn Call.reaches_each_queue(self, events: [CallEvent]) -> Bool {
  every event in events {
    if event.action is :queued(queue) | :transferred(some(queue))
        and not has_hung_up_by(events, event.at) {
      @was_in(queue, event.at)
    }
  }
}

spec fn has_hung_up_by(events: [CallEvent], at: Moment) -> Bool {
  events.any(it => it.action is :hung_up(_) and it.at <= at)
}

spec fn Call.was_in(self, queue: Name, at: Moment) -> Bool {
  @waits.any(it => it.queue == queue and it.entered <= at and at <= (it.exit?.at else at))
}

// Rule 10: no stay is given talk or hold from before it, or from after the call entered another
// queue.
spec fn Call.keeps_stays_apart(self, end: Moment) -> Bool {
  @waits[@waits.size - 1].is_handled_by(end)
    and every i in 1..@waits.size { @waits[i - 1].is_handled_by(@waits[i].entered) }
}

// Whether its talk and hold fit between when the caller left the queue and `end`.
spec fn Wait.is_handled_by(self, end: Moment) -> Bool {
  left = @exit else return @talk == 0s and @hold == 0s
  @talk >= 0s and @hold >= 0s and left.at.micros() + @talk.micros() + @hold.micros() <= end.micros()
}

// Rule 11: nothing that happens to a call after it's sent outside unanswered changes its outcome,
// and only a call that was sent outside has that outcome.
spec fn Call.is_outside_when_it_overflows(self, events: [CallEvent]) -> Bool {
  if @outcome is :sent_outside {
    events.any(event => event.action is :sent_outside)
  } else {
    every event in events { not overflows(event, events) }
  }
}

// Whether `sent` takes the caller to an outside line once they've been queued, and before any
// answer or hang-up. In a tie, a queue entry or an answer comes before it, and a hang-up after it.
spec fn overflows(sent: CallEvent, events: [CallEvent]) -> Bool {
  sent.action is :sent_outside
    and events.any(it => it.action.queue() is not none and not sent.is_before(it))
    and events.all(it => it.action is not :answered(_) or sent.is_before(it))
    and events.all(it => it.action is not :hung_up(_) or not it.is_before(sent))
}

spec fn CallEvent.is_before(self, other: CallEvent) -> Bool {
  @at < other.at or (@at == other.at and @sequence < other.sequence)
}

// Rule 18: a wait after a transfer goes on until the caller has surely left it.
spec fn Call.cuts_no_wait_short(self, events: [CallEvent]) -> Bool {
  every i in 1..@waits.size {
    @waits[i].exit is none or events.any(it => it.ends(@waits[i]))
  }
}

// Whether the caller surely left the wait then. A transfer with no queue may be the one that
// brought them to it.
spec fn CallEvent.ends(self, wait: Wait) -> Bool {
  wait.exit?.at == @at and match @action {
    :answered(_) | :hung_up(_) | :sent_outside => true
    :queued(queue) | :transferred(some(queue)) => queue != wait.queue
    :transferred(none) => @at.micros() - wait.entered.micros() > 2_000_000
    :called_back(_) | :held | :resumed => false
  }
}

// Rule 19: once its latest event is a hang-up, a call isn't waiting.
spec fn Call.is_ended_by_its_hang_up(self, events: [CallEvent]) -> Bool {
  not ends_with_hang_up(events)
    or (@waits.all(wait => wait.exit is not none) and @outcome is not :waiting)
}

spec fn ends_with_hang_up(events: [CallEvent]) -> Bool {
  events.any(
    last => last.action is :hung_up(_) and events.all(it => it == last or it.is_before(last))
  )
}

// Rule 6: an event that's sent late takes the same place in its call as one that's sent on time.
pub proof fn order_of_sending_is_ignored(sent: [CallEvent], resent: [CallEvent]) {
  require is_permutation(sent, resent), sent.all_distinct(event => event.id)

  claim identical(in_order(sent), in_order(resent))
}
