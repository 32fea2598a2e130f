// Why taking a call's events one at a time keeps each rule in call_rules.stet.
part of call

// The invariant of `rebuild`, once it has looked at `ordered` up to and including `latest`.
spec fn Call.keeps_the_rules_so_far(
  self,
  events: [CallEvent],
  ordered: [CallEvent],
  latest: Int,
) -> Bool {
  0 <= latest < ordered.size
    and @starts_at_first_entry(events)                    // rule 1
    and @is_in_step()                                     // rule 2
    and @phase_began <= ordered[latest].at                // rules 2 and 10
    and @has_reached_each_queue(events, ordered, latest)  // rule 8
    and @keeps_stays_apart(@phase_began)                  // rule 10
    and @has_kept_any_overflow(events, ordered, latest)   // rule 11
    and @cuts_no_wait_short(events)                       // rule 18
    and @has_ended_on_a_hang_up(ordered[latest])          // rule 19
}

// Rule 1: no later event moves the call's arrival.
spec fn Call.keeps_its_arrival(self, before: Call) -> Bool {
  @waits[0].queue == before.waits[0].queue and @waits[0].entered == before.waits[0].entered
}

// Rule 2: its latest wait is open just while it's in a queue, so the next entry finds it closed or
// closes it.
spec fn Call.is_in_step(self) -> Bool {
  @is_in_one_queue_at_a_time() and match @latest_wait().exit {
    none => @phase is :in_queue and @latest_wait().entered <= @phase_began
    some(exit) => @phase is not :in_queue and exit.at <= @phase_began
  }
}

// Whether `rebuild` could apply the event next.
spec fn Call.is_ready_for(self, event: CallEvent) -> Bool {
  @is_in_step() and fits(@phase, event.action) and @phase_began <= event.at
}

spec fn Call.stays_in_step(self, before: Call, event: CallEvent) -> Bool {
  not before.is_ready_for(event) or (@is_in_step() and @phase_began <= event.at)
}

// Rule 8: an entry to a queue is set aside only once the call has ended, which takes a hang-up.
spec fn Call.has_reached_each_queue(
  self,
  events: [CallEvent],
  ordered: [CallEvent],
  latest: Int,
) -> Bool {
  if not 0 <= latest < ordered.size { return false }
  (@phase is not :ended or has_hung_up_by(events, ordered[latest].at)) and every i in 0..=latest {
    if ordered[i].action.queue() is some(queue) and not has_hung_up_by(events, ordered[i].at) {
      @was_in(queue, ordered[i].at)
    }
  }
}

// The call is in any queue that the event sends it to, and its earlier stays stand.
spec fn Call.is_missed_by_no_queue(self, before: Call, event: CallEvent) -> Bool {
  has_entered = not before.is_ready_for(event)
    or event.action.queue() is not some(sent_to)
    or @was_in(sent_to, event.at)

  has_entered and every queue: Name, at: Moment {
    if at <= event.at and before.was_in(queue, at) { @was_in(queue, at) }
  }
}

// Rule 10: the talk or hold that an event ends goes to the stay that it followed.
spec fn Call.keeps_talk_in_its_stay(self, before: Call, event: CallEvent) -> Bool {
  not (before.is_ready_for(event) and before.keeps_stays_apart(before.phase_began))
    or @keeps_stays_apart(@phase_began)
}

// Rule 11: any other outcome takes an answer or a hang-up, and an overflow comes before all those.
spec fn Call.has_kept_any_overflow(
  self,
  events: [CallEvent],
  ordered: [CallEvent],
  latest: Int,
) -> Bool {
  if not 0 <= latest < ordered.size { return false }
  if @outcome is :sent_outside { return events.any(it => it.action is :sent_outside) }

  (every i in 0..=latest { not overflows(ordered[i], events) })
    and (@outcome is :waiting
      or any i in 0..=latest { ordered[i].action is :answered(_) | :hung_up(_) })
}

spec fn Call.settles_its_outcome_once(self, before: Call, event: CallEvent) -> Bool {
  if before.outcome is :sent_outside { return @outcome is :sent_outside }
  if before.outcome is not :waiting { return @outcome is not :waiting | :sent_outside }

  (@outcome is :sent_outside) == (event.action is :sent_outside)
    and (@outcome is :waiting | :sent_outside or event.action is :answered(_) | :hung_up(_))
}

// Rule 18: a wait after a transfer is open, or was ended by this event, or ended as it had before.
spec fn Call.ends_a_wait_only_by(self, before: Call, event: CallEvent) -> Bool {
  every i in 1..@waits.size {
    @waits[i].exit is none
      or event.ends(@waits[i])
      or (i < before.waits.size and identical(@waits[i], Wait {
        ..before.waits[i],
        talk: @waits[i].talk,
        hold: @waits[i].hold,
      }))
  }
}

// Rule 19: a hang-up leaves the call ended, and one that has ended has an outcome.
spec fn Call.has_ended_on_a_hang_up(self, latest: CallEvent) -> Bool {
  if @phase is :ended { @outcome is not :waiting } else { latest.action is not :hung_up(_) }
}

spec fn Call.ends_just_on_a_hang_up(self, before: Call, event: CallEvent) -> Bool {
  if event.action is :hung_up(_) { return @phase is :ended and @outcome is not :waiting }

  (@phase is not :ended or before.phase is :ended)
    and (@outcome is not :waiting or before.outcome is :waiting)
}
