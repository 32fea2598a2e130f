// Rebuilds a whole call from its events, in whatever order they were sent.
import json { Json }
import ./names { Name }

pub type Action =
  | queued(queue: Name)
  // With no queue, it's on its way to an agent, or it isn't said where.
  | transferred(queue: Name?)
  | answered(agent: Name)
  | called_back(agent: Name)
  | held
  | resumed
  | hung_up(wants_callback: Bool)
  | sent_outside  // a transfer to an outside line

// The queue that it sends the caller to.
pub fn Action.queue(self) -> Name? {
  :queued(queue) | :transferred(some(queue)) = self else return none
  queue
}

pub data CallEvent { id: Name, at: Moment, sequence: Int, action: Action }

// The likeliest order of events that have the same time and sequence number.
fn Action.rank(self) -> Int {
  match self {
    :transferred(none) => 0
    :queued(_) => 1
    :transferred(some(_)) => 2
    :answered(_) | :called_back(_) => 3
    :held => 4
    :resumed => 5
    :sent_outside => 6
    :hung_up(_) => 7
  }
}

pub fn in_order(events: [CallEvent]) -> List<CallEvent> {
  events.sorted_by(event => (event.at, event.sequence, event.action.rank(), event.id[..]))
}

pub type ExitKind = answered | abandoned | callback | transferred
pub data Exit { at: Moment, kind: ExitKind }

// One stay in one queue, and the talk and hold that followed it until the call entered another.
pub data Wait {
  queue: Name,
  is_transfer: Bool,
  entered: Moment,
  exit: Exit? = none,   // It has none while the caller is still there.
  talk: Duration = 0s,  // These two leave out a stretch that hasn't ended.
  hold: Duration = 0s,
} where exit is not some(left) or entered <= left.at

pub Wait is Json {
  skip talk
  skip hold
}

// How the caller's wait for a first answer ended. Only a callback's return can change it afterward.
pub type Outcome =
  | waiting
  | answered(at: Moment)
  | abandoned(at: Moment)
  | callback(asked: Moment, returned: Moment?)
  | sent_outside

// An event that didn't fit its call. `queue` is the one that the call had last entered, or its
// first if it had entered none.
pub data SetAside { id: Name, queue: Name }

type Phase = in_queue | in_transit | talking | on_hold | ended

pub type Call {
  pub readonly waits: List<Wait>,
  pub readonly outcome: Outcome = :waiting,
  pub readonly was_transferred: Bool = false,
  pub readonly began_with_transfer: Bool,  // An earlier entry may have been lost.
  pub readonly set_aside: List<SetAside>,
  phase: Phase = :in_queue,
  phase_began: Moment,
}
  // However often it's transferred, a call has one entry that counts as an incoming call.
  claim @waits.size >= 1
  claim every i, wait in @waits { wait.is_transfer == (i > 0) }

pub fn Call.arrived(self) -> Moment { @waits[0].entered }

pub fn Call.first_queue(self) -> Str { @waits[0].queue }

pub fn Call.is_irregular(self) -> Bool { @began_with_transfer or not @set_aside.is_empty() }

pub fn Call.waits_in(self, queue: Str) -> List<Wait> { @waits.filter(wait => wait.queue == queue) }

spec fn Call.starts_at_first_entry(self, events: [CallEvent]) -> Bool {
  first = @waits[0]
  events.any(it => it.action.queue() == first.queue and it.at == first.entered)
    and events.all(it => it.action.queue() is none or first.entered <= it.at)
}

spec fn Call.is_in_one_queue_at_a_time(self) -> Bool {
  every i in 1..@waits.size {
    @waits[i - 1].exit is some(exit) and exit.at <= @waits[i].entered
  }
}

// Its last wait is open just while it's in a queue.
spec fn Call.is_in_step(self) -> Bool {
  @is_in_one_queue_at_a_time() and match @waits[@waits.size - 1].exit {
    none => @phase is :in_queue and @waits[@waits.size - 1].entered <= @phase_began
    some(exit) => @phase is not :in_queue and exit.at <= @phase_began
  }
}

// Whether its talk and hold fit between when the caller left the queue and `end`.
spec fn Wait.is_handled_by(self, end: Moment) -> Bool {
  left = @exit else return @talk == 0s and @hold == 0s
  @talk >= 0s and @hold >= 0s and left.at.micros() + @talk.micros() + @hold.micros() <= end.micros()
}

// No stay is given talk or hold from before it, or from after the call entered another queue.
spec fn Call.keeps_stays_apart(self, end: Moment) -> Bool {
  @waits[@waits.size - 1].is_handled_by(end)
    and every i in 1..@waits.size { @waits[i - 1].is_handled_by(@waits[i].entered) }
}

spec fn Call.was_in(self, queue: Name, at: Moment) -> Bool {
  @waits.any(it => it.queue == queue and it.entered <= at and at <= (it.exit?.at else at))
}

// Whether the caller surely left the wait then. A transfer with no queue may be the one that
// brought them to it.
spec fn CallEvent.ends(self, wait: Wait) -> Bool {
  wait.exit?.at == @at and match @action {
    :answered(_) | :hung_up(_) | :sent_outside => true
    :queued(queue) | :transferred(some(queue)) => queue != wait.queue
    :transferred(none) => @at.micros() - wait.entered.micros() > 2_000_000
    :called_back(_) | :held | :resumed => false
  }
}

spec fn Call.cuts_no_wait_short(self, events: [CallEvent]) -> Bool {
  every i in 1..@waits.size {
    @waits[i].exit is none or events.any(it => it.ends(@waits[i]))
  }
}

spec fn has_hung_up_by(events: [CallEvent], at: Moment) -> Bool {
  events.any(it => it.action is :hung_up(_) and it.at <= at)
}

spec fn CallEvent.is_before(self, other: CallEvent) -> Bool {
  @at < other.at or (@at == other.at and @sequence < other.sequence)
}

spec fn ends_with_hang_up(events: [CallEvent]) -> Bool {
  events.any(
    last => last.action is :hung_up(_) and events.all(it => it == last or it.is_before(last))
  )
}

// Whether `sent` takes the caller to an outside line once they've been queued, and before any
// answer or hang-up. In a tie, a queue entry or an answer comes before it, and a hang-up after it.
spec fn overflows(sent: CallEvent, events: [CallEvent]) -> Bool {
  sent.action is :sent_outside
    and events.any(it => it.action.queue() is not none and not sent.is_before(it))
    and events.all(it => it.action is not :answered(_) or sent.is_before(it))
    and events.all(it => it.action is not :hung_up(_) or not it.is_before(sent))
}

// Returns none until the call has entered a queue.
pub fn rebuild(events: [CallEvent]) -> Call? {
  claim (result is not none) == events.any(event => event.action.queue() is not none)
  claim if result is some(call) {
    call.starts_at_first_entry(events) and call.is_in_one_queue_at_a_time()
  }

  claim if result is some(call) { events.any(event => call.keeps_stays_apart(event.at)) }

  // A caller who hasn't hung up is never missing from a queue that they were sent to.
  claim every event in events {
    if event.action is :queued(queue) | :transferred(some(queue))
        and not has_hung_up_by(events, event.at) {
      result is some(call) and call.was_in(queue, event.at)
    }
  }

  // A wait after a transfer goes on until the caller has surely left it.
  claim if result is some(call) { call.cuts_no_wait_short(events) }

  // Once its latest event is a hang-up, a call isn't waiting.
  claim if result is some(call) and ends_with_hang_up(events) {
    call.waits.all(wait => wait.exit is not none) and call.outcome is not :waiting
  }

  // Nothing that happens to a call after it's sent outside unanswered changes its outcome.
  claim every event in events {
    if overflows(event, events) { result is some(call) and call.outcome is :sent_outside }
  }

  claim if result is some(call) and call.outcome is :sent_outside {
    events.any(event => event.action is :sent_outside)
  }

  ordered = in_order(events)
  for first, entry in ordered {
    queue = entry.action.queue() else continue
    var call = Call {
      waits: [Wait { queue, is_transfer: false, entered: entry.at }],
      began_with_transfer: entry.action is :transferred(_),
      set_aside: ordered[..first].map(event => SetAside { id: event.id, queue }),
      phase_began: entry.at,
    }

    spec var latest = first  // the position of the last event that was looked at
    for event in ordered[first + 1..] {
      invariant call.phase_began <= ordered[latest].at
      invariant call.keeps_stays_apart(call.phase_began)
      invariant call.cuts_no_wait_short(events)
      invariant if call.phase is :ended { has_hung_up_by(events, ordered[latest].at) }
      invariant every i in 0..=latest {
        if ordered[i].action.queue() is some(sent_to)
            and not has_hung_up_by(events, ordered[i].at) {
          call.was_in(sent_to, ordered[i].at)
        }
      }

      invariant if ordered[latest].action is :hung_up(_) { call.phase is :ended }
      invariant if call.phase is :ended { call.outcome is not :waiting }
      invariant if call.outcome is :sent_outside { events.any(it => it.action is :sent_outside) }
      invariant if call.outcome is not :waiting | :sent_outside {
        any i in 0..=latest { ordered[i].action is :answered(_) | :hung_up(_) }
      }

      invariant every i in 0..=latest {
        if overflows(ordered[i], events) { call.outcome is :sent_outside }
      }

      spec latest += 1
      if fits(call.phase, event.action) {
        call.apply(event)
      } else {
        call.set_aside.push(SetAside { id: event.id, queue: call.waits[call.waits.size - 1].queue })
      }
    }

    return call
  }

  none
}

table fits(phase: Phase, action: Action) -> Bool {
  :ended   | :called_back(_)   => true
  :ended   | _                 => false
  _        | :called_back(_)   => false
  :talking | :held             => true
  :on_hold | :resumed          => true
  _        | :held or :resumed => false
  _        | _                 => true
}

fn Call.apply(edit self, event: CallEvent) {
  claim @waits[0].queue == old @waits[0].queue and @waits[0].entered == old @waits[0].entered
  claim if (old self).is_in_step()
      and fits(old @phase, event.action)
      and old @phase_began <= event.at {
    @is_in_step()
      and @phase_began <= event.at
      and (event.action.queue() is not some(queue) or @was_in(queue, event.at))
  }

  claim if (old self).is_in_step()
      and (old self).keeps_stays_apart(old @phase_began)
      and fits(old @phase, event.action)
      and old @phase_began <= event.at {
    @keeps_stays_apart(@phase_began)
  }

  claim every queue: Name, at: Moment {
    if at <= event.at and (old self).was_in(queue, at) { @was_in(queue, at) }
  }

  claim every i in 1..@waits.size {
    @waits[i].exit is none
      or event.ends(@waits[i])
      or (i < old @waits.size and identical(@waits[i], Wait {
        ..(old @waits)[i],
        talk: @waits[i].talk,
        hold: @waits[i].hold,
      }))
  }

  claim if @phase is :ended { old @phase is :ended or event.action is :hung_up(_) }
  claim if event.action is :hung_up(_) { @phase is :ended }
  claim if @outcome is :waiting { old @outcome is :waiting and event.action is not :hung_up(_) }

  at = event.at
  match event.action {
    :queued(queue) | :transferred(some(queue)) => {
      // A phone system may report one move as both a transfer and a queue entry.
      if @phase is :in_queue and @waits[@waits.size - 1].queue == queue { return }
      @move(:in_queue, Exit { at, kind: :transferred })
      @waits.push(Wait { queue, is_transfer: true, entered: at })
      @was_transferred = true
    }
    :transferred(none) if @was_just_transferred(at) => {}
    :transferred(none) | :sent_outside => {
      @move(:in_transit, Exit { at, kind: :transferred })
      @was_transferred = true
      if event.action is :sent_outside and @outcome is :waiting { @outcome = :sent_outside }
    }
    :answered(_) => {
      @move(:talking, Exit { at, kind: :answered })
      if @outcome is :waiting { @outcome = :answered(at) }
    }
    :called_back(_) => {
      @begin(:talking, at)
      if @outcome is :callback(asked, none) { @outcome = :callback(asked, at) }
    }
    :held => @begin(:on_hold, at)
    :resumed => @begin(:talking, at)
    :hung_up(wants_callback) => {
      @move(:ended, Exit { at, kind: if wants_callback { :callback } else { :abandoned } })
      if @outcome is :waiting {
        @outcome = if wants_callback { :callback(at, none) } else { :abandoned(at) }
      }
    }
  }
}

// A phone system may stamp a transfer this long after the queue entry that it led to.
const max_transfer_lag = 2s

fn Call.was_just_transferred(self, at: Moment) -> Bool {
  latest = @waits[@waits.size - 1]
  @phase is :in_queue and latest.is_transfer and at - latest.entered <= max_transfer_lag
}

// Begins the next phase. If the call is in a queue, it leaves by `exit`.
fn Call.move(edit self, next: Phase, exit: Exit) {
  if @phase is :in_queue { @waits[@waits.size - 1].exit = exit }
  @begin(next, exit.at)
}

fn Call.begin(edit self, next: Phase, at: Moment) {
  match @phase {
    :talking => @waits[@waits.size - 1].talk += at - @phase_began
    :on_hold => @waits[@waits.size - 1].hold += at - @phase_began
    :in_queue | :in_transit | :ended => {}
  }

  @phase = next
  @phase_began = at
}

// An event that's sent late takes the same place in its call as one that's sent on time.
pub proof fn order_of_sending_is_ignored(sent: [CallEvent], resent: [CallEvent]) {
  require is_permutation(sent, resent), sent.all_distinct(event => event.id)

  claim identical(in_order(sent), in_order(resent))
}
