// Rebuilds a whole call from its events, in whatever order they were sent. Start at `rebuild`.
// call_rules.stet says what's proved of the result, and proofs/call.stet says why it's true.
part call_rules, proofs/call

import json { Json }
import ./names { Name }

pub type Action =
  | queued(queue: Name)
  // With no queue, it's on its way to an agent, or it isn't said where.
  | transferred(queue: Name?)
  | answered(agent: Name)
  | called_back(agent: Name)
  | held
  | resumed
  | hung_up(wants_callback: Bool)
  | sent_outside  // a transfer to an outside line

// The queue that it sends the caller to.
pub fn Action.queue(self) -> Name? {
  :queued(queue) | :transferred(some(queue)) = self else return none
  queue
}

pub data CallEvent { id: Name, at: Moment, sequence: Int, action: Action }

// The likeliest order of events that have the same time and sequence number.
fn Action.rank(self) -> Int {
  match self {
    :transferred(none) => 0
    :queued(_) => 1
    :transferred(some(_)) => 2
    :answered(_) | :called_back(_) => 3
    :held => 4
    :resumed => 5
    :sent_outside => 6
    :hung_up(_) => 7
  }
}

pub fn in_order(events: [CallEvent]) -> List<CallEvent> {
  events.sorted_by(event => (event.at, event.sequence, event.action.rank(), event.id[..]))
}

pub type ExitKind = answered | abandoned | callback | transferred
pub data Exit { at: Moment, kind: ExitKind }

// One stay in one queue, and the talk and hold that followed it until the call entered another.
pub data Wait {
  queue: Name,
  is_transfer: Bool,
  entered: Moment,
  exit: Exit? = none,   // It has none while the caller is still there.
  talk: Duration = 0s,  // These two leave out a stretch that hasn't ended.
  hold: Duration = 0s,
} where exit is not some(left) or entered <= left.at

pub Wait is Json {
  skip talk
  skip hold
}

// How the caller's wait for a first answer ended. Only a callback's return can change it afterward.
pub type Outcome =
  | waiting
  | answered(at: Moment)
  | abandoned(at: Moment)
  | callback(asked: Moment, returned: Moment?)
  | sent_outside

// An event that didn't fit its call. `queue` is the one that the call had last entered, or its
// first if it had entered none.
pub data SetAside { id: Name, queue: Name }

type Phase = in_queue | in_transit | talking | on_hold | ended

pub type Call {
  pub readonly waits: List<Wait>,
  pub readonly outcome: Outcome = :waiting,
  pub readonly was_transferred: Bool = false,
  pub readonly began_with_transfer: Bool,  // An earlier entry may have been lost.
  pub readonly set_aside: List<SetAside>,
  phase: Phase = :in_queue,
  phase_began: Moment,
}
  // However often it's transferred, a call has one entry that counts as an incoming call.
  claim @waits.size >= 1
  claim every i, wait in @waits { wait.is_transfer == (i > 0) }

pub fn Call.arrived(self) -> Moment { @waits[0].entered }

pub fn Call.first_queue(self) -> Str { @waits[0].queue }

// Its stay in the queue that it last entered, which may have ended.
fn Call.latest_wait(self) -> edit Wait { @waits[@waits.size - 1] }

// When its latest stay began, if the caller is still waiting. One who left the queue by a transfer
// may be unanswered still.
pub fn Call.waiting_since(self) -> Moment? {
  latest = @latest_wait()
  if latest.exit is none or @outcome is :waiting { latest.entered } else { none }
}

pub fn Call.is_irregular(self) -> Bool { @began_with_transfer or not @set_aside.is_empty() }

pub fn Call.waits_in(self, queue: Str) -> List<Wait> { @waits.filter(wait => wait.queue == queue) }

// Returns none until the call has entered a queue.
pub fn rebuild(events: [CallEvent]) -> Call? {
  claim (result is not none) == events.any(event => event.action.queue() is not none)
  claim if result is some(call) { call.keeps_the_rules(events) }

  ordered = in_order(events)
  first = try ordered.find_where(event => event.action.queue() is not none)
  var call = try Call.arriving(ordered[first], earlier: ordered[..first])
  for next in first + 1..ordered.size {
    invariant call.keeps_the_rules_so_far(events, ordered, next - 1)

    event = ordered[next]
    if fits(call.phase, event.action) { call.apply(event) } else { call.put_aside(event) }
  }

  call
}

// The call as of its first entry to a queue. Any events before that are set aside.
fn Call.arriving(entry: CallEvent, earlier: [CallEvent]) -> Call? {
  queue = try entry.action.queue()
  Call {
    waits: [Wait { queue, is_transfer: false, entered: entry.at }],
    began_with_transfer: entry.action is :transferred(_),
    set_aside: earlier.map(event => SetAside { id: event.id, queue }),
    phase_began: entry.at,
  }
}

table fits(phase: Phase, action: Action) -> Bool {
  :ended   | :called_back(_)   => true
  :ended   | _                 => false
  _        | :called_back(_)   => false
  :talking | :held             => true
  :on_hold | :resumed          => true
  _        | :held or :resumed => false
  _        | _                 => true
}

fn Call.put_aside(edit self, event: CallEvent) {
  @set_aside.push(SetAside { id: event.id, queue: @latest_wait().queue })
}

fn Call.apply(edit self, event: CallEvent) {
  claim @keeps_its_arrival(old self)                // for rule 1 in NOTES.md
  claim @stays_in_step(old self, event)             // rule 2
  claim @is_missed_by_no_queue(old self, event)     // rule 8
  claim @keeps_talk_in_its_stay(old self, event)    // rule 10
  claim @settles_its_outcome_once(old self, event)  // rule 11
  claim @ends_a_wait_only_by(old self, event)       // rule 18
  claim @ends_just_on_a_hang_up(old self, event)    // rule 19

  at = event.at
  match event.action {
    :queued(queue) | :transferred(some(queue)) => {
      // A phone system may report one move as both a transfer and a queue entry.
      if @phase is :in_queue and @latest_wait().queue == queue { return }
      @move(:in_queue, Exit { at, kind: :transferred })
      @waits.push(Wait { queue, is_transfer: true, entered: at })
      @was_transferred = true
    }
    :transferred(none) if @was_just_transferred(at) => {}
    :transferred(none) | :sent_outside => {
      @move(:in_transit, Exit { at, kind: :transferred })
      @was_transferred = true
      if event.action is :sent_outside and @outcome is :waiting { @outcome = :sent_outside }
    }
    :answered(_) => {
      @move(:talking, Exit { at, kind: :answered })
      if @outcome is :waiting { @outcome = :answered(at) }
    }
    :called_back(_) => {
      @begin(:talking, at)
      if @outcome is :callback(asked, none) { @outcome = :callback(asked, at) }
    }
    :held => @begin(:on_hold, at)
    :resumed => @begin(:talking, at)
    :hung_up(wants_callback) => {
      @move(:ended, Exit { at, kind: if wants_callback { :callback } else { :abandoned } })
      if @outcome is :waiting {
        @outcome = if wants_callback { :callback(at, none) } else { :abandoned(at) }
      }
    }
  }
}

// A phone system may stamp a transfer this long after the queue entry that it led to.
const max_transfer_lag = 2s

fn Call.was_just_transferred(self, at: Moment) -> Bool {
  latest = @latest_wait()
  @phase is :in_queue and latest.is_transfer and at - latest.entered <= max_transfer_lag
}

// Begins the next phase. If the call is in a queue, it leaves by `exit`.
fn Call.move(edit self, next: Phase, exit: Exit) {
  if @phase is :in_queue { @latest_wait().exit = exit }
  @begin(next, exit.at)
}

fn Call.begin(edit self, next: Phase, at: Moment) {
  match @phase {
    :talking => @latest_wait().talk += at - @phase_began
    :on_hold => @latest_wait().hold += at - @phase_began
    :in_queue | :in_transit | :ended => {}
  }

  @phase = next
  @phase_began = at
}
