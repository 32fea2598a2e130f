// What's stored of a call: just its events. Everything else is rebuilt from them when it's read.
import time
import server/store
import ./call { Call, CallEvent }

pub const max_events = 1_000  // besides one hang-up

pub data CallLog { events: List<CallEvent> = [] }

pub type Addition = added | duplicate | id_reused | full

spec fn is_within_limit(events: [CallEvent]) -> Bool {
  events.size - min(events.count(it => it.action is :hung_up(_)), 1) <= 1_000
}

pub fn CallLog.add(edit self, event: CallEvent) -> Addition {
  claim if result is :added { @events == old @events + [event] } else { @events == old @events }
  claim if result is :duplicate { @events.has(event) }

  // However many events a call has, it takes its first hang-up.
  claim if event.action is :hung_up(_)
      and (old @events).all(known => known.id != event.id and known.action is not :hung_up(_)) {
    result is :added
  }

  // Any other new event is taken if the call is then within the limit, which no order changes.
  claim if (old @events).any(known => known.id == event.id) {
    result is not :added
  } else if is_within_limit(old @events) {
    (result is :added) == is_within_limit(old @events + [event])
  }

  if @events.first_where(it => it.id == event.id) is some(known) {
    return if known == event { :duplicate } else { :id_reused }
  }

  if not @has_room_for(event) { return :full }
  @events.push(event)
  :added
}

fn CallLog.has_room_for(self, event: CallEvent) -> Bool {
  if @events.any(it => it.action is :hung_up(_)) { return @events.size <= max_events }
  @events.size < max_events or event.action is :hung_up(_)
}

// The call as it stood at `now`, or none if it hadn't entered a queue by then.
pub fn CallLog.as_of(self, now: Moment) -> Call? {
  call.rebuild(@events.filter(event => event.at < now))
}

pub fn CallLog.continues(self, earlier: CallLog) -> Bool {
  @events.first_items(earlier.events.size) == earlier.events
}

pub fn CallLog.adds_nothing_before(self, start: Moment, earlier: CallLog) -> Bool {
  every i in earlier.events.size..@events.size { @events[i].at >= start }
}

// Why a supervisor might want to look at a call. An irregular one has events that don't fit it, or
// seems to lack some.
pub type Concern = waiting | irregular

// The waits that overlap a span are the brief ones that began in it or up to this long before it,
// and some of the few long ones that hadn't ended by its start.
pub const brief_wait = 1h

// Where a wait that hasn't ended is filed, after all those that have.
const end_of_time = Moment.from_ms(time.max_millis)

pub data CallIndexes {
  brief_wait_entered: store.Index<(Text, Moment)>,  // These two are by queue.
  long_wait_left: store.Index<(Text, Moment)>,
  concern: store.Index<(Text, Moment)>,
}

pub CallIndexes is store.Indexes<Text, CallLog> {
  fn add_keys(edit self, _id: Text, log: CallLog) {
    whole = call.rebuild(log.events) else {
      if log.events.min_by(it => it.at) is some(first) {
        @concern.add((Concern.irregular.name, first.at))
      }

      return
    }

    if whole.is_irregular() { @concern.add((Concern.irregular.name, whole.arrived())) }
    if whole.waiting_since() is some(since) { @concern.add((Concern.waiting.name, since)) }

    for wait in whole.waits {
      left = wait.exit?.at else end_of_time
      if left - wait.entered <= brief_wait {
        @brief_wait_entered.add((wait.queue, wait.entered))
      } else {
        @long_wait_left.add((wait.queue, left))
      }
    }
  }
}
