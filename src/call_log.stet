// What's stored of a call: just its events. Everything else is rebuilt from them when it's read.
import server/store
import ./call { CallEvent }

pub const max_events = 1_000

pub data CallLog { events: List<CallEvent> = [] }

pub type Addition = added | duplicate | id_reused | full

pub fn CallLog.add(edit self, event: CallEvent) -> Addition {
  claim if result is :added { @events == old @events + [event] } else { @events == old @events }
  claim if result is :duplicate { @events.has(event) }
  claim if result is :added { (old @events).all(known => known.id != event.id) }

  if @events.first_where(it => it.id == event.id) is some(known) {
    return if known == event { :duplicate } else { :id_reused }
  }

  if @events.size >= max_events { return :full }
  @events.push(event)
  :added
}

pub fn CallLog.continues(self, earlier: CallLog) -> Bool {
  @events.first_items(earlier.events.size) == earlier.events
}

// Why a supervisor might want to look at a call. An irregular one has events that don't fit it.
pub type Concern = waiting | irregular

pub data CallIndexes { concern: store.Index<(Text, Moment)> }

pub CallIndexes is store.Indexes<Text, CallLog> {
  fn add_keys(edit self, _id: Text, log: CallLog) {
    whole = call.rebuild(log.events) else {
      if log.events.min_by(it => it.at) is some(first) {
        @concern.add((Concern.irregular.name, first.at))
      }

      return
    }

    if not whole.set_aside.is_empty() { @concern.add((Concern.irregular.name, whole.arrived())) }
    for wait in whole.waits {
      if wait.exit is none { @concern.add((Concern.waiting.name, wait.entered)) }
    }
  }
}
