// What's stored of a call: just its events. Everything else is rebuilt from them when it's read.
import ./call { CallEvent }

pub const max_events = 1_000

pub data CallLog { events: List<CallEvent> = [] }

pub type Addition = added | duplicate | id_reused | full

pub fn CallLog.add(edit self, event: CallEvent) -> Addition {
  claim if result is :added { @events == old @events + [event] } else { @events == old @events }
  claim if result is :duplicate { @events.has(event) }
  claim if result is :added { (old @events).all(known => known.id != event.id) }

  if @events.first_where(it => it.id == event.id) is some(known) {
    return if known == event { :duplicate } else { :id_reused }
  }

  if @events.size >= max_events { return :full }
  @events.push(event)
  :added
}

pub fn CallLog.continues(self, earlier: CallLog) -> Bool {
  @events.first_items(earlier.events.size) == earlier.events
}
