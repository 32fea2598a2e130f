// A shift, on the call center's own clock.
import json { Json }
import time { TimeOfDay }
import ./local_clock { Day, LocalClock }
import ./span { Span }

// It runs past midnight unless it ends later in the day than it starts.
pub data Shift is Json { clock: LocalClock, starts_at: TimeOfDay, ends_at: TimeOfDay }

// The shift that starts on this day.
pub fn Shift.on(self, day: Day) -> Span { @clock.span(day, @starts_at, @ends_at) }
