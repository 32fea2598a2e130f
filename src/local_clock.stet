// Local time, by offsets that are supplied and not looked up in a table of time zones.
import json { Json }
import time { Date, TimeOfDay }
import ./span { Span }

// Minutes east of UTC, over the range that the world's clocks use.
pub type Offset = Int where -720 <= it <= 840

pub data OffsetChange { at: Moment, offset_minutes: Offset }

pub type OffsetChanges = List<OffsetChange>
  where it.size <= 500 and every i in 1..it.size { it[i - 1].at < it[i].at },
    "must be at most 500 changes, in order of time"

// `offset_minutes` applies until the first change.
pub data LocalClock is Json { offset_minutes: Offset, changes: OffsetChanges = [] }

// A date whose start and end can be written in RFC 3339, by any clock.
pub type Day = Date where 0 < it.year < 9999

fn LocalClock.offset_at(self, moment: Moment) -> Offset {
  @changes.last_where(change => change.at <= moment)?.offset_minutes else @offset_minutes
}

// What the clock shows at a moment, in microseconds since it showed the start of 1970.
spec fn LocalClock.shows(self, moment: Moment) -> Int {
  moment.micros() + @offset_at(moment) * 60_000_000
}

// Writes a moment in RFC 3339, with the offset that's in force then.
pub fn LocalClock.format(self, moment: Moment) -> Text {
  time.Timestamp.of(moment).format_with_offset(@offset_at(moment))
}

// The first moment at which the clock shows this time or a later one. So a time that the clock
// skips is reached as it jumps, and one that it repeats is reached the first time around.
fn LocalClock.first_reaches(self, shown: Moment) -> Moment {
  require time.min_millis <= shown.ms() <= time.max_millis

  claim @shows(result) >= shown.micros()
  claim every earlier: Moment {
    if earlier < result { @shows(earlier) < shown.micros() }
  }

  // No clock is over 14 hours ahead, so of the changes before that, only the last one matters.
  past = @changes.partition_point(change => change.at <= shown - 14h)
  offset = if past == 0 { @offset_minutes } else { @changes[past - 1].offset_minutes }
  var first = shown - 1m * offset
  for done in past..@changes.size {
    invariant every earlier: Moment {
      if earlier < first and (done == @changes.size or earlier < @changes[done].at) {
        @shows(earlier) < shown.micros()
      }
    }

    change = @changes[done]
    if first < change.at { break }
    first = max(shown - 1m * change.offset_minutes, change.at)
  }

  first
}

pub fn LocalClock.reaches(self, date: Date, time_of_day: TimeOfDay) -> Moment {
  @first_reaches(date.at(time_of_day))
}

// The time from `starts_at` on `day` until the next `ends_at`. That's a whole day if they're equal.
pub fn LocalClock.span(self, day: Day, starts_at: TimeOfDay, ends_at: TimeOfDay) -> Span {
  // No offsets can make it end before it starts.
  claim never panics

  ends_next_day = ends_at.ms_since_midnight() <= starts_at.ms_since_midnight()
  last_day = if ends_next_day { Date.from_day_number(day.day_number() + 1) } else { day }
  Span { start: @reaches(day, starts_at), end: @reaches(last_day, ends_at) }
}
