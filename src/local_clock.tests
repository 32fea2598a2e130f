fn at(text: Str) -> Moment { time.parse(text) else panic("that's a time") }

fn new_york() -> LocalClock {
  LocalClock {
    offset_minutes: -240,
    changes: [
      OffsetChange { at: at("2026-11-01T06:00:00Z"), offset_minutes: -300 },
      OffsetChange { at: at("2027-03-14T07:00:00Z"), offset_minutes: -240 },
    ],
  }
}

fn shown(clock: LocalClock, day: Str, starts_at: Str, ends_at: Str) -> Text {
  span = clock.span(
    Date.parse(day) else panic("that's a date"),
    TimeOfDay.parse(starts_at) else panic("that's a time of day"),
    TimeOfDay.parse(ends_at) else panic("that's a time of day"),
  )

  "{clock.format(span.start)} {clock.format(span.end)} {span.length().seconds() / 60}"
}

test "a day is shorter or longer when the clocks change" {
  expect shown(new_york(), "2026-11-01", "00:00", "00:00")
    == "2026-11-01T00:00:00-04:00 2026-11-02T00:00:00-05:00 1500"
  expect shown(new_york(), "2027-03-14", "00:00", "00:00")
    == "2027-03-14T00:00:00-05:00 2027-03-15T00:00:00-04:00 1380"
}

test "a day that starts at a skipped time starts as the clock jumps" {
  expect shown(new_york(), "2027-03-14", "02:30", "02:30")
    == "2027-03-14T03:00:00-04:00 2027-03-15T02:30:00-04:00 1410"
}

test "a day that starts at a repeated time starts the first time around" {
  expect shown(new_york(), "2026-11-01", "01:30", "01:30")
    == "2026-11-01T01:30:00-04:00 2026-11-02T01:30:00-05:00 1500"
}

test "a date that the clock skips is empty" {
  change = OffsetChange { at: at("2011-12-30T10:00:00Z"), offset_minutes: 840 }
  samoa = LocalClock { offset_minutes: -600, changes: [change] }
  expect shown(samoa, "2011-12-30", "00:00", "00:00").ends_with(" 0")
}

test "a shift ends on the next day only if it has to" {
  manila = LocalClock { offset_minutes: 480 }
  expect shown(manila, "2026-12-31", "22:00", "07:00")
    == "2026-12-31T22:00:00+08:00 2027-01-01T07:00:00+08:00 540"
  expect shown(manila, "2026-12-31", "06:00", "14:30")
    == "2026-12-31T06:00:00+08:00 2026-12-31T14:30:00+08:00 510"
}

test "changes have to be in order" {
  changes = `[{"at":"2027-03-14T07:00:00Z","offset_minutes":0},{"at":"2026-11-01T06:00:00Z","offset_minutes":60}]`
  expect json.try_decode<LocalClock>(`{"offset_minutes":0,"changes":` + changes + "}") is none
}
