import time
import ./entries { Hold, Tally }
import ./helpers { departure_on, new_day, trip }
import ./minutes { LocalTime, hm }

// Cabins leave every 15 minutes, from 09:00 to 17:00.
fn named_after(used: Minute?, now: Minute) -> Minute? {
  var day = new_day()
  day.record(Stamp(0), trip(:arrival, 9))
  if used is some(cabin) { day.record(Stamp(now), departure_on(cabin)) }
  nearest_cabin(day, now)
}

test named_after {
  none, hm(12, 7)        => hm(12, 0)
  none, hm(12, 8)        => hm(12, 15)
  none, hm(0, 1)         => hm(0, 0)
  none, hm(18, 29)       => hm(18, 30)
  none, hm(23, 59)       => hm(23, 45)
  hm(12, 0), hm(12, 0)   => hm(12, 15)
  hm(13, 0), hm(12, 0)   => hm(13, 15)
  hm(23, 45), hm(23, 50) => none
}

test "a trip that's fixed into a departure is named as of its own time" {
  var day = new_day()
  day.record(Stamp(hm(10, 0)), trip(:arrival, 9))
  day.record(Stamp(hm(10, 1)), departure_on(hm(9, 30)))
  day.record(Stamp(hm(12, 0)), departure_on(hm(12, 0)))
  expect cabin_if_fixed(day, 0) == hm(10, 0)
  day.fix_trip(1, Tally { kind: :departure })
  expect cabin_if_fixed(day, 1) == hm(9, 30)
  for cabin in [hm(9, 30), hm(10, 0)] { day.record(Stamp(hm(12, 0)), departure_on(cabin)) }
  expect cabin_if_fixed(day, 1) == hm(9, 45)
}

test "a fix names no departure from before there were names, and no trip on a later date" {
  var day = new_day()
  for event in [trip(:arrival, 9), trip(:departure, 1), trip(:departure, 1)] {
    day.record(Stamp(600), event)
  }

  day.fix_trip(2, Tally { kind: :departure })
  late = LocalTime { date: time.Date.from_day_number(20_000), minute: 540 }
  day.record(Stamp { at: 1439, later_date: late }, trip(:arrival, 1))
  expect cabin_if_fixed(day, each(1, 2, 3)) is none
}

// The 11:00 and the 13:00 have gone, and the 12:00 was held.
fn named_if_missed(at: Minute, boarding: Minute?) -> Minute? {
  var day = new_day()
  day.record(Stamp(hm(10, 0)), trip(:arrival, 9))
  day.record(Stamp(hm(11, 0)), departure_on(hm(11, 0)))
  day.hold_line(Stamp(hm(11, 55)), Hold { from: hm(12, 0), until: hm(12, 10) })
  day.record(Stamp(hm(13, 0)), departure_on(hm(13, 0)))
  cabin_if_missed(day, at, boarding)
}

test named_if_missed {
  hm(10, 31), none       => hm(10, 30)
  hm(10, 31), hm(10, 30) => hm(10, 15)
  hm(10, 59), none       => hm(10, 45)
  hm(11, 0), none        => none
  hm(11, 7), none        => none
  hm(11, 8), none        => hm(11, 15)
  hm(11, 54), none       => hm(12, 0)
  hm(11, 55), none       => hm(11, 45)
}
