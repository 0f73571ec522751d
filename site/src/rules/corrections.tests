import time
import ./entries { Correction, Event }
import ./helpers { new_day, trip }
import ./minutes { LocalTime, Stamp, hm }

fn correction(change: Int) -> Event {
  :correction(Correction { change, reason: "Recount", signed_by: "AK" })
}

fn next_morning(minute: Minute) -> LocalTime {
  LocalTime { date: time.Date.from_day_number(20_000), minute }
}

test "on a later date, a fix goes by the time that each entry shows" {
  var day = new_day()
  day.record(Stamp(1439), correction(1))
  day.record(Stamp { at: 1439, later_date: next_morning(hm(8, 59)) }, correction(2))
  day.record(Stamp { at: 1439, later_date: next_morning(hm(9, 0)) }, correction(3))
  day.record(Stamp { at: 1439, later_date: next_morning(hm(9, 0)) }, trip(:arrival, 5))
  day.record(Stamp { at: 1439, later_date: next_morning(hm(9, 1)) }, correction(4))
  struck_out = Tally { kind: :arrival }
  expect corrections_if_fixed(day, 3, struck_out).map(entry => entry.corrected()) == [3, 4]
  expect corrections_if_missed(day, 1439, Tally { kind: :arrival, riders: 1 }).size == 4
}

test "a trip that leaves the number up top alone can't count anyone twice" {
  var day = new_day()
  day.record(Stamp(600), trip(:arrival, 5))
  day.record(Stamp(610), correction(-1))
  expect corrections_if_fixed(day, 0, Tally { kind: :on_foot, riders: 6, walking_down: 1 }) == []
  expect corrections_if_missed(day, 600, Tally { kind: :arrival, riders: 2, walking_down: 2 }) == []
}
