import time
import ./entries { Correction, Event }
import ./helpers { new_day, trip }
import ./minutes { LocalTime, hm }

fn correction(change: Int) -> Event {
  :correction(Correction { change, reason: "Recount", signed_by: "AK" })
}

fn next_morning(minute: Minute) -> LocalTime {
  LocalTime { date: time.Date.from_day_number(20_000), minute }
}

test "on a later date, a fix goes by the time that each entry shows" {
  var day = new_day()
  day.record(1439, correction(1))
  day.record(1439, correction(2), late: next_morning(hm(8, 59)))
  day.record(1439, correction(3), late: next_morning(hm(9, 0)))
  day.record(1439, trip(:arrival, 5), late: next_morning(hm(9, 0)))
  day.record(1439, correction(4), late: next_morning(hm(9, 1)))
  struck_out = Tally { kind: :arrival }
  expect corrections_if_fixed(day, 3, struck_out).map(entry => entry.corrected()) == [3, 4]
  expect corrections_if_missed(day, 1439, Tally { kind: :arrival, riders: 1 }).size == 4
}

test "a trip that leaves the number up top alone can't count anyone twice" {
  var day = new_day()
  day.record(600, trip(:arrival, 5))
  day.record(610, correction(-1))
  expect corrections_if_fixed(day, 0, Tally { kind: :on_foot, riders: 6, walking_down: 1 }) == []
  expect corrections_if_missed(day, 600, Tally { kind: :arrival, riders: 2, walking_down: 2 }) == []
}
