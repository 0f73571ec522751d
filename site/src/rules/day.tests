import ./entries { Correction, Headcount }
import ./helpers { departure_on, new_day, trip }

fn limit(capacity: Capacity) -> Event { :order(Service { capacity, last_cabin: 1020 }) }

fn departure_of(riders: Headcount) -> Tally { Tally { kind: :departure, riders } }

test "a closed day refuses every change, and takes each once it's reopened" {
  var day = new_day()
  closing = Event.closing(Closing { explanation: "At the hut", signed_by: "AB" })
  recount = Event.correction(Correction { change: -1, reason: "Recount", signed_by: "AB" })
  events = [trip(:on_foot, 1), recount, limit(24), closing]
  recounted = Tally { kind: :arrival, riders: 3 }
  slower = Timetable { ..day.timetable, interval: 30 }
  day.record(Stamp(600), trip(:arrival, 2))
  day.record(Stamp(1020), closing)

  signed_off = copy day
  for event in events { expect day.record(Stamp(1021), event) fails Refusal.closed }
  expect day.fix_trip(0, recounted) fails Refusal.closed
  expect day.fix_timetable(Stamp(1022), slower) fails Refusal.closed
  expect day == signed_off

  day.record(Stamp(1022), :reopening)
  day.fix_trip(0, recounted)
  day.fix_timetable(Stamp(1022), slower)
  for event in events { day.record(Stamp(1023), event) }
  expect day.is_closed() and day.up_top() == 3 and day.timetable == slower
}

test "no two departures name one cabin, and one that's struck out gives its cabin up" {
  var day = new_day()
  for event in [trip(:arrival, 9), departure_on(600), departure_on(615)] {
    day.record(Stamp(610), event)
  }

  first_cabin = Tally { kind: :departure, riders: 2, cabin: 600 }
  expect day.record(Stamp(611), departure_on(600)) fails Refusal.cabin_taken(600)
  expect day.fix_trip(2, first_cabin) fails Refusal.cabin_taken(600)
  day.fix_trip(1, first_cabin)
  day.fix_trip(1, departure_of(0))
  day.fix_trip(2, first_cabin)
  expect day.log.filter_map(entry => entry.cabin()) == [600]
}
