import ../helpers { new_day, trip }

fn rated_for(capacity: Capacity) -> Timetable {
  Timetable { ..new_day().timetable, service: Service { capacity, last_cabin: 1020 } }
}

test "a mended timetable moves the limit of earlier departures, but not of those under an order" {
  var day = Day(rated_for(6))
  for event in [trip(:on_foot, 90), trip(:departure, 6), limit(6), trip(:departure, 6)] {
    day.record(Stamp(600), event)
  }

  expect day.fix_trip(1, departure_of(7)) fails Refusal.over_capacity(6)
  day.fix_timetable(Stamp(601), rated_for(60))
  day.fix_trip(1, departure_of(11))
  expect day.fix_trip(1, departure_of(61)) fails Refusal.over_capacity(60)
  expect day.fix_trip(3, departure_of(7)) fails Refusal.over_capacity(6)
  expect day.record(Stamp(601), trip(:departure, 7)) fails Refusal.over_capacity(6)

  // Putting the capacity back can't leave the larger load standing under it.
  expect day.fix_timetable(Stamp(601), rated_for(10)) fails Refusal.cabin_too_small
  day.fix_timetable(Stamp(601), rated_for(11))
  expect day.fix_trip(1, departure_of(12)) fails Refusal.over_capacity(11)
}

test "a timetable can be mended to below an order or an arrival, and the order outlasts that" {
  var day = new_day()
  for event in [trip(:arrival, 20), limit(10)] { day.record(Stamp(600), event) }
  day.fix_timetable(Stamp(601), rated_for(9))
  expect day.timetable == rated_for(9) and day.log[1].event == limit(10)
  expect day.record(Stamp(602), trip(:departure, 10)) fails Refusal.over_capacity(9)
  day.fix_timetable(Stamp(603), rated_for(24))
  expect day.service().capacity == 10
}

test "an order that a mend brings forward names no load above the mended capacity" {
  var day = new_day()
  day.record(Stamp(600), limit(10))
  service = Service { capacity: 6, last_cabin: 900 }
  day.fix_timetable(Stamp(601), Timetable { ..day.timetable, service })
  expect day.log[0].event == limit(10) and day.log.last()?.event == :order(service)
}

// The timetable's last cabin was at 1020. This gives the last cabin of each order in the log.
fn orders_after_mending(ordered: Minute, mended: Minute) -> List<Minute> {
  var day = new_day()
  day.record(Stamp(600), :order(Service { capacity: 10, last_cabin: ordered }))
  service = Service { capacity: 24, last_cabin: mended }
  day.fix_timetable(Stamp(601), Timetable { ..day.timetable, service })
  day.log.filter_map(entry => if entry.event is :order(order) { order.last_cabin } else { none })
}

test orders_after_mending {
  1020, 900  => [1020, 900]
  1020, 1020 => [1020]
  1020, 1080 => [1020]
  960, 900   => [960, 900]
  960, 1080  => [960]
  1080, 900  => [1080]
}

test "mistyping the last cabin and putting it back doesn't lift a wind order" {
  var day = new_day()
  usual = copy day.timetable
  day.record(Stamp(600), :order(Service { capacity: 24, last_cabin: 960 }))
  day.fix_timetable(Stamp(601), Timetable {
    ..usual,
    service: Service { capacity: 24, last_cabin: 900 },
  })

  day.fix_timetable(Stamp(602), usual)
  expect day.service().last_cabin <= 960
}
