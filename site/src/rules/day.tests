import time
import ./entries { Correction, Headcount }
import ./helpers { departure_on, new_day, trip }
import ./minutes { LocalTime }

fn limit(capacity: Capacity) -> Event { :order(Service { capacity, last_cabin: 1020 }) }

test "a departure is held to the capacity in force" {
  var day = new_day()
  day.record(Stamp(600), trip(:on_foot, 60))
  expect day.record(Stamp(601), trip(:departure, 25)) fails Refusal.over_capacity(24)
  day.record(Stamp(601), trip(:departure, 24))
  day.record(Stamp(602), limit(10))
  expect day.record(Stamp(603), trip(:departure, 11)) fails Refusal.over_capacity(10)
  day.record(Stamp(603), trip(:departure, 10))
  expect day.up_top() == 26
  expect day.record(Stamp(604), limit(25)) fails Refusal.over_capacity(24)
}

test "an overloaded arrival is still counted, since those people are up top" {
  var day = new_day()
  day.record(Stamp(600), trip(:arrival, 30))
  expect day.up_top() == 30
}

test "the count can't go below zero" {
  var day = new_day()
  day.record(Stamp(600), trip(:arrival, 4))
  expect day.record(Stamp(601), trip(:departure, 7)) fails Refusal.below_zero(3)
  recount = Correction { change: -5, reason: "Recount", signed_by: "AB" }
  expect day.record(Stamp(601), :correction(recount)) fails Refusal.below_zero(1)
}

test "closing on anyone needs an explanation, and a closed day takes only a reopening" {
  var day = new_day()
  silent = Closing { explanation: none, signed_by: "AB" }
  day.record(Stamp(600), trip(:arrival, 2))
  expect day.record(Stamp(1020), :closing(silent)) fails Refusal.unexplained(2)
  day.record(Stamp(1020), :closing(Closing { ..silent, explanation: "At the hut" }))
  expect day.record(Stamp(1021), trip(:departure, 2)) fails Refusal.closed
  day.record(Stamp(1022), :reopening)
  expect day.record(Stamp(1022), :reopening) fails Refusal.not_closed
  day.record(Stamp(1023), trip(:departure, 2))
  day.record(Stamp(1024), :closing(silent))
  expect day.is_closed()
}

test "a closed day refuses every change, and takes each once it's reopened" {
  var day = new_day()
  closing = Event.closing(Closing { explanation: "At the hut", signed_by: "AB" })
  recount = Event.correction(Correction { change: -1, reason: "Recount", signed_by: "AB" })
  events = [trip(:on_foot, 1), recount, limit(24), closing]
  recounted = Tally { kind: :arrival, riders: 3 }
  slower = Timetable { ..day.timetable, interval: 30 }
  day.record(Stamp(600), trip(:arrival, 2))
  day.record(Stamp(1020), closing)

  signed_off = copy day
  for event in events { expect day.record(Stamp(1021), event) fails Refusal.closed }
  expect day.fix_trip(0, recounted) fails Refusal.closed
  expect day.fix_timetable(Stamp(1022), slower) fails Refusal.closed
  expect day == signed_off

  day.record(Stamp(1022), :reopening)
  day.fix_trip(0, recounted)
  day.fix_timetable(Stamp(1022), slower)
  for event in events { day.record(Stamp(1023), event) }
  expect day.is_closed() and day.up_top() == 3 and day.timetable == slower
}

test "the log stays in order when the clock goes back" {
  var day = new_day()
  day.record(Stamp(600), trip(:arrival, 1))
  day.record(Stamp(540), trip(:arrival, 1))
  expect day.log.map(entry => entry.stamp.at) == [600, 600]
}

test "a fix is held to the capacity of its own time, and not to today's" {
  var day = new_day()
  for event in [
    trip(:on_foot, 90), trip(:departure, 20), limit(10), trip(:departure, 8), limit(16),
  ] {
    day.record(Stamp(600), event)
  }

  day.fix_trip(1, Tally { kind: :departure, riders: 24 })
  expect day.fix_trip(3, Tally { kind: :departure, riders: 11 }) fails Refusal.over_capacity(10)
  expect day.fix_trip(0, Tally { kind: :departure, riders: 90 }) fails Refusal.over_capacity(24)
  expect day.fix_trip(0, Tally { kind: :on_foot, riders: 30 }) fails Refusal.gone_uncounted(2)
  expect day.fix_trip(each(2, 5), Tally { kind: :arrival }) fails Refusal.not_a_trip
  expect day.up_top() == 58
}

test "a trip remembers its first figures, however often it's fixed" {
  var day = new_day()
  day.record(Stamp(600), trip(:arrival, 5))
  day.fix_trip(0, Tally { kind: :arrival, riders: 6 })
  day.fix_trip(0, Tally { kind: :arrival, riders: 7 })
  expect day.log[0].event is :trip(fixed) and fixed.original == Tally { kind: :arrival, riders: 5 }
  day.fix_trip(0, Tally { kind: :arrival, riders: 5 })
  expect day.log[0].event == trip(:arrival, 5)
}

fn rated_for(capacity: Capacity) -> Timetable {
  Timetable { ..new_day().timetable, service: Service { capacity, last_cabin: 1020 } }
}

fn departure_of(riders: Headcount) -> Tally { Tally { kind: :departure, riders } }

test "a mended timetable moves the limit of earlier departures, but not of those under an order" {
  var day = Day(rated_for(6))
  for event in [trip(:on_foot, 90), trip(:departure, 6), limit(6), trip(:departure, 6)] {
    day.record(Stamp(600), event)
  }

  expect day.fix_trip(1, departure_of(7)) fails Refusal.over_capacity(6)
  day.fix_timetable(Stamp(601), rated_for(60))
  day.fix_trip(1, departure_of(11))
  expect day.fix_trip(1, departure_of(61)) fails Refusal.over_capacity(60)
  expect day.fix_trip(3, departure_of(7)) fails Refusal.over_capacity(6)
  expect day.record(Stamp(601), trip(:departure, 7)) fails Refusal.over_capacity(6)

  // Putting the capacity back can't leave the larger load standing under it.
  expect day.fix_timetable(Stamp(601), rated_for(10)) fails Refusal.cabin_too_small
  day.fix_timetable(Stamp(601), rated_for(11))
  expect day.fix_trip(1, departure_of(12)) fails Refusal.over_capacity(11)
}

test "a timetable can be mended to below an order or an arrival, and the order outlasts that" {
  var day = new_day()
  for event in [trip(:arrival, 20), limit(10)] { day.record(Stamp(600), event) }
  day.fix_timetable(Stamp(601), rated_for(9))
  expect day.timetable == rated_for(9) and day.log[1].event == limit(10)
  expect day.record(Stamp(602), trip(:departure, 10)) fails Refusal.over_capacity(9)
  day.fix_timetable(Stamp(603), rated_for(24))
  expect day.service().capacity == 10
}

test "an order that a mend brings forward names no load above the mended capacity" {
  var day = new_day()
  day.record(Stamp(600), limit(10))
  service = Service { capacity: 6, last_cabin: 900 }
  day.fix_timetable(Stamp(601), Timetable { ..day.timetable, service })
  expect day.log[0].event == limit(10) and day.log.last()?.event == :order(service)
}

test "fixing an early trip can't cancel out people who came up after the last departure" {
  var day = new_day()
  for event in [trip(:arrival, 10), trip(:departure, 10), trip(:arrival, 8)] {
    day.record(Stamp(600), event)
  }

  expect day.fix_trip(0, Tally { kind: :arrival, riders: 2 }) fails Refusal.gone_uncounted(8)
  silent = Closing { explanation: none, signed_by: "AB" }
  expect day.record(Stamp(1020), :closing(silent)) fails Refusal.unexplained(8)
}

// The timetable's last cabin was at 1020. This gives the last cabin of each order in the log.
fn orders_after_mending(ordered: Minute, mended: Minute) -> List<Minute> {
  var day = new_day()
  day.record(Stamp(600), :order(Service { capacity: 10, last_cabin: ordered }))
  service = Service { capacity: 24, last_cabin: mended }
  day.fix_timetable(Stamp(601), Timetable { ..day.timetable, service })
  day.log.filter_map(entry => if entry.event is :order(order) { order.last_cabin } else { none })
}

test orders_after_mending {
  1020, 900  => [1020, 900]
  1020, 1020 => [1020]
  1020, 1080 => [1020]
  960, 900   => [960, 900]
  960, 1080  => [960]
  1080, 900  => [1080]
}

test "mistyping the last cabin and putting it back doesn't lift a wind order" {
  var day = new_day()
  usual = copy day.timetable
  day.record(Stamp(600), :order(Service { capacity: 24, last_cabin: 960 }))
  day.fix_timetable(Stamp(601), Timetable {
    ..usual,
    service: Service { capacity: 24, last_cabin: 900 },
  })

  day.fix_timetable(Stamp(602), usual)
  expect day.service().last_cabin <= 960
}

test "no two departures name one cabin, and one that's struck out gives its cabin up" {
  var day = new_day()
  for event in [trip(:arrival, 9), departure_on(600), departure_on(615)] {
    day.record(Stamp(610), event)
  }

  first_cabin = Tally { kind: :departure, riders: 2, cabin: 600 }
  expect day.record(Stamp(611), departure_on(600)) fails Refusal.cabin_taken(600)
  expect day.fix_trip(2, first_cabin) fails Refusal.cabin_taken(600)
  day.fix_trip(1, first_cabin)
  day.fix_trip(1, departure_of(0))
  day.fix_trip(2, first_cabin)
  expect day.log.filter_map(entry => entry.cabin()) == [600]
}

const noon = Stamp(720)

test "a missed trip goes in after the entries of its minute, and changes none" {
  (at, index) = each((0, 0), (599, 0), (600, 2), (609, 2), (610, 3), (720, 3))
  var day = new_day()
  for minute in [600, 600, 610] { day.record(Stamp(minute), trip(:arrival, 5)) }
  var expected = copy day.log
  tally = Tally { kind: :on_foot, riders: 2 }
  expected.insert(index, Entry { stamp: Stamp(at), event: :trip(Trip { tally, added: noon }) })
  day.add_missed(at, tally, noon)
  expect day.log == expected
}

test "a missed trip at 23:59 goes before the next morning's entries" {
  var day = new_day()
  late = LocalTime { date: time.Date.from_day_number(20_000), minute: 540 }
  day.record(Stamp(1439), trip(:arrival, 1))
  day.record(Stamp { at: 1439, later_date: late }, trip(:arrival, 3))
  day.add_missed(1439, Tally { kind: :arrival, riders: 2 }, Stamp { at: 1439, later_date: late })
  expect day.log.map(entry => entry.change()) == [1, 2, 3]
}

test "a missed trip needs someone in it, a time that has come, a free cabin and an open day" {
  var day = new_day()
  for event in [trip(:arrival, 9), departure_on(600)] { day.record(Stamp(600), event) }
  expect day.add_missed(610, departure_of(0), noon) fails Refusal.nobody_counted
  expect day.add_missed(721, departure_of(1), noon) fails Refusal.time_to_come
  expect day.add_missed(
    610,
    Tally { ..departure_of(1), cabin: 600 },
    noon,
  ) fails Refusal.cabin_taken(600)
  expect day.add_missed(
    610,
    Tally { kind: :arrival, walking_down: 1 },
    noon,
  ) fails Refusal.more_walking_than_arrived
  day.record(Stamp(700), :closing(Closing { explanation: "At the hut", signed_by: "AB" }))
  expect day.add_missed(610, departure_of(1), noon) fails Refusal.closed
  day.record(Stamp(720), :reopening)
  day.add_missed(710, departure_of(8), noon)
  expect day.up_top() == 0 and day.log.last()?.event == :reopening
}

test "a missed departure is held to the capacity of its own time" {
  var day = new_day()
  day.record(Stamp(600), trip(:on_foot, 90))
  day.record(Stamp(620), limit(10))
  day.record(Stamp(640), limit(16))
  (at, most) = each((619, 24), (620, 10), (639, 10), (640, 16))
  expect day.add_missed(at, departure_of(most + 1), noon) fails Refusal.over_capacity(most)
  day.add_missed(at, departure_of(most), noon)
}

test "a missed departure can't take people who came up later, until a correction adds its own" {
  var day = new_day()
  day.record(Stamp(600), trip(:arrival, 5))
  day.record(Stamp(620), trip(:departure, 4))
  day.record(Stamp(640), trip(:arrival, 8))
  expect day.add_missed(610, departure_of(3), noon) fails Refusal.gone_uncounted(2)
  day.record(
    Stamp(720),
    :correction(Correction { change: 2, reason: "From the hut", signed_by: "AB" }),
  )
  day.add_missed(610, departure_of(3), noon)
  expect day.up_top() == 8
}

// The line is held from 615 until 630, from 650 until that's lifted at 670, and from 700 on.
fn objection_around_holds(at: Minute, cabin: Minute) -> Refusal? {
  var day = new_day()
  day.record(Stamp(600), trip(:arrival, 9))
  day.hold_line(Stamp(605), Hold { from: 615, until: 630 })
  day.hold_line(Stamp(650), Hold { from: 650, until: none })
  day.record(Stamp(670), :lift(day.holds(670)[0]))
  day.hold_line(Stamp(700), Hold { from: 700, until: none })
  day.objection_to_missed(at, Tally { ..departure_of(1), cabin }, 720)
}

test objection_around_holds {
  614, 615 => none
  615, 615 => :line_was_held
  615, 600 => none
  629, 630 => :line_was_held
  630, 630 => none
  669, 660 => :line_was_held
  670, 660 => none
  699, 705 => none
  700, 705 => :line_was_held
}
