import ../helpers { new_day, trip }

test "a fix is held to the capacity of its own time, and not to today's" {
  var day = new_day()
  for event in [
    trip(:on_foot, 90), trip(:departure, 20), limit(10), trip(:departure, 8), limit(16),
  ] {
    day.record(Stamp(600), event)
  }

  day.fix_trip(1, Tally { kind: :departure, riders: 24 })
  expect day.fix_trip(3, Tally { kind: :departure, riders: 11 }) fails Refusal.over_capacity(10)
  expect day.fix_trip(0, Tally { kind: :departure, riders: 90 }) fails Refusal.over_capacity(24)
  expect day.fix_trip(0, Tally { kind: :on_foot, riders: 30 }) fails Refusal.gone_uncounted(2)
  expect day.fix_trip(each(2, 5), Tally { kind: :arrival }) fails Refusal.not_a_trip
  expect day.up_top() == 58
}

test "a trip remembers its first figures, however often it's fixed" {
  var day = new_day()
  day.record(Stamp(600), trip(:arrival, 5))
  day.fix_trip(0, Tally { kind: :arrival, riders: 6 })
  day.fix_trip(0, Tally { kind: :arrival, riders: 7 })
  expect day.log[0].event is :trip(fixed) and fixed.original == Tally { kind: :arrival, riders: 5 }
  day.fix_trip(0, Tally { kind: :arrival, riders: 5 })
  expect day.log[0].event == trip(:arrival, 5)
}

test "fixing an early trip can't cancel out people who came up after the last departure" {
  var day = new_day()
  for event in [trip(:arrival, 10), trip(:departure, 10), trip(:arrival, 8)] {
    day.record(Stamp(600), event)
  }

  expect day.fix_trip(0, Tally { kind: :arrival, riders: 2 }) fails Refusal.gone_uncounted(8)
  silent = Closing { explanation: none, signed_by: "AB" }
  expect day.record(Stamp(1020), :closing(silent)) fails Refusal.unexplained(8)
}
