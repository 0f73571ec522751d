import ../entries { Correction }
import ../helpers { new_day, trip }

test "a departure is held to the capacity in force" {
  var day = new_day()
  day.record(Stamp(600), trip(:on_foot, 60))
  expect day.record(Stamp(601), trip(:departure, 25)) fails Refusal.over_capacity(24)
  day.record(Stamp(601), trip(:departure, 24))
  day.record(Stamp(602), limit(10))
  expect day.record(Stamp(603), trip(:departure, 11)) fails Refusal.over_capacity(10)
  day.record(Stamp(603), trip(:departure, 10))
  expect day.up_top() == 26
  expect day.record(Stamp(604), limit(25)) fails Refusal.over_capacity(24)
}

test "an overloaded arrival is still counted, since those people are up top" {
  var day = new_day()
  day.record(Stamp(600), trip(:arrival, 30))
  expect day.up_top() == 30
}

test "the count can't go below zero" {
  var day = new_day()
  day.record(Stamp(600), trip(:arrival, 4))
  expect day.record(Stamp(601), trip(:departure, 7)) fails Refusal.below_zero(3)
  recount = Correction { change: -5, reason: "Recount", signed_by: "AB" }
  expect day.record(Stamp(601), :correction(recount)) fails Refusal.below_zero(1)
}

test "closing on anyone needs an explanation, and a closed day takes only a reopening" {
  var day = new_day()
  silent = Closing { explanation: none, signed_by: "AB" }
  day.record(Stamp(600), trip(:arrival, 2))
  expect day.record(Stamp(1020), :closing(silent)) fails Refusal.unexplained(2)
  day.record(Stamp(1020), :closing(Closing { ..silent, explanation: "At the hut" }))
  expect day.record(Stamp(1021), trip(:departure, 2)) fails Refusal.closed
  day.record(Stamp(1022), :reopening)
  expect day.record(Stamp(1022), :reopening) fails Refusal.not_closed
  day.record(Stamp(1023), trip(:departure, 2))
  day.record(Stamp(1024), :closing(silent))
  expect day.is_closed()
}

test "the log stays in order when the clock goes back" {
  var day = new_day()
  day.record(Stamp(600), trip(:arrival, 1))
  day.record(Stamp(540), trip(:arrival, 1))
  expect day.log.map(entry => entry.stamp.at) == [600, 600]
}
