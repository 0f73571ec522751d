import ./day { Refusal }
import ./helpers { new_day }

test "a count is recorded once, and the other counts wait their turn" {
  var shift = Shift { day: new_day() }
  shift.set_draft(Tally { kind: :arrival, riders: 9 })
  shift.set_draft(Tally { kind: :on_foot, riders: 2 })
  shift.confirm(:on_foot, 600)
  shift.confirm(:on_foot, 600)
  expect shift.day.log.size == 1 and shift.day.up_top() == 2
  expect shift.draft(:arrival).riders == 9
}

test "a refused count stays on the pad, and stops the day from closing" {
  var shift = Shift { day: new_day() }
  closing = Closing { explanation: none, signed_by: "AB" }
  shift.set_draft(Tally { kind: :departure, riders: 3 })
  expect shift.confirm(:departure, 600) fails Refusal.below_zero(3)
  expect shift.close(closing, 601) fails StillOnThePad { kind: :departure }
  shift.set_draft(Tally { kind: :departure })
  shift.close(closing, 601)
}
