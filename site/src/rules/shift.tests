import ./day { Refusal }
import ./helpers { new_day, trip }

test "a count is recorded once, and the other counts wait their turn" {
  var shift = Shift { day: new_day() }
  shift.set_draft(Tally { kind: :arrival, riders: 9 })
  shift.set_draft(Tally { kind: :on_foot, riders: 2 })
  shift.confirm(:on_foot, Stamp(600))
  shift.confirm(:on_foot, Stamp(600))
  expect shift.day.log.size == 1 and shift.day.up_top() == 2
  expect shift.draft(:arrival).riders == 9
}

test "a refused count stays on the pad, and stops the day from closing" {
  var shift = Shift { day: new_day() }
  closing = Closing { explanation: none, signed_by: "AB" }
  shift.set_draft(Tally { kind: :departure, riders: 3 })
  expect shift.confirm(:departure, Stamp(600)) fails Refusal.below_zero(3)
  expect shift.close(closing, Stamp(601)) fails StillOnThePad { kind: :departure }
  shift.set_draft(Tally { kind: :departure })
  shift.close(closing, Stamp(601))
}

test "a closed day takes no count on its pad" {
  var shift = Shift { day: new_day() }
  shift.close(Closing { explanation: none, signed_by: "AB" }, Stamp(600))
  expect shift.set_draft(Tally { kind: :arrival, riders: 5 }) fails Refusal.closed
  expect shift.unconfirmed.is_empty()
}

type Few = Int where 0 <= it <= 30
type Press = count(Kind, Few, Few) | confirm(Kind)

test "the pad and the log agree with three plain counters" (presses: List<Press>) {
  var shift = Shift { day: new_day() }
  var pad = Kind.all.map(kind => Tally { kind }), logged = List<Tally>(), crowd = 0
  for press in presses {
    match press {
      :count(kind, riders, walking_down) => {
        shift.set_draft(Tally { kind, riders, walking_down })
        pad[Int(kind)] = Tally { kind, riders, walking_down }
      }
      :confirm(kind) => {
        shift.confirm(kind, Stamp(600)) catch _ {}
        tally = pad[Int(kind)]
        after =
          crowd - tally.walking_down + tally.riders * (if kind == :departure { -1 } else { 1 })
        is_possible = match kind {
          :arrival => tally.walking_down <= tally.riders
          :departure => tally.riders <= 24
          :on_foot => true
        }

        if is_possible and after >= 0 and tally.riders + tally.walking_down > 0 {
          logged.push(tally)
          pad[Int(kind)] = Tally { kind }
          crowd = after
        }
      }
    }

    expect Kind.all.map(kind => shift.draft(kind)) == pad
    expect shift.unconfirmed.size == pad.count(tally => tally.riders + tally.walking_down > 0)
    expect shift.day.log.filter_map(entry => entry.tally()) == logged
    expect shift.day.up_top() == crowd

    (arrival, walkers) = (pad[Int(Kind.arrival)], pad[Int(Kind.on_foot)])
    expect shift.on_the_pad() == max(0, arrival.riders - arrival.walking_down) + walkers.riders
  }
}

test "a missed departure leaves the pad its count and its cabin" {
  var shift = Shift { day: new_day() }
  shift.day.record(Stamp(600), trip(:arrival, 9))
  (loading, added) = (Tally { kind: :departure, riders: 3, cabin: 630 }, Stamp(630))
  shift.set_draft(loading)
  expect shift.add_missed(620, loading, added) fails Refusal.cabin_taken(630)
  shift.add_missed(620, Tally { ..loading, cabin: 615 }, added)
  expect shift.unconfirmed == [loading] and shift.day.up_top() == 6
}
