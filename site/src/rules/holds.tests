import ./day { Day, Refusal }
import ./entries { Closing, Service, Tally, Timetable }
import ./helpers { departure_on, new_day, trip }
import ./minutes { Stamp }
import ./naming { nearest_cabin }

fn held_from_ten(until: Minute?) -> Day {
  var day = new_day()
  day.record(Stamp(540), trip(:arrival, 20))
  day.hold_line(Stamp(600), Hold { from: 600, until })
  day
}

test "a hold stops a departure with riders, unless its cabin was due before, and nothing else" {
  var day = held_from_ten(each(some(630), none))
  for event in [departure_on(600), departure_on(630), trip(:departure, 1)] {
    expect day.record(Stamp(600), event) fails Refusal.line_held
  }

  for event in [departure_on(585), trip(:departure, 0, 1), trip(:arrival, 1), trip(:on_foot, 1)] {
    day.record(Stamp(629), event)
  }

  day.fix_trip(2, Tally { kind: :departure, riders: 2, cabin: 615 })
  day.record(Stamp(629), :closing(Closing { explanation: "By road", signed_by: "AB" }))
}

test "a hold stops nothing before its start or from its end" {
  var day = held_from_ten(630)
  day.hold_line(Stamp(600), Hold { from: 631, until: 700 })
  expect day.record(Stamp(629), departure_on(645)) fails Refusal.line_held
  day.record(Stamp(630), departure_on(645))
}

test "a cabin has to be due before every hold that's on" {
  var day = held_from_ten(700)
  day.hold_line(Stamp(620), Hold { from: 620, until: none })
  expect day.record(Stamp(621), departure_on(615)) fails Refusal.line_held
  day.record(Stamp(621), :lift(day.holds(621)[0]))
  day.record(Stamp(621), departure_on(615))
}

test "two holds of the same times outlast an order and a mend, and are lifted one by one" {
  var day = held_from_ten(630)
  day.hold_line(Stamp(600), Hold { from: 600, until: 630 })
  day.record(Stamp(601), :order(Service { capacity: 5, last_cabin: 900 }))
  day.fix_timetable(Stamp(601), Timetable { ..day.timetable, interval: 10 })
  [first, second] = day.holds(602) else panic("a hold was lost")
  day.record(Stamp(602), :lift(first))
  expect day.holds(602) == [second]
  expect day.record(Stamp(602), :lift(first)) fails Refusal.hold_over
  expect day.record(Stamp(630), :lift(second)) fails Refusal.hold_over
}

test "a hold that's put in force late starts then, unless it's over" {
  var day = new_day()
  expect day.hold_line(Stamp(630), Hold { from: 600, until: 630 }) fails Refusal.hold_over
  day.hold_line(Stamp(629), Hold { from: 600, until: 630 })
  expect day.holds(629) == [Hold { from: 629, until: 630 }]
}

fn named_under_hold(until: Minute?, now: Minute) -> Minute? {
  nearest_cabin(held_from_ten(until), now)
}

test named_under_hold {
  630, 601  => 585
  630, 615  => 630
  631, 630  => 645
  631, 631  => 630
  none, 615 => 615
}

test "a hold that's being tried stays between now and midnight, and lasts at least a minute" {
  hold = Hold { from: 600, until: 630 }
  expect step_start(hold, -10, 597) == Hold { from: 597, until: 630 }
  expect step_start(hold, 60, 597) == Hold { from: 660, until: 690 }
  expect step_start(hold, 999, 597) == Hold { from: 1438, until: 1439 }
  expect step_end(hold, -60).until == 601 and step_end(hold, 999).until == 1439
}
