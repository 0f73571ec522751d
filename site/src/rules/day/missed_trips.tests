import time
import ../entries { Correction }
import ../helpers { departure_on, new_day, trip }
import ../minutes { LocalTime }

const noon = Stamp(720)

test "a missed trip goes in after the entries of its minute, and changes none" {
  (at, index) = each((0, 0), (599, 0), (600, 2), (609, 2), (610, 3), (720, 3))
  var day = new_day()
  for minute in [600, 600, 610] { day.record(Stamp(minute), trip(:arrival, 5)) }
  var expected = copy day.log
  tally = Tally { kind: :on_foot, riders: 2 }
  expected.insert(index, Entry { stamp: Stamp(at), event: :trip(Trip { tally, added: noon }) })
  day.add_missed(at, tally, noon)
  expect day.log == expected
}

test "a missed trip at 23:59 goes before the next morning's entries" {
  var day = new_day()
  late = LocalTime { date: time.Date.from_day_number(20_000), minute: 540 }
  day.record(Stamp(1439), trip(:arrival, 1))
  day.record(Stamp { at: 1439, later_date: late }, trip(:arrival, 3))
  day.add_missed(1439, Tally { kind: :arrival, riders: 2 }, Stamp { at: 1439, later_date: late })
  expect day.log.map(entry => entry.change()) == [1, 2, 3]
}

test "a missed trip needs someone in it, a time that has come, a free cabin and an open day" {
  var day = new_day()
  for event in [trip(:arrival, 9), departure_on(600)] { day.record(Stamp(600), event) }
  expect day.add_missed(610, departure_of(0), noon) fails Refusal.nobody_counted
  expect day.add_missed(721, departure_of(1), noon) fails Refusal.time_to_come
  expect day.add_missed(
    610,
    Tally { ..departure_of(1), cabin: 600 },
    noon,
  ) fails Refusal.cabin_taken(600)
  expect day.add_missed(
    610,
    Tally { kind: :arrival, walking_down: 1 },
    noon,
  ) fails Refusal.more_walking_than_arrived
  day.record(Stamp(700), :closing(Closing { explanation: "At the hut", signed_by: "AB" }))
  expect day.add_missed(610, departure_of(1), noon) fails Refusal.closed
  day.record(Stamp(720), :reopening)
  day.add_missed(710, departure_of(8), noon)
  expect day.up_top() == 0 and day.log.last()?.event == :reopening
}

test "a missed departure is held to the capacity of its own time" {
  var day = new_day()
  day.record(Stamp(600), trip(:on_foot, 90))
  day.record(Stamp(620), limit(10))
  day.record(Stamp(640), limit(16))
  (at, most) = each((619, 24), (620, 10), (639, 10), (640, 16))
  expect day.add_missed(at, departure_of(most + 1), noon) fails Refusal.over_capacity(most)
  day.add_missed(at, departure_of(most), noon)
}

test "a missed departure can't take people who came up later, until a correction adds its own" {
  var day = new_day()
  day.record(Stamp(600), trip(:arrival, 5))
  day.record(Stamp(620), trip(:departure, 4))
  day.record(Stamp(640), trip(:arrival, 8))
  expect day.add_missed(610, departure_of(3), noon) fails Refusal.gone_uncounted(2)
  day.record(
    Stamp(720),
    :correction(Correction { change: 2, reason: "From the hut", signed_by: "AB" }),
  )
  day.add_missed(610, departure_of(3), noon)
  expect day.up_top() == 8
}

// The line is held from 615 until 630, from 650 until that's lifted at 670, and from 700 on.
fn objection_around_holds(at: Minute, cabin: Minute) -> Refusal? {
  var day = new_day()
  day.record(Stamp(600), trip(:arrival, 9))
  day.hold_line(Stamp(605), Hold { from: 615, until: 630 })
  day.hold_line(Stamp(650), Hold { from: 650, until: none })
  day.record(Stamp(670), :lift(day.holds(670)[0]))
  day.hold_line(Stamp(700), Hold { from: 700, until: none })
  day.objection_to_missed(at, Tally { ..departure_of(1), cabin }, 720)
}

test objection_around_holds {
  614, 615 => none
  615, 615 => :line_was_held
  615, 600 => none
  629, 630 => :line_was_held
  630, 630 => none
  669, 660 => :line_was_held
  670, 660 => none
  699, 705 => none
  700, 705 => :line_was_held
}
