import ./entries { Closing, Hold }
import ./helpers { departure_on }

test "the sample opens busy, and ends with two people missing" {
  var sample = Sample()
  expect sample.shift.day.up_top() == 399 - 32 + 26 - 217 - 3
  sample.set_clock(final_minute)
  expect sample.shift.day.up_top() == 2
}

test "the day is the same however the clock reaches a time" (first: u16, second: u16) {
  var sample = Sample()
  for stop in [first, second] { sample.set_clock(first_minute + Int(stop) % 601) }
  sample.set_clock(hm(14, 40))
  expect sample == Sample()
}

test "a cabin that the visitor has tallied isn't counted again" {
  var sample = Sample()
  sample.shift.set_draft(Tally { kind: :arrival, riders: 1 })
  sample.shift.confirm(:arrival, Stamp(sample.clock))
  sample.set_clock(hm(14, 45))
  recent = sample.shift.day.log.filter(entry => entry.stamp.at >= hm(14, 40))
  expect recent.sum(entry => entry.riders(:arrival)) == 1
  expect recent.sum(entry => entry.riders(:departure)) == 13
}

test "the colleague follows a wind order" {
  var sample = Sample()
  sample.shift.day.record(
    Stamp(sample.clock),
    :order(Service { capacity: 10, last_cabin: hm(15, 15) }),
  )
  sample.set_clock(final_minute)
  later = sample.shift.day.log.filter(entry => entry.stamp.at > hm(14, 40))
  expect later.map(entry => entry.riders(:departure)).filter(riders => riders > 0) == [10, 10, 10]
}

test "going back keeps every earlier trip, even if a fix has taken the morning below zero" {
  var sample = Sample()
  sample.shift.day.record(Stamp(sample.clock), :correction(Correction { ..recount, change: 1 }))
  for index in 0..4 { sample.shift.day.fix_trip(index, Tally { kind: :arrival }) }
  morning = sample.shift.day.log.filter(entry => entry.stamp.at <= hm(12, 0))
  sample.set_clock(hm(12, 0))
  expect sample.shift.day.log == morning

  // At 09:50 the only trip left with anyone in it is a departure, which can't stand alone.
  sample.set_clock(hm(9, 50))
  expect sample.shift.day.log == morning[..4]
}

test "the colleague goes by the cabin that the visitor named, and not by when" {
  (named, hers) = each((hm(9, 30), hm(14, 45)), (hm(14, 45), hm(15, 0)), (hm(15, 0), hm(15, 15)))
  var sample = Sample()
  sample.shift.day.record(Stamp(sample.clock), departure_on(named))
  sample.set_clock(hm(15, 15))
  later = sample.shift.day.log.filter(entry => entry.stamp.at > hm(14, 40))
  expect later.filter_map(entry => entry.cabin()).first() == hers
}

test "until a hold is lifted, the colleague counts only walkers" {
  var sample = Sample()
  hold = Hold { from: sample.clock, until: none }
  sample.shift.day.hold_line(Stamp(sample.clock), hold)
  sample.set_clock(hm(15, 20))
  sample.shift.day.record(Stamp(sample.clock), :lift(hold))
  sample.set_clock(hm(15, 30))
  later = sample.shift.day.log.filter(entry => entry.stamp.at > hm(14, 40))
  expect later.filter_map(entry => entry.tally()?.kind)
    == [:on_foot, :on_foot, :arrival, :departure]
}

test "a missed trip stays until the clock goes back before its own time" {
  var sample = Sample()
  added = Stamp(sample.clock)
  sample.shift.day.add_missed(hm(13, 5), Tally { kind: :on_foot, riders: 3 }, added)
  sample.set_clock(hm(13, 5))
  expect sample.shift.day.log.last()?.added() == added
  for to in [hm(13, 4), hm(14, 40)] { sample.set_clock(to) }
  expect sample == Sample()
}

test "going back to when the day was closed closes it again, though a trip was added there" {
  var sample = Sample()
  sample.shift.close(
    Closing { explanation: "Only practicing", signed_by: "AB" },
    Stamp(sample.clock),
  )
  closed = copy sample.shift.day
  sample.set_clock(hm(14, 44))
  sample.shift.day.record(Stamp(hm(14, 43)), :reopening)
  added = Stamp(sample.clock)
  sample.shift.day.add_missed(hm(14, 41), Tally { kind: :on_foot, riders: 3 }, added)
  sample.set_clock(hm(14, 43))
  expect sample.shift.day.up_top() == 176
  sample.set_clock(hm(14, 42))
  expect sample.shift.day == closed
}
