import ./entries { Headcount, Interval, Kind, Tally, Timetable, Trip }
import ./helpers { departure_on }
import ./minutes { Stamp, hm }

const usual = Service { capacity: 20, last_cabin: hm(17, 0) }

fn day_with(crowd: Headcount, interval: Interval = 15) -> Day {
  var day = Day(Timetable { opens: hm(9, 0), interval, notice: 10, service: usual })
  record(edit day, 0, :on_foot, crowd)
  day
}

fn record(edit day: Day, at: Minute, kind: Kind, count: Headcount) {
  day.record(Stamp(at), :trip(Trip { tally: Tally { kind, riders: count } }))
}

test "the crowd takes the last cabins, and is called ahead of the first of them" {
  plan = forecast(day_with(45), usual, hm(15, 50))
  expect plan.cabins.map(cabin => cabin.riders) == [0, 0, 20, 20, 5]
  expect plan.cabins[0].at == hm(16, 0) and plan.call_at == hm(16, 20)
  expect plan.left_over == 0 and plan.extra_trips.is_empty()
}

test "an early closure with light loads needs extra trips" {
  plan = forecast(day_with(45), Service { capacity: 12, last_cabin: hm(16, 15) }, hm(15, 50))
  expect plan.left_over == 21
  expect plan.extra_trips
    == [Cabin { at: hm(16, 30), riders: 12 }, Cabin { at: hm(16, 45), riders: 9 }]
}

test "a cabin that has left isn't counted again, whether it was early, on time or late" {
  var day = day_with(45)
  left_at = hm(16, each(23, 30, 37))
  record(edit day, left_at, :departure, 5)
  expect forecast(day, usual, left_at).cabins.map(cabin => cabin.at) == [hm(16, 45), hm(17, 0)]
}

test "after the last cabin, extra trips start from now" {
  plan = forecast(day_with(3), usual, hm(17, 40))
  expect plan.cabins.is_empty() and plan.call_at is none
  expect plan.extra_trips == [Cabin { at: hm(17, 45), riders: 3 }]
}

test "matches a search of every minute" (
  crowd: Headcount,
  interval: Interval,
  service: Service,
  now: Minute,
) {
  var seats = 0, latest: Int? = none
  for at in reverse max(now, hm(9, 0))..=service.last_cabin {
    if (service.last_cabin - at) % interval == 0 { seats += service.capacity }
    if latest is none and 0 < crowd <= seats { latest = at - 10 }
  }

  plan = forecast(day_with(crowd, interval), service, now)
  expect plan.seats() == seats
  if crowd <= seats { expect plan.call_at == latest }
}

test "a departure halfway between two cabins uses up the later, so no seat is promised twice" {
  var day = day_with(45, interval: 10)
  (minute, next) = each((34, 40), (35, 50))
  record(edit day, hm(16, minute), :departure, 5)
  expect forecast(day, usual, hm(16, minute)).cabins[0].at == hm(16, next)
}

test "a departure that's struck out gives its cabin back" {
  var day = day_with(45)
  record(edit day, hm(16, 58), :departure, 5)
  expect forecast(day, usual, hm(16, 58)).cabins.is_empty()
  day.fix_trip(1, Tally { kind: :departure })
  expect forecast(day, usual, hm(16, 58)).cabins == [Cabin { at: hm(17, 0), riders: 20 }]
}

type MinutesAgo = Int where 0 <= it <= 60
type FewRiders = Int where 0 <= it <= 3

// The trips are drawn close to now, since only those can use up a cabin that isn't yet due.
test "after recent trips, matches a search of every minute" (
  crowd: Headcount,
  interval: Interval,
  notice: Notice,
  service: Service,
  trips: List<(MinutesAgo, Kind, FewRiders)>,
  before_closing: i8,
) {
  now = (service.last_cabin - before_closing).clamp(0, hm(23, 59))
  var day = Day(Timetable { opens: 0, interval, notice, service: usual })
  record(edit day, 0, :on_foot, crowd)

  // These are the line's times, from before midnight until any crowd would be down.
  var times = List<Int>()
  for at in -60..hm(23, 59) + (day.up_top() + 3 * trips.size + 3) * interval {
    if (service.last_cabin - at) % interval == 0 { times.push(at) }
  }

  var used_until = -60
  for (ago, kind, count) in trips.sorted_by(trip => -trip.0) {
    left_at = max(0, now - ago)
    if kind == :departure and count > day.up_top() { continue }
    record(edit day, left_at, kind, count)
    if kind == :departure and count > 0 {
      used_until = times.min_by(at => ((at - left_at).abs(), -at)) else panic("there are no times")
    }
  }

  remaining = times.filter(at => at >= now and at > used_until)
  regular = remaining.filter(at => at <= service.last_cabin)
  var waiting = day.up_top(), call: Int? = none, extra = List<Cabin>()
  for at in reverse regular {
    if waiting > 0 { call = at - notice }
    waiting -= service.capacity
  }

  for at in remaining[regular.size..] {
    if waiting > 0 {
      extra.push(Cabin { at, riders: min(waiting, service.capacity) })
    }

    waiting -= service.capacity
  }

  plan = forecast(day, service, now)
  expect plan.cabins.map(cabin => cabin.at) == regular
  expect plan.call_at == call
  expect plan.extra_trips == extra
}

test "at every interval, a departure uses up the nearest cabin and no other" {
  for interval in 2..=60 {
    due = usual.last_cabin - 2 * interval
    for left_at in due - interval / 2..=due + (interval - 1) / 2 {
      var day = day_with(45, interval)
      record(edit day, left_at, :departure, 1)
      expect forecast(day, usual, left_at).cabins.map(cabin => cabin.at)
        == [due + interval, usual.last_cabin]
    }
  }
}

fn cabins_left(day: Day, now: Minute) -> List<Int> {
  forecast(day, day.service(), now).cabins.map(cabin => cabin.at)
}

test "a departure uses up the cabin that it names and those before it, whenever it's confirmed" {
  var day = day_with(45)
  day.record(Stamp(hm(16, 14)), departure_on(hm(16, 0)))
  expect cabins_left(day, hm(16, 14)).first() == hm(16, 15)
  day.record(Stamp(hm(16, 14)), departure_on(hm(16, 45)))
  day.record(Stamp(hm(16, 14)), departure_on(hm(15, 0)))
  expect cabins_left(day, hm(16, 14)) == [hm(17, 0)]
}

test "a departure whose cabin is mended off the pace uses up the one nearest its own time" {
  var day = day_with(45)
  day.record(Stamp(hm(16, 28)), departure_on(hm(16, 15)))
  day.fix_timetable(Stamp(hm(16, 28)), Timetable { ..day.timetable, interval: 10 })
  expect cabins_left(day, hm(16, 28)).first() == hm(16, 40)
  day.fix_timetable(Stamp(hm(16, 28)), Timetable { ..day.timetable, interval: 5 })
  expect cabins_left(day, hm(16, 28)).first() == hm(16, 30)
}

fn first_cabin_while_boarding(boarding: Minute, used: Minute, now: Minute) -> Int? {
  var day = day_with(45)
  day.record(Stamp(0), departure_on(used))
  plan = forecast(day, usual, now, boarding: boarding)
  (plan.cabins + plan.extra_trips).first()?.at
}

test first_cabin_while_boarding {
  hm(16, 0), 0, hm(16, 14)        => hm(16, 0)
  hm(16, 0), 0, hm(16, 15)        => hm(16, 15)
  hm(16, 0), hm(16, 0), hm(16, 1) => hm(16, 15)
  hm(15, 59), 0, hm(16, 1)        => hm(16, 15)
  hm(16, 45), 0, hm(16, 1)        => hm(16, 15)
  hm(8, 45), 0, hm(8, 46)         => hm(9, 0)
  hm(17, 15), 0, hm(17, 16)       => hm(17, 15)
}

test "the seats, the call and the extra trips skip held cabins" {
  var day = day_with(45)
  day.hold_line(Stamp(hm(16, 0)), Hold { from: hm(16, 30), until: hm(17, 0) })
  plan = forecast(day, usual, hm(16, 0))
  expect plan.needed_cabins().map(cabin => cabin.at) == [hm(16, 0), hm(16, 15), hm(17, 0)]
  expect plan.call_at == hm(15, 50) and plan.held == [hm(16, 30), hm(16, 45)]

  trial = forecast(day, usual, hm(16, 16), tried: Hold { from: hm(17, 20), until: hm(17, 40) })
  expect trial.extra_trips.map(trip => trip.at) == [hm(17, 15), hm(17, 45)]
}

test "a late cabin isn't counted once a hold is on" {
  var day = day_with(45)
  day.hold_line(Stamp(hm(16, 46)), Hold { from: hm(16, 47), until: hm(16, 49) })
  (minute, left) = each((46, 2), (47, 1), (49, 2))
  expect forecast(day, usual, hm(16, minute), boarding: hm(16, 45)).cabins.size == left
}
