import ./day { Timetable }
import ./entries { Headcount, Kind, Tally, Trip }
import ./minutes { hm }

const usual = Service { capacity: 20, last_cabin: hm(17, 0) }

fn day_with(crowd: Headcount, interval: Interval = 15) -> Day {
  var day = Day(Timetable { opens: hm(9, 0), interval, notice: 10, service: usual })
  record(edit day, 0, :on_foot, crowd)
  day
}

fn record(edit day: Day, at: Minute, kind: Kind, count: Headcount) {
  day.record(at, :trip(Trip { tally: Tally { kind, riders: count } }))
}

test "the crowd takes the last cabins, and is called ahead of the first of them" {
  plan = forecast(day_with(45), usual, hm(15, 50))
  expect plan.cabins.map(cabin => cabin.riders) == [0, 0, 20, 20, 5]
  expect plan.cabins[0].at == hm(16, 0) and plan.call_at == hm(16, 20)
  expect plan.left_over == 0 and plan.extra_trips.is_empty()
}

test "an early closure with light loads needs extra trips" {
  plan = forecast(day_with(45), Service { capacity: 12, last_cabin: hm(16, 15) }, hm(15, 50))
  expect plan.left_over == 21
  expect plan.extra_trips
    == [Cabin { at: hm(16, 30), riders: 12 }, Cabin { at: hm(16, 45), riders: 9 }]
}

test "a cabin that has left isn't counted again, whether it was early, on time or late" {
  var day = day_with(45)
  left_at = hm(16, each(23, 30, 37))
  record(edit day, left_at, :departure, 5)
  expect forecast(day, usual, left_at).cabins.map(cabin => cabin.at) == [hm(16, 45), hm(17, 0)]
}

test "after the last cabin, extra trips start from now" {
  plan = forecast(day_with(3), usual, hm(17, 40))
  expect plan.cabins.is_empty() and plan.call_at is none
  expect plan.extra_trips == [Cabin { at: hm(17, 45), riders: 3 }]
}

test "matches a search of every minute" (
  crowd: Headcount,
  interval: Interval,
  service: Service,
  now: Minute,
) {
  var seats = 0, latest: Int? = none
  for at in reverse max(now, hm(9, 0))..=service.last_cabin {
    if (service.last_cabin - at) % interval == 0 { seats += service.capacity }
    if latest is none and 0 < crowd <= seats { latest = at - 10 }
  }

  plan = forecast(day_with(crowd, interval), service, now)
  expect plan.seats() == seats
  if crowd <= seats { expect plan.call_at == latest }
}
