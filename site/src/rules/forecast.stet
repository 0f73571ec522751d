// Whether everyone will get down, and how long the call can be left.
import ./day { Day }
import ./entries { Capacity, Hold, Notice, Service }
import ./holds { is_held, is_on }
import ./minutes { Minute }
import ./pace { Pace, is_due, is_used_up }

pub data Cabin { at: Int, riders: Int }

// `cabins` has every remaining departure, with the crowd seated as late as it can be. Those who
// don't fit are `left_over`, and `extra_trips` would bring them down. Both skip the cabins that
// `holds` stop, and `held` has the times of those, as far as the last cabin.
pub data Forecast {
  crowd: Int,
  service: Service,
  cabins: List<Cabin>,
  left_over: Int,
  extra_trips: List<Cabin>,
  call_at: Int?,
  holds: List<Hold>,
  held: List<Minute>,
}

// `service` is the one in force, or one that's being tried. `boarding` is the cabin that has riders
// on the pad, and `tried` is a hold that isn't yet in force.
pub fn forecast(
  day: Day,
  service: Service,
  now: Minute,
  boarding: Minute? = none,
  tried: Hold? = none,
) -> Forecast {
  claim result.crowd == day.up_top() and result.service == service

  // It allows for each hold that's on or to come, and no other.
  claim every hold: Hold {
    result.holds.has(hold) == (day.holds(now).has(hold) or tried == hold)
  }

  // Everyone is in a cabin or left over, and nobody is left over while there's a seat.
  claim riders(result.cabins) + result.left_over == result.crowd
  claim result.left_over == max(0, result.crowd - result.cabins.size * service.capacity)

  // No seat is promised in a cabin that's overloaded, has gone, or leaves after closing.
  claim every cabin in result.cabins {
    0 <= cabin.riders <= service.capacity
      and (now <= cabin.at or boarding == cabin.at)
      and cabin.at <= service.last_cabin
  }

  // The cabins are the departures that are still to come, up to the last of the day.
  claim every cabin in result.cabins {
    is_to_come(day, service, now, boarding, result.holds, cabin.at)
  }

  // No departure is counted twice, and none is skipped.
  claim every i in 1..result.cabins.size { result.cabins[i - 1].at < result.cabins[i].at }
  claim every at in 0..=service.last_cabin {
    if is_to_come(day, service, now, boarding, result.holds, at) {
      any cabin in result.cabins { cabin.at == at }
    }
  }

  // The extra trips take all who are left over, and one fewer wouldn't.
  claim riders(result.extra_trips) == result.left_over
  claim every cabin in result.extra_trips { 0 < cabin.riders <= service.capacity }
  claim (result.extra_trips.size - 1) * service.capacity < result.left_over

  // They take each chance after the last cabin, once and with none skipped.
  claim every trip in result.extra_trips {
    trip.at > service.last_cabin and is_to_come(day, service, now, boarding, result.holds, trip.at)
  }

  claim every i in 1..result.extra_trips.size {
    result.extra_trips[i - 1].at < result.extra_trips[i].at
  }

  claim every at in service.last_cabin + 1..(result.extra_trips.last()?.at else 0) {
    if is_to_come(day, service, now, boarding, result.holds, at) {
      any trip in result.extra_trips { trip.at == at }
    }
  }

  // The call gives everyone who has a seat the full notice to reach it.
  claim every cabin in result.cabins {
    cabin.riders == 0 or (result.call_at is some(call) and call + day.timetable.notice <= cabin.at)
  }

  // There's a call only if someone has a seat. Were it a minute later, the cabins that people could
  // still reach wouldn't take them all.
  claim (result.call_at is none) == (result.left_over == result.crowd)
  claim every i, cabin in result.cabins {
    if result.call_at is some(call) and call + day.timetable.notice < cabin.at {
      (result.cabins.size - i) * service.capacity < result.crowd - result.left_over
    }
  }

  line = day.pace(service)
  var holds = day.holds(now)
  if tried is some(hold) { holds.push(hold) }

  unused_from = max(day.timetable.opens, line.unused_from(day.log))
  earliest = max(unused_from, earliest_counted(line, holds, now, boarding))

  // What's still to come is just what runs from then on.
  prove every at: Int {
    is_to_come(day, service, now, boarding, holds, at) == (at >= earliest and runs(line, holds, at))
  }

  times = running_times(line, holds, earliest)
  crowd = day.up_top()
  seated = min(crowd, times.size * service.capacity)
  left_over = crowd - seated
  extra = extra_times(
    line,
    holds,
    max(earliest, service.last_cabin + 1),
    left_over.ceil_div(service.capacity),
  )
  cabins = seat(seated, service.capacity, times)
  Forecast {
    crowd,
    service,
    call_at: latest_call(cabins, day.timetable.notice),
    cabins,
    left_over,
    extra_trips: seat(left_over, service.capacity, extra),
    held: line.all_day()
      .filter(at => unused_from <= at <= service.last_cabin and is_held(holds, at)),
    holds,
  }
}

spec fn riders(cabins: [Cabin]) -> Int { cabins.sum(cabin => cabin.riders) }

// Whether a cabin could still leave for this time, if the line ran on.
pub spec fn is_to_come(
  day: Day,
  service: Service,
  now: Minute,
  boarding: Minute?,
  holds: [Hold],
  at: Int,
) -> Bool {
  is_still_loading = boarding == at
    and now - at < day.timetable.interval
    and every hold in holds { not is_on(hold, now) }
  runs(day.pace(service), holds, at)
    and (at >= now or is_still_loading)
    and at >= day.timetable.opens
    and not is_used_up(day.log, day.pace(service), at)
}

spec fn runs(line: Pace, holds: [Hold], at: Int) -> Bool {
  is_due(line, at)
    and every hold in holds { not (hold.until is some(end) and hold.from <= at < end) }
}

// This is now, unless a late cabin is still being loaded.
fn earliest_counted(line: Pace, holds: [Hold], now: Minute, boarding: Minute?) -> Minute {
  due = boarding else return now
  is_still_loading = due < now < due + line.interval and line.has(due)
  if is_still_loading and not holds.any(hold => is_on(hold, now)) { due } else { now }
}

fn next_running(line: Pace, holds: [Hold], earliest: Int) -> Int {
  claim result >= earliest and runs(line, holds, result)
  claim every sooner in earliest..result { not runs(line, holds, sooner) }

  var at = line.first_from(earliest)
  while is_held(holds, at) { at = line.first_from(at + 1) }
  at
}

// Whether `times` has the cabins that run in `from..until`, in order.
spec fn lists_running(line: Pace, holds: [Hold], times: [Int], from: Int, until: Int) -> Bool {
  (every at in times { from <= at < until and runs(line, holds, at) })
    and (every at in from..until {
      if runs(line, holds, at) { times.has(at) }
    })
    and every i in 1..times.size { times[i - 1] < times[i] }
}

// The cabins that run from `earliest` to the last of the day.
fn running_times(line: Pace, holds: [Hold], earliest: Int) -> List<Int> {
  claim lists_running(line, holds, result, earliest, line.last_cabin + 1)

  var times = List<Int>(), at = next_running(line, holds, earliest)
  while at <= line.last_cabin {
    // `at` runs, and every cabin that runs before it has been listed.
    invariant at >= earliest and runs(line, holds, at)
    invariant lists_running(line, holds, times, earliest, min(at, line.last_cabin + 1))

    times.push(at)
    at = next_running(line, holds, at + 1)
  }

  times
}

// The first `count` that could run from `earliest` on.
fn extra_times(line: Pace, holds: [Hold], earliest: Int, count: Int) -> List<Int> {
  claim result.size == max(0, count)
  claim lists_running(
    line,
    holds,
    result,
    earliest,
    if result.last() is some(last) { last + 1 } else { earliest },
  )

  var times = List<Int>(), at = next_running(line, holds, earliest)
  while times.size < count {
    invariant at >= earliest and runs(line, holds, at)
    invariant lists_running(line, holds, times, earliest, at)

    times.push(at)
    at = next_running(line, holds, at + 1)
  }

  times
}

// Seats the people in the last few cabins. Any spare seats are in the very last one, where
// stragglers can use them.
fn seat(people: Int, capacity: Capacity, times: [Int]) -> List<Cabin> {
  require 0 <= people <= times.size * capacity
  claim result.size == times.size and riders(result) == people
  claim every i, cabin in result { 0 <= cabin.riders <= capacity and cabin.at == times[i] }

  // A cabin is used only if those after it couldn't take everyone.
  claim every i, cabin in result {
    (cabin.riders > 0) == ((times.size - i - 1) * capacity < people)
  }

  spare_cabins = times.size - people.ceil_div(capacity)
  var cabins = List<Cabin>(), waiting = people
  for i, at in times {
    invariant riders(cabins) + waiting == people
    invariant waiting == max(0, people - max(0, i - spare_cabins) * capacity)

    boarding = if i < spare_cabins { 0 } else { min(waiting, capacity) }
    cabins.push(Cabin { at, riders: boarding })
    waiting -= boarding
  }

  cabins
}

fn latest_call(cabins: [Cabin], notice: Notice) -> Int? {
  first_needed = try cabins.first_where(cabin => cabin.riders > 0)
  first_needed.at - notice
}

pub fn Forecast.needed_cabins(self) -> List<Cabin> { @cabins.filter(cabin => cabin.riders > 0) }

pub fn Forecast.seats(self) -> Int { @cabins.size * @service.capacity }

// The held cabins between this one and the one before it. `index` may be one past the last.
pub fn Forecast.held_before(self, index: Size) -> List<Minute> {
  after = if index == 0 { -1 } else { @cabins[index - 1].at }
  before = @cabins.get(index)?.at else (@service.last_cabin + 1)
  @held.filter(at => after < at < before)
}

pub fn Forecast.is_last_cabin_held(self) -> Bool { @held.last() == @service.last_cabin }

// Under a hold until further notice, the forecast is as if the line restarted now.
pub fn Forecast.awaits_restart(self) -> Bool { @holds.any(hold => hold.until is none) }
