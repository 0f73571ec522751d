// Whether everyone will get down, and how long the call can be left.
import ./day { Day }
import ./entries { Capacity, Interval, Notice, Service }
import ./minutes { Minute }
import ./pace { is_used_up }

pub data Cabin { at: Int, riders: Int }

// `cabins` has every remaining departure, with the crowd seated as late as it can be. Those who
// don't fit are `left_over`, and `extra_trips` would bring them down.
pub data Forecast {
  crowd: Int,
  service: Service,
  cabins: List<Cabin>,
  left_over: Int,
  extra_trips: List<Cabin>,
  call_at: Int?,
}

// `service` is the one in force, or one that's being tried. `boarding` is the cabin that has riders
// on the pad.
pub fn forecast(day: Day, service: Service, now: Minute, boarding: Minute? = none) -> Forecast {
  claim result.crowd == day.up_top() and result.service == service

  // Everyone is in a cabin or left over, and nobody is left over while there's a seat.
  claim riders(result.cabins) + result.left_over == result.crowd
  claim result.left_over == max(0, result.crowd - result.cabins.size * service.capacity)

  // No seat is promised in a cabin that's overloaded, has gone, or leaves after closing.
  claim every cabin in result.cabins {
    0 <= cabin.riders <= service.capacity
      and (now <= cabin.at or boarding == cabin.at)
      and cabin.at <= service.last_cabin
  }

  // The cabins run from the first departure that's still to come, to the last of the day.
  claim every cabin in result.cabins { is_to_come(day, service, now, boarding, cabin.at) }
  spec before_first = service.last_cabin - result.cabins.size * day.timetable.interval
  claim not is_to_come(day, service, now, boarding, before_first)
  claim if result.cabins.last() is some(cabin) { cabin.at == service.last_cabin }

  // No departure is counted twice, and none is skipped.
  claim every i in 1..result.cabins.size {
    result.cabins[i].at == result.cabins[i - 1].at + day.timetable.interval
  }

  // The extra trips take all who are left over, and one fewer wouldn't.
  claim riders(result.extra_trips) == result.left_over
  claim every cabin in result.extra_trips { 0 < cabin.riders <= service.capacity }
  claim (result.extra_trips.size - 1) * service.capacity < result.left_over

  // They start at the first chance after the last cabin, and keep the timetable's pace.
  claim if result.extra_trips.first() is some(trip) {
    sooner = trip.at - day.timetable.interval
    trip.at > service.last_cabin
      and is_to_come(day, service, now, boarding, trip.at)
      and (sooner == service.last_cabin or not is_to_come(day, service, now, boarding, sooner))
  }

  claim every i in 1..result.extra_trips.size {
    result.extra_trips[i].at == result.extra_trips[i - 1].at + day.timetable.interval
  }

  // The call gives everyone who has a seat the full notice to reach it.
  claim every cabin in result.cabins {
    cabin.riders == 0 or (result.call_at is some(call) and call + day.timetable.notice <= cabin.at)
  }

  // There's a call only if someone has a seat. Were it a minute later, the cabins that people could
  // still reach wouldn't take them all.
  claim (result.call_at is none) == (result.left_over == result.crowd)
  claim every i, cabin in result.cabins {
    if result.call_at is some(call) and call + day.timetable.notice < cabin.at {
      (result.cabins.size - i) * service.capacity < result.crowd - result.left_over
    }
  }

  interval = day.timetable.interval
  line = day.pace(service)
  earliest = match boarding {
    some(due) if due < now < due + interval and line.has(due) => due
    else => now
  }

  first = line.first_from(max(max(earliest, day.timetable.opens), line.unused_from(day.log)))
  count = max(0, (service.last_cabin - first).floor_div(interval) + 1)
  crowd = day.up_top()
  seated = min(crowd, count * service.capacity)
  left_over = crowd - seated
  extra_count = left_over.ceil_div(service.capacity)
  cabins = seat(seated, service.capacity, first, interval, count)
  Forecast {
    crowd,
    service,
    call_at: latest_call(cabins, day.timetable.notice),
    cabins,
    left_over,
    extra_trips: seat(left_over, service.capacity, first + count * interval, interval, extra_count),
  }
}

spec fn riders(cabins: [Cabin]) -> Int { cabins.sum(cabin => cabin.riders) }

// Whether a cabin could still leave at this time, if the line ran on.
pub spec fn is_to_come(
  day: Day,
  service: Service,
  now: Minute,
  boarding: Minute?,
  at: Int,
) -> Bool {
  (service.last_cabin - at).floor_mod(day.timetable.interval) == 0
    and (at >= now or (boarding == at and now - at < day.timetable.interval))
    and at >= day.timetable.opens
    and not is_used_up(day.log, day.pace(service), at)
}

// Seats the people in the last few of `count` cabins. Any spare seats are in the very last one,
// where stragglers can use them.
fn seat(
  people: Int,
  capacity: Capacity,
  first: Int,
  interval: Interval,
  count: Int,
) -> List<Cabin> {
  require 0 <= people <= count * capacity
  claim result.size == count and riders(result) == people
  claim every i, cabin in result {
    0 <= cabin.riders <= capacity and cabin.at == first + i * interval
  }

  // A cabin is used only if those after it couldn't take everyone.
  claim every i, cabin in result { (cabin.riders > 0) == ((count - i - 1) * capacity < people) }

  spare_cabins = count - people.ceil_div(capacity)
  var cabins = List<Cabin>(), waiting = people
  for i in 0..count {
    invariant riders(cabins) + waiting == people
    invariant waiting == max(0, people - max(0, i - spare_cabins) * capacity)

    boarding = if i < spare_cabins { 0 } else { min(waiting, capacity) }
    cabins.push(Cabin { at: first + i * interval, riders: boarding })
    waiting -= boarding
  }

  cabins
}

fn latest_call(cabins: [Cabin], notice: Notice) -> Int? {
  first_needed = try cabins.first_where(cabin => cabin.riders > 0)
  first_needed.at - notice
}

pub fn Forecast.needed_cabins(self) -> List<Cabin> { @cabins.filter(cabin => cabin.riders > 0) }

pub fn Forecast.seats(self) -> Int { @cabins.size * @service.capacity }
