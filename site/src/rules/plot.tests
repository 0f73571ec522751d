import ./entries { Event, Service }
import ./forecast { forecast }
import ./helpers { new_day, trip }

test "people who swap places in one minute make no peak, and a tie goes to the first" {
  var day = new_day()
  expect peak(day) is none
  day.record(600, trip(:arrival, 10))
  day.record(615, trip(:arrival, 8))
  day.record(615, trip(:departure, 8))
  expect peak(day) == Point { at: 600, count: 10 }
}

test "every point of any day is inside the axes" (
  events: List<(Minute, Event)>,
  service: Service,
  clock: Minute,
) {
  var day = new_day()
  for (at, event) in events {
    day.record(at, event) catch _ {}
  }

  now = max(clock, day.last_entry_at())
  drawn = plot(day, forecast(day, service, now), now)
  for point in drawn.recorded + drawn.planned + drawn.extra {
    expect drawn.times.low <= point.at <= drawn.times.high
    expect drawn.counts.low <= point.count <= drawn.counts.high
  }

  expect 1 <= drawn.counts.ticks().size <= 6
}
