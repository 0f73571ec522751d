import ./entries { Closing, Event, Service }
import ./forecast { forecast }
import ./helpers { new_day, trip }
import ./minutes { Stamp }

test "people who swap places in one minute make no peak, and a tie goes to the first" {
  var day = new_day()
  expect peak(day) is none
  day.record(Stamp(600), trip(:arrival, 10))
  day.record(Stamp(615), trip(:arrival, 8))
  day.record(Stamp(615), trip(:departure, 8))
  expect peak(day) == Crowd { stamp: Stamp(600), count: 10 }
}

test "every point of any day is inside the axes" (
  events: List<(Minute, Event)>,
  service: Service,
  clock: Minute,
) {
  var day = new_day()
  for (at, event) in events {
    day.record(Stamp(at), event) catch _ {}
  }

  now = max(clock, day.last_entry_at())
  drawn = plot(day, forecast(day, service, now), now)
  for point in drawn.recorded + drawn.planned + drawn.extra {
    expect drawn.times.low <= point.at <= drawn.times.high
    expect drawn.counts.low <= point.count <= drawn.counts.high
  }

  for band in drawn.held { expect band.from <= band.until <= drawn.times.high }
  expect 1 <= drawn.counts.ticks().size <= 6
}

fn bands_at(day: Day, now: Minute) -> List<(Int, Int)> {
  plot(day, forecast(day, day.service(), now), now).held
    .map(band => (band.from, band.until))
    .sorted()
}

test "each hold is shaded until it ended or was lifted, or the day closed" {
  var day = new_day()
  for (from, until) in [(600, 610), (605, 700), (650, 660), (690, 720), (800, 810)] {
    day.hold_line(Stamp(600), Hold { from, until })
  }

  for hold in day.holds(620)[..2] { day.record(Stamp(620), :lift(hold)) }
  day.hold_line(Stamp(630), Hold { from: 630, until: none })
  expect bands_at(day, 640) == [(600, 610), (605, 620), (630, 640), (690, 720), (800, 810)]
  day.record(Stamp(700), :closing(Closing { explanation: none, signed_by: "AB" }))
  expect bands_at(day, each(700, 900)) == [(600, 610), (605, 620), (630, 700), (690, 700)]
}
