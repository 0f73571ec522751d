import ./helpers { departure_on, new_day, trip }
import ./minutes { hm }

// Cabins leave every 15 minutes, from 09:00 to 17:00.
fn named_after(used: Minute?, now: Minute) -> Minute? {
  var day = new_day()
  day.record(0, trip(:arrival, 9))
  if used is some(cabin) { day.record(now, departure_on(cabin)) }
  nearest_cabin(day, now)
}

test named_after {
  none, hm(12, 7)        => hm(12, 0)
  none, hm(12, 8)        => hm(12, 15)
  none, hm(0, 1)         => hm(0, 0)
  none, hm(18, 29)       => hm(18, 30)
  none, hm(23, 59)       => hm(23, 45)
  hm(12, 0), hm(12, 0)   => hm(12, 15)
  hm(13, 0), hm(12, 0)   => hm(13, 15)
  hm(23, 45), hm(23, 50) => none
}
