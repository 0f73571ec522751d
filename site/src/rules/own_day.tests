import ./helpers { new_day, trip }
import ./minutes { hm }

fn march(day: Int) -> time.Date {
  time.Date.parse("2027-03-{day.zero_pad(2)}") else panic("there's no such day")
}

// The day is March 2, and its last entry was at 10:00.
fn time_when_phone_says(day: Int, minute: Minute) -> Minute {
  var shift = Shift { day: new_day() }
  shift.day.record(Stamp(hm(10, 0)), trip(:arrival, 1))
  OwnDay { date: march(2), shift }.now(LocalTime { date: march(day), minute })
}

test time_when_phone_says {
  2, hm(10, 1) => hm(10, 1)
  2, hm(9, 0)  => hm(10, 0)
  1, hm(23, 0) => hm(23, 0)
  1, hm(9, 0)  => hm(10, 0)
  3, hm(0, 0)  => hm(23, 59)
}
