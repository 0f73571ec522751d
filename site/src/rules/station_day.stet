// A real day at the attendant's own station, which runs by her phone's clock.
import json { Json }
import time
import ./minutes { LocalTime, Minute, last_minute }
import ./shift { Shift }

// The id tells two days of one date apart. A day that an earlier release saved has none.
pub data StationDay { id: Text? = none, date: time.Date, shift: Shift }
pub StationDay is Json { is_saved = true }

// A day that's left open stops at midnight, or its cabins would seem to be running again. Nor does
// its time go back past an entry when the phone's clock does.
pub fn StationDay.now(self, phone: LocalTime) -> Minute {
  claim result >= @shift.day.last_entry_at()
  claim if phone.date > @date { result == 23 * 60 + 59 }

  // A clock that ran behind the phone's would leave the headline calm after the call was due.
  claim result >= phone.minute

  // One that ran ahead would count cabins as gone while they were still to come.
  claim if phone.date <= @date and result > phone.minute { @shift.day.log.last()?.at == result }

  if phone.date > @date { return last_minute }
  max(phone.minute, @shift.day.last_entry_at())
}

// What an entry needs beside `now`, to say when it was really made.
pub fn StationDay.late(self, phone: LocalTime) -> LocalTime? {
  if phone.date > @date { phone } else { none }
}
