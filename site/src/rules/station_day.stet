// A real day at the attendant's own station, which runs by her phone's clock.
import json { Json }
import time
import ./minutes { Minute, last_minute }
import ./shift { Shift }

// This many stay well within the few megabytes that a browser gives a page.
const reports_kept = 60

pub data LocalTime { date: time.Date, minute: Minute }

// The id tells two days of one date apart. A day that an earlier release saved has none.
pub data StationDay { id: Text? = none, date: time.Date, shift: Shift }
pub StationDay is Json

// A day that's left open stops at midnight, or its cabins would seem to be running again. Nor does
// its time go back past an entry when the phone's clock does.
pub fn StationDay.now(self, phone: LocalTime) -> Minute {
  claim result >= @shift.day.last_entry_at()
  claim if phone.date > @date { result == 23 * 60 + 59 }

  // A clock that ran behind the phone's would leave the headline calm after the call was due.
  claim result >= phone.minute

  // One that ran ahead would count cabins as gone while they were still to come.
  claim if phone.date <= @date and result > phone.minute { @shift.day.log.last()?.at == result }

  if phone.date > @date { return last_minute }
  max(phone.minute, @shift.day.last_entry_at())
}

// The newest is first. That can be this day already, if the next one then failed to start.
pub fn file_report(edit filed: List<StationDay>, closed: StationDay) {
  claim filed.first() == closed and filed.size <= 60

  // Filing a day again leaves no earlier report of it.
  claim if closed.id is not none
      and every i in 1..old filed.size { (old filed)[i].id != closed.id } {
    every i in 1..filed.size { filed[i].id != closed.id }
  }

  // No other day is lost from among the newest 59.
  claim every i, earlier in old filed {
    if i < 59 and (earlier.id is none or earlier.id != closed.id) { filed.has(earlier) }
  }

  has_same_id = closed.id is not none and filed.first()?.id == closed.id
  if has_same_id or filed.first() == closed { filed[0] = closed } else { filed.insert(0, closed) }
  filed.truncate(reports_kept)
}
