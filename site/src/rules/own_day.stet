// The attendant's own day, which runs by her phone's clock.
import json { Json }
import time
import ./entries { Entry }
import ./minutes { LocalTime, Minute, Stamp, last_minute }
import ./shift { Shift }

// The id tells two days of one date apart. A day that an earlier release saved has none.
pub data OwnDay { id: Text? = none, date: time.Date, shift: Shift }
pub OwnDay is Json { is_saved = true }

// A day that's left open stops at midnight, or its cabins would seem to be running again. Nor does
// its time go back past an entry when the phone's clock does.
pub fn OwnDay.now(self, phone: LocalTime) -> Minute {
  claim result >= @shift.day.last_entry_at()
  claim if phone.date > @date { result == 23 * 60 + 59 }

  // A clock that ran behind the phone's would leave the headline calm after the call was due.
  claim result >= phone.minute

  // One that ran ahead would count cabins as gone while they were still to come.
  claim if phone.date <= @date and result > phone.minute {
    @shift.day.log.last()?.stamp.at == result
  }

  if phone.date > @date { return last_minute }
  @shift.day.time_of_next_entry(phone.minute)
}

pub fn OwnDay.stamp(self, phone: LocalTime) -> Stamp {
  Stamp { at: @now(phone), later_date: if phone.date > @date { phone } else { none } }
}

// The latest entry's date and time, if the day is open and the phone's clock is behind that. It
// needn't be the last entry, as those that follow a wrong date don't take that date.
pub fn OwnDay.log_ahead_of(self, phone: LocalTime) -> LocalTime? {
  spec log = @shift.day.log
  claim (result is none)
    == (@shift.day.is_closed() or every entry in log { not is_before(phone, @time_of(entry)) })
  claim if result is some(latest) {
    (any entry in log { @time_of(entry) == latest })
      and every entry in log { not is_before(latest, @time_of(entry)) }
  }

  if @shift.day.is_closed() { return none }
  var latest = copy phone
  for entry in @shift.day.log {
    if is_before(latest, @time_of(entry)) { latest = @time_of(entry) }
  }

  if latest == phone { none } else { latest }
}

fn OwnDay.time_of(self, entry: Entry) -> LocalTime {
  entry.stamp.later_date else LocalTime { date: @date, minute: entry.stamp.at }
}

fn is_before(one: LocalTime, other: LocalTime) -> Bool {
  one.date < other.date or (one.date == other.date and one.minute < other.minute)
}
