// Times of day, counted in minutes from midnight.
import time

pub const last_minute = 24 * 60 - 1

pub type Minute = Int where 0 <= it <= last_minute

pub data LocalTime { date: time.Date, minute: Minute }

pub fn hm(hour: Int, minute: Int) -> Minute { hour * 60 + minute }

// A forecast can run on past midnight, so this takes more than a Minute.
pub fn clock_text(at: Int) -> Text {
  if at > last_minute { return "past midnight" }
  "{(at / 60).zero_pad(2)}:{(at % 60).zero_pad(2)}"
}

// A date and time, with its year unless that's the one given.
pub fn dated_text(local: LocalTime, usual_year: Int) -> Text {
  year = if local.date.year == usual_year { "" } else { ", {local.date.year}" }
  "{time.month_names[local.date.month - 1]} {local.date.day}{year}, {clock_text(local.minute)}"
}

// An entry's time, which has a date if it was made after its day's.
pub fn time_text(at: Int, late: LocalTime?) -> Text {
  phone = late else return clock_text(at)
  dated_text(phone, phone.date.year)
}

// The same, for use in a sentence.
pub fn when_text(at: Int, late: LocalTime?) -> Text {
  if late is none { "at {time_text(at, late)}" } else { "on {time_text(at, late)}" }
}

expect clock_text(hm(9, 5)) == "09:05"
expect clock_text(last_minute) == "23:59"
expect clock_text(last_minute + 1) == "past midnight"
