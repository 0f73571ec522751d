// Times of day, counted in minutes from midnight.
import json { Json }
import time

pub const last_minute = 24 * 60 - 1

pub type Minute = Int where 0 <= it <= last_minute

pub data LocalTime { date: time.Date, minute: Minute }

// When something was put in a day's log. `at` is by the day's clock, which stops at 23:59. After
// that day, `later_date` is what the phone said.
pub data Stamp { at: Minute, later_date: LocalTime? = none }
pub Stamp is Json { later_date as "late" }

pub fn Stamp.new(at: Minute) -> Stamp { Stamp { at } }

pub fn hm(hour: Int, minute: Int) -> Minute { hour * 60 + minute }

// A forecast can run on past midnight, so this takes more than a Minute.
pub fn clock_text(at: Int) -> Text {
  if at > last_minute { return "past midnight" }
  "{(at / 60).zero_pad(2)}:{(at % 60).zero_pad(2)}"
}

// A date and time, with its year unless that's the one given.
pub fn dated_text(local: LocalTime, usual_year: Int) -> Text {
  year = if local.date.year == usual_year { "" } else { ", {local.date.year}" }
  "{time.month_names[local.date.month - 1]} {local.date.day}{year}, {clock_text(local.minute)}"
}

pub fn Stamp.time_text(self) -> Text {
  phone = @later_date else return clock_text(@at)
  dated_text(phone, phone.date.year)
}

// The same, for use in a sentence.
pub fn Stamp.when_text(self) -> Text {
  if @later_date is none { "at {@time_text()}" } else { "on {@time_text()}" }
}

expect clock_text(hm(9, 5)) == "09:05"
expect clock_text(last_minute) == "23:59"
expect clock_text(last_minute + 1) == "past midnight"
