// Times of day, counted in minutes from midnight.

pub const last_minute = 24 * 60 - 1

pub type Minute = Int where 0 <= it <= last_minute

pub fn hm(hour: Int, minute: Int) -> Minute { hour * 60 + minute }

// A forecast can run on past midnight, so this takes more than a Minute.
pub fn clock_text(at: Int) -> Text {
  if at > last_minute { return "past midnight" }
  "{(at / 60).zero_pad(2)}:{(at % 60).zero_pad(2)}"
}

expect clock_text(hm(9, 5)) == "09:05"
expect clock_text(last_minute) == "23:59"
expect clock_text(last_minute + 1) == "past midnight"
