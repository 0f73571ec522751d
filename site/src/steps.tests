// Steps and readings that the page tests share.
import test_tabs { BrowserTab, css, open_blank_tab, wait }
import time
import ./rules/minutes { hm }

pub fn shown(tab: BrowserTab, selector: Str) -> Text { tab.texts(css(selector)).join(" | ") }

pub fn up_top(tab: BrowserTab) -> Text { shown(tab, ".present b") }

pub fn named_cabin(tab: BrowserTab) -> Text { shown(tab, ".cabin-picker output") }

// What a trip's form says under its counts.
pub fn verdict(tab: BrowserTab) -> Text { shown(tab, "dialog form > p") }

pub fn click_all(tab: BrowserTab, labels: [Str]) {
  for label in labels { tab.click(label) }
}

// Every tab on her own day opens here. Japan is nine hours ahead of UTC all year, so a page that
// went by UTC, and not by the phone's zone, would show the wrong time.
pub fn open_in_japan() -> BrowserTab {
  tab = open_blank_tab()
  tab.set_time_zone("Asia/Tokyo")
  tab.visit("/")
  tab
}

// Opens the setup at 16:00 local time, which is 07:00 UTC.
pub fn open_setup() -> BrowserTab {
  tab = open_in_japan()
  since_midnight = time.time_of_day(Clock.now()).ms_since_midnight()
  wait(Duration.from_ms((7h.ms() - since_midnight).floor_mod(24h.ms())))
  tab.click("My own day")
  tab
}

// It's March 2, with a cabin every 10 minutes until 17:05, and 20 minutes' notice.
pub fn open_empty_day(capacity: Int = 6) -> BrowserTab {
  tab = open_setup()
  tab.type("Last cabin down", "17:05")
  tab.type("Minutes between cabins", "10")
  tab.type("Cabin capacity", "{capacity}")
  tab.type("Minutes for people to come when called", "20")
  tab.click("Start counting")
  expect shown(tab, "h1") == "Nobody needs a ride down"
  tab
}

// That day, with 13 people up top.
pub fn open_own_day(capacity: Int = 6) -> BrowserTab {
  tab = open_empty_day(capacity)
  tap_in(tab, 13, "got off")
  tab.click("Confirm arrival")
  tab
}

// Closes a tab at 16:00 on March 2, and opens another at 09:00 on March 3.
pub fn open_next_morning(evening: BrowserTab) -> BrowserTab {
  evening.close()
  wait(17h)
  open_in_japan()
}

// Waits until the page has seen that time on the phone's clock, later on the same day.
pub fn wait_until(hour: Int, minute: Int) {
  in_japan = time.time_of_day(Clock.now() + 9h).ms_since_midnight()
  wait(1m * hm(hour, minute) + 10s - Duration.from_ms(in_japan))
}

pub fn set_clock(tab: BrowserTab, hour: Int, minute: Int) {
  tab.type("Sample clock", "{hm(hour, minute)}")
}

pub fn tap_in(tab: BrowserTab, count: Int, label: Str) {
  for _ in 0..count / 5 { tab.click("Five more {label}") }
  for _ in 0..count % 5 { tab.click("One more {label}") }
}

pub fn tap_departure(tab: BrowserTab, riders: Int) {
  tab.click("Departure")
  tap_in(tab, riders, "got on")
}

pub fn confirm_departure(tab: BrowserTab, riders: Int) {
  tap_departure(tab, riders)
  tab.click("Confirm departure")
}

pub fn dial_time(tab: BrowserTab, label: Str, wanted: Int) {
  dial = shown(tab, ".time-dial[aria-label='{label}'] output")
  reading = dial.replace(":", "").to_int() else panic("it isn't a time")
  gap = wanted - hm(reading / 100, reading % 100)
  sign = if gap < 0 { "−" } else { "+" }
  for _ in 0..gap.abs() / 10 { tab.click("{label} {sign}10 min") }
  for _ in 0..gap.abs() % 10 { tab.click("{label} {sign}1 min") }
}

pub fn count_missed(tab: BrowserTab, kind: Str, riders: Int, label: Str, at: Int) {
  click_all(tab, ["Log", "Add a missed trip", kind])
  tap_in(tab, riders, label)
  dial_time(tab, "Time", at)
}

pub fn correct(tab: BrowserTab, presses: [Str], reason: Str) {
  click_all(tab, ["Log", "Correct the count"])
  click_all(tab, presses)
  tab.type("Reason", reason)
  tab.type("Signed by", "AK")
  tab.click("Sign")
}

pub fn mend(tab: BrowserTab, field: Str, value: Str) {
  tab.click("Timetable")
  tab.type(field, value)
  tab.click("Save")
}

pub fn give_order(tab: BrowserTab, presses: [Str]) {
  tab.click("What if")
  click_all(tab, presses)
  click_all(tab, ["Put in force", "Give the order"])
}

// Sets a timed hold on What if, by its buttons.
pub fn try_hold(tab: BrowserTab, from: Int, until: Int) {
  click_all(tab, ["What if", "Timed hold"])
  dial_time(tab, "Hold from", from)
  dial_time(tab, "Hold until", until)
}

pub fn put_hold_in_force(tab: BrowserTab) {
  click_all(tab, ["Put in force", "Hold the line", "Tally"])
}

pub fn hold_until_further_notice(tab: BrowserTab) {
  click_all(tab, ["What if", "Hold until further notice"])
  put_hold_in_force(tab)
}

pub fn sign_off(tab: BrowserTab, explanation: Str) {
  tab.click("Report")
  tab.type(css("textarea"), explanation)
  tab.type("Signed by", "AK")
  tab.click("Close the day")
}

pub fn start_next_day(tab: BrowserTab) {
  sign_off(tab, "Went down by road")
  click_all(tab, ["Start a new day", "Start counting"])
}
