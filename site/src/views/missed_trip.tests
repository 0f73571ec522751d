import test_tabs { BrowserTab, css, open_tab, wait }
import ../rules/minutes { hm }
import ../steps {
  click_all, confirm_departure, count_missed, dial_time, hold_until_further_notice, named_cabin,
  open_in_japan, open_next_morning, open_own_day, put_hold_in_force, set_clock, shown, sign_off,
  tap_departure, tap_in, try_hold, up_top, verdict, wait_until,
}

with test_tabs

fn open_after_departure(riders: Int, hour: Int, minute: Int) -> BrowserTab {
  tab = open_own_day()
  wait_until(hour, minute)
  confirm_departure(tab, riders)
  tab
}

test "a missed departure is logged at its own time, and says when it was added, even once fixed" {
  tab = open_own_day()
  wait_until(16, 20)
  expect shown(tab, "h1") == "Start calling people in at 16:25"
  count_missed(tab, "Departure", 6, "got on", hm(16, 6))
  expect named_cabin(tab) == "The 16:05 cabin" and verdict(tab) == "That leaves 7 up top."
  tab.click("Save")
  words = "6 got on the 16:05 (added at 16:20)"
  for _ in 0..2 {
    tab.click("Log")
    expect shown(tab, ".entry") == "Departure {words} | Arrival 13 got off"
    click_all(tab, ["Report", "Download"])
    expect shown(tab, ".notes li") == "16:06 Departure: {words}"
    expect tab.downloads().last() is some(file)
      and file.text().ends_with("16:06 Departure: {words}\n")
    tab.click("Tally")
    expect tab.attribute(css(".recorded .line"), "d") == "M540 0H960V13H966V7H980V7"
    expect shown(tab, "h1") == "Start calling people in at 16:35"
    tab.reload()
  }

  wait_until(16, 30)
  click_all(tab, ["Fix the 16:06 departure", "One fewer got on", "Save"])
  expect up_top(tab) == "8"
  expect shown(tab, ".last-entry")
    == "Last entry, 16:06. Departure: 5 got on the 16:05 (was 6 got on the 16:05; added at 16:20)."
}

test "the running count, the report and the headline follow a missed arrival" {
  tab = open_after_departure(6, 16, 15)
  wait_until(16, 30)
  count_missed(tab, "Arrival", 5, "got off", hm(16, 10))
  click_all(tab, ["One more of them walking down", "Save"])
  expect shown(tab, ".running") == "11 | 17 | 13"
  tab.click("Report")
  expect shown(tab, ".summary").starts_with("The summit was busiest at 16:10, with 17 people")
  tab.click("Tally")
  expect shown(tab, "h1") == "Start calling people in at 16:35"
}

test "a missed trip can share a minute with an entry, or come before the first" {
  tab = open_after_departure(6, 16, 15)
  wait_until(16, 30)
  count_missed(tab, "Walkers", 2, "wanting a ride", hm(16, 15))
  tab.click("Save")
  expect shown(tab, ".running") == "9 | 7 | 13"
  count_missed(tab, "Arrival", 4, "got off", hm(15, 30))
  tab.click("Save")
  expect shown(tab, ".running") == "13 | 11 | 17 | 4"
  tab.click("Tally")
  expect shown(tab, "h1") == "Start calling people in now"
}

test "a missed departure names no cabin that the log or the pad has, and leaves the pad alone" {
  tab = open_after_departure(4, 16, 25)
  wait_until(16, 34)
  tap_departure(tab, 3)
  count_missed(tab, "Departure", 6, "got on", hm(16, 10))
  expect named_cabin(tab) == "The 16:05 cabin"
  for _ in 0..2 { tab.click("Later cabin") }
  expect named_cabin(tab) == "The 16:45 cabin"
  dial_time(tab, "Time", hm(16, 22))
  expect named_cabin(tab) == "The 16:15 cabin"
  click_all(tab, ["Earlier cabin", "Save"])
  expect tab.texts(css(".entry"))[1] == "Departure 6 got on the 16:05 (added at 16:34)"
  tab.click("Tally")
  expect up_top(tab) == "3"
  expect shown(tab, ".counter b") == "3 | 0" and named_cabin(tab) == "The 16:35 cabin"
  tab.click("Confirm departure")
  expect up_top(tab) == "0"
}

test "a missed departure uses up no cabin that's still to come" {
  tab = open_own_day()
  tap_in(tab, 6, "got off")
  tab.click("Confirm arrival")
  wait_until(16, 35)
  confirm_departure(tab, 1)
  wait_until(16, 40)
  count_missed(tab, "Departure", 2, "got on", hm(16, 36))
  expect named_cabin(tab) == ""
  click_all(tab, ["Save", "Tally"])
  expect shown(tab, "h1, .cabin")
    == "Start calling people in now | 16:45 6/6 | 16:55 6/6 | 17:05 4/6"
}

test "a missed departure can name a cabin that's due just half an interval after it" {
  tab = open_after_departure(6, 16, 15)
  wait_until(16, 30)
  count_missed(tab, "Departure", 1, "got on", hm(16, 20))
  expect named_cabin(tab) == "The 16:25 cabin"
  dial_time(tab, "Time", hm(16, 19))
  expect named_cabin(tab) == ""
}

test "on the sample, a missed departure stops none of the colleague's" {
  tab = open_tab("/")
  count_missed(tab, "Departure", 3, "got on", hm(13, 5))
  expect named_cabin(tab) == ""
  click_all(tab, ["Save", "Tally"])
  expect up_top(tab) == "170"
  set_clock(tab, 13, 10)
  set_clock(tab, 14, 40)
  expect up_top(tab) == "170" and shown(tab, "h1") == "Start calling people in at 15:30"
}

test "a missed trip needs a time that has come, someone in it, a Save and an open day" {
  tab = open_own_day()
  wait_until(16, 20)
  click_all(tab, ["Log", "Add a missed trip", "Time +1 min"])
  expect shown(tab, ".time-dial output") == "16:20"
  for _ in 0..17 { tab.click("Time −60 min") }
  expect shown(tab, ".time-dial output") == "00:00"
  expect tab.is_disabled("Save") and verdict(tab) == "Count at least one person."
  tap_in(tab, 4, "got off")
  tab.click("Cancel")
  expect shown(tab, ".entry") == "Arrival 13 got off"

  tab.click("Add a missed trip")
  sign_off(open_in_japan(), "Went down by road")
  expect not tab.is_visible("Add a missed trip") and not tab.is_visible("Save")
}

test "a trip that's added the next morning is in its own day, and says which date it was added" {
  tab = open_next_morning(open_own_day())
  count_missed(tab, "Departure", 6, "got on", hm(17, 5))
  click_all(tab, ["Save", "Tally"])
  expect up_top(tab) == "7"
  expect shown(tab, ".last-entry")
    == "Last entry, 17:05. Departure: 6 got on the 17:05 (added on March 3, 09:00)."
}

test "on the sample, a missed trip goes by its own time" {
  tab = open_tab("/")
  count_missed(tab, "Walkers", 3, "wanting a ride", hm(13, 5))
  click_all(tab, ["Save", "Tally"])
  expect up_top(tab) == "176"
  set_clock(tab, 14, 35)
  expect up_top(tab) == "176"
  set_clock(tab, 13, 0)
  set_clock(tab, 14, 40)
  expect up_top(tab) == "173"
}

test "two tabs that add a departure at once don't share a cabin" {
  (tab, other) = (open_own_day(), open_in_japan())
  wait_until(16, 20)
  for each_tab in [tab, other] {
    count_missed(each_tab, "Departure", 2, "got on", hm(16, 16))
    each_tab.click("Earlier cabin")
  }

  other.click("Save")
  expect tab.is_disabled("Save")
  expect verdict(tab) == "Another departure has the 16:05. Step to a different cabin."
  click_all(tab, ["Later cabin", "Save"])
  expect shown(other, ".running") == "9 | 11 | 13"
}

test "on a small phone the buttons suit a glove, and stay put through every refusal" {
  set_time_limit(120s)
  tab = open_own_day()
  tab.resize(360, 640)
  wait_until(16, 21)
  hold_until_further_notice(tab)
  click_all(tab, ["Log", "Add a missed trip"])
  wait(1s)
  places = tab.bounding_boxes(css("dialog button"))
  expect places.size == 16
  for (step, words) in [
    ("One more of them walking down", "Count everyone who got off"),
    ("Five more got off", "That leaves 17 up top."),
    ("Departure", "The line was held then."),
    ("Time −1 min", "That leaves 7 up top."),
    ("Time −60 min", "Then 6 more went down than were up top."),
    ("Five more got on", "Too many"),
    ("Walkers", "That leaves 22 up top."),
  ] {
    tab.click(step)
    expect verdict(tab).starts_with(words)
    boxes = tab.bounding_boxes(css("dialog button"))
    expect places.all(place => boxes.has(place))
    for box in boxes {
      expect box.width >= 48.0 and box.height >= 48.0 and 0.0 <= box.y <= 640.0 - box.height
    }
  }
}

test "a stepped cabin outlasts a slip onto Arrival, and nothing outlasts Cancel" {
  tab = open_own_day()
  wait_until(16, 30)
  count_missed(tab, "Departure", 2, "got on", hm(16, 16))
  expect named_cabin(tab) == "The 16:15 cabin"
  click_all(tab, ["Earlier cabin", "Arrival"])
  expect named_cabin(tab) == ""
  tab.click("Departure")
  expect named_cabin(tab) == "The 16:05 cabin"
  click_all(tab, ["Cancel", "Add a missed trip"])
  expect shown(tab, ".kinds [aria-pressed=true], .counter b, .time-dial output")
    == "Arrival | 0 | 0 | 16:30"
}

const held_then = "The line was held then. Change the time, or step to a cabin due before the hold."

test "a missed departure with no name is refused during a hold, and saved just before it" {
  tab = open_after_departure(1, 16, 5)
  try_hold(tab, hm(16, 10), hm(16, 30))
  put_hold_in_force(tab)
  wait_until(16, 40)
  count_missed(tab, "Departure", 2, "got on", hm(16, 12))
  expect named_cabin(tab) == "" and verdict(tab) == held_then and tab.is_disabled("Save")
  dial_time(tab, "Time", hm(16, 9))
  expect named_cabin(tab) == ""
  click_all(tab, ["Save", "Tally"])
  expect up_top(tab) == "10"
}

test "a departure during a hold that was lifted late is added for an earlier cabin, and fixed" {
  tab = open_own_day()
  wait_until(16, 10)
  hold_until_further_notice(tab)
  wait_until(16, 40)
  click_all(tab, ["Lift the hold until further notice", "Lift the hold"])
  count_missed(tab, "Departure", 6, "got on", hm(16, 25))
  expect named_cabin(tab) == "The 16:25 cabin" and verdict(tab) == held_then
  click_all(tab, ["Earlier cabin", "Earlier cabin", "Save"])
  click_all(tab, ["Fix the 16:25 departure", "Later cabin", "Later cabin", "Save"])
  expect tab.texts(css(".entry"))[1]
    == "Departure 6 got on the 16:25 (was 6 got on the 16:05; added at 16:40)"
  tab.click("Tally")
  expect up_top(tab) == "7"
}
