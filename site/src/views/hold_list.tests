import test_tabs { BrowserTab, css, role, wait }
import ../rules/minutes { hm }
import ../steps {
  click_all, hold_until_further_notice, mend, named_cabin, open_in_japan, open_next_morning,
  open_own_day, put_hold_in_force, shown, tap_departure, tap_in, try_hold, up_top, wait_until,
}

with test_tabs

fn lift(tab: BrowserTab, times: Str) {
  tab.click("Lift the hold {times}")
  tab.click("Lift the hold")
}

// Where the counting buttons are on the page, however it's scrolled.
fn button_places(tab: BrowserTab) -> List<(F64, F64, F64, F64)> {
  top = tab.bounding_box(css("html")).y
  boxes = tab.bounding_boxes(css(".kinds button, .counters button, .finish button"))
  boxes.map(box => (box.x, box.y - top, box.width, box.height))
}

test "a hold until further notice says when to restart, and keeps a departure on the pad" {
  set_time_limit(120s)
  tab = open_own_day()
  tab.resize(360, 640)
  places = button_places(tab)
  expect places.size == 10
  wait_until(16, 10)
  hold_until_further_notice(tab)
  expect shown(tab, "h1, .standing-hold p")
    == "Line held: restart by 16:45 | Line held from 16:10 until further notice"
  expect shown(tab, ".deck").starts_with("Start calling people in at 16:25.")
  expect tab.attribute(css("h1"), "data-tone") == "urgent" and button_places(tab) == places
  wait_until(16, 45)
  expect shown(tab, "h1") == "Line held: restart by 16:45"
  wait_until(16, 46)
  expect shown(tab, "h1") == "Line held: 1 won’t fit"
  tap_in(tab, 2, "got off")
  tab.click("Confirm arrival")
  expect shown(tab, "h1") == "Line held: 3 won’t fit" and button_places(tab) == places

  wait_until(16, 47)
  tap_departure(tab, 6)
  expect named_cabin(tab) == "The 16:45 cabin" and tab.is_disabled("Confirm departure")
  expect shown(tab, ".problem").starts_with("The line is held.")
  refusal = tab.bounding_box(css(".problem"))
  expect refusal.y + refusal.height <= tab.bounding_box(role(:tab, "Tally")).y
  expect shown(tab, "h1") == "Line held: 3 won’t fit" and button_places(tab) == places

  wait_until(16, 48)
  lift(tab, "until further notice")
  expect shown(tab, "h1, .standing-hold") == "Start calling people in now"
  tab.click("Confirm departure")
  expect up_top(tab) == "9" and button_places(tab) == places
  click_all(tab, ["Report", "Download"])
  lifted = "16:48 Hold lifted: it was until further notice"
  expect shown(tab, ".notes li") == "16:10 Line held: until further notice | {lifted}"
  expect tab.downloads()[0].text().contains(lifted)

  // The chart spans 505 minutes from 09:00.
  (area, band) = (tab.bounding_box(css(".chart svg")), tab.bounding_box(css(".chart .held")))
  expect tab.attribute(css(".chart .held"), "aria-label") == "Held 16:10 to 16:48"
  expect (band.x - area.x - area.width * 430.0 / 505.0).abs() < 0.5
  expect (band.width - area.width * 38.0 / 505.0).abs() < 0.5
}

test "on a small phone, a hold's key covers no label, and a refusal is under its cabin's name" {
  set_time_limit(120s)
  tab = open_own_day()
  tab.resize(360, 640)
  places = button_places(tab)
  wait_until(16, 10)
  hold_until_further_notice(tab)
  wait_until(16, 47)
  tap_departure(tab, 6)
  expect shown(tab, ".hold-key") == "Line held" and button_places(tab) == places
  key = tab.bounding_box(css(".hold-key"))
  labels = tab.bounding_boxes(css(".chart span, .deck"))
  expect labels.size == 10 and not labels.any(label => label.overlaps(key))
  name = tab.bounding_box(css(".cabin-picker output"))
  expect name.y + name.height < tab.bounding_box(css(".problem")).y
}

test "a cabin that was due before a hold is confirmed, and each hold stands by itself" {
  tab = open_own_day()
  wait_until(16, 4)
  tap_departure(tab, 6)
  wait_until(16, 6)
  try_hold(tab, hm(16, 6), hm(16, 30))
  put_hold_in_force(tab)
  expect named_cabin(tab) == "The 16:05 cabin"
  tab.click("Confirm departure")
  expect up_top(tab) == "7" and shown(tab, "h1") == "Start calling people in at 16:35"

  try_hold(tab, hm(17, 0), hm(17, 10))
  put_hold_in_force(tab)
  expect shown(tab, "h1") == "Start calling people in at 16:25"
  to_come = "Hold to come from 17:00 until 17:10"
  expect shown(tab, ".standing-hold p") == "Line held from 16:06 until 16:30 | {to_come}"
  lift(tab, "from 16:06 until 16:30")
  expect shown(tab, "h1, .standing-hold p") == "Start calling people in at 16:25 | {to_come}"

  mend(tab, "Last cabin down", "17:15")
  expect shown(tab, "h1, .cabin:not(.spare)")
    == "Start calling people in at 16:35 | 16:55 6/6 | 17:15 1/6"
}

test "a hold that two tabs lift at once is lifted once" {
  tab = open_own_day()
  hold_until_further_notice(tab)
  tab.click("Lift the hold until further notice")
  lift(open_in_japan(), "until further notice")
  tab.click("Lift the hold")
  expect tab.is_visible("That hold is already over.")
  tab.click("Report")
  expect tab.count(css(".notes li")) == 2
}

test "a hold on a later date is given no false time" {
  tab = open_next_morning(open_own_day())
  hold_until_further_notice(tab)
  expect shown(tab, ".last-entry, .standing-hold p")
    == "Last entry, March 3, 09:00. Line held: until further notice. | Line held until further notice"
  wait(2m)
  lift(tab, "until further notice")
  expect shown(tab, ".last-entry")
    == "Last entry, March 3, 09:02. Hold lifted: it was until further notice."
}
