import test_tabs { css, role, wait }
import ../steps {
  named_cabin, open_in_japan, open_own_day, shown, tap_departure, up_top, wait_until,
}

with test_tabs

test "a trip that she missed is stepped back to its cabin, and uses up no later one" {
  tab = open_own_day()
  wait_until(16, 45)
  tap_departure(tab, 6)
  tab.click("Confirm departure")
  tap_departure(tab, 6)
  expect named_cabin(tab) == "The 16:55 cabin"
  tab.click("Earlier cabin")
  expect named_cabin(tab) == "The 16:35 cabin"
  tab.click("Confirm departure")
  expect up_top(tab) == "1" and shown(tab, ".cabin") == "16:55 spare | 17:05 1/6"
  for step in ["Report", "Download"] { tab.click(step) }
  expect tab.downloads()[0].text().ends_with("16:45 Departure: 6 got on the 16:35\n")
}

test "the name stays through more taps and an undone Clear, and goes with the last rider" {
  tab = open_own_day()
  for step in ["Departure", "One more walking down instead"] { tab.click(step) }
  expect named_cabin(tab) == ""
  wait_until(16, 14)
  tab.click("One more got on")
  wait_until(16, 24)
  for step in ["One more got on", "Clear", "Undo", "Clear", "One more got on", "Undo"] {
    tab.click(step)
  }

  expect named_cabin(tab) == "The 16:15 cabin" and shown(tab, ".counter b") == "3 | 1"
  for _ in 0..3 { tab.click("One fewer got on") }
  expect named_cabin(tab) == ""
  tab.click("One more got on")
  expect named_cabin(tab) == "The 16:25 cabin"
}

test "a count that's left on the pad overnight loses its name" {
  evening = open_own_day()
  tap_departure(evening, 6)
  evening.close()
  wait(17h)
  tab = open_in_japan()
  tab.click("Departure")
  expect named_cabin(tab) == ""
  tab.click("Confirm departure")
  expect shown(tab, ".last-entry") == "Last entry, March 3, 09:00. Departure: 6 got on."
}

test "a count that comes back to find its cabin taken waits until it's stepped" {
  tab = open_own_day()
  tap_departure(tab, 5)
  for step in ["Clear", "One more got on", "Confirm departure", "Undo"] { tab.click(step) }
  expect tab.is_disabled("Confirm departure")
  expect shown(tab, ".refusal") == "Another departure has the 15:55. Step to a different cabin."
  for step in ["Later cabin", "Confirm departure"] { tab.click(step) }
  expect shown(tab, ".last-entry") == "Last entry, 16:00. Departure: 5 got on the 16:05."
}

test "on a small phone, the steps suit a glove, and they and a refusal are in sight" {
  set_time_limit(120s)
  tab = open_own_day()
  tab.resize(360, 640)
  tap_departure(tab, 6)
  steps = tab.bounding_boxes(css(".cabin-picker button"))
  expect steps.map(box => box.width >= 48.0 and box.height >= 48.0) == [true, true]
  tab.click("One more got on")
  expect tab.bounding_boxes(css(".cabin-picker button")) == steps
  for box in steps + [tab.bounding_box(css(".refusal"))] {
    expect box.y + box.height <= tab.bounding_box(role(:tab, "Tally")).y
  }
}
