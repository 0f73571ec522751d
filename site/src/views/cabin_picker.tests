import test_tabs { css, role }
import ../steps {
  click_all, confirm_departure, named_cabin, open_next_morning, open_own_day, shown, tap_departure,
  up_top, wait_until,
}

with test_tabs

test "a count on the pad is stepped back to its cabin, and uses up no later one" {
  tab = open_own_day()
  wait_until(16, 45)
  confirm_departure(tab, 6)
  tap_departure(tab, 6)
  expect named_cabin(tab) == "The 16:55 cabin"
  tab.click("Earlier cabin")
  expect named_cabin(tab) == "The 16:35 cabin"
  tab.click("Confirm departure")
  expect up_top(tab) == "1" and shown(tab, ".cabin") == "16:55 spare | 17:05 1/6"
  click_all(tab, ["Report", "Download"])
  expect tab.downloads()[0].text().ends_with("16:45 Departure: 6 got on the 16:35\n")
}

test "the name stays through more taps and an undone Clear, and goes with the last rider" {
  tab = open_own_day()
  click_all(tab, ["Departure", "One more walking down instead"])
  expect named_cabin(tab) == ""
  wait_until(16, 14)
  tab.click("One more got on")
  wait_until(16, 24)
  click_all(tab, ["One more got on", "Clear", "Undo", "Clear", "One more got on", "Undo"])

  expect named_cabin(tab) == "The 16:15 cabin" and shown(tab, ".counter b") == "3 | 1"
  for _ in 0..3 { tab.click("One fewer got on") }
  expect named_cabin(tab) == ""
  tab.click("One more got on")
  expect named_cabin(tab) == "The 16:25 cabin"
}

test "a count that's left on the pad overnight loses its name" {
  evening = open_own_day()
  tap_departure(evening, 6)
  tab = open_next_morning(evening)
  tab.click("Departure")
  expect named_cabin(tab) == ""
  tab.click("Confirm departure")
  expect shown(tab, ".last-entry") == "Last entry, March 3, 09:00. Departure: 6 got on."
}

test "a count that comes back to find its cabin taken waits until it's stepped" {
  tab = open_own_day()
  tap_departure(tab, 5)
  click_all(tab, ["Clear", "One more got on", "Confirm departure", "Undo"])
  expect tab.is_disabled("Confirm departure")
  expect shown(tab, ".problem") == "Another departure has the 15:55. Step to a different cabin."
  click_all(tab, ["Later cabin", "Confirm departure"])
  expect shown(tab, ".last-entry") == "Last entry, 16:00. Departure: 5 got on the 16:05."
}

test "on a small phone, the steps suit a glove, and they and a refusal are in sight" {
  set_time_limit(120s)
  tab = open_own_day()
  tab.resize(360, 640)

  // One more is then above the capacity, or takes the count below zero.
  (earlier, riders) = each((0, 6), (2, 1))
  for _ in 0..earlier { confirm_departure(tab, 6) }

  tap_departure(tab, riders)
  steps = tab.bounding_boxes(css(".cabin-picker button"))
  expect steps.map(box => box.width >= 48.0 and box.height >= 48.0) == [true, true]
  tab.click("One more got on")
  expect tab.bounding_boxes(css(".cabin-picker button")) == steps
  for box in steps + [tab.bounding_box(css(".problem"))] {
    expect box.y + box.height <= tab.bounding_box(role(:tab, "Tally")).y
  }
}

test "a late departure uses up its own cabin, which Fix can step or strike out" {
  tab = open_own_day()
  wait_until(16, 45)
  confirm_departure(tab, 6)
  wait_until(17, 0)
  tap_departure(tab, 6)
  expect named_cabin(tab) == "The 16:55 cabin"
  tab.click("Confirm departure")
  expect shown(tab, ".last-entry, .cabin")
    == "Last entry, 17:00. Departure: 6 got on the 16:55. | 17:05 1/6"

  tab.click("Fix the 17:00 departure")
  for (step, cabin) in [("Earlier", "16:35"), ("Later", "16:55"), ("Later", "17:05")] {
    tab.click("{step} cabin")
    expect named_cabin(tab) == "The {cabin} cabin"
  }

  tab.click("Save")
  expect shown(tab, "h1") == "1 still on the mountain"
  expect shown(tab, ".last-entry")
    == "Last entry, 17:00. Departure: 6 got on the 17:05 (was 6 got on the 16:55)."
  click_all(tab, ["Fix the 17:00 departure", "Strike out"])
  expect named_cabin(tab) == ""
  tab.click("Save")
  expect shown(tab, "h1") == "Call them in now: 1 won’t fit" and up_top(tab) == "7"
}
