import test_tabs { css, open_tab, wait }
import ../steps {
  click_all, correct, give_order, mend, named_cabin, open_in_japan, open_own_day, set_clock, shown,
  sign_off, tap_departure, tap_in, up_top, verdict, wait_until,
}

with test_tabs

test "fixing an earlier trip changes the count, and no other trip" {
  tab = open_tab("/")
  set_clock(tab, 9, 50)
  tab.click("Log")
  var expected = tab.texts(css(".entry"))
  tab.click("Fix the 09:15 arrival")
  tap_in(tab, 5, "got off")
  expect tab.is_visible("That leaves 27 up top. No other trip changes.")
  tab.click("Save")
  expected[3] = "Arrival 11 got off (was 6 got off)"
  expect tab.texts(css(".entry")) == expected
  expect shown(tab, ".running") == "27 | 28 | 19 | 13 | 2"
}

test "the last trip can be struck out from the pad" {
  tab = open_tab("/")
  click_all(tab, ["Fix the 14:30 departure", "Strike out", "Save"])
  expect up_top(tab) == "187"
  expect shown(tab, ".last-entry")
    == "Last entry, 14:30. Departure: struck out (was 14 got on the 14:30)."
}

test "a fix that has more going down than were up top waits for the correction that it names" {
  tab = open_tab("/")
  set_clock(tab, 9, 5)
  tab.click("Departure")
  tap_in(tab, 2, "got on")
  tab.click("Confirm departure")
  set_clock(tab, 9, 15)
  click_all(tab, ["Log", "Fix the 09:00 arrival", "Strike out"])
  expect tab.is_disabled("Save")
  expect shown(tab, ".problem")
    == "Then 2 more went down than were up top. If so, first sign a correction of +2."

  tab.click("Cancel")
  correct(tab, ["+1", "+1"], "They slept at the hut")
  click_all(tab, ["Fix the 09:00 arrival", "Strike out", "Save", "Save anyway"])

  // The six who came at 09:15 are still counted.
  expect shown(tab, ".running") == "6 | 4 | -2 | 0"
}

test "a fixed departure keeps the limit that it left under" {
  tab = open_tab("/")
  give_order(tab, ["Half loads"])
  tab.click("Log")
  tab.click("Fix the 14:30 departure")
  tap_in(tab, 10, "got on")
  expect tab.is_enabled("Save")
  tap_in(tab, 1, "got on")
  expect tab.is_disabled("Save")
  tab.click("Cancel")
  expect shown(tab, ".ledger :last-child dd") == "173"
}

test "Fix holds a departure to the timetable as it has been mended" {
  tab = open_own_day()
  tab.click("Departure")
  tap_in(tab, 6, "got on")
  click_all(tab, ["Confirm departure", "Log", "Fix the 16:00 departure", "Five more got on"])

  expect tab.is_disabled("Save")
  click_all(tab, ["Cancel", "Timetable"])
  tab.type("Cabin capacity", "60")
  click_all(tab, ["Save", "Fix the 16:00 departure", "Five more got on", "Save"])
  expect tab.texts(css(".entry")) == [
    "Timetable mended capacity from 6 to 60",
    "Departure 11 got on the 15:55 (was 6 got on the 15:55)",
    "Arrival 13 got off",
  ]

  mend(tab, "Cabin capacity", "6")
  expect shown(tab, ".problem").starts_with("The log already has a larger load.")
}

test "a trip that's fixed into a departure has no name if only later cabins are left" {
  tab = open_own_day()
  wait_until(16, 35)
  tap_departure(tab, 1)
  click_all(tab, [
    "Confirm departure",
    "Arrival",
    "One more got off",
    "Confirm arrival",
    "Log",
    "Fix the 16:35 arrival",
    "Departure",
  ])

  expect named_cabin(tab) == ""
  click_all(tab, ["Save", "Tally"])
  expect shown(tab, ".cabin") == "16:45 spare | 16:55 6/6 | 17:05 5/6"
}

test "Fix steps over the cabin that's on the pad, and keeps its own through a slip" {
  tab = open_own_day()
  tap_departure(tab, 1)
  click_all(tab, ["Confirm departure", "One more got on", "Log", "Fix the 16:00 departure"])

  click_all(tab, ["Later cabin", "Arrival", "Departure", "One fewer got on", "One more got on"])

  expect named_cabin(tab) == "The 16:15 cabin"
}

test "a departure that was struck out doesn't take its cabin back from the pad" {
  tab = open_own_day()
  tap_departure(tab, 1)
  click_all(tab, [
    "Confirm departure",
    "Fix the 16:00 departure",
    "Strike out",
    "Save",
    "One more got on",
  ])

  expect named_cabin(tab) == "The 15:55 cabin"
  click_all(tab, ["Log", "Fix the 16:00 departure", "One more got on"])
  expect named_cabin(tab) == "The 16:05 cabin"
}

test "a fix is dropped if another tab takes its trip away" {
  (first, second) = (open_tab("/"), open_tab("/"))
  first.click("Fix the 14:30 departure")
  expect first.is_visible("Save")
  set_clock(second, 10, 0)
  expect not first.is_visible("Save") and up_top(first) == "30"
}

test "a fix is dropped if another tab fixes its trip first" {
  tab = open_own_day()
  click_all(tab, ["Fix the 16:00 arrival", "One more got off"])
  click_all(open_in_japan(), ["Fix the 16:00 arrival", "One fewer got off", "Save"])
  expect tab.count(css("dialog")) == 0
  expect shown(tab, ".last-entry") == "Last entry, 16:00. Arrival: 12 got off (was 13 got off)."
}

test "if another tab closes the day, a fix stays, and can't be saved" {
  tab = open_own_day()
  click_all(tab, ["Fix the 16:00 arrival", "One more got off"])
  sign_off(open_in_japan(), "Went down by road")
  expect verdict(tab) == "The day is closed. To go on, reopen it under Report."
  expect tab.is_disabled("Save") and up_top(tab) == "13"
}

test "on a phone, no button moves as the cabin's row comes and goes" {
  set_time_limit(120s)
  (width, height) = each((360, 640), (390, 780))
  tab = open_own_day()
  tab.resize(width, height)
  tab.click("Fix the 16:00 arrival")
  wait(1s)
  buttons = css("dialog .counter button, dialog footer button")
  places = tab.bounding_boxes(buttons)
  for (step, cabin) in [("Departure", "The 15:55 cabin"), ("Strike out", "")] {
    tab.click(step)
    expect named_cabin(tab) == cabin and tab.bounding_boxes(buttons) == places
  }
}
