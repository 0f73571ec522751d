import test_tabs { css, open_tab, wait }
import ../steps {
  click_all, correct, give_order, open_in_japan, open_own_day, set_clock, shown, tap_in, up_top,
}

with test_tabs

test "the ledger and the log add up to the number up top" {
  tab = open_tab("/")
  tab.click("Log")
  expect shown(tab, ".ledger dd") == "399 | +26 | −217 | −32 | −3 | 173"
  set_clock(tab, 9, 50)
  expect tab.texts(css(".entry")) == [
    "Departure 1 got on the 09:45",
    "Arrival 9 got off",
    "Arrival 7 got off, 1 of them walking down",
    "Arrival 6 got off",
    "Arrival 4 got off, 2 of them walking down",
  ]
  expect shown(tab, ".running") == "22 | 23 | 14 | 8 | 2"
}

test "fixing an earlier trip changes the count, and no other trip" {
  tab = open_tab("/")
  set_clock(tab, 9, 50)
  tab.click("Log")
  var expected = tab.texts(css(".entry"))
  tab.click("Fix the 09:15 arrival")
  tap_in(tab, 5, "got off")
  expect tab.is_visible("That leaves 27 up top. No other trip changes.")
  tab.click("Save")
  expected[3] = "Arrival 11 got off (was 6 got off)"
  expect tab.texts(css(".entry")) == expected
  expect shown(tab, ".running") == "27 | 28 | 19 | 13 | 2"
}

test "a fix that has more going down than were up top waits for the correction that it names" {
  tab = open_tab("/")
  set_clock(tab, 9, 5)
  tab.click("Departure")
  tap_in(tab, 2, "got on")
  tab.click("Confirm departure")
  set_clock(tab, 9, 15)
  click_all(tab, ["Log", "Fix the 09:00 arrival", "Strike out"])
  expect tab.is_disabled("Save")
  expect shown(tab, ".refusal")
    == "Then 2 more went down than were up top. If so, first sign a correction of +2."

  tab.click("Cancel")
  correct(tab, ["+1", "+1"], "They slept at the hut")
  click_all(tab, ["Fix the 09:00 arrival", "Strike out", "Save", "Save anyway"])

  // The six who came at 09:15 are still counted.
  expect shown(tab, ".running") == "6 | 4 | -2 | 0"
}

test "a fixed departure keeps the limit that it left under" {
  tab = open_tab("/")
  give_order(tab, ["Half loads"])
  tab.click("Log")
  tab.click("Fix the 14:30 departure")
  tap_in(tab, 10, "got on")
  expect tab.is_enabled("Save")
  tap_in(tab, 1, "got on")
  expect tab.is_disabled("Save")
  tab.click("Cancel")
  expect shown(tab, ".ledger :last-child dd") == "173"
}

test "the last trip can be struck out from the pad" {
  tab = open_tab("/")
  click_all(tab, ["Fix the 14:30 departure", "Strike out", "Save"])
  expect up_top(tab) == "187"
  expect shown(tab, ".last-entry")
    == "Last entry, 14:30. Departure: struck out (was 14 got on the 14:30)."
}

test "a fix is dropped if another tab takes its trip away" {
  (first, second) = (open_tab("/"), open_tab("/"))
  first.click("Fix the 14:30 departure")
  expect first.is_visible("Save")
  set_clock(second, 10, 0)
  expect not first.is_visible("Save") and up_top(first) == "30"
}

test "on a phone, the longest date leaves room to read the entries" {
  set_time_limit(120s)
  open_own_day().close()
  wait(24h * 205)
  tab = open_in_japan()
  tab.resize(360, 640)

  // The column is only as wide as its words need, so this entry is a long one.
  click_all(tab, ["One more got off", "One more of them walking down", "Confirm arrival", "Log"])

  expect tab.is_visible("September 23, 16:00")
  expect tab.bounding_boxes(css(".entry")).map(box => box.width >= 90.0) == [true, true]
  expect not tab.overflows_horizontally(css("html"))
}
