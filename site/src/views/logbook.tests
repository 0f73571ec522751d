import test_tabs { css, open_tab, wait }
import ../steps { click_all, open_in_japan, open_own_day, set_clock, shown }

with test_tabs

test "the ledger and the log add up to the number up top" {
  tab = open_tab("/")
  tab.click("Log")
  expect shown(tab, ".ledger dd") == "399 | +26 | −217 | −32 | −3 | 173"
  set_clock(tab, 9, 50)
  expect tab.texts(css(".entry")) == [
    "Departure 1 got on the 09:45",
    "Arrival 9 got off",
    "Arrival 7 got off, 1 of them walking down",
    "Arrival 6 got off",
    "Arrival 4 got off, 2 of them walking down",
  ]
  expect shown(tab, ".running") == "22 | 23 | 14 | 8 | 2"
}

test "on a phone, the longest date leaves room to read the entries" {
  set_time_limit(120s)
  open_own_day().close()
  wait(24h * 205)
  tab = open_in_japan()
  tab.resize(360, 640)

  // The column is only as wide as its words need, so this entry is a long one.
  click_all(tab, ["One more got off", "One more of them walking down", "Confirm arrival", "Log"])

  expect tab.is_visible("September 23, 16:00")
  expect tab.bounding_boxes(css(".entry")).map(box => box.width >= 90.0) == [true, true]
  expect not tab.overflows_horizontally(css("html"))
}

test "the log stays on its page through a fix" {
  tab = open_tab("/")
  tab.click("Log")
  expect tab.count(css(".entry")) == 25 and tab.screen().contains("of 51")
  click_all(tab, ["Next page", "Next page"])
  expect shown(tab, ".entry") == "Arrival 4 got off, 2 of them walking down"
  click_all(tab, ["Fix the 09:00 arrival", "One more got off", "Save"])
  expect shown(tab, "dialog.confirm p").starts_with("Correction at 12:20: −3")
  tab.click("Save anyway")
  expect shown(tab, ".ledger :last-child dd, .running") == "174 | 3"
}
