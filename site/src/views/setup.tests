import test_tabs { BrowserTab, css }
import ../steps { open_own_day, shown, tap_in, up_top }

with test_tabs

fn mend_capacity(tab: BrowserTab, capacity: Int) {
  tab.click("Timetable")
  tab.type("Cabin capacity", "{capacity}")
  tab.click("Save")
}

fn give_order(tab: BrowserTab, presses: [Str]) {
  tab.click("What if")
  for step in presses { tab.click(step) }
  for step in ["Put in force", "Give the order", "Tally", "Departure"] { tab.click(step) }
}

test "a mistyped capacity can be mended after an order has repeated it" {
  tab = open_own_day(capacity: 60)
  give_order(tab, ["Close earlier"])
  mend_capacity(tab, 6)
  expect shown(tab, "h1") == "Start calling people in at 16:15"
  tap_in(tab, 7, "got on")
  expect tab.is_disabled("Confirm departure")
  expect shown(tab, ".refusal") == "Too many: the limit for this cabin is 6."
  tab.click("Log")
  expect tab.texts(css(".entry", showing: "Order")) == ["Order 60 to a cabin, last cabin at 16:55"]
}

test "an order for lighter loads than the mended capacity still holds" {
  tab = open_own_day(capacity: 60)
  give_order(tab, ["Half loads"] + List.filled(26, "Lighter loads"))
  mend_capacity(tab, 6)
  expect not tab.is_visible("Save")
  tap_in(tab, 5, "got on")
  expect tab.is_disabled("Confirm departure")
  expect shown(tab, ".refusal") == "Too many: the limit for this cabin is 4."
}

test "a departure under an order limits a mend, and the mend then limits its fix" {
  tab = open_own_day(capacity: 60)
  give_order(tab, ["Close earlier"])
  tap_in(tab, 6, "got on")
  for step in ["Confirm departure", "Log"] { tab.click(step) }
  logged = shown(tab, ".entry")
  mend_capacity(tab, 5)
  expect shown(tab, ".refusal").starts_with("The log already has a larger load.")
  tab.click("Cancel")
  expect shown(tab, ".entry") == logged

  mend_capacity(tab, 6)
  expect not tab.is_visible("Save")
  for step in ["Fix the 16:00 departure", "One more got on"] { tab.click(step) }
  expect tab.is_disabled("Save")
  expect shown(tab, ".refusal") == "Too many: the limit for this cabin is 6."
  for step in ["Cancel", "Report"] { tab.click(step) }
  expect up_top(tab) == "7" and shown(tab, ".summary").contains("and 1 left full.")
}
