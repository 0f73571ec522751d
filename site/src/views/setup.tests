import test_tabs { css }
import ../steps {
  click_all, give_order, mend, open_empty_day, open_in_japan, open_own_day, open_setup, shown,
  tap_in, up_top,
}

with test_tabs

test "a mistyped capacity can be mended after an order has repeated it" {
  tab = open_own_day(capacity: 60)
  give_order(tab, ["Close earlier"])
  click_all(tab, ["Tally", "Departure"])
  mend(tab, "Cabin capacity", "6")
  expect shown(tab, "h1") == "Start calling people in at 16:15"
  tap_in(tab, 7, "got on")
  expect tab.is_disabled("Confirm departure")
  expect shown(tab, ".problem") == "Too many: the limit for this cabin is 6."
  tab.click("Log")
  expect tab.texts(css(".entry", showing: "Order")) == ["Order 60 to a cabin, last cabin at 16:55"]
}

test "an order for lighter loads than the mended capacity still holds" {
  tab = open_own_day(capacity: 60)
  give_order(tab, ["Half loads"] + List.filled(26, "Lighter loads"))
  click_all(tab, ["Tally", "Departure"])
  mend(tab, "Cabin capacity", "6")
  expect not tab.is_visible("Save")
  tap_in(tab, 5, "got on")
  expect tab.is_disabled("Confirm departure")
  expect shown(tab, ".problem") == "Too many: the limit for this cabin is 4."
}

test "a departure under an order limits a mend, and the mend then limits its fix" {
  tab = open_own_day(capacity: 60)
  give_order(tab, ["Close earlier"])
  click_all(tab, ["Tally", "Departure"])
  tap_in(tab, 6, "got on")
  click_all(tab, ["Confirm departure", "Log"])
  logged = shown(tab, ".entry")
  mend(tab, "Cabin capacity", "5")
  expect shown(tab, ".problem").starts_with("The log already has a larger load.")
  tab.click("Cancel")
  expect shown(tab, ".entry") == logged

  mend(tab, "Cabin capacity", "6")
  expect not tab.is_visible("Save")
  click_all(tab, ["Fix the 16:00 departure", "One more got on"])
  expect tab.is_disabled("Save")
  expect shown(tab, ".problem") == "Too many: the limit for this cabin is 6."
  click_all(tab, ["Cancel", "Report"])
  expect up_top(tab) == "7" and shown(tab, ".summary").contains("and 1 left full.")
}

test "a mend is in the log, the report's notes and the download, unless it changed nothing" {
  tab = open_own_day()
  tab.click("Timetable")
  tab.type("Cabin capacity", "60")
  tab.type("Minutes for people to come when called", "30")
  click_all(tab, ["Save", "Departure"])
  tap_in(tab, 10, "got on")
  click_all(tab, ["Confirm departure", "Timetable", "Save"])
  tab.reload()

  changes = "capacity from 6 to 60, notice from 20 to 30 minutes"
  tab.click("Log")
  expect tab.texts(css("tbody tr")) == [
    "16:00 Departure 10 got on the 15:55 3 Fix",
    "16:00 Timetable mended {changes} 13",
    "16:00 Arrival 13 got off 13 Fix",
  ]
  click_all(tab, ["Report", "Download"])
  expect shown(tab, ".notes li") == "16:00 Timetable mended: {changes}"
  expect tab.downloads()[0].text().contains("\n16:00 Timetable mended: {changes}\n")
}

test "a mend before the day's first entry isn't logged" {
  tab = open_empty_day()
  mend(tab, "Cabin capacity", "60")
  tab.click("What if")
  expect shown(tab, ".dial output") == "17:05 | 60"
  tab.click("Log")
  expect tab.is_visible("Nothing has been recorded yet.")
}

test "a mistyped timetable can be mended, but not to below a load that has left" {
  tab = open_own_day()
  click_all(tab, ["Departure", "Five more got on", "Confirm departure", "Timetable"])

  tab.type("Cabin capacity", "4")
  tab.click("Save")
  expect shown(tab, ".problem").starts_with("The log already has a larger load.")
  tab.type("Cabin capacity", "60")
  tab.click("Save")
  expect shown(tab, ".deck") == "Bringing 8 people down takes the last cabin, at 17:05."
}

test "a mended last cabin is in force, even after an order for lighter loads" {
  tab = open_own_day()
  give_order(tab, ["Lighter loads"])
  tab.click("Timetable")
  tab.type("Last cabin down", "16:05")
  expect tab.is_visible("With your last order, that’s 5 to a cabin, last cabin at 16:05.")
  tab.click("Save")
  expect shown(tab, "h1, .dial output") == "Call them in now: 8 won’t fit | 16:05 | 5"
}

test "a timetable has to be whole, and in order" {
  tab = open_setup()
  tab.type("Last cabin down", "08:00")
  tab.click("Start counting")
  expect shown(tab, ".problem") == "The last cabin has to leave after the line opens."
  tab.type("Cabin capacity", "")
  tab.click("Start counting")
  expect shown(tab, ".problem") == "Fill in every field."
}

test "the sample's timetable can't be saved over a day that another tab has started" {
  tab = open_setup()
  other = open_in_japan()
  other.click("My own day")
  other.type("Cabin capacity", "6")
  click_all(other, ["Start counting", "What if"])
  if tab.is_visible("Save") { tab.click("Save") }
  expect shown(other, ".dial output") == "17:30 | 6"
}

test "a mend is dropped if another tab saves one first" {
  tab = open_own_day()
  tab.click("Timetable")
  tab.type("Cabin capacity", "60")
  mend(open_in_japan(), "Cabin capacity", "8")
  expect tab.count(css("dialog")) == 0
  expect shown(tab, ".last-entry") == "Last entry, 16:00. Timetable mended: capacity from 6 to 8."
  expect shown(tab, "h1") == "Start calling people in at 16:35"
}
