import test_tabs { css, open_tab, wait }
import ../steps { click_all, give_order, mend, open_in_japan, open_own_day, shown, tap_in, up_top }

with test_tabs

test "a wind closure and lighter loads show who is left, and the trips they need" {
  tab = open_tab("/")
  tab.click("What if")
  tab.click("Wind in an hour")
  tab.click("Close later")
  expect shown(tab, ".dial output") == "15:45 | 24"
  expect shown(tab, "h1") == "Call them in now: 53 won’t fit"
  expect shown(tab, ".flag") == "Last cabin 15:45 | 3 extra trips, until 16:30"
  expect tab.attribute(css(".extra .line"), "d") == "M945 53H960V29H975V5H990V0"
  expect tab.count(css(".cabin .figure")) == 120 and tab.count(css(".left-over .figure")) == 53

  tab.click("Close earlier")
  tab.click("Half loads")
  tab.click("Lighter loads")
  expect shown(tab, ".cabin") == "14:45 11/11 | 15:00 11/11 | 15:15 11/11 | 15:30 11/11"
  expect shown(tab, ".deck")
    == "The cabins left can take 44 of the 173 up top. It would take 12 extra trips, until 18:30."
}

test "a trial changes nothing" {
  tab = open_tab("/")
  tab.click("What if")
  expect tab.is_disabled("Put in force") and tab.is_disabled("Heavier loads")
  tab.click("Half loads")
  tab.click("Put in force")
  tab.click("Cancel")
  expect tab.is_visible("Only a trial: nothing has changed")
  tab.click("Tally")
  expect shown(tab, "h1") == "Start calling people in at 15:30"
}

test "an order holds back a departure that was already counted, until it's lifted" {
  tab = open_tab("/")
  tab.click("Departure")
  tap_in(tab, 15, "got on")
  give_order(tab, ["Half loads"])
  tab.click("Tally")
  expect shown(tab, "h1") == "Call them in now: 29 won’t fit"
  expect tab.is_disabled("Confirm departure")
  give_order(tab, ["As usual"])
  tab.click("Tally")
  expect tab.is_enabled("Confirm departure")
}

test "a hopeful trial doesn't calm the tally's headline" {
  tab = open_own_day()
  wait(47m)
  click_all(tab, ["What if", "Close later", "Close later", "Close later"])
  expect shown(tab, ".story .kicker, h1")
    == "Only a trial: nothing has changed | Start calling people in at 16:55"
  tab.click("Tally")
  expect shown(tab, "h1") == "Call them in now: 1 won’t fit"
}

test "a trial from the sample doesn't calm her own day's headline" {
  tab = open_own_day()
  wait(47m)
  click_all(tab, ["Sample day", "What if", "Half loads", "My own day"])
  expect shown(tab, "h1, .dial output") == "Call them in now: 1 won’t fit | 17:05 | 6"
}

test "a trial outlasts the clock and a trip, but not a mended timetable" {
  tab = open_own_day()
  click_all(tab, ["What if", "Close later"])
  wait(1m)
  other = open_in_japan()
  click_all(other, ["One more got off", "Confirm arrival"])
  expect up_top(tab) == "14" and shown(tab, ".dial output") == "17:15 | 6"

  mend(tab, "Cabin capacity", "1")
  expect shown(tab, "h1, .dial output") == "Call them in now: 7 won’t fit | 17:05 | 1"
}
