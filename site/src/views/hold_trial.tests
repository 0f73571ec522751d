import test_tabs { css, open_tab }
import ../rules/minutes { hm }
import ../steps {
  click_all, give_order, open_own_day, put_hold_in_force, set_clock, shown, try_hold, up_top,
  wait_until,
}

with test_tabs

test "a hold is tried to the minute, and changes nothing until it's put in force" {
  tab = open_own_day()
  for (from, until) in [(30, 50), (35, 55)] {
    try_hold(tab, hm(16, from), hm(16, until))
    expect shown(tab, "h1, .cabin:not(.spare)")
      == "Start calling people in at 16:05 | 16:25 6/6 | 16:55 6/6 | 17:05 1/6"
  }

  tab.click("Hold until +1 min")
  expect shown(tab, "h1") == "Start calling people in now"
  tab.click("Tally")
  expect shown(tab, "h1") == "Start calling people in at 16:25"

  try_hold(tab, hm(16, 30), hm(16, 50))
  put_hold_in_force(tab)
  expect shown(tab, "h1") == "Start calling people in at 16:05"
  tab.reload()
  expect shown(tab, "h1") == "Start calling people in at 16:05"
  tab.click("Log")
  expect shown(tab, ".entry") == "Line held from 16:30 until 16:50 | Arrival 13 got off"
  click_all(tab, ["Report", "Download"])
  expect shown(tab, ".notes li") == "16:00 Line held: from 16:30 until 16:50"
  expect tab.downloads()[0].text().ends_with("\n16:00 Line held: from 16:30 until 16:50\n")
}

test "a hold and lighter loads go in force together, and the extra trips wait for its end" {
  tab = open_own_day()
  try_hold(tab, hm(16, 20), hm(17, 20))
  give_order(tab, ["Lighter loads", "Lighter loads"])
  tab.click("Tally")
  expect shown(tab, "h1, .flag.extra")
    == "Call them in now: 5 won’t fit | 2 extra trips, until 17:35"
  expect tab.attribute(css(".extra .line"), "d") == "M975 5H1045V1H1055V0"
  wait_until(16, 16)
  expect shown(tab, "h1") == "13 still on the mountain"
  expect shown(tab, ".deck")
    == "A hold stops every cabin that’s left. It would take 4 extra trips, until 17:55."
}

test "the clock catches up with a hold that's being tried, and one that runs out isn't logged" {
  tab = open_own_day()
  try_hold(tab, hm(16, 1), hm(16, 5))
  wait_until(16, 3)
  expect shown(tab, ".time-dial output") == "16:03 | 16:05"
  tab.click("Put in force")
  wait_until(16, 5)
  tab.click("Hold the line")
  expect tab.is_visible("That hold is already over.")
  tab.click("Log")
  expect shown(tab, ".entry") == "Arrival 13 got off"
}

test "a hold's trial ends when she drops it, or switches days" {
  tab = open_own_day()
  click_all(tab, ["What if", "Hold until further notice"])
  expect tab.is_visible("Only a trial: nothing has changed")
  tab.click(each("No new hold", "As usual", "Sample day"))
  expect tab.is_visible("As things stand") and tab.is_disabled("Put in force")
}

test "the sample's colleague respects a hold, which goes when the clock is dragged back" {
  tab = open_tab("/")
  try_hold(tab, hm(15, 0), hm(15, 40))
  put_hold_in_force(tab)
  set_clock(tab, 15, 40)
  expect up_top(tab) == "179" and shown(tab, "h1") == "Start calling people in now"
  tab.click("Log")
  expect tab.texts(css("tbody tr"))[..2]
    == ["15:15 Walkers 2 wanting a ride 179 Fix", "14:45 Departure 13 got on the 14:45 177 Fix"]
  expect shown(tab, ".entry").contains("Line held")
  set_clock(tab, 14, 35)
  expect not shown(tab, ".entry").contains("Line held")
}

test "on a small phone, a hold's buttons suit a glove, and stay put as it's stepped" {
  set_time_limit(120s)
  tab = open_own_day()
  tab.resize(360, 640)
  click_all(tab, ["What if", "Timed hold", "Hold until +1 min"])
  buttons = css(".hold-kinds button, .time-dial button")
  places = tab.bounding_boxes(buttons)
  expect places.count(box => box.width >= 48.0 and box.height >= 48.0) == 15
  tab.click("Hold until +60 min")
  expect tab.bounding_boxes(buttons) == places and not tab.overflows_horizontally(css("html"))
}
