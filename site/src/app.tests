import test_tabs { css, open_tab, role, wait }
import ./steps { open_own_day, set_clock, shown, up_top }

with test_tabs

test "the headline follows the sample day" {
  tab = open_tab("/")
  expect shown(tab, "h1") == "Start calling people in at 15:30"
  expect shown(tab, ".deck")
    == "Bringing 173 people down takes the last 8 cabins, from 15:45 to 17:30."
  set_clock(tab, 9, 0)
  expect shown(tab, ".deck") == "Bringing 2 people down takes the last cabin, at 17:30."

  // By now there are 179, which is still eight cabins.
  set_clock(tab, 15, 29)
  expect shown(tab, "h1") == "Start calling people in at 15:30"
  set_clock(tab, 15, 30)
  expect shown(tab, "h1") == "Start calling people in now"
  set_clock(tab, 17, 31)
  expect shown(tab, "h1") == "2 still on the mountain"
  expect shown(tab, ".deck") == "The last cabin has gone. It would take 1 extra trip, until 17:45."
}

test "the sample clock runs, pauses, outlasts a reload, stops at the end and resets" {
  tab = open_tab("/")
  tab.click("Run the clock")
  wait(1050ms)
  tab.click("Pause the clock")
  wait(1s)
  tab.reload()
  expect shown(tab, ".clock time") == "14:50"
  set_clock(tab, 18, 58)
  tab.click("Run the clock")
  wait(1s)
  expect shown(tab, ".clock time") == "19:00" and tab.is_disabled("Run the clock")
  tab.click("Reset the sample")
  tab.click("Reset")
  expect shown(tab, ".clock time") == "14:40"
}

test "a phone shows the headline, the chart and every button at once" {
  set_time_limit(120s)
  (width, height) = each((360, 640), (390, 780))
  tab = open_tab("/")
  tab.resize(width, height)
  confirm = tab.bounding_box("Confirm arrival")
  expect confirm.height >= 48.0
    and confirm.y + confirm.height <= tab.bounding_box(role(:tab, "Tally")).y
  expect not tab.bounding_box(css(".present span")).overlaps(tab.bounding_box(css(".call span")))

  // A new headline mustn't move the buttons.
  set_clock(tab, 17, 40)
  expect tab.bounding_box("Confirm arrival") == confirm
  for screen in ["What if", "Log", "Report", "Tally"] {
    tab.click(screen)
    expect not tab.overflows_horizontally(css("html"))
  }
}

test "with the signal gone, a reload still opens her day" {
  tab = open_own_day()
  tab.set_network(:offline)
  tab.reload()
  expect up_top(tab) == "13"
}

test "no run of presses breaks the page" {
  set_time_limit(120s)
  tab = open_tab("/")
  tab.click(each("Tally", "What if", "Log", "Report", "My own day"))
  tab.run_random_steps(40)
}
