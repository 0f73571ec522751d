import test_tabs { css, open_tab }
import ../rules/minutes { hm }
import ../steps {
  named_cabin, open_own_day, put_hold_in_force, set_clock, shown, tap_departure, try_hold,
  wait_until,
}

with test_tabs

test "everyone up top has a figure in a cabin" {
  tab = open_tab("/")
  expect tab.texts(css(".cabin")) == [
    "14:45 spare", "15:00 spare", "15:15 spare", "15:30 spare", "15:45 24/24", "16:00 24/24",
    "16:15 24/24", "16:30 24/24", "16:45 24/24", "17:00 24/24", "17:15 24/24", "17:30 5/24",
  ]
  expect tab.count(css(".cabin .figure")) == 173
  expect tab.count(css(".cabin:last-child .figure")) == 5
  expect tab.count(css(".left-over .figure")) == 0
}

test "a morning's spare cabins are folded away" {
  tab = open_tab("/")
  set_clock(tab, 9, 5)
  expect tab.count(css(".cabin")) == 5
  tab.click("Show 29 earlier cabins")
  expect tab.count(css(".cabin")) == 34
}

test "those who missed the last cabin stand outside" {
  tab = open_tab("/")
  set_clock(tab, 17, 35)
  expect tab.count(css(".cabin")) == 0 and tab.count(css(".left-over .figure")) == 2
  expect shown(tab, ".left-over p")
    == "2 people left on the platform. That’s 1 extra trip, until 17:45."
}

test "a cabin that's being loaded is counted until it's a whole interval late" {
  tab = open_own_day()
  wait_until(16, 44)
  tap_departure(tab, 6)
  for minute in [46, 54] {
    wait_until(16, minute)
    if minute == 54 { tab.reload() }
    for screen in ["What if", "Tally"] {
      tab.click(screen)
      expect shown(tab, "h1, .cabin, .left-over")
        == "Start calling people in now | 16:45 6/6 | 16:55 6/6 | 17:05 1/6"
    }

    tab.click("Departure")
    expect named_cabin(tab) == "The 16:45 cabin"
  }

  tab.click("Report")
  expect tab.attribute(css(".planned .line"), "d") == "M1014 13H1014V7H1015V1H1025V0"
  tab.click("Tally")
  wait_until(16, 55)
  expect shown(tab, "h1") == "Call them in now: 1 won’t fit"
}

test "with an empty pad, a cabin isn't counted a minute late" {
  tab = open_own_day()
  wait_until(16, 46)
  tap_departure(tab, 6)
  tab.click("Clear")
  expect shown(tab, "h1") == "Call them in now: 1 won’t fit"
}

test "the rows mark each gap in its place, for a hold in force or one that's tried" {
  tab = open_own_day()
  try_hold(tab, hm(16, 30), hm(16, 50))
  put_hold_in_force(tab)
  expect shown(tab, ".cabins li")
    == "16:05 spare | 16:15 spare | 16:25 6/6 | 16:35 to 16:45 held | 16:55 6/6 | 17:05 1/6"
  try_hold(tab, hm(17, 0), hm(17, 30))
  expect shown(tab, ".cabins li")
    == "16:05 spare | 16:15 6/6 | 16:25 6/6 | 16:35 to 16:45 held | 16:55 1/6 | 17:05 held"
  expect tab.count(css(".chart .held")) == 2
  tab.click("Hold until further notice")
  expect tab.is_visible("The line is held. These are worked out as if it restarted now.")
}
