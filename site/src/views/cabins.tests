import test_tabs { css, open_tab }
import ../steps { set_clock, shown }

with test_tabs

test "everyone up top has a figure in a cabin" {
  tab = open_tab("/")
  expect tab.texts(css(".cabin")) == [
    "14:45 spare", "15:00 spare", "15:15 spare", "15:30 spare", "15:45 24/24", "16:00 24/24",
    "16:15 24/24", "16:30 24/24", "16:45 24/24", "17:00 24/24", "17:15 24/24", "17:30 5/24",
  ]
  expect tab.count(css(".cabin .figure")) == 173
  expect tab.count(css(".cabin:last-child .figure")) == 5
  expect tab.count(css(".left-over .figure")) == 0
}

test "a morning's spare cabins are folded away" {
  tab = open_tab("/")
  set_clock(tab, 9, 5)
  expect tab.count(css(".cabin")) == 5
  tab.click("Show 29 earlier cabins")
  expect tab.count(css(".cabin")) == 34
}

test "those who missed the last cabin stand outside" {
  tab = open_tab("/")
  set_clock(tab, 17, 35)
  expect tab.count(css(".cabin")) == 0 and tab.count(css(".left-over .figure")) == 2
  expect shown(tab, ".left-over p")
    == "2 people left on the platform. That’s 1 extra trip, until 17:45."
}
