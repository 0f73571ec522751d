import test_tabs { css, wait }
import ../steps { click_all, open_empty_day, open_in_japan, open_own_day, shown, tap_in, up_top }

with test_tabs

test "those on the pad are named by the headline, and counted only once they're confirmed" {
  tab = open_own_day()
  tap_in(tab, 6, "got off")
  tap_in(tab, 2, "of them walking down")
  click_all(tab, ["Walkers", "One more wanting a ride", "Departure"])
  tap_in(tab, 3, "got on")
  for screen in ["What if", "Tally"] {
    tab.click(screen)
    expect shown(tab, ".on-pad") == "5 on the pad, not yet counted"
    expect up_top(tab) == "13" and shown(tab, "h1") == "Start calling people in at 16:25"
  }

  click_all(tab, ["Arrival", "Confirm arrival"])
  expect shown(tab, ".on-pad") == "1 on the pad, not yet counted"
  click_all(tab, ["Walkers", "Confirm walkers", "Departure"])
  expect up_top(tab) == "18" and shown(tab, ".on-pad") == ""
  expect shown(tab, ".counter b") == "3 | 0"
}

test "with nobody else up top, the headline asks her to confirm those on the pad" {
  tab = open_empty_day()
  tap_in(tab, 5, "got off")
  tab.click(each("Tally", "What if"))
  for (pause, last_cabin) in [(0m, "leaves at 17:05"), (66m + 10s, "has gone")] {
    wait(pause)
    expect shown(tab, "h1, .on-pad") == "Confirm the 5 on the pad | 5 on the pad, not yet counted"
    expect tab.attribute(css("h1"), "data-tone") == "urgent"
    expect shown(tab, ".deck") == "They need a ride down. The last cabin {last_cabin}."
  }

  click_all(tab, ["Tally", "Clear"])
  expect shown(tab, "h1") == "Nobody needs a ride down" and shown(tab, ".on-pad") == ""
}

test "no button moves when the warning comes or goes" {
  set_time_limit(120s)
  tab = if each(true, false) { open_empty_day() } else { open_own_day() }
  tab.resize(360, 640)
  buttons = css(".pad button:not(#undo)")
  places = tab.bounding_boxes(buttons)
  for (step, is_warned) in [("One more got off", true), ("Clear", false)] {
    tab.click(step)
    expect tab.is_visible("1 on the pad, not yet counted") == is_warned
    expect tab.bounding_boxes(buttons) == places
  }

  tab.click("What if")
  dials = tab.bounding_boxes(css(".controls button"))
  open_in_japan().click("One more got off")
  expect tab.is_visible("1 on the pad, not yet counted")
  expect tab.bounding_boxes(css(".controls button")) == dials
}

test "the headline changes color on time, on both screens that show it" {
  tab = open_own_day()
  tab.click(each("Tally", "What if"))
  for (pause, tone) in [(24m + 50s, "calm"), (20s, "urgent"), (20m, "urgent"), (1m, "alarm")] {
    wait(pause)
    expect tab.attribute(css("h1"), "data-tone") == tone
  }
}
