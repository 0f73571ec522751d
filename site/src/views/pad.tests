import test_tabs { BrowserTab, css, open_tab, wait }
import ../steps {
  click_all, open_own_day, set_clock, shown, sign_off, tap_departure, tap_in, up_top,
}

with test_tabs

test "each kind of trip changes the count once it's confirmed" {
  tab = open_tab("/")
  tap_in(tab, 24, "got off")
  tab.click("One fewer got off")
  tab.double_click("One more of them walking down")
  expect up_top(tab) == "173"
  tab.double_click("Confirm arrival")
  expect up_top(tab) == "194" and shown(tab, "h1") == "Start calling people in at 15:15"
  expect shown(tab, ".last-entry")
    == "Last entry, 14:40. Arrival: 23 got off, 2 of them walking down."

  tab.click("Walkers")
  tap_in(tab, 3, "wanting a ride")
  tap_in(tab, 1, "walking down instead")
  tab.click("Confirm walkers")
  expect up_top(tab) == "196"

  tab.click("Departure")
  tap_in(tab, 10, "got on")
  tab.click("Confirm departure")
  expect up_top(tab) == "186"
}

test "a departure above the capacity can't be confirmed" {
  tab = open_tab("/")
  tab.click("Departure")
  tap_in(tab, 25, "got on")
  expect tab.is_disabled("Confirm departure")
  expect shown(tab, ".problem") == "Too many: the limit for this cabin is 24."
  tab.click("One fewer got on")
  tab.click("Confirm departure")
  expect up_top(tab) == "149"
}

test "the pad explains counts that can't be right" {
  tab = open_tab("/")
  set_clock(tab, 9, 5)
  tap_in(tab, 1, "of them walking down")
  expect shown(tab, ".problem") == "Count everyone who got off, including those who will walk."
  tab.click("Departure")
  tap_in(tab, 5, "got on")
  expect shown(tab, ".problem").starts_with("That takes the count 3 below zero.")
}

test "a half-made count outlasts other counts, a reload and a slip onto Clear" {
  tab = open_tab("/")
  tap_in(tab, 7, "got off")
  tab.click("Walkers")
  tap_in(tab, 1, "wanting a ride")
  expect tab.count(css(".waiting")) == 2
  tab.reload()
  tab.click("Clear")
  expect shown(tab, ".counter b") == "0 | 0"
  tab.click("Undo")
  expect shown(tab, ".counter b") == "7 | 0"
}

test "undoing a Clear keeps the people who were counted since" {
  tab = open_tab("/")
  click_all(tab, ["Five more got off", "Clear", "One more got off", "Undo"])
  expect shown(tab, ".counter b") == "6 | 0"
}

test "Undo brings a count back under its own kind, and the pad stays where it is" {
  tab = open_own_day()
  click_all(tab, ["Five more got off", "Clear"])
  tap_departure(tab, 2)
  tab.click("Undo")
  expect shown(tab, ".kinds [aria-pressed=true], .counter b") == "Departure | 2 | 0"
  expect shown(tab, ".on-pad") == "5 on the pad, not yet counted"
  tab.click("Arrival")
  expect shown(tab, ".counter b") == "5 | 0" and up_top(tab) == "13"
}

test "Undo brings back the latest count first, and each for ten seconds" {
  tab = open_tab("/")
  click_all(tab, ["Five more got off", "Clear"])
  wait(6s)
  click_all(tab, ["One more got off", "Clear", "Log", "Tally", "Undo"])
  expect shown(tab, ".counter b") == "1 | 0"
  if each(true, false) {
    tab.click("Undo")
    expect shown(tab, ".counter b") == "6 | 0"
  } else {
    wait(5s)
  }

  expect not tab.is_visible("Undo")
}

test "on a phone, Undo suits a glove, and a tap that's too late for it hits no other control" {
  set_time_limit(120s)
  (width, height) = each((360, 640), (390, 780))
  tab = open_tab("/")
  tab.resize(width, height)
  click_all(tab, ["My own day", "Start counting", "Five more got off"])
  controls = tab.bounding_boxes(css("button"))
  tab.click("Clear")
  wait(1s)
  undo = tab.bounding_box("Undo")
  expect not controls.any(control => control.overlaps(undo))
  expect undo.height >= 48.0 and undo.width >= 48.0
}

test "two tabs share one count, and record it once" {
  (first, second) = (open_tab("/"), open_tab("/"))
  tap_in(first, 2, "got off")
  tap_in(second, 1, "got off")
  first.click("Confirm arrival")
  expect up_top(second) == "176" and second.is_disabled("Confirm arrival")
}

test "a count can be tapped, cleared, brought back and confirmed from the keyboard" {
  tab = open_tab("/")
  tab.focus("Five more got off")
  for key in ["enter", "tab", "tab", "enter", "f8", "enter"] { tab.press(key) }
  expect shown(tab, ".counter b") == "5 | 0" and not tab.is_visible("Undo")
  tab.press_in("Confirm arrival", "enter")
  expect up_top(tab) == "178"
}

// Tally shows the pad and the first row of cabins together.
fn open_scrolled() -> BrowserTab {
  tab = open_own_day()
  tab.resize(360, 640)
  tab.scroll_by(css("h1"), 0.0, 230.0)
  wait(1s)
  expect tab.bounding_box(css(".paper")).y == -230.0
  tab
}

test "on a scrolled phone, a recount after Clear has just what she tapped, and Undo is in reach" {
  set_time_limit(120s)
  tab = open_scrolled()
  tap_in(tab, 8, "got off")
  big = tab.bounding_box("One more got off")
  tab.click("Clear")
  match each(some(big.width / 2.0), some(big.width - 25.0), none) {
    some(x) => {
      tab.point_at("One more got off", x, big.height / 2.0)
      for _ in 0..6 {
        tab.pointer_down()
        tab.pointer_up()
      }

      expect shown(tab, ".counter b") == "6 | 0"
    }
    none => {
      tab.click("Undo")
      expect shown(tab, ".counter b") == "8 | 0"
    }
  }

  expect tab.bounding_box("One more got off") == big
}

test "just after a Clear, a missed trip can be seen and counted" {
  set_time_limit(120s)
  tab = open_scrolled()
  tap_in(tab, 4, "got off")
  click_all(tab, ["Clear", "Log", "Add a missed trip"])
  tab.point_at(css(".main b"), 5.0, 5.0)
  tap_in(tab, 4, "got off")
  expect shown(tab, ".counter b") == "4 | 0"
}

test "a Clear can't be undone once the day is closed, or on the next one" {
  tab = open_own_day()
  click_all(tab, ["Five more got off", "Clear", "One more got off", "Clear"])
  expect tab.count("Undo") == 1
  sign_off(tab, "Went down by road")
  tab.click("Tally")
  expect tab.count("Undo") == 0
  click_all(tab, ["Start a new day", "Start counting", "Tally"])
  expect tab.count("Undo") == 0 and shown(tab, ".counter b") == "0 | 0"
}
