import test_tabs { css, open_tab, role, wait }
import ./rules/minutes { clock_text, hm }
import ./steps {
  click_all, confirm_departure, open_in_japan, open_own_day, put_hold_in_force, set_clock, shown,
  tap_in, try_hold, up_top, wait_until,
}

with test_tabs

test "the README's example runs as shown, early or late in the day" {
  (hour, minute) = each((0, 0), (16, 0), (23, 14))
  tab = open_in_japan()
  wait(6h)  // It was just after 18:00 there.
  wait_until(hour, minute)
  tab.click("My own day")
  tab.type("Last cabin down", "23:55")
  tab.type("Minutes between cabins", "10")
  tab.type("Cabin capacity", "6")
  tab.type("Minutes for people to come when called", "20")
  tab.click("Start counting")
  expect shown(tab, ".clock time, h1")
    == "{clock_text(hm(hour, minute))} | Nobody needs a ride down"

  tap_in(tab, 13, "got off")
  tab.click("Confirm arrival")
  expect shown(tab, "h1") == "Start calling people in at 23:15"
  expect shown(tab, ".deck")
    == "Bringing 13 people down takes the last 3 cabins, from 23:35 to 23:55."

  confirm_departure(tab, 6)
  expect shown(tab, "h1") == "Start calling people in at 23:25"

  tab.click("Report")
  tab.type("What happened to the 7 people unaccounted for?", "Staying at the hut")
  tab.type("Signed by", "Anna")
  tab.click("Close the day")
  expect shown(tab, "h1") == "13 rode up, and 7 are unaccounted for"
}

test "the headline follows the sample day" {
  tab = open_tab("/")
  expect shown(tab, "h1") == "Start calling people in at 15:30"
  expect shown(tab, ".deck")
    == "Bringing 173 people down takes the last 8 cabins, from 15:45 to 17:30."
  set_clock(tab, 9, 0)
  expect shown(tab, ".deck") == "Bringing 2 people down takes the last cabin, at 17:30."

  // By now there are 179, which is still eight cabins.
  set_clock(tab, 15, 29)
  expect shown(tab, "h1") == "Start calling people in at 15:30"
  set_clock(tab, 15, 30)
  expect shown(tab, "h1") == "Start calling people in now"
  set_clock(tab, 17, 31)
  expect shown(tab, "h1") == "2 still on the mountain"
  expect shown(tab, ".deck") == "The last cabin has gone. It would take 1 extra trip, until 17:45."
}

test "the sample clock runs, pauses, outlasts a reload, stops at the end and resets" {
  tab = open_tab("/")
  tab.click("Run the clock")
  wait(1050ms)
  tab.click("Pause the clock")
  wait(1s)
  tab.reload()
  expect shown(tab, ".clock time") == "14:50"
  set_clock(tab, 18, 58)
  tab.click("Run the clock")
  wait(1s)
  expect shown(tab, ".clock time") == "19:00" and tab.is_disabled("Run the clock")
  tab.click("Reset the sample")
  tab.click("Reset")
  expect shown(tab, ".clock time") == "14:40"
}

test "a phone shows the headline, the chart and every button at once" {
  set_time_limit(120s)
  (width, height) = each((360, 640), (390, 780))
  tab = open_tab("/")
  tab.resize(width, height)
  confirm = tab.bounding_box("Confirm arrival")
  expect confirm.height >= 48.0
    and confirm.y + confirm.height <= tab.bounding_box(role(:tab, "Tally")).y
  expect not tab.bounding_box(css(".present span")).overlaps(tab.bounding_box(css(".call span")))

  // A new headline mustn't move the buttons.
  set_clock(tab, 17, 40)
  expect tab.bounding_box("Confirm arrival") == confirm
  for screen in ["What if", "Log", "Report", "Tally"] {
    tab.click(screen)
    expect not tab.overflows_horizontally(css("html"))
  }
}

test "with the signal gone, a reload still opens her day" {
  tab = open_own_day()
  tab.set_network(:offline)
  tab.reload()
  expect up_top(tab) == "13"
}

test "no run of presses breaks the page" {
  set_time_limit(120s)
  tab = open_tab("/")
  tab.click(each("Tally", "What if", "Log", "Report", "My own day"))
  tab.run_random_steps(40)
}

table Mishap     | words: Str {
  lifted_twice   | "That hold is already over."
  confirmed_late | "Something went wrong."
  no_room        | "Your own day isn’t saved."
}

test "however Tally is scrolled, no notice lies over a count or its buttons" {
  set_time_limit(120s)
  (mishap, (width, height)) = (each(Mishap.all), each((360, 640), (640, 360)))
  tab = open_own_day()
  try_hold(tab, hm(16, 5), hm(16, 30))
  put_hold_in_force(tab)
  tab.resize(width, height)
  match mishap {
    :lifted_twice => {
      other = open_in_japan()
      for each_tab in [tab, other] { each_tab.click("Lift the hold from 16:05 until 16:30") }
      for each_tab in [other, tab] { each_tab.click("Lift the hold") }
    }
    // The hold has begun, but the page last looked at the clock just before.
    :confirmed_late => {
      wait(4m + 58s)
      tab.reload()
      click_all(tab, ["Departure", "One more got on", "Later cabin"])
      wait(3s)
      tab.click("Confirm departure")
    }
    :no_room => {
      tab.set_storage_full(true)
      tab.click("One more got off")
    }
  }

  for pixels in [-2000.0] + List.filled(10, 60.0) {
    tab.scroll_by(css("html"), 0.0, pixels)
    notice = tab.bounding_box(css("[role=alert], .toast", showing: mishap.words))
    expect not tab.bounding_boxes(css(".counter")).any(counter => counter.overlaps(notice))
  }
}
