import test_tabs { BrowserTab, css, wait }
import ../rules/minutes { hm }
import ../steps {
  click_all, confirm_departure, correct, count_missed, named_cabin, open_in_japan, open_own_day,
  shown, sign_off, tap_departure, wait_until,
}

with test_tabs

fn question(tab: BrowserTab) -> Text { shown(tab, "dialog.confirm p") }

fn count(tab: BrowserTab) -> Text { shown(tab, ".ledger :last-child dd") }

const advice =
  "If you signed for the same people, saving counts them twice. Corrections stay as they are."

test "a missed trip that a correction may have allowed for is saved only after a yes" {
  tab = open_own_day()
  wait_until(16, 10)
  correct(tab, ["−5", "−1"], "Missed a cabin")
  log = tab.texts(css(".entry"))
  wait_until(16, 20)
  count_missed(tab, "Departure", 6, "got on", each(hm(16, 5), hm(16, 10)))
  tab.click("Save")
  expect tab.is_visible("These people may be counted twice")
  expect question(tab) == "Correction at 16:10: −6, “Missed a cabin”, signed AK {advice}"
  expect tab.is_focused("Don’t save")
  tab.click("Don’t save")
  expect tab.texts(css(".entry")) == log and count(tab) == "7"

  click_all(tab, ["Save", "Save anyway"])
  expect count(tab) == "1" and tab.count(css("dialog")) == 0
  expect tab.texts(css(".entry")).filter(entry => not entry.starts_with("Departure")) == log
}

test "a missed trip that's after every correction is saved at once" {
  tab = open_own_day()
  wait_until(16, 10)
  correct(tab, ["−5", "−1"], "Missed a cabin")
  wait_until(16, 20)
  count_missed(tab, "Departure", 6, "got on", hm(16, 11))
  tab.click("Save")
  expect count(tab) == "1"
}

test "a missed trip asks only if it changes the number up top" {
  tab = open_own_day()
  wait_until(16, 10)
  correct(tab, ["+5"], "From the hut")
  wait_until(16, 20)
  count_missed(tab, "Arrival", 2, "got off", hm(16, 5))
  click_all(tab, ["One more of them walking down", "One more of them walking down", "Save"])
  expect tab.count(css("dialog")) == 0 and count(tab) == "18"
  count_missed(tab, "Walkers", 5, "wanting a ride", hm(16, 5))
  tab.click("Save")
  expect question(tab) == "Correction at 16:10: +5, “From the hut”, signed AK {advice}"
  tab.click("Save anyway")
  expect count(tab) == "23"
}

test "a fix asks in the same way, unless it changes only the cabin" {
  tab = open_own_day()
  wait_until(16, 5)
  confirm_departure(tab, 1)
  wait_until(16, 10)
  correct(tab, ["−5"], "Miscounted")
  wait_until(16, 20)
  (step, left) = each(("Five more got on", "2"), ("Strike out", "8"), ("Later cabin", "7"))
  click_all(tab, ["Fix the 16:05 departure", step, "Save"])
  if step != "Later cabin" {
    expect question(tab) == "Correction at 16:10: −5, “Miscounted”, signed AK {advice}"
    tab.click("Don’t save")
    expect count(tab) == "7"
    click_all(tab, ["Save", "Save anyway"])
  }

  expect count(tab) == left and tab.count(css("dialog")) == 0
}

// Returns with the question showing.
fn ask_about(is_fix: Bool) -> BrowserTab {
  tab = open_own_day()
  correct(tab, ["+1"], "Asleep")
  tab.click(if is_fix { "Fix the 16:00 arrival" } else { "Add a missed trip" })
  click_all(tab, ["One more got off", "Save"])
  expect question(tab) == "Correction at 16:00: +1, “Asleep”, signed AK {advice}"
  tab
}

test "if another tab signs a correction meanwhile, she's asked again, about both" {
  tab = ask_about(each(true, false))
  correct(open_in_japan(), ["−5"], "Went by road")
  expect question(tab) == "" and count(tab) == "9"
  tab.click("Save")
  expect question(tab)
    == "Correction at 16:00: +1, “Asleep”, signed AK "
      + "Correction at 16:00: −5, “Went by road”, signed AK {advice}"
  tab.click("Save anyway")
  expect count(tab) == "10"
}

test "the question outlasts another tab's trip, but not a closing or another day" {
  tab = ask_about(each(true, false))
  other = open_in_japan()
  click_all(other, ["One more got off", "Confirm arrival"])
  expect tab.is_visible("Save anyway")
  if each(true, false) { other.click("Sample day") } else { sign_off(other, "Went by road") }
  expect not tab.is_visible("Save anyway")
}

test "the question goes if another tab takes the cabin that a missed departure was named for" {
  tab = open_own_day()
  wait_until(16, 20)
  correct(tab, ["+1"], "Asleep")
  count_missed(tab, "Departure", 2, "got on", hm(16, 16))
  tab.click("Save")
  expect tab.is_visible("Save anyway") and named_cabin(tab) == "The 16:15 cabin"
  tap_departure(open_in_japan(), 1)
  expect not tab.is_visible("Save anyway") and named_cabin(tab) == "The 16:05 cabin"
}

test "on a phone, a double tap on Save isn't a yes, however long the question is" {
  set_time_limit(120s)
  tab = open_own_day()
  tab.resize(360, 640)
  for _ in 0..4 {
    correct(tab, ["+1"], "W".repeat(60))
    click_all(tab, ["Add a missed trip", "One more got off"])
    wait(1s)
    tab.double_click("Save")
    expect not tab.overflows_horizontally(css("dialog.confirm"))
    click_all(tab, ["Don’t save", "Cancel"])
  }

  expect count(tab) == "17"
}
