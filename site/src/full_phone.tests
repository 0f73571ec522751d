// What the page does when the browser has no room to save.
import test_tabs { BrowserTab, css, role }
import ./filing { begin_deleting, riders_filed, store_earlier_days }
import ./steps {
  click_all, open_in_japan, open_own_day, shown, sign_off, tap_in, up_top, wait_until,
}

with test_tabs

const no_room =
  "There’s no room on this phone for a new day. Download and delete old reports under Report."

test "with no room for a new day, she's told to download and delete old reports" {
  tab = open_own_day()
  store_earlier_days(tab, 3)
  sign_off(tab, "Went down by road")
  tab.set_storage_full(true)
  click_all(tab, ["Start a new day", "Start counting"])
  expect shown(tab, ".problem") == no_room
  tab.click("Cancel")
  expect riders_filed(tab) == [1, 2, 3]
}

type Before = closed_day | unsaved_closing | no_day | damaged_day

test "whatever came before, a start with no room loses nothing, and leads to the old reports" {
  set_time_limit(120s)
  before = each(Before.all)
  tab = open_own_day()
  store_earlier_days(tab, 60)
  tab.set_storage_full(before == :unsaved_closing)
  match before {
    :closed_day | :unsaved_closing => sign_off(tab, "Went down by road")
    :no_day => tab.store(:unsent, "station", none)
    :damaged_day => {
      tab.store(:unsent, "station", "damaged")
      tab.reload()
    }
  }

  tab.click("Report")
  tab.set_storage_full(true)
  (title, archive) = (shown(tab, "h1"), tab.stored(:unsent, "archive"))
  start = if before is :no_day | :damaged_day { "My own day" } else { "Start a new day" }
  click_all(tab, [start, "Start counting"])
  expect shown(tab, "dialog .problem") == no_room
  tab.click("Cancel")
  expect shown(tab, "h1") == title and tab.stored(:unsent, "archive") == archive

  begin_deleting(tab, 30)
  tab.set_storage_full(false)
  tab.click("Delete")
  expect tab.count(css(".editions option")) == 1 + 59
  click_all(tab, [start, "Start counting"])
  expect shown(tab, "h1") == "0 rode up, and 0 are still up top"
  expect tab.texts(css(".editions option")).last() == "Friday, January 1, 2027"
}

fn screens_that_warn(tab: BrowserTab) -> Int {
  var warned = 0
  for screen in ["What if", "Log", "Report", "Tally"] {
    tab.click(screen)
    if tab.texts(role(:alert)).any(words => words.starts_with("Your own day isn’t saved.")) {
      warned += 1
    }
  }

  warned
}

fn make_room(tab: BrowserTab) {
  tab.click("Report")
  begin_deleting(tab, 0)
  tab.set_storage_full(false)
  tab.click("Delete")
}

test "on a full phone, every screen says that the day isn't saved, until a deletion saves it" {
  tab = open_own_day()
  store_earlier_days(tab, 3)
  tab.set_storage_full(true)
  click_all(tab, ["One more got off", "Confirm arrival"])
  wait_until(16, 10)
  tap_in(tab, 6, "got off")
  tab.click("Confirm arrival")
  wait_until(16, 20)
  is_closed = each(false, true)
  if is_closed { sign_off(tab, "Went down by road") }
  expect screens_that_warn(tab) == 4

  make_room(tab)
  expect screens_that_warn(tab) == 0
  tab.reload()
  if is_closed {
    tab.click("Report")
    expect shown(tab, "h1, blockquote p")
      == "20 rode up, and 20 are unaccounted for | “Went down by road”"
  } else {
    expect up_top(tab) == "20" and shown(tab, "h1") == "Start calling people in now"
  }
}

table Change | steps: Str {
  tap        | "One more got off"
  trip       | "One more got off,Confirm arrival"
  fix        | "Fix the 16:00 arrival,One more got off,Save"
  missed     | "Log,Add a missed trip,One more got off,Save"
  order      | "What if,Half loads,Put in force,Give the order"
  hold       | "What if,Timed hold,Put in force,Hold the line"
  correction | "Log,Correct the count,+1,Reason=Asleep,Signed by=AK,Sign"
  mend       | "Timetable,Cabin capacity=8,Save"
  signature  | "Report,Signed by=AK"
  closing    | "Report,What happened to the 13 people unaccounted for?=Road,Signed by=AK,Close the day"
}

type Remedy = deletion | deletion_in_another_tab | later_entry

fn whole_day(tab: BrowserTab) -> Text {
  tab.click("Tally")
  pad = shown(tab, ".counter b")
  tab.click("Log")
  log = shown(tab, ".entry")
  tab.click("Report")
  "{pad}; {log}; {if tab.is_visible("Signed by") { tab.value("Signed by") } else { "" }}"
}

test "whatever she changes, the page warns for just as long as a new tab wouldn't have it" {
  set_time_limit(120s)
  (change, remedy) = (each(Change.all), each(Remedy.all))
  tab = open_own_day()
  store_earlier_days(tab, 3)
  tab.set_storage_full(true)
  for step in change.steps.split(',') {
    match step.cut('=') {
      (field, some(text)) => tab.type(field, text)
      (button, none) => tab.click(button)
    }
  }

  other = open_in_japan()
  expect whole_day(other) != whole_day(tab) and screens_that_warn(tab) == 4
  expect not tab.is_visible("Dismiss")

  match remedy {
    :deletion => make_room(tab)
    :deletion_in_another_tab => make_room(other)
    :later_entry => {
      tab.set_storage_full(false)
      if change == :closing {
        click_all(tab, ["Report", "Reopen the day"])
      } else {
        click_all(tab, ["Walkers", "One more wanting a ride", "Confirm walkers", "Arrival"])
      }
    }
  }

  expect whole_day(open_in_japan()) == whole_day(tab) and screens_that_warn(tab) == 0
}

test "the warning stays while her day can't be saved, whatever is deleted or shown" {
  tab = open_own_day()
  store_earlier_days(tab, 3)
  saved = tab.stored(:unsent, "station") else panic("nothing was saved")
  tab.set_storage_full(true)
  tap_in(tab, 1, "got off")

  // Another tab has counted meanwhile, or has saved what only a newer release can read.
  theirs = each(saved.replace(`"riders":13`, `"riders":15`), saved.replace("trip", "flight"))
  tab.set_storage_full(false)
  tab.store(:unsent, "station", theirs)
  tab.click("Confirm arrival")
  make_room(tab)
  expect screens_that_warn(tab) == 4 and tab.stored(:unsent, "station") == theirs
  expect shown(tab, ".last-entry") == "Day not saved. Last entry, 16:00. Arrival: 1 got off."
  tab.click("Sample day")
  expect screens_that_warn(tab) == 4
}

test "with no room at all, the sample and a first day each say that they aren't saved" {
  tab = open_in_japan()
  tab.set_storage_full(true)
  tap_in(tab, 1, "got off")
  expect tab.texts(role(:alert)) == ["The sample isn’t saved."]
  click_all(tab, ["My own day", "Start counting"])
  expect tab.texts(role(:alert)) == ["Your own day isn’t saved. Keep this page open."]
}

test "on a small phone, the warning that her day isn't saved covers no button, and moves none" {
  set_time_limit(120s)
  tab = open_own_day()
  store_earlier_days(tab, 3)
  tab.resize(360, 640)
  buttons = tab.bounding_boxes(css("button"))
  tab.set_storage_full(true)
  tap_in(tab, 1, "got off")
  warning = tab.bounding_box(role(:alert))
  expect tab.bounding_boxes(css("button")) == buttons
  expect warning.y >= 0.0 and not buttons.any(button => button.overlaps(warning))
}
