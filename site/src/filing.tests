import json
import test_tabs { BrowserTab, css }
import time
import ./rules/entries { Closing }
import ./rules/helpers { new_day, trip }
import ./rules/minutes { Stamp }
import ./rules/shift { Shift }
import ./steps {
  click_all, open_in_japan, open_own_day, open_setup, shown, sign_off, start_next_day, up_top,
}

with test_tabs

// Each day has as many riders as it's days old, which tells their reports apart.
fn saved_report(age: Int) -> Text {
  var filed = new_day()
  filed.record(Stamp(600), trip(:arrival, age, walking_down: age))
  filed.record(Stamp(1020), :closing(Closing { explanation: none, signed_by: "AK" }))
  json.encode(OwnDay { date: time.date(Clock.now() - 24h * age), shift: Shift { day: filed } })
}

fn store_reports(tab: BrowserTab, reports: [Text], key: Str = "archive") {
  tab.store(:unsent, key, `{"days":[` + reports.join(",") + `]}`)
}

pub fn store_earlier_days(tab: BrowserTab, count: Int) {
  store_reports(tab, List.filled_by(count, i => saved_report(i + 1)))
}

fn filed_titles(tab: BrowserTab) -> List<Text> {
  tab.reload()
  tab.click("Report")
  var titles = List<Text>()
  for option in 0..tab.count(css(".editions option")) - 1 {
    tab.type("Which day", "{option}")
    titles.push(shown(tab, "h1"))
  }

  titles
}

// How many rode up, by each filed report that opens after a reload.
pub fn riders_filed(tab: BrowserTab) -> List<Int> {
  filed_titles(tab).filter_map(title => title.cut(' ').0.to_int())
}

pub fn begin_deleting(tab: BrowserTab, option: Int) {
  tab.type("Which day", "{option}")
  tab.click("Delete this report")
}

fn three_with_middle_damaged() -> List<Text> {
  [saved_report(1), saved_report(2).replace("arrival", "departure"), saved_report(3)]
}

test "a closed day's report is filed when the next begins, and not lost if the phone is full" {
  tab = open_own_day()
  sign_off(tab, "Went down by road")
  tab.set_storage_full(true)
  click_all(tab, ["Start a new day", "Start counting", "Cancel"])
  expect shown(tab, "h1") == "13 rode up, and 13 are unaccounted for"

  tab.set_storage_full(false)
  click_all(tab, ["Start a new day", "Start counting"])
  expect shown(tab, "h1") == "0 rode up, and 0 are still up top"
  expect tab.count(css(".editions option")) == 2
  tab.type("Which day", "0")
  expect shown(tab, "blockquote p") == "“Went down by road”"
  expect not tab.is_visible("Reopen the day")
}

test "a day that's reopened after a failed start is filed once, as it was last signed" {
  tab = open_setup()
  tab.click("Start counting")
  sign_off(tab, "")
  closed = tab.stored(:unsent, "station")

  // Either the report found no room, or it was filed and the new day was never saved.
  is_full = each(true, false)
  tab.set_storage_full(is_full)
  click_all(tab, ["Start a new day", "Start counting"])
  tab.set_storage_full(false)
  if is_full { tab.click("Cancel") } else { tab.store(:unsent, "station", closed) }
  click_all(tab, ["Reopen the day", "Tally", "Five more got off", "Confirm arrival"])

  sign_off(tab, "Not found")
  click_all(tab, ["Start a new day", "Start counting"])
  expect filed_titles(tab) == ["5 rode up, and 5 are unaccounted for"]
}

test "the 60 newest reports are kept, and only the 61st pushes one out" {
  tab = open_own_day()
  store_earlier_days(tab, each(59, 60))
  start_next_day(tab)
  tab.reload()
  tab.click("Report")
  expect tab.count(css(".editions option")) == 1 + 60
  for (option, title) in [
    ("0", "13 rode up, and 13 are unaccounted for"),
    ("1", "1 rode up, and everyone is accounted for"),
    ("59", "59 rode up, and everyone is accounted for"),
  ] {
    tab.type("Which day", option)
    expect shown(tab, "h1") == title
  }
}

test "filed reports that can't be read don't vanish without a word" {
  tab = open_own_day()
  store_earlier_days(tab, 2)
  expect shown(tab, ".problem") == ""
  saved = tab.stored(:unsent, "archive") else panic("nothing was saved")
  tab.store(:unsent, "archive", saved.replace("arrival", "departure"))
  tab.reload()
  expect shown(tab, ".problem") == "2 filed reports can’t be read."
  expect up_top(tab) == "13"
}

test "one damaged report hides no other, before or after the next is filed" {
  tab = open_own_day()
  store_reports(tab, three_with_middle_damaged())
  expect riders_filed(tab) == [1, 3]
  expect shown(tab, ".problem") == "1 filed report can’t be read."
  tab.reload()
  start_next_day(tab)
  expect riders_filed(tab) == [13, 1, 3]
  expect shown(tab, ".problem") == "1 filed report can’t be read."
}

test "whichever reports are damaged, and however, the others open" {
  set_time_limit(120s)
  tab = open_own_day()
  ages = [1, 2, 3]
  hit: List<Int> = each([1], [2], [3], [1, 3])
  whole = saved_report(9)
  for damaged in [
    whole.replace("arrival", "departure"),
    whole.replace("log", "lug"),
    "null",
    whole[..90],
    whole[90..],
  ] {
    store_reports(tab, ages.map(age => if hit.has(age) { damaged } else { saved_report(age) }))
    expect riders_filed(tab) == ages.filter(age => not hit.has(age))
    expect shown(tab, ".problem").starts_with("{hit.size} filed report")
  }
}

test "reports that an earlier release set aside with a damaged one are listed again" {
  tab = open_own_day()
  store_reports(tab, [saved_report(4), "null"], key: "archive.unread")
  store_reports(tab, three_with_middle_damaged(), key: "archive.unread.2")
  start_next_day(tab)
  expect riders_filed(tab) == [13, 1, 3, 4]
  expect shown(tab, ".problem") == "2 filed reports can’t be read."
}

test "a filed report, readable or not, is deleted after a confirmation that names it" {
  tab = open_own_day()
  store_reports(tab, three_with_middle_damaged(), key: each("archive", "archive.unread"))
  start_next_day(tab)
  expect not tab.is_visible("Delete this report")
  begin_deleting(tab, 3)
  expect tab.is_visible("Delete the report for Saturday, February 27, 2027?")
  expect tab.has_text(css("dialog"), "3 rode up, and everyone is accounted for")
  tab.click("Cancel")
  expect riders_filed(tab) == [13, 1, 3]

  begin_deleting(tab, 3)
  tab.click("Delete")
  begin_deleting(tab, 2)
  expect tab.is_visible("Delete the damaged report for Sunday, February 28, 2027?")
  tab.click("Delete")
  expect shown(tab, "h1") == "0 rode up, and 0 are still up top"
  expect riders_filed(tab) == [13, 1] and shown(tab, ".problem") == ""
}

test "a deletion takes the report that it named, though another tab has changed the list unheard" {
  tab = open_own_day()
  store_earlier_days(tab, 4)
  longer = tab.stored(:unsent, "archive")
  store_reports(tab, [saved_report(2), saved_report(3), saved_report(4)])
  other = open_in_japan()
  for each_tab in [tab, other] { each_tab.click("Report") }
  begin_deleting(other, 2)
  begin_deleting(tab, 1)
  tab.store(:unsent, "archive", longer, is_heard: false)
  tab.click("Delete")
  expect riders_filed(tab) == [1, 2, 4]
  other.click("Delete")
  expect riders_filed(tab) == [1, 2]
}
