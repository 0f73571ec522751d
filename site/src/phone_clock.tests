// A page test can't change the clock once a tab is open, so test/built_site.mjs does that.
import clock { FakeClock }
import test_tabs { BrowserTab, css, open_tab, role, wait }
import time
import ./steps { click_all, open_own_day, shown, sign_off, tap_in }

with test_tabs, Clock = FakeClock()

const thirteen_at_four = `{"at":960,"event":{"trip":{"tally":{"kind":"arrival","riders":13}}}}`

const one_next_day = `{"at":1439,"late":{"date":"2027-03-03","minute":962},`
  + `"event":{"trip":{"tally":{"kind":"arrival","riders":1}}}}`

// The day is March 2, with a cabin for 6 every 10 minutes until 17:05, and 20 minutes' notice.
fn open_when_phone_says(local: Str, log: [Str]) -> BrowserTab {
  wanted = time.parse("{local}:00Z") else panic("it isn't a time")
  Clock.jump_after(0s, wanted - Clock.now())
  tab = open_tab("/")
  saved = `{"current":{"date":"2027-03-02","shift":{"day":{"timetable":{"opens":540,"interval":10,`
    + `"notice":20,"service":{"capacity":6,"last_cabin":1025}},"log":[`
    + log.join(",")
    + `]}}}}`
  tab.store(:unsent, "station", saved)
  tab.reload()
  tab
}

// What Tally and What if both say.
fn story(tab: BrowserTab) -> Text {
  told = ["What if", "Tally"].map(screen => {
    tab.click(screen)
    "{tab.attribute(css("h1"), "data-tone") else ""}: {shown(tab, "h1, .clock-behind")}"
  })

  expect told[0] == told[1]
  told[0]
}

fn behind(phone: Str, log: Str) -> Text {
  "The phone’s clock is behind the log. It says {phone}, and the log has {log}."
}

const check_clock = "urgent: Check the phone’s clock"

test "her own day runs by her timetable and the phone's clock" {
  tab = open_own_day()
  tab.reload()
  expect shown(tab, ".last-entry") == "Last entry, 16:00. Arrival: 13 got off."
  expect shown(tab, "h1") == "Start calling people in at 16:25"
  wait(25m + 10s)
  expect shown(tab, "h1") == "Start calling people in now"
  wait(21m)
  expect shown(tab, "h1") == "Call them in now: 1 won’t fit"
}

test "an entry takes the phone's time, even if the page's clock hasn't caught up" {
  tab = open_own_day()
  tap_in(tab, 1, "got off")

  // The page looks at the clock every five seconds from when it loads.
  wait(58s)
  tab.reload()
  wait(3s)
  expect shown(tab, ".clock time") == "16:00"
  tab.click("Confirm arrival")
  expect shown(tab, ".last-entry") == "Last entry, 16:01. Arrival: 1 got off."
}

test "the clock keeps running on a day that was started while the phone's date was ahead" {
  tab = open_own_day()
  saved = tab.stored(:unsent, "station") else panic("nothing was saved")
  tab.store(:unsent, "station", saved.replace("2027-03-02", "2027-03-03"))
  wait(47m + 10s)
  expect shown(tab, ".clock .kicker, .clock time, h1")
    == "Mar 3, 2027 | 16:47 | Call them in now: 1 won’t fit"
}

test "a clock that has reset is pointed out, and the headline isn't calm, then or later" {
  tab = open_when_phone_says("2000-01-01T00:00", [thirteen_at_four])
  expect story(tab) == "{check_clock} | {behind("January 1, 2000, 00:00", "March 2, 16:00")}"
  wait(70m + 10s)
  for _ in 0..2 {
    expect story(tab) == "{check_clock} | {behind("January 1, 2000, 01:10", "March 2, 16:00")}"
    tab.reload()
  }
}

test "after an entry that was made while the date was ahead, the headline stays red" {
  tab = open_when_phone_says("2027-03-02T16:05", [thirteen_at_four, one_next_day])
  warning = behind("March 2, 16:05", "March 3, 16:02")
  expect story(tab) == "alarm: 14 still on the mountain | {warning}"
  expect shown(tab, ".clock time") == "23:59"

  // The last entry is then no longer the latest.
  click_all(tab, ["One more got off", "Confirm arrival"])
  expect shown(tab, ".last-entry") == "Last entry, 23:59. Arrival: 1 got off."
  expect story(tab) == "alarm: 15 still on the mountain | {warning}"
}

test "the warning goes by the date and the minute, and an urgent headline stays" {
  (phone, expected) = each(
    ("2027-03-02T15:59", "{check_clock} | {behind("March 2, 15:59", "March 2, 16:00")}"),
    ("2027-03-02T16:00", Text("calm: Start calling people in at 16:25")),
    (
      "2026-03-02T16:30",
      "urgent: Start calling people in now | {behind("March 2, 2026, 16:30", "March 2, 16:00")}",
    ),
    ("2027-03-03T09:00", Text("alarm: 13 still on the mountain")),
  )
  expect story(open_when_phone_says(phone, [thirteen_at_four])) == expected
}

test "an empty log, a closed day and the sample are never said to be ahead of the clock" {
  has_entry = each(false, true)
  tab = open_when_phone_says("2000-01-01T00:00", if has_entry { [thirteen_at_four] } else { [] })
  expect tab.is_visible(css(".clock-behind")) == has_entry
  tab.click("Sample day")
  expect story(tab) == "calm: Start calling people in at 15:30"
  tab.click("My own day")
  sign_off(tab, "Went down by road")
  tab.click("Tally")
  expect not tab.is_visible(css(".clock-behind"))
}

test "an entry that another tab makes on the minute doesn't put this one's clock behind" {
  tab = open_when_phone_says("2027-03-02T16:00", [thirteen_at_four])
  wait(58s)
  tab.reload()
  wait(3s)
  other = open_tab("/")
  click_all(other, ["One more got off", "Confirm arrival"])
  expect shown(tab, ".last-entry") == "Last entry, 16:01. Arrival: 1 got off."
  expect story(tab) == "calm: Start calling people in at 16:25"
}

test "on a small phone, Confirm is still in sight under the warning" {
  set_time_limit(120s)
  tab = open_when_phone_says("2000-09-30T00:00", [thirteen_at_four])
  tab.resize(360, 640)
  confirm = tab.bounding_box("Confirm arrival")
  expect confirm.y + confirm.height <= tab.bounding_box(role(:tab, "Tally")).y
}
