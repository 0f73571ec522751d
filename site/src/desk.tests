import test_tabs { css, wait }
import ./rules/entries { Closing, Service }
import ./rules/helpers { new_day, trip }
import ./steps {
  click_all, give_order, mend, open_in_japan, open_next_morning, open_own_day, open_setup, shown,
  sign_off, start_next_day, tap_in, up_top,
}

with test_tabs

test "her own day runs by her timetable and the phone's clock" {
  tab = open_own_day()
  tab.reload()
  expect shown(tab, ".last-entry") == "Last entry, 16:00. Arrival: 13 got off."
  expect shown(tab, "h1") == "Start calling people in at 16:25"
  wait(25m + 10s)
  expect shown(tab, "h1") == "Start calling people in now"
  wait(21m)
  expect shown(tab, "h1") == "Call them in now: 1 won’t fit"
}

test "an entry takes the phone's time, even if the page's clock hasn't caught up" {
  tab = open_own_day()
  tap_in(tab, 1, "got off")

  // The page looks at the clock every five seconds from when it loads.
  wait(58s)
  tab.reload()
  wait(3s)
  expect shown(tab, ".clock time") == "16:00"
  tab.click("Confirm arrival")
  expect shown(tab, ".last-entry") == "Last entry, 16:01. Arrival: 1 got off."
}

test "the clock keeps running on a day that was started while the phone's date was ahead" {
  tab = open_own_day()
  saved = tab.stored(:unsent, "station") else panic("nothing was saved")
  tab.store(:unsent, "station", saved.replace("2027-03-02", "2027-03-03"))
  wait(47m + 10s)
  expect shown(tab, ".clock .kicker, .clock time, h1")
    == "Mar 3, 2027 | 16:47 | Call them in now: 1 won’t fit"
}

test "the headline changes color on time, on both screens that show it" {
  tab = open_own_day()
  tab.click(each("Tally", "What if"))
  for (pause, tone) in [(24m + 50s, "calm"), (20s, "urgent"), (20m, "urgent"), (1m, "alarm")] {
    wait(pause)
    expect tab.attribute(css("h1"), "data-tone") == tone
  }
}

test "a hopeful trial doesn't calm the tally's headline" {
  tab = open_own_day()
  wait(47m)
  click_all(tab, ["What if", "Close later", "Close later", "Close later"])
  expect shown(tab, ".story .kicker, h1")
    == "Only a trial: nothing has changed | Start calling people in at 16:55"
  tab.click("Tally")
  expect shown(tab, "h1") == "Call them in now: 1 won’t fit"
}

test "nothing that's done on the sample reaches her own day" {
  tab = open_own_day()
  click_all(tab, [
    "Sample day", "Five more got off", "Confirm arrival", "Five more got off", "Clear", "Report",
  ])

  tab.type(css("textarea"), "Only practicing")
  tab.click("My own day")
  expect tab.value(css("textarea")) == ""
  tab.click("Tally")
  expect up_top(tab) == "13" and shown(tab, ".counter b") == "0 | 0" and not tab.is_visible("Undo")
}

test "a half-written explanation outlasts a slip onto the sample day" {
  tab = open_own_day()
  tab.click("Report")
  tab.type(css("textarea"), "The warden has all 13")
  click_all(tab, ["Sample day", "My own day"])
  expect tab.value(css("textarea")) == "The warden has all 13"
}

type Interruption = reload | new_tab | practice | refused_closing | timetable

test "all that she has tapped or written on a screen outlasts each interruption" {
  set_time_limit(120s)
  var tab = open_own_day()
  click_all(tab, ["Five more got off", "Report"])
  tab.type(css("textarea"), "At the hut, ")
  tab.type("Signed by", "Anna")
  for interruption in Interruption.all {
    match interruption {
      :reload => tab.reload()
      :new_tab => {
        tab.close()
        tab = open_in_japan()
      }
      :practice => {
        tab.click("Sample day")
        sign_off(tab, "Only practicing")
        click_all(tab, ["Reopen the day", "My own day"])
      }
      :refused_closing => tab.click("Close the day")
      :timetable => click_all(tab, ["Timetable", "Save"])
    }

    tab.click("Tally")
    expect shown(tab, ".counter b") == "5 | 0"
    tab.click("Report")
    expect tab.value(css("textarea")) == "At the hut, " and tab.value("Signed by") == "Anna"
  }
}

test "a trial from the sample doesn't calm her own day's headline" {
  tab = open_own_day()
  wait(47m)
  click_all(tab, ["Sample day", "What if", "Half loads", "My own day"])
  expect shown(tab, "h1, .dial output") == "Call them in now: 1 won’t fit | 17:05 | 6"
}

test "a trial outlasts the clock and a trip, but not a mended timetable" {
  tab = open_own_day()
  click_all(tab, ["What if", "Close later"])
  wait(1m)
  other = open_in_japan()
  click_all(other, ["One more got off", "Confirm arrival"])
  expect up_top(tab) == "14" and shown(tab, ".dial output") == "17:15 | 6"

  mend(tab, "Cabin capacity", "1")
  expect shown(tab, "h1, .dial output") == "Call them in now: 7 won’t fit | 17:05 | 1"
}

test "an order or a correction begun on the sample is dropped if another tab switches days" {
  tab = open_own_day()
  click_all(tab, ["Sample day", "What if", "Half loads", "Put in force"])
  other = open_in_japan()
  expect tab.is_visible("Give the order")
  other.click("My own day")
  expect not tab.is_visible("Give the order")

  click_all(tab, ["Sample day", "Log", "Correct the count", "−5"])
  expect tab.is_visible("Sign")
  other.click("My own day")
  expect not tab.is_visible("Sign") and shown(tab, ".entry") == "Arrival 13 got off"
}

test "the sample's timetable can't be saved over a day that another tab has started" {
  tab = open_setup()
  other = open_in_japan()
  other.click("My own day")
  other.type("Cabin capacity", "6")
  click_all(other, ["Start counting", "What if"])
  if tab.is_visible("Save") { tab.click("Save") }
  expect shown(other, ".dial output") == "17:30 | 6"
}

table Unfinished | steps: Str                        | sign: Str {
  timetable      | "Timetable"                       | "Today’s timetable"
  correction     | "Log,Correct the count"           | "Sign a correction"
  fix            | "Fix the 16:00 arrival"           | "Strike out"
  missed_trip    | "Log,Add a missed trip"           | "A missed trip"
  trial          | "What if,Half loads"              | "Only a trial: nothing has changed"
  order          | "What if,Half loads,Put in force" | "Give the order"
  lift           | "What if,Timed hold,Put in force,Hold the line,Tally,Lift the hold from 16:00 until 16:30" | "Lift this hold?"
  clear          | "One more got off,Clear"          | "Undo"
}

// The next day has the same date, timetable and first trip. It comes in one write, as it would to a
// tab that had slept through the closing.
test "whatever is unfinished outlasts a trip, and ends when another day takes this one's place" {
  set_time_limit(120s)
  work = each(Unfinished.all)
  tab = open_own_day()
  first_day = tab.stored(:unsent, "station")
  start_next_day(tab)
  tab.click("Tally")
  tap_in(tab, 13, "got off")
  tab.click("Confirm arrival")
  next_day = tab.stored(:unsent, "station")
  tab.store(:unsent, "station", first_day)

  click_all(tab, work.steps.split(',').list())
  other = open_in_japan()
  click_all(other, ["One more got off", "Confirm arrival"])
  expect tab.is_visible(work.sign)

  if each(true, false) {
    tab.store(:unsent, "station", next_day)
  } else {
    other.click("Sample day")
  }

  expect not tab.is_visible(work.sign)
}

test "a Clear can't be undone once the day is closed, or on the next one" {
  tab = open_own_day()
  click_all(tab, ["Five more got off", "Clear", "One more got off", "Clear"])
  expect tab.count("Undo") == 1
  sign_off(tab, "Went down by road")
  tab.click("Tally")
  expect tab.count("Undo") == 0
  click_all(tab, ["Start a new day", "Start counting", "Tally"])
  expect tab.count("Undo") == 0 and shown(tab, ".counter b") == "0 | 0"
}

test "a day that was left open overnight has to be explained before the next" {
  morning = open_next_morning(open_own_day())
  expect shown(morning, "h1") == "13 still on the mountain"
  expect shown(morning, ".refusal").starts_with("This day was never closed.")
  expect not morning.is_visible("Start a new day")
  start_next_day(morning)
  morning.click("What if")
  expect up_top(morning) == "0" and shown(morning, ".clock time") == "09:00"
  expect shown(morning, ".dial output") == "17:05 | 6"
}

test "a timetable has to be whole, and in order" {
  tab = open_setup()
  tab.type("Last cabin down", "08:00")
  tab.click("Start counting")
  expect shown(tab, ".refusal") == "The last cabin has to leave after the line opens."
  tab.type("Cabin capacity", "")
  tab.click("Start counting")
  expect shown(tab, ".refusal") == "Fill in every field."
}

test "a saved day that breaks a rule isn't believed" {
  tab = open_own_day()
  saved = tab.stored(:unsent, "station") else panic("nothing was saved")
  tab.store(:unsent, "station", saved.replace("arrival", "departure"))
  tab.reload()
  expect shown(tab, ".refusal") == "The day that was saved on this phone couldn’t be read."
}

test "a new day doesn't replace one that another tab has just reopened" {
  tab = open_own_day()
  still_open = tab.stored(:unsent, "station")
  sign_off(tab, "Went down by road")
  tab.click("Start a new day")
  tab.store(:unsent, "station", still_open, is_heard: false)
  tab.click("Start counting")
  expect shown(tab, "h1") == "13 rode up, and 13 are still up top"
  expect tab.count(css(".editions option")) == 0
}

test "a mistyped timetable can be mended, but not to below a load that has left" {
  tab = open_own_day()
  click_all(tab, ["Departure", "Five more got on", "Confirm departure", "Timetable"])

  tab.type("Cabin capacity", "4")
  tab.click("Save")
  expect shown(tab, ".refusal").starts_with("The log already has a larger load.")
  tab.type("Cabin capacity", "60")
  tab.click("Save")
  expect shown(tab, ".deck") == "Bringing 8 people down takes the last cabin, at 17:05."
}

test "a mended last cabin is in force, even after an order for lighter loads" {
  tab = open_own_day()
  give_order(tab, ["Lighter loads"])
  tab.click("Timetable")
  tab.type("Last cabin down", "16:05")
  expect tab.is_visible("With your last order, that’s 5 to a cabin, last cabin at 16:05.")
  tab.click("Save")
  expect shown(tab, "h1, .dial output") == "Call them in now: 8 won’t fit | 16:05 | 5"
}

test "Fix holds a departure to the timetable as it has been mended" {
  tab = open_own_day()
  tab.click("Departure")
  tap_in(tab, 6, "got on")
  click_all(tab, ["Confirm departure", "Log", "Fix the 16:00 departure", "Five more got on"])

  expect tab.is_disabled("Save")
  click_all(tab, ["Cancel", "Timetable"])
  tab.type("Cabin capacity", "60")
  click_all(tab, ["Save", "Fix the 16:00 departure", "Five more got on", "Save"])
  expect tab.texts(css(".entry")) == [
    "Timetable mended capacity from 6 to 60",
    "Departure 11 got on the 15:55 (was 6 got on the 15:55)",
    "Arrival 13 got off",
  ]

  mend(tab, "Cabin capacity", "6")
  expect shown(tab, ".refusal").starts_with("The log already has a larger load.")
}

test "a long day of the largest cabins still adds up" {
  set_time_limit(120s)
  service = Service { capacity: 250, last_cabin: hm(18, 0) }
  var long = Day(Timetable { opens: hm(6, 0), interval: 2, notice: 15, service })
  for at in hm(6, 0)..hm(16, 0) by 2 {
    long.record(at, trip(:arrival, 250))
    long.record(at, trip(:departure, 245))
  }

  tab = open_own_day()
  current = StationDay { date: time.date(Clock.now()), shift: Shift { day: long } }
  tab.store(:unsent, "station", json.encode(Station { current }))
  tap_in(tab, 1, "got off")
  tab.click("Confirm arrival")
  expect tab.count(css(".cabin .figure")) == 1501
  expect shown(tab, "h1") == "Start calling people in at 17:33"
}

test "a day that was saved before cabins had names opens as it was, and its departures get none" {
  tab = open_own_day()
  departure = `{"kind":"departure","riders":3,"walking_down":0}`
  saved =
    `{"current":{"id":"f0a8375f","date":"2027-03-02","shift":{"day":{"timetable":{"opens":540,`
      + `"interval":10,"notice":20,"service":{"capacity":6,"last_cabin":1025}},"log":[`
      + `{"at":960,"event":{"trip":{"tally":{"kind":"arrival","riders":13,"walking_down":0}}}},`
      + `{"at":960,"event":{"trip":{"tally":`
      + departure
      + `}}}]},`
      + `"unconfirmed":[`
      + departure
      + `],"unsigned":{"explanation":"","name":""}}}}`
  tab.store(:unsent, "station", saved)
  tab.reload()
  expect up_top(tab) == "10" and tab.texts(css(".cabin"))[0] == "16:15 spare"
  click_all(tab, [
    "Fix the 16:00 departure",
    "One fewer got on",
    "Save",
    "Departure",
    "One more got on",
    "Confirm departure",
    "Log",
  ])

  expect shown(tab, ".entry")
    == "Departure 4 got on | Departure 2 got on (was 3 got on) | Arrival 13 got off"
}
