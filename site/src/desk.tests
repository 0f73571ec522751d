import test_tabs { css }
import ./rules/entries { Service }
import ./rules/helpers { new_day, trip }
import ./steps {
  click_all, open_in_japan, open_next_morning, open_own_day, shown, sign_off, start_next_day,
  tap_in, up_top,
}

with test_tabs

test "nothing that's done on the sample reaches her own day" {
  tab = open_own_day()
  click_all(tab, [
    "Sample day", "Five more got off", "Confirm arrival", "Five more got off", "Clear", "Report",
  ])

  tab.type(css("textarea"), "Only practicing")
  tab.click("My own day")
  expect tab.value(css("textarea")) == ""
  tab.click("Tally")
  expect up_top(tab) == "13" and shown(tab, ".counter b") == "0 | 0" and not tab.is_visible("Undo")
}

test "a half-written explanation outlasts a slip onto the sample day" {
  tab = open_own_day()
  tab.click("Report")
  tab.type(css("textarea"), "The warden has all 13")
  click_all(tab, ["Sample day", "My own day"])
  expect tab.value(css("textarea")) == "The warden has all 13"
}

type Interruption = reload | new_tab | sample | refused_closing | timetable

test "all that she has tapped or written on a screen outlasts each interruption" {
  set_time_limit(120s)
  var tab = open_own_day()
  click_all(tab, ["Five more got off", "Report"])
  tab.type(css("textarea"), "At the hut, ")
  tab.type("Signed by", "Anna")
  for interruption in Interruption.all {
    match interruption {
      :reload => tab.reload()
      :new_tab => {
        tab.close()
        tab = open_in_japan()
      }
      :sample => {
        tab.click("Sample day")
        sign_off(tab, "Only practicing")
        click_all(tab, ["Reopen the day", "My own day"])
      }
      :refused_closing => tab.click("Close the day")
      :timetable => click_all(tab, ["Timetable", "Save"])
    }

    tab.click("Tally")
    expect shown(tab, ".counter b") == "5 | 0"
    tab.click("Report")
    expect tab.value(css("textarea")) == "At the hut, " and tab.value("Signed by") == "Anna"
  }
}

test "an order or a correction begun on the sample is dropped if another tab switches days" {
  tab = open_own_day()
  click_all(tab, ["Sample day", "What if", "Half loads", "Put in force"])
  other = open_in_japan()
  expect tab.is_visible("Give the order")
  other.click("My own day")
  expect not tab.is_visible("Give the order")

  click_all(tab, ["Sample day", "Log", "Correct the count", "−5"])
  expect tab.is_visible("Sign")
  other.click("My own day")
  expect not tab.is_visible("Sign") and shown(tab, ".entry") == "Arrival 13 got off"
}

table Unfinished | steps: Str                        | sign: Str {
  timetable      | "Timetable"                       | "Today’s timetable"
  correction     | "Log,Correct the count"           | "Sign a correction"
  fix            | "Fix the 16:00 arrival"           | "Strike out"
  missed_trip    | "Log,Add a missed trip"           | "A missed trip"
  trial          | "What if,Half loads"              | "Only a trial: nothing has changed"
  order          | "What if,Half loads,Put in force" | "Give the order"
  lift           | "What if,Timed hold,Put in force,Hold the line,Tally,Lift the hold from 16:00 until 16:30" | "Lift this hold?"
  clear          | "One more got off,Clear"          | "Undo"
}

// The next day has the same date, timetable and first trip. It comes in one write, as it would to a
// tab that had slept through the closing.
test "whatever is unfinished outlasts a trip, and ends when another day takes this one's place" {
  set_time_limit(120s)
  work = each(Unfinished.all)
  tab = open_own_day()
  first_day = tab.stored(:unsent, "station")
  start_next_day(tab)
  tab.click("Tally")
  tap_in(tab, 13, "got off")
  tab.click("Confirm arrival")
  next_day = tab.stored(:unsent, "station")
  tab.store(:unsent, "station", first_day)

  click_all(tab, work.steps.split(',').list())
  other = open_in_japan()
  click_all(other, ["One more got off", "Confirm arrival"])
  expect tab.is_visible(work.sign)

  if each(true, false) {
    tab.store(:unsent, "station", next_day)
  } else {
    other.click("Sample day")
  }

  expect not tab.is_visible(work.sign)
}

test "a day that was left open overnight has to be explained before the next" {
  morning = open_next_morning(open_own_day())
  expect shown(morning, "h1") == "13 still on the mountain"
  expect shown(morning, ".problem").starts_with("This day was never closed.")
  expect not morning.is_visible("Start a new day")
  start_next_day(morning)
  morning.click("What if")
  expect up_top(morning) == "0" and shown(morning, ".clock time") == "09:00"
  expect shown(morning, ".dial output") == "17:05 | 6"
}

test "a saved day that breaks a rule isn't believed" {
  tab = open_own_day()
  saved = tab.stored(:unsent, "station") else panic("nothing was saved")
  tab.store(:unsent, "station", saved.replace("arrival", "departure"))
  tab.reload()
  expect shown(tab, ".problem") == "The day that was saved on this phone couldn’t be read."
}

test "a new day doesn't replace one that another tab has just reopened" {
  tab = open_own_day()
  still_open = tab.stored(:unsent, "station")
  sign_off(tab, "Went down by road")
  tab.click("Start a new day")
  tab.store(:unsent, "station", still_open, is_heard: false)
  tab.click("Start counting")
  expect shown(tab, "h1") == "13 rode up, and 13 are still up top"
  expect tab.count(css(".editions option")) == 0
}

test "a long day of the largest cabins still adds up" {
  set_time_limit(120s)
  service = Service { capacity: 250, last_cabin: hm(18, 0) }
  var long = Day(Timetable { opens: hm(6, 0), interval: 2, notice: 15, service })
  for at in hm(6, 0)..hm(16, 0) by 2 {
    long.record(Stamp(at), trip(:arrival, 250))
    long.record(Stamp(at), trip(:departure, 245))
  }

  tab = open_own_day()
  current = OwnDay { date: time.date(Clock.now()), shift: Shift { day: long } }
  tab.store(:unsent, "station", json.encode(SavedOwnDay { current }))
  tap_in(tab, 1, "got off")
  tab.click("Confirm arrival")
  expect tab.count(css(".cabin .figure")) == 1501
  expect shown(tab, "h1") == "Start calling people in at 17:33"
}

test "a day that was saved before cabins had names opens as it was, and its departures get none" {
  tab = open_own_day()
  departure = `{"kind":"departure","riders":3,"walking_down":0}`
  saved =
    `{"current":{"id":"f0a8375f","date":"2027-03-02","shift":{"day":{"timetable":{"opens":540,`
      + `"interval":10,"notice":20,"service":{"capacity":6,"last_cabin":1025}},"log":[`
      + `{"at":960,"event":{"trip":{"tally":{"kind":"arrival","riders":13,"walking_down":0}}}},`
      + `{"at":960,"event":{"trip":{"tally":`
      + departure
      + `}}}]},`
      + `"unconfirmed":[`
      + departure
      + `],"unsigned":{"explanation":"","name":""}}}}`
  tab.store(:unsent, "station", saved)
  tab.reload()
  expect up_top(tab) == "10" and tab.texts(css(".cabin"))[0] == "16:15 spare"
  click_all(tab, [
    "Fix the 16:00 departure",
    "One fewer got on",
    "Save",
    "Departure",
    "One more got on",
    "Confirm departure",
    "Log",
  ])

  expect shown(tab, ".entry")
    == "Departure 4 got on | Departure 2 got on (was 3 got on) | Arrival 13 got off"
}

test "a day with a missed trip and a later date's entries opens, and is saved again as it was" {
  tab = open_next_morning(open_own_day())
  late = `"late":{"date":"2027-03-03","minute":530}`
  log = `{"at":960,"event":{"trip":{"tally":{"kind":"arrival","riders":13,"walking_down":0}}}},`
    + `{"at":970,"event":{"trip":{"tally":{"kind":"on_foot","riders":2,"walking_down":0},`
    + `"added":{"at":1439,`
    + late
    + `}}}},`
    + `{"at":1439,"event":{"correction":{"change":-1,"reason":"Recount","signed_by":"AK"}},`
    + late
    + `}`
  saved =
    `{"current":{"id":"f0a8375f","date":"2027-03-02","shift":{"day":{"timetable":{"opens":540,`
      + `"interval":10,"notice":20,"service":{"capacity":6,"last_cabin":1025}},"log":[`
      + log
      + `]},`
      + `"unconfirmed":[],"unsigned":{"explanation":"","name":""}}}}`
  tab.store(:unsent, "station", saved)
  tab.reload()
  click_all(tab, ["One more got off", "Clear", "Report"])
  expect tab.texts(css(".notes li")) == [
    "16:10 Walkers: 2 wanting a ride (added on March 3, 08:50)",
    "March 3, 08:50 Correction: −1, “Recount”, signed AK",
  ]
  expect json.equals(tab.stored(:unsent, "station") else "", saved)
}
