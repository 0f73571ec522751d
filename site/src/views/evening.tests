import test_tabs { css, open_tab, wait }
import ../steps {
  click_all, correct, give_order, mend, open_next_morning, open_own_day, set_clock, shown, sign_off,
  tap_in,
}

with test_tabs

test "closing with anyone unaccounted for needs a written explanation" {
  tab = open_tab("/")
  set_clock(tab, 17, 40)
  sign_off(tab, each("", "  ", "--"))
  expect shown(tab, ".problem") == "Explain the 2 people unaccounted for before you close."
  expect shown(tab, "h1") == "443 rode up, and 2 are still up top"
  sign_off(tab, "Staying at the hut")
  expect shown(tab, "h1") == "443 rode up, and 2 are unaccounted for"
  expect shown(tab, "blockquote > *") == "“Staying at the hut” | Closed at 17:40, and signed by AK"
  expect shown(tab, ".ledger dd") == "443 | +38 | −442 | −34 | −3 | 2"
  expect shown(tab, ".notes li") == "12:20 Correction: −3, “Counted a family twice”, signed Resi"
  expect shown(tab, ".summary")
    == "The summit was busiest at 15:15, with 179 people to bring down. "
      + "In all, 32 departures carried 442 people, and 7 left full. The latest went at 17:30."
}

test "an empty summit closes without one, and nothing changes until it's reopened" {
  tab = open_tab("/")
  set_clock(tab, 17, 40)
  tab.click("Departure")
  tap_in(tab, 2, "got on")
  tab.click("Confirm departure")
  sign_off(tab, "")
  expect shown(tab, "h1") == "443 rode up, and everyone is accounted for"
  tab.click("Log")
  expect tab.is_disabled("Correct the count") and tab.count(css(".fix")) == 0
  tab.click("Tally")
  expect shown(tab, "h1") == "Everyone is accounted for" and tab.is_disabled("One more got on")
  click_all(tab, ["Report", "Reopen the day"])
  expect tab.value("Signed by") == ""
  tab.click("Tally")
  expect shown(tab, "h1") == "Nobody needs a ride down" and tab.is_enabled("One more got on")
}

test "remarks that have no letter aren't dropped without a word" {
  tab = open_tab("/")
  click_all(tab, ["My own day", "Start counting"])
  sign_off(tab, "17:42 → 112")
  expect shown(tab, ".problem") == "Put the remarks in words, or leave them out."
  expect tab.value(css("textarea")) == "17:42 → 112"
}

test "a count left on the pad stops the closing, and her explanation waits for her" {
  tab = open_tab("/")
  tap_in(tab, 1, "got off")
  sign_off(tab, "Evacuated by road")
  expect shown(tab, ".problem").starts_with("The pad still has a count under Arrival.")
  click_all(tab, ["Tally", "Confirm arrival", "Report", "Close the day", "Tally"])
  expect shown(tab, "h1") == "Closed with 174 unaccounted for"
}

test "the download has the sums and the whole log" {
  tab = open_tab("/")
  set_clock(tab, 9, 5)
  sign_off(tab, "At the hut")
  tab.click("Download")
  expect tab.downloads()[0].text() == """
    Still on the Mountain, sample day

    4 rode up, and 2 are unaccounted for
    The summit was busiest at 09:00, with 2 people to bring down. Nobody has ridden down.

    Rode up: 4
    Walkers who wanted a ride: 0
    Rode down: 0
    Chose to walk down: −2
    Signed corrections: 0
    Unaccounted for: 2

    09:00 Arrival: 4 got off, 2 of them walking down
    09:05 Closed: “At the hut”, signed AK

    """
}

test "the report lists fixes and orders, and a cabin is full by the limit of its time" {
  tab = open_tab("/")
  click_all(tab, ["Fix the 14:30 departure", "One fewer got on", "Save"])
  give_order(tab, ["Half loads"])
  tab.click("Report")
  set_clock(tab, 15, 0)
  expect tab.texts(css(".notes li"))[1..] == [
    "14:30 Departure: 13 got on the 14:30 (was 14 got on the 14:30)",
    "14:40 Order: 12 to a cabin, last cabin at 17:30",
  ]
  expect shown(tab, ".summary").contains("22 departures carried 240 people, and 2 left full.")
}

test "the printed report keeps its figures and signature, and has no buttons" {
  set_time_limit(120s)
  tab = open_tab("/")
  set_clock(tab, 17, 40)
  sign_off(tab, "At the hut")
  expect tab.is_visible(css("button"))
  tab.set_printing(true)
  expect shown(tab, "blockquote > *") == "“At the hut” | Closed at 17:40, and signed by AK"
  expect shown(tab, ".ledger dd") == "443 | +38 | −442 | −34 | −3 | 2"
  expect not tab.is_visible(css("button"))
}

test "a day that's signed the next morning says when, and is still its own day's report" {
  tab = open_next_morning(open_own_day())
  correct(tab, ["−5", "−5", "−5"], "By road")
  wait(2m)
  sign_off(tab, "")
  tab.reload()
  expect shown(tab, ".deck") == "The day was signed off on March 3, 09:02."
  tab.click("Log")
  expect shown(tab, "tbody tr > :first-child") == "March 3, 09:02 | March 3, 09:00 | 16:00"

  click_all(tab, ["Report", "Download"])
  expect shown(tab, "article .kicker") == "Evening report, Mar 2, 2027"
  expect shown(tab, "blockquote") == "Closed on March 3, 09:02, and signed by AK"
  expect shown(tab, ".notes li") == "March 3, 09:00 Correction: −13, “By road”, signed AK"
  expect (tab.attribute(css(".recorded .line"), "d") else "").ends_with("H1439V0")
  expect tab.downloads()[0].text().ends_with("""

    16:00 Arrival: 13 got off
    March 3, 09:00 Correction: −13, “By road”, signed AK
    March 3, 09:02 Closed: signed AK

    """)

  click_all(tab, ["Start a new day", "Start counting"])
  tab.type("Which day", "0")
  expect shown(tab, "article .kicker, blockquote")
    == "Evening report, Mar 2, 2027 | Closed on March 3, 09:02, and signed by AK"
}

test "every kind of entry on a later date has that date and the phone's time, wherever it's written" {
  tab = open_next_morning(open_own_day())
  click_all(tab, ["Five more got off", "Confirm arrival", "Departure"])
  expect shown(tab, ".last-entry") == "Last entry, March 3, 09:00. Arrival: 5 got off."
  wait(1m)
  click_all(tab, ["Five more got on", "Confirm departure"])
  wait(1m)
  click_all(tab, ["Fix the March 3, 09:01 departure", "One more got on", "Save"])
  click_all(tab, ["Walkers", "One more wanting a ride", "Confirm walkers"])
  give_order(tab, ["Half loads"])
  mend(tab, "Last cabin down", "16:55")
  correct(tab, ["−1"], "By road")
  sign_off(tab, "At the hut")
  tab.click("Reopen the day")
  sign_off(tab, "At the hut")
  expect shown(tab, ".summary")
    == "The summit was busiest on March 3, 09:00, with 18 people to bring down. "
      + "In all, 1 departure carried 6 people, and 1 left full. The latest went on March 3, 09:01."

  tab.click("Download")
  expect not tab.downloads()[0].text().contains("23:59")
  for screen in ["Report", "Tally", "Log"] {
    tab.click(screen)
    expect not shown(tab, "main").contains("23:59")
  }

  expect shown(tab, "tbody tr > :first-child")
    == "March 3, 09:02 | ".repeat(8) + "March 3, 09:01 | March 3, 09:00 | 16:00"
}
