import test_tabs { css, open_tab }
import ../steps { click_all, open_in_japan, open_own_day, set_clock, shown, sign_off }

with test_tabs

test "a correction needs a number, a reason and a signature" {
  tab = open_tab("/")
  click_all(tab, ["Log", "Correct the count", "Sign"])
  expect shown(tab, ".problem") == "Add or take away at least one person."
  click_all(tab, ["−5", "+1", "Sign"])
  expect shown(tab, ".sum") == "−4 makes it 169 up top"
  expect shown(tab, ".problem") == "Write why the count was wrong."
  tab.type("Reason", " Paragliders ")
  tab.type("Signed by", "  ")
  tab.click("Sign")
  expect shown(tab, ".problem") == "Sign with your name or initials."
  tab.type("Signed by", "AK")
  tab.click("Sign")
  expect shown(tab, ".ledger dd") == "399 | +26 | −217 | −32 | −7 | 169"
  expect tab.texts(css(".entry"))[0] == "Correction −4, “Paragliders”, signed AK"
}

test "a correction can't take away more people than there are" {
  tab = open_tab("/")
  set_clock(tab, 9, 5)
  click_all(tab, ["Log", "Correct the count", "−5"])
  expect shown(tab, ".sum") == "−2 makes it 0 up top"
}

test "if another tab closes the day, a correction stays, and can't be signed" {
  tab = open_own_day()
  click_all(tab, ["Log", "Correct the count", "+1"])
  tab.type("Reason", "Asleep")
  tab.type("Signed by", "AK")
  sign_off(open_in_japan(), "Went down by road")
  tab.click("Sign")
  expect shown(tab, "dialog .problem") == "The day is closed. To go on, reopen it under Report."
  expect shown(tab, ".ledger :last-child dd") == "13"
}
