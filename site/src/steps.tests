// Steps and readings that the page tests share.
import test_tabs { BrowserTab, css }
import ./rules/minutes { hm }

pub fn set_clock(tab: BrowserTab, hour: Int, minute: Int) {
  tab.type("Sample clock", "{hm(hour, minute)}")
}

pub fn shown(tab: BrowserTab, selector: Str) -> Text { tab.texts(css(selector)).join(" | ") }

pub fn up_top(tab: BrowserTab) -> Text { shown(tab, ".present b") }

pub fn tap_in(tab: BrowserTab, count: Int, label: Str) {
  for _ in 0..count / 5 { tab.click("Five more {label}") }
  for _ in 0..count % 5 { tab.click("One more {label}") }
}

pub fn sign_off(tab: BrowserTab, explanation: Str) {
  tab.click("Report")
  tab.type(css("textarea"), explanation)
  tab.type("Signed by", "AK")
  tab.click("Close the day")
}
