// Steps and readings that the page tests share.
import test_tabs { BrowserTab, css }
import ./rules/minutes { hm }

pub fn set_clock(tab: BrowserTab, hour: Int, minute: Int) {
  tab.type("Sample clock", "{hm(hour, minute)}")
}

pub fn shown(tab: BrowserTab, selector: Str) -> Text { tab.texts(css(selector)).join(" | ") }
