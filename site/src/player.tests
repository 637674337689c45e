// What a player does, for the page tests to share.
import test_tabs { BrowserTab, becomes_true, css, open_tab }

pub fn open_game() -> BrowserTab {
  tab = open_tab("/")
  tab.set_frame_rate(4)
  tab
}

pub fn time(tab: BrowserTab) -> Text { tab.texts(css(".clock strong"))[0] }

// Clicks, and then waits for the clock to stop.
pub fn choose(tab: BrowserTab, target: Str) {
  tab.click(target)
  expect becomes_true(60s, () => not tab.is_visible("Pause"))
}

pub fn idle_until(tab: BrowserTab, wanted: Str) {
  while time(tab) < wanted { tab.click("Wait a minute") }
}
