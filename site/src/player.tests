// What a player does, for the page tests to share.
import json
import test_tabs { BrowserTab, becomes_true, css, open_tab }
import ./rules/clues { Clue }
import ./rules/memory { Knowledge, Memory }
import ./rules/scripts

pub fn open_game() -> BrowserTab {
  tab = open_tab("/")
  tab.set_frame_rate(4)
  if tab.is_visible("Wake up") { tab.click("Wake up") }
  tab
}

// Opens a game that knows those clues, with routines cut from the neighbourly way to win.
pub fn open_with_routines(
  stretches: [(Str, Int, Int)],
  clues: List<Clue> = Clue.all,
) -> BrowserTab {
  lived = scripts.played(scripts.neighbourly)
  var saved = Memory { knowledge: Knowledge { clues, tuesdays_lived: 8 } }
  for (name, first, last) in stretches { saved.playbook.save(name, lived, first, last) }

  tab = open_game()
  tab.store(:local, "butter-side-up", json.encode(saved))
  tab.reload()
  tab
}

pub fn time(tab: BrowserTab) -> Text { tab.texts(css(".clock strong"))[0] }

// Clicks, and then waits for the clock to stop.
pub fn choose(tab: BrowserTab, target: Str) {
  tab.click(target)
  wait_for_stop(tab)
}

pub fn wait_for_stop(tab: BrowserTab) {
  expect becomes_true(60s, () => not tab.is_visible("Pause"))
}

pub fn idle_until(tab: BrowserTab, wanted: Str) {
  while time(tab) < wanted { tab.click("Wait a minute") }
}
