// What a player does, for the page tests to share.
import json
import test_tabs { BrowserTab, becomes_true, css, open_tab }
import ./rules/clues { Clue }
import ./rules/memory { Knowledge, Memory }
import ./rules/routines { Playbook }
import ./rules/scripts
import ./stored

pub fn open_game() -> BrowserTab {
  tab = open_tab("/")
  tab.set_frame_rate(4)
  if tab.is_visible("Wake up") { tab.click("Wake up") }
  tab
}

// Opens a game that knows those clues, with routines cut from the neighbourly way to win.
pub fn open_with_routines(
  stretches: [(Str, Int, Int)],
  clues: List<Clue> = Clue.all,
) -> BrowserTab {
  open_with(scripts.book_of(stretches), clues)
}

pub const all_four: List<Text> = ["Shoe", "Door", "Ladder", "Parcel"]

pub fn open_with_four_routines() -> BrowserTab { open_with(scripts.four_routines(), Clue.all) }

fn open_with(playbook: Playbook, clues: List<Clue>) -> BrowserTab {
  saved = Memory { knowledge: Knowledge { clues, tuesdays_lived: 8 }, playbook }
  stored.open_with_save(json.encode(saved))
}

pub fn time(tab: BrowserTab) -> Text { tab.texts(css(".clock strong"))[0] }

// Clicks, and then waits for the clock to stop.
pub fn choose(tab: BrowserTab, target: Str) {
  tab.click(target)
  wait_for_stop(tab)
}

pub fn wait_for_stop(tab: BrowserTab) {
  expect becomes_true(60s, () => not tab.is_visible("Pause"))
}

pub fn idle_until(tab: BrowserTab, wanted: Str) {
  while time(tab) < wanted { tab.click("Wait a minute") }
}

pub fn rows(tab: BrowserTab) -> List<Text> { tab.texts(css(".routine .name")) }

pub fn starts(tab: BrowserTab) -> List<Text> { tab.texts(css(".routine time")) }

pub fn ticked(tab: BrowserTab) -> List<Text> { tab.texts(css(".routine:has(:checked) .name")) }

pub fn remarks(tab: BrowserTab, name: Str) -> List<Text> {
  tab.texts(css(".routine:has([aria-label='Run {name}']) .remark"))
}

// Today's steps from that minute on, such as "8:10 Make tea".
pub fn lived_steps(tab: BrowserTab, from: Int = 10) -> List<Text> {
  count = tab.count(css(".lived .cell")) - (from - 10)
  List.filled_by(count, i => {
    cell = css(".lived .track > :nth-last-child({count - i}) .cell")
    tab.attribute(cell, "aria-label") else panic("a step has a label")
  })
}

// Each toast ends with the button that dismisses it.
pub fn notices(tab: BrowserTab) -> List<Text> {
  tab.texts(css(".toast")).map(it => it.replace(" ×", ""))
}

// What a routine's block shows, such as "5 from 8:14, 2 done, 1 stopped".
pub fn block(tab: BrowserTab, name: Str) -> Text {
  cells = "[aria-label='Start of {name}'] .cell"
  start = tab.attribute("Start of {name}", "aria-valuetext") else panic("a block has a start")
  var text = "{tab.count(css(cells))} from {start}"
  for (class, word) in [("done", "done"), ("failed", "stopped")] {
    count = tab.count(css("{cells}.{class}"))
    if count > 0 { text.add(", {count} {word}") }
  }

  text
}

pub fn slide(tab: BrowserTab, name: Str, minutes: Int) {
  for _ in 0..minutes.abs() {
    tab.press_in("Start of {name}", if minutes < 0 { "left" } else { "right" })
  }
}

// Opens a routine's editor, clicks each target, and closes it.
pub fn rework(tab: BrowserTab, name: Str, targets: [Str]) {
  tab.click("Edit {name}")
  for target in targets { tab.click(target) }

  tab.click("Close")
}

pub fn rename(tab: BrowserTab, name: Str, typed: Str) {
  tab.click("Edit {name}")
  tab.type("Name", typed)
  for target in ["Rename", "Close"] { tab.click(target) }
}

pub fn is_inside(tab: BrowserTab, inner: Str, outer: Str) -> Bool {
  (a, b) = (tab.bounding_box(css(inner)), tab.bounding_box(css(outer)))
  b.x <= a.x and a.x + a.width <= b.x + b.width and b.y <= a.y and a.y + a.height <= b.y + b.height
}

pub fn open_blank_phone(width: Int, height: Int) -> BrowserTab {
  tab = test_tabs.open_blank_tab()
  tab.add_touch_screen()
  tab.resize(width, height)
  tab
}

pub fn tab_to(tab: BrowserTab, target: Str, key: Str = "tab") {
  for _ in 0..100 {
    if not tab.is_focused(target) { tab.press(key) }
  }

  expect tab.is_focused(target)
}
