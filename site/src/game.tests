import json
import test_tabs { BrowserTab, css, open_blank_tab, open_tab, wait }
import ./rules/memory { Knowledge }
import ./rules/scripts

with test_tabs

const new_game_notice =
  "Your saved game couldn’t be read, so a new one has begun. The old text is kept in this browser."

// This has four clues and two routines.
fn sound_save() -> Text {
  var kept = Memory { knowledge: Knowledge { clues: Clue.all[..4], tuesdays_lived: 2 } }
  for minute in [14, 28] {
    kept.playbook.save("Chore {minute}", scripts.played(scripts.neighbourly), minute, minute)
  }

  json.encode(kept)
}

fn damaged_save() -> Text { sound_save().replace(`"start":28`, `"start":44`) }

fn open_with_save(text: Str) -> BrowserTab {
  tab = open_blank_tab()
  tab.store(:local, "butter-side-up", text)
  tab.visit("/")
  tab.set_frame_rate(4)
  tab
}

test "a damaged save is announced until that's dismissed, and its text is kept" {
  tab = open_with_save(damaged_save())
  expect tab.is_visible(new_game_notice) and tab.is_visible("It’s always Tuesday.")
  tab.click("Wake up")
  wait(10m)
  expect tab.is_visible(new_game_notice) and tab.is_visible("Notebook · 0 of 17")

  tab.click("Dismiss")
  tab.click("Skip to 8:40")
  expect tab.count(css(".toast")) == 0
  tab.reload()
  expect tab.count(css(".toast")) == 0
  expect tab.stored(:local, "butter-side-up.unread") == damaged_save()
}

test "a first visit has no notice, and nor has a sound save" {
  tab = if each(true, false) { open_tab("/") } else { open_with_save(sound_save()) }
  expect tab.count(css(".toast")) == 0
}
