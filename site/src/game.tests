import json
import test_tabs { BrowserTab, css, open_tab, wait }
import ./rules/memory { Knowledge }
import ./rules/scripts
import ./player
import ./stored { open_with_save }

with test_tabs

const new_game_notice =
  "Your saved game couldn’t be read, so a new one has begun. The old text is kept in this browser."

// This has four clues and two routines.
fn sound_save() -> Text {
  var kept = Memory { knowledge: Knowledge { clues: Clue.all[..4], tuesdays_lived: 2 } }
  for minute in [14, 28] {
    kept.playbook.save("Chore {minute}", scripts.played(scripts.neighbourly), minute, minute)
  }

  json.encode(kept)
}

fn damaged_save() -> Text { sound_save().replace(`"start":28`, `"start":44`) }

test "a damaged save is announced until that's dismissed, and its text is kept" {
  tab = open_with_save(damaged_save())
  expect tab.is_visible(new_game_notice) and tab.is_visible("It’s always Tuesday.")
  tab.click("Wake up")
  wait(10m)
  expect tab.is_visible(new_game_notice) and tab.is_visible("Notebook · 0 of 17")

  tab.click("Dismiss")
  tab.click("Skip to 8:40")
  expect tab.count(css(".toast")) == 0
  tab.reload()
  expect tab.count(css(".toast")) == 0
  expect stored.unread_text(tab) == damaged_save()
}

test "a first visit has no notice, and nor has a sound save" {
  tab = if each(true, false) { open_tab("/") } else { open_with_save(sound_save()) }
  expect tab.count(css(".toast")) == 0
}

test "every kind of damage is announced, even if there's no room to save" {
  text = each(
    "",
    "[]",
    sound_save().first_bytes(90),
    sound_save().replace("dog_jogs", "cat_jogs"),
    sound_save().replace(`"id":2`, `"id":1`),
    sound_save().replace("routines", "routinez"),
  )
  tab = open_with_save(text)
  tab.set_storage_full(true)
  for target in ["Wake up", "Skip to 8:40"] { tab.click(target) }

  expect tab.is_visible(new_game_notice) and tab.count(css(".toast")) == 1
  expect stored.all_texts(tab).has(text)
}

test "whichever field's name is damaged, an open tab keeps the whole game" {
  set_time_limit(120s)
  tab = open_with_save(sound_save())
  tab.click("Skip to 8:40")
  text = stored.text(tab)
  game = tab.texts(css(".top, [role=tablist], .lanes"))
  parts = text.split_text(`":`).list()
  names = Set.of(parts[..parts.size - 1].filter_map(part => part.cut_last('"').1))
  expect names.has("routines")
  for name in names {
    stored.write(tab, text.replace("\"{name}\":", "\"{name}z\":"))
    expect tab.texts(css(".top, [role=tablist], .lanes")) == game

    // A routine with no tick in the save is ticked, so that one name can go without a loss.
    if name != "is_placed" {
      expect tab.has_text(css(".toast"), "couldn’t be read")
      tab.click("Dismiss")
    }
  }
}

test "a save with a field to spare still opens, since a later version may have written it" {
  tab = open_with_save(sound_save().replace(`"routines"`, `"later":1,"routines"`))
  expect tab.count(css(".toast")) == 0 and player.rows(tab) == ["Chore 14", "Chore 28"]
}

test "whatever sets a save aside in the middle of a game says so, each time" {
  set_time_limit(120s)
  is_heard = each(true, false)  // A tab that's frozen misses another's write.
  targets: List<Text> = each(
    ["Skip to 8:40"],
    ["Make tea", "Save a routine", "Save"],
    ["Start Chore 28 later"],
    ["Run Chore 28"],
    ["Do it now: Chore 28"],
    ["Undo"],
    ["Help", "Start afresh…", "Forget it all"],
  )
  notice = "Your saved game couldn’t be read, so the game in this tab takes its place. The old text is kept in this browser."
  tab = open_with_save(sound_save())
  stored.write(tab, "first", is_heard: is_heard)
  tab.click("Forget Chore 14")
  expect tab.is_visible(notice) and tab.is_visible("Notebook · 4 of 17")
  tab.click(css(".toast[data-kind=warning] button"))
  expect not tab.is_visible(notice)

  stored.write(tab, "second", is_heard: is_heard)
  for target in targets { tab.click(target) }

  expect tab.is_visible(notice) and tab.count(css(".toast[data-kind=warning]")) == 1
  expect stored.all_texts(tab)[1..] == ["first", "second"]
}

test "the notice stays through a performance" {
  tab = player.open_with_routines([("All", 12, 33)])
  stored.write(tab, damaged_save())
  for target in ["Skip to 8:40", "Take a bow", "Leave"] {
    tab.click(target)
    expect tab.has_text(css(".toast"), "couldn’t be read")
  }
}
