// A save that can't be read, whether the page opens on it or it's damaged in the middle of a game.
import json
import test_tabs { BrowserTab, css, open_tab, wait }
import ./rules/clues { Clue }
import ./rules/memory { Knowledge, Memory }
import ./rules/scripts
import ./player { all_four, notices, open_game, open_with_four_routines, rows, time }
import ./stored { new_game_begun, not_replaced, open_with_save, takes_place }

with test_tabs

// This has four clues and two routines.
fn sound_save() -> Text {
  knowledge = Knowledge { clues: Clue.all[..4], tuesdays_lived: 2 }
  playbook = scripts.book_of([("Chore 14", 14, 14), ("Chore 28", 28, 28)])
  json.encode(Memory { knowledge, playbook })
}

fn damaged_save() -> Text { sound_save().replace(`"start":28`, `"start":44`) }

fn expect_whole_game(tab: BrowserTab) {
  expect tab.is_visible("Notebook · 17 of 17") and rows(tab) == all_four
}

test "a damaged save gives a new game, is announced until that's dismissed, and its text is kept" {
  text =
    each(damaged_save(), `{"playbook":{"routines":[{"id":1,"name":"x","steps":[],"start":99}]}}`)
  tab = open_with_save(text)
  expect tab.is_visible(new_game_begun) and tab.is_visible("It’s always Tuesday.")
  tab.click("Wake up")
  wait(10m)
  expect tab.is_visible(new_game_begun) and tab.is_visible("Notebook · 0 of 17")
  expect rows(tab) == [] and time(tab) == "8:10"

  tab.click("Dismiss")
  tab.click("Skip to 8:40")
  expect tab.count(css(".toast")) == 0
  tab.reload()
  expect tab.count(css(".toast")) == 0
  expect stored.unread_text(tab) == text
}

test "a first visit has no notice, and nor has a sound save" {
  tab = if each(true, false) { open_tab("/") } else { open_with_save(sound_save()) }
  expect tab.count(css(".toast")) == 0
}

test "every kind of damage is announced, even if there's no room to save" {
  text = each(
    "",
    "[]",
    sound_save().first_bytes(90),
    sound_save().replace("dog_jogs", "cat_jogs"),
    sound_save().replace(`"id":2`, `"id":1`),
    sound_save().replace("routines", "routinez"),
  )
  tab = open_with_save(text)
  tab.set_storage_full(true)
  for target in ["Wake up", "Skip to 8:40"] { tab.click(target) }

  expect tab.is_visible(new_game_begun) and tab.count(css(".toast")) == 1
  expect stored.all_texts(tab).has(text)
}

test "whichever field's name is damaged, an open tab keeps the whole game" {
  set_time_limit(120s)
  tab = open_with_save(sound_save())
  tab.click("Skip to 8:40")
  text = stored.text(tab)
  game = tab.texts(css(".top, [role=tablist], .lanes"))
  parts = text.split_text(`":`).list()
  names = Set.of(parts[..parts.size - 1].filter_map(part => part.cut_last('"').1))
  expect names.has("routines")
  for name in names {
    stored.write(tab, text.replace("\"{name}\":", "\"{name}z\":"))
    expect tab.texts(css(".top, [role=tablist], .lanes")) == game

    // A routine with no tick in the save is ticked, so that one name can go without a loss.
    if name != "is_placed" {
      expect tab.has_text(css(".toast"), "couldn’t be read")
      tab.click("Dismiss")
    }
  }
}

test "a save with a field to spare still opens, since a later version may have written it" {
  tab = open_with_save(sound_save().replace(`"routines"`, `"later":1,"routines"`))
  expect tab.count(css(".toast")) == 0 and rows(tab) == ["Chore 14", "Chore 28"]
}

fn reload_with(tab: BrowserTab, save: Str) {
  stored.write(tab, save, is_heard: false)
  tab.reload()
}

test "a save that lacks a field opens, unless it also has one to spare" {
  tab = open_with_four_routines()
  whole = stored.text(tab)
  reload_with(tab, "\{\"playbook\":{json.encode(scripts.four_routines())}}")
  expect notices(tab) == [] and rows(tab) == all_four and tab.is_visible("Notebook · 0 of 17")

  lacking = whole.replace(`"sightings":[],`, "").replace(`,"winning_steps":[]`, "")
  expect not lacking.contains("sightings") and not lacking.contains("winning_steps")
  reload_with(tab, lacking)
  expect notices(tab) == []
  expect_whole_game(tab)

  reload_with(tab, lacking.replace(`"playbook"`, `"later":1,"playbook"`))
  expect notices(tab) == [new_game_begun] and rows(tab) == []
  expect tab.is_visible("It’s always Tuesday.")
}

test "whatever sets a save aside in the middle of a game says so, each time" {
  set_time_limit(120s)
  is_heard = each(true, false)  // A tab that's frozen misses another's write.
  targets: List<Text> = each(
    ["Skip to 8:40"],
    ["Make tea", "Save a routine", "Save"],
    ["Start Chore 28 later"],
    ["Run Chore 28"],
    ["Do it now: Chore 28"],
    ["Undo"],
    ["Help", "Start afresh…", "Forget it all"],
  )
  tab = open_with_save(sound_save())
  stored.write(tab, "first", is_heard: is_heard)
  tab.click("Forget Chore 14")
  expect tab.is_visible(takes_place) and tab.is_visible("Notebook · 4 of 17")
  tab.click(css(".toast[data-kind=warning] button"))
  expect not tab.is_visible(takes_place)

  stored.write(tab, "second", is_heard: is_heard)
  for target in targets { tab.click(target) }

  expect tab.is_visible(takes_place) and tab.count(css(".toast[data-kind=warning]")) == 1
  expect stored.all_texts(tab)[1..] == ["first", "second"]
}

test "the notice stays through a performance" {
  tab = player.open_with_routines([("All", 12, 33)])
  stored.write(tab, damaged_save())
  for target in ["Skip to 8:40", "Take a bow", "Leave"] {
    tab.click(target)
    expect tab.has_text(css(".toast"), "couldn’t be read")
  }
}

// Returns the text that's left.
fn cut_save_short(tab: BrowserTab) -> Text {
  cut = stored.text(tab).first_bytes(90)
  stored.write(tab, cut)
  cut
}

test "a game that's said to take a damaged save's place is there after a reload, or in a new tab" {
  set_time_limit(120s)
  tab = open_with_four_routines()
  cut = cut_save_short(tab)
  expect tab.is_visible(takes_place)
  if each(true, false) {
    tab.reload()
  } else {
    tab.click("Make tea")
    other = open_game()
    other.click("Skip to 8:40")
    expect_whole_game(other)
  }

  expect_whole_game(tab)
  expect stored.all_texts(tab).has(cut)
}

test "a game that there's no room for isn't said to take a damaged save's place" {
  tab = open_with_four_routines()
  tab.set_storage_full(true)
  cut = cut_save_short(tab)
  expect tab.is_visible(not_replaced)
    and not tab.is_visible(takes_place)
    and stored.all_texts(tab).has(cut)

  tab.set_storage_full(false)
  tab.click("Make tea")
  tab.reload()
  expect_whole_game(tab)
  expect stored.all_texts(tab).has(cut)
}

test "with two tabs open, a damaged save is replaced, and both keep the game" {
  (one, other) = (open_with_four_routines(), open_game())
  cut = cut_save_short(one)
  expect [one, other].any(tab => tab.is_visible(takes_place)) and stored.all_texts(one).has(cut)
  for tab in [one, other, open_game()] { expect_whole_game(tab) }
}
