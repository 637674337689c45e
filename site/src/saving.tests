// The save, when storage is full or another tab changes it. Damage is in damaged_save.tests, though
// the sessions at the end of this file mix all three.
import json
import random
import test_tabs { BrowserTab, css, wait }
import ./rules/scripts
import ./player {
  choose, notices, open_game, open_with_four_routines, rename, rows, starts, ticked, time,
}
import ./stored { not_replaced, takes_place }

with test_tabs

const changes_lost = "Another tab has saved its game, so this tab’s unsaved changes were lost."

test "two tabs have a morning each, and pool what they learn" {
  (one, other) = (open_game(), open_game())
  one.click("Go to Juno’s room")
  other.click("Go to the first landing")
  one.click("Read the science project")
  other.click("Pat Biscuit")
  one.click("Wait a minute")
  expect (time(one), time(other)) == ("8:13", "8:12")
  expect one.is_visible("Notebook · 2 of 17") and other.is_visible("Notebook · 2 of 17")
}

test "the game can still be played if the browser won't save it" {
  tab = open_game()
  tab.set_storage_full(true)
  choose(tab, "Go to Juno’s room")
  tab.click("Read the science project")
  tab.click("Talk to Juno")
  expect tab.is_visible("Notebook · 2 of 17")
}

test "a tick and a move that there's no room for get one notice, and are stored with the next save" {
  tab = open_with_four_routines()
  tab.set_storage_full(true)
  for target in ["Run Door", "Start Parcel later"] { tab.click(target) }

  expect tab.is_visible("Your changes couldn't be saved on this device.") and notices(tab) == []
  tab.set_storage_full(false)
  tab.click("Make tea")
  tab.reload()
  expect ticked(tab) == ["Shoe", "Ladder", "Parcel"]
  expect starts(tab) == ["8:14", "8:24", "8:28", "8:38"]
}

test "a tab that couldn't save gives way to another tab's save, says so, and saves again" {
  set_time_limit(120s)
  has_other_saved = each(true, false)
  (one, other) = (open_with_four_routines(), open_game())
  one.set_storage_full(true)
  rename(one, "Shoe", "Boot")
  expect one.is_visible("The edit couldn’t be saved, so a reload may lose it.")
  one.set_storage_full(false)
  if has_other_saved { rename(other, "Door", "Hatch") }
  other.close()

  wait(1m)
  first_two: List<Text> = if has_other_saved { ["Shoe", "Hatch"] } else { ["Boot", "Door"] }
  expect rows(one) == first_two + ["Ladder", "Parcel"]
  expect one.is_visible(changes_lost) == has_other_saved
  expect one.is_visible("Undo") == not has_other_saved

  rename(one, "Ladder", "Steps")
  one.click("Skip to 8:40")
  expect one.is_visible("Take a bow") and not one.screen().contains("couldn")
  one.reload()
  expect rows(one) == first_two + ["Steps", "Parcel"] and one.is_visible("Your winning morning")
}

test "of two tabs that couldn't save, the first to do so wins, and only the other says that it lost" {
  set_time_limit(120s)
  (one, other) = (open_with_four_routines(), open_game())
  for tab in [one, other] { tab.set_storage_full(true) }

  rename(one, "Shoe", "Boot")
  rename(other, "Door", "Hatch")
  expect rows(one) == ["Boot", "Door", "Ladder", "Parcel"]
  expect rows(other) == ["Shoe", "Hatch", "Ladder", "Parcel"]
  for tab in [one, other] { tab.set_storage_full(false) }

  one.click("Make tea")
  expect rows(one) == ["Boot", "Door", "Ladder", "Parcel"] and rows(other) == rows(one)
  expect other.is_visible(changes_lost) and not one.is_visible(changes_lost)
}

test "today's steps stay when unsaved changes are lost, and a routine that's under way goes on" {
  set_time_limit(120s)
  (one, other) = (open_with_four_routines(), open_game())
  one.set_storage_full(true)
  for target in ["Make tea", "Wait until 8:16"] { choose(one, target) }

  lived = one.texts(css(".diary li"))
  one.set_storage_full(false)
  rename(other, "Door", "Hatch")
  expect one.is_visible(changes_lost) and one.texts(css(".diary li")) == lived
  expect time(one) == "8:16" and player.block(one, "Shoe") == "5 from 8:14, 2 done"
  one.click("Skip to 8:40")
  expect one.is_visible("Take a bow") and other.is_visible("Your winning morning")
}

test "a tab that couldn't save stores its game if room is made by removing the save" {
  tab = open_with_four_routines()
  tab.set_storage_full(true)
  rename(tab, "Shoe", "Boot")
  tab.set_storage_full(false)
  stored.write(tab, none, is_heard: each(true, false))
  rename(tab, "Door", "Hatch")
  expect not tab.is_visible(changes_lost)
  tab.reload()
  expect rows(tab) == ["Boot", "Hatch", "Ladder", "Parcel"]
}

// What README.md's rules say a tab and the browser hold, as the names of the routines.
data Model {
  shown: List<Text> = [],
  stored: Stored = :game([]),
  set_aside: List<Text> = [],
  is_full: Bool = false,
  has_unsaved: Bool = false,
  has_missed_a_write: Bool = false,
  notices: List<Text> = [],
}

type Stored = game(List<Text>) | damaged(Text)

fn Model.look(edit self) {
  if not @has_missed_a_write { return }
  @has_missed_a_write = false
  if @stored is :game(theirs) {
    if @has_unsaved { @notices.push(changes_lost) }
    @has_unsaved = false
    @shown = theirs
  } else {
    @save()
    @notices.push(if @has_unsaved { not_replaced } else { takes_place })
  }
}

fn Model.save(edit self) {
  @has_unsaved = @is_full
  if @is_full { return }
  if @stored is :damaged(text) { @set_aside.push(text) }
  @stored = :game(@shown)
}

fn what_is_stored(tab: BrowserTab) -> Stored {
  game = json.try_decode<Memory>(stored.text(tab)) else return :damaged(stored.text(tab))
  :game(game.playbook.routines.map(routine => routine.name))
}

// Something happens to the save, and then the player may save a routine, with or without room.
type Meddling = nothing | other_tab_saves | damage
data Round { meddling: Meddling, is_heard: Bool, is_full: Bool, saves: Bool }

// A page is slow to test, so this draws a few long sessions in place of hundreds of short ones.
fn draw_rounds(seed: u64) -> List<Round> {
  var rng = random.new(seed)
  List.filled_by(8, _ => Round {
    meddling: Meddling.all[rng.below(Meddling.all.size)],
    is_heard: rng.below(2) == 0,
    is_full: rng.below(2) == 0,
    saves: rng.below(4) > 0,
  })
}

test "whatever happens to the save, a tab with room saves, and nothing is lost without a word" {
  set_time_limit(120s)
  rounds = draw_rounds(u64(each(0..20)))
  tab = player.open_with_routines([])
  tab.click("Make tea")
  var model = Model {}
  for i, round in rounds {
    tab.set_storage_full(round.is_full)
    model.is_full = round.is_full
    if round.meddling != :nothing {
      // A tab that opens on a damaged save begins a new game.
      var theirs = json.try_decode<Memory>(stored.text(tab)) else Memory {}
      theirs.playbook.save("Theirs {i}", scripts.played([:act(:make_tea)]), 10, 10)
      text = if round.meddling == :damage { "Damage {i}" } else { json.encode(theirs) }
      stored.write(tab, text, is_heard: round.is_heard)
      model.stored = if round.meddling == :damage {
        :damaged(text)
      } else {
        :game(theirs.playbook.routines.map(routine => routine.name))
      }

      model.has_missed_a_write = true
      if round.is_heard { model.look() }
    }

    if round.saves {
      tab.click("Save a routine")
      tab.type("Name", "Mine {i}")
      tab.click("Save")
      model.look()
      model.shown.push("Mine {i}")
      model.save()
      expect tab.is_visible("“Mine {i}” couldn’t be saved, so a reload may lose it.")
        == model.has_unsaved
    }

    expect rows(tab) == model.shown
    expect what_is_stored(tab) == model.stored
      and model.set_aside.all(text => stored.all_texts(tab).has(text))
    expect tab.texts(css(".toast[data-kind=warning]")).reversed()
      == model.notices.map(text => "{text} ×")
  }
}
