import test_tabs { BrowserTab, css }
import ../player { all_four, block, choose, open_game, open_with_four_routines, rework, rows }

with test_tabs

fn offer(tab: BrowserTab) -> List<Text> { tab.texts(css(".undo-offer span")) }

fn open_and_join() -> BrowserTab {
  tab = open_with_four_routines()
  rework(tab, "Shoe", ["Join to the next"])
  expect offer(tab) == ["Joined “Shoe” to “Door”."]
  tab
}

test "Undo puts back just what the edit touched, with its rows and today's marks" {
  set_time_limit(120s)
  tab = open_with_four_routines()
  tab.click("Skip to 8:40")
  rework(tab, "Shoe", ["8:16 Swap a roll for the shoe", "Trim all before"])
  expect block(tab, "Shoe") == "3 from 8:16"
  tab.click("Undo")
  expect block(tab, "Shoe") == "5 from 8:14, 5 done" and not tab.is_visible("Undo")

  rework(tab, "Shoe", ["Join to the next"])
  for target in ["Run Parcel", "Undo"] { tab.click(target) }

  expect rows(tab) == all_four and block(tab, "Door") == "1 from 8:24, 1 done"
  expect not tab.is_checked("Run Parcel") and rows(open_game()) == all_four

  rework(tab, "Shoe", ["Join to the next"])
  tab.click("Start Shoe later")
  expect not tab.is_visible("Undo")
}

test "only the latest edit is offered, and neither a refusal nor an unchanged name is one" {
  tab = open_and_join()
  for target in [
    "Edit Shoe",
    "8:17 Walk to Juno’s room",
    "Split before",
    "Remove this wait",
    "Rename",
  ] {
    tab.click(target)
  }

  expect offer(tab) == ["Split “Shut the roof door” from “Shoe”."]
  tab.click("Undo")
  expect tab.count(css(".steps label")) == 11 and offer(tab) == []
  expect rows(tab) == ["Shoe", "Ladder", "Parcel"]
}

test "the offer says which edit was made, to a wait or by a trim" {
  tab = open_with_four_routines()
  for target in ["Edit Ladder", "8:29 Walk to Juno’s room", "Add a wait before"] {
    tab.click(target)
  }

  expect offer(tab) == ["Added a wait to “Ladder”."]
  for target in ["8:29 Wait in the lobby", "Remove this wait"] { tab.click(target) }

  expect offer(tab) == ["Removed a wait from “Ladder”."]
  for target in ["8:33 Stand the ladder in Mr Pell’s kitchen", "Trim all after"] {
    tab.click(target)
  }

  expect offer(tab) == ["Trimmed “Ladder”."] and block(tab, "Ladder") == "6 from 8:28"
  tab.click("Undo")
  expect block(tab, "Ladder") == "7 from 8:28"
}

test "the offer ends for good when either tab changes a routine that the edit touched" {
  set_time_limit(120s)
  tab = open_and_join()
  changer = if each(true, false) { tab } else { open_game() }
  targets: List<Text> = each(
    ["Start Shoe later", "Start Shoe earlier"],
    ["Run Shoe", "Run Shoe"],
    ["Forget Shoe", "Undo"],
    ["Help", "Start afresh…", "Forget it all"],
  )
  for target in targets { changer.click(target) }

  expect offer(tab) == []
}

test "the offer ends for good when one of its routines begins to run in this tab" {
  set_time_limit(120s)
  tab = open_and_join()
  open_game().click("Skip to 8:40")
  choose(tab, "Wait until 8:14")
  expect tab.is_visible("Undo")
  choose(tab, each("Wait until 8:15", "Skip to 8:40"))
  expect offer(tab) == []
  if player.time(tab) == "8:40" { tab.click("Wake up again") } else { tab.click("Take over") }

  expect offer(tab) == []
}

test "the offer outlasts time, waking, and a run from before the edit, but not the next run" {
  set_time_limit(120s)
  tab = open_with_four_routines()
  choose(tab, "Wait until 8:19")
  player.rename(tab, "Shoe", "Boot")
  test_tabs.wait(10m)
  for target in ["Skip to 8:40", "Wake up again"] { tab.click(target) }

  expect offer(tab) == ["Renamed “Shoe” to “Boot”."]
  if each(true, false) {
    tab.click("Undo")
    expect block(tab, "Shoe") == "5 from 8:14"
  } else {
    tab.click("Skip to 8:40")
  }

  expect offer(tab) == []
}

test "a routine that stops at its first step has run, and one that's called off first hasn't" {
  set_time_limit(120s)
  is_called_off = each(true, false)
  tab = open_with_four_routines()
  rework(tab, "Shoe", ["8:16 Swap a roll for the shoe", "Trim all before"])
  choose(tab, "Wait until 8:16")
  tab.click(if is_called_off { "Take over" } else { "Carry on" })
  expect tab.is_visible("Undo") == is_called_off
}

test "an undo that there's no room for says so" {
  tab = open_and_join()
  tab.set_storage_full(true)
  tab.click("Undo")
  expect rows(tab) == all_four
  expect tab.is_visible("The undo couldn’t be saved, so a reload may lose it.")
}

test "an edit that couldn't be saved can still be undone" {
  tab = open_with_four_routines()
  tab.set_storage_full(true)
  rework(tab, "Shoe", ["8:17 Walk to Juno’s room", "Split before", "Undo"])
  expect rows(tab) == all_four and block(tab, "Shoe") == "5 from 8:14"
}
