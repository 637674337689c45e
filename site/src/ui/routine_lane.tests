import test_tabs { BrowserTab, css }
import ../player {
  block, choose, open_with_four_routines, open_with_routines, remarks, rework, rows, starts,
}
import ../stored

with test_tabs

fn start_of(tab: BrowserTab, name: Str) -> Text? {
  tab.attribute("Start of {name}", "aria-valuetext")
}

test "a routine that's moved too late finds the rolls burnt" {
  tab = open_with_routines([("Rolls", 14, 14)])
  tab.click("Start Rolls later")
  for _ in 0..2 { tab.press_in("Start of Rolls", "right") }

  expect start_of(tab, "Rolls") == "8:17"
  choose(tab, "Let it run")
  expect tab.texts(css(".why")) == ["The rolls burnt at 8:17."]
}

test "a gap that's too short for the walk is marked" {
  tab = open_with_routines([("Boiler", 12, 12)])
  expect tab.count(css(".approach")) == 1
  tab.click("Start Boiler earlier")
  expect tab.texts(css(".remark")) == ["Needs 2 minutes to walk here."]
  choose(tab, "Let it run")
  expect tab.texts(css(".why"))
    == ["You need to be in the boiler room, but you’re on the first landing."]
}

test "the arrows stop at each end of the morning, and the rows say what no longer fits" {
  tab = open_with_four_routines()
  for (arrow, presses) in [("Shoe earlier", 5), ("Ladder later", 6), ("Parcel later", 3)] {
    for _ in 0..presses { tab.click("Start {arrow}") }
  }

  expect starts(tab) == ["8:10", "8:24", "8:33", "8:39"]
  tab.reload()
  expect starts(tab) == ["8:10", "8:24", "8:33", "8:39"]
  expect remarks(tab, "Shoe") == ["Needs 2 minutes to walk here."]
  expect remarks(tab, "Parcel") == ["Overlaps “Ladder”."]
}

test "a block goes where it's dragged, unless the drag is called off" {
  tab = open_with_routines([("Rolls", 14, 16)])
  tab.drag("Start of Rolls", "Wait until 8:21")
  expect start_of(tab, "Rolls") == "8:20"
  tab.drag("Start of Rolls", "Wait until 8:39")
  expect start_of(tab, "Rolls") == "8:37"

  tab.point_at("Start of Rolls", 10.0, 10.0)
  tab.pointer_down()
  tab.point_at("Wait until 8:30", 10.0, 10.0)
  expect start_of(tab, "Rolls") == "8:30"
  tab.press("escape")
  tab.pointer_up()
  expect start_of(tab, "Rolls") == "8:37"
}

test "a routine that's under way stays put" {
  tab = open_with_routines([("Chores", 10, 14)])
  tab.click("Let it run")
  tab.click("Pause")
  tab.press_in("Start of Chores", "right")
  expect start_of(tab, "Chores") == "8:10" and tab.is_disabled("Forget Chores")
}

test "a routine that's unticked is kept, but doesn't run" {
  tab = open_with_routines([("Rolls", 14, 14)])
  tab.click("Run Rolls")
  tab.reload()
  tab.click("Skip to 8:40")
  expect tab.count(css(".rolls.burnt")) == 1 and rows(tab) == ["Rolls"]
}

test "a double click forgets only one routine, and that can be undone" {
  tab = open_with_routines([("Boiler", 12, 12), ("Rolls", 14, 14)])
  tab.double_click("Forget Boiler")
  expect rows(tab) == ["Rolls"]
  tab.click("Undo")
  expect rows(tab) == ["Boiler", "Rolls"]
}

test "a routine that has stopped runs again once it's moved to a later minute" {
  tab = open_with_routines([("Rolls", 14, 14)])
  tab.press_in("Start of Rolls", "left")
  choose(tab, "Let it run")
  expect tab.texts(css(".why")) == ["The rolls won’t be ready until 8:14."]
  tab.press_in("Start of Rolls", "right")
  tab.click("Skip to 8:40")
  expect tab.count(css(".rolls.saved")) == 1 and tab.count(css(".remark")) == 0
}

test "a routine that's under way finishes, though another tab forgets it and saves its own" {
  one = open_with_routines([("Chores", 10, 14)])
  one.click("Let it run")
  one.click("Pause")
  other = player.open_game()
  for target in ["Forget Chores", "Make tea", "Save a routine"] { other.click(target) }

  one.click("Skip to 8:40")
  expect one.count(css(".rolls.saved")) == 1
  one.click("Save a routine")
  other.click("Save")
  one.click("Save")
  other.click("Undo")
  expect rows(one) == ["Chores", "Make tea", "Rescue the rolls"]
  expect rows(other) == rows(one)
}

test "the keyboard can find out a routine's whole name, and its steps" {
  tab = open_with_routines([("Rolls, and then the shoe", 14, 16)])
  tab.press_in("Forget Rolls, and then the shoe", "tab")
  test_tabs.wait(1s)
  expect tab.texts(css("[role=tooltip]")) == [
    "Rolls, and then the shoe: 8:14 Rescue the rolls · 8:15 Walk to the first landing · 8:16 Swap a roll for the shoe",
  ]
}

const waits = "Waits for next Tuesday."

test "a routine that's moved into the past waits for next Tuesday, and says so while it's ticked" {
  tab = open_with_routines([("Tea", 28, 28)])
  for _ in 20..28 { tab.press_in("Start of Tea", "left") }

  choose(tab, "Wait until 8:19")
  tab.click("Start Tea earlier")
  expect tab.texts(css(".remark")) == []
  tab.press_in("Start of Tea", "left")
  expect start_of(tab, "Tea") == "8:18" and tab.texts(css(".remark")) == [waits]
  tab.click("Run Tea")
  expect tab.texts(css(".remark")) == []

  for target in ["Run Tea", "Skip to 8:40", "Wake up again"] { tab.click(target) }

  expect tab.texts(css(".remark")) == []
  choose(tab, "Wait until 8:19")
  expect tab.count(css(".lived [aria-label='8:18 Make tea']")) == 1
  expect tab.texts(css(".remark")) == []
}

test "however a routine comes to be behind the clock, its row says that it waits, and it does" {
  set_time_limit(120s)
  targets: List<Text> = each(
    ["Wait until 8:28", "Start Tea earlier"],
    ["Wait until 8:30", "Start Tea later"],
    ["Wait until 8:28", "Take over", "Start Tea earlier"],
    ["Run Tea", "Wait until 8:29", "Run Tea"],
    ["Wait until 8:28", "Forget Tea", "Wait a minute", "Undo"],
    ["Forget Tea", "Make tea", "Save a routine", "Save"],
  )
  tab = open_with_routines([("Tea", 28, 28)])
  for target in targets { choose(tab, target) }

  expect tab.texts(css(".remark.calm")) == [waits]
  mugs = tab.count(css(".lived .cell:not(.idle)"))
  tab.click("Skip to 8:40")
  expect tab.texts(css(".remark.calm")) == [waits]
  expect tab.count(css(".lived .cell:not(.idle)")) == mugs
}

test "a routine that has begun isn't said to wait, and a warning comes before waiting" {
  tab = open_with_routines([("Rolls", 14, 18), ("Swap", 16, 16)])
  for target in ["Run Swap", "Wait until 8:17"] { choose(tab, target) }

  expect tab.texts(css(".remark")) == []
  tab.click("Run Swap")
  expect tab.texts(css(".remark")) == ["Overlaps “Rolls”."]
  tab.click("Take over")
  expect tab.texts(css(".remark:not(.calm)")) == ["You took over.", "Overlaps “Rolls”."]
  tab.click("Run Rolls")
  expect tab.texts(css(".remark")) == ["You took over.", waits]
}

const trim_shoe: List<Text> = ["Edit Shoe", "8:16 Swap a roll for the shoe", "Trim all after"]

test "Undo brings a routine back as it was when it was forgotten, in a tab that had missed a trim" {
  tab = open_with_four_routines()
  stored.change_elsewhere(tab, trim_shoe, is_heard: false)
  expect block(tab, "Shoe") == "5 from 8:14"
  for target in ["Forget Shoe", "Undo"] { tab.click(target) }

  expect rows(tab)[0] == "Shoe" and block(tab, "Shoe") == "3 from 8:14"
  tab.reload()
  expect rows(tab)[0] == "Shoe" and block(tab, "Shoe") == "3 from 8:14"
}

test "whatever is done in a routine's row, a tab that missed a change saves what one that heard it does" {
  set_time_limit(120s)
  theirs: List<Text> = each(
    trim_shoe,
    ["Start Shoe later", "Start Shoe later", "Run Shoe"],
    ["Edit Shoe", "Join to the next"],
  )
  presses: List<Text> = each(
    ["Forget Shoe", "Undo"],
    ["Start Shoe earlier"],
    ["Start Shoe later"],
    ["Start of Shoe"],
    ["left"],
    ["right"],
    ["Do it now: Shoe"],
  )
  var saves = List<Text>()
  for is_heard in [true, false] {
    tab = open_with_four_routines()
    stored.change_elsewhere(tab, theirs, is_heard: is_heard)
    for press in presses {
      if press is "left" | "right" {
        tab.press_in("Start of Shoe", press)
      } else {
        tab.click(press)
      }
    }

    saves.push(stored.text(tab))
    tab.close()
  }

  expect saves[0] == saves[1]
}

test "forgetting a routine that another tab has already forgotten offers no Undo" {
  tab = open_with_four_routines()
  stored.change_elsewhere(tab, ["Forget Shoe"], is_heard: false)
  tab.click("Forget Shoe")
  expect tab.is_visible("Another tab has just removed that routine.") and not tab.is_visible("Undo")
  expect rows(tab) == ["Door", "Ladder", "Parcel"]
}
