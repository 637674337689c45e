import test_tabs { BrowserTab, css }
import ../player {
  block, choose, is_inside, lived_steps, open_with_four_routines, rework, rows, slide, starts,
  tab_to, time,
}
import ../stored

with test_tabs

const join = "Join to the next"

fn steps(tab: BrowserTab) -> List<Text> { tab.texts(css(".steps label")) }

fn chosen(tab: BrowserTab) -> List<Text> { tab.texts(css(".steps label:has(:checked)")) }

// Clicks an edit that has to change nothing, and returns the reason that's given.
fn refusal(tab: BrowserTab, target: Str) -> Text {
  before = (steps(tab), stored.text(tab))
  tab.click(target)
  expect (steps(tab), stored.text(tab)) == before
  tab.texts(css(".refusal"))[0]
}

test "Edit pauses the clock, and lists the steps with their times" {
  tab = open_with_four_routines()
  for target in ["Let it run", "Edit Shoe"] { tab.click(target) }
  for key in ["w", "p"] { tab.press(key) }

  test_tabs.wait(10s)
  expect time(tab) == "8:11" and tab.count(css(".stopped")) == 0
  expect steps(tab) == [
    "8:14 Rescue the rolls", "8:15 Walk to the first landing", "8:16 Swap a roll for the shoe",
    "8:17 Walk to Juno’s room", "8:18 Give Juno her shoe",
  ]
}

test "the chosen step stays chosen through the edits around it" {
  tab = open_with_four_routines()
  for target in ["Edit Shoe", "8:16 Swap a roll for the shoe"] { tab.click(target) }
  for target in ["Add a wait before", "Trim all before", "Trim all after"] {
    tab.click(target)
    expect chosen(tab) == ["8:17 Swap a roll for the shoe"]
  }

  expect block(tab, "Shoe") == "1 from 8:17"
}

test "four routines that are joined into one make the same morning, after a reload" {
  set_time_limit(120s)
  tab = open_with_four_routines()
  tab.click("Skip to 8:40")
  usual = lived_steps(tab)
  for target in ["Wake up again", "Edit Shoe", join] { tab.click(target) }

  expect rows(tab) == ["Shoe", "Ladder", "Parcel"]
  expect steps(tab)[4..] == [
    "8:18 Give Juno her shoe", "8:19 Wait in Juno’s room", "8:20 Wait in Juno’s room",
    "8:21 Wait in Juno’s room", "8:22 Walk to the top landing", "8:23 Walk to the roof",
    "8:24 Shut the roof door",
  ]
  for _ in 0..2 { tab.click(join) }

  tab.reload()
  expect rows(tab) == ["Shoe"] and block(tab, "Shoe") == "24 from 8:14"
  tab.click("Skip to 8:40")
  expect usual.size == 30 and lived_steps(tab) == usual and tab.is_visible("Take a bow")
}

test "a join passes over an unticked routine, which it then overlaps" {
  tab = open_with_four_routines()
  for target in ["Run Door", "Edit Shoe"] { tab.click(target) }

  expect tab.has_text(css(".guide"), "The next routine is “Ladder”.")
  tab.click(join)
  expect block(tab, "Shoe") == "21 from 8:14"
  expect steps(tab)[5..13] == List.filled_by(8, i => "8:{19 + i} Wait in Juno’s room")
  expect steps(tab)[13] == "8:27 Walk to the lobby"
  for target in ["Close", "Run Door"] { tab.click(target) }

  expect player.remarks(tab, "Door") == ["Overlaps “Shoe”."]
  tab.click("Skip to 8:40")
  expect tab.is_visible("Butter side down.")
  expect tab.texts(css(".first-stop p")) == ["“Door” stopped at 8:24: You were busy with “Shoe”."]
}

test "a routine that has stopped is renamed and split, and that same morning is won" {
  set_time_limit(120s)
  tab = open_with_four_routines()
  slide(tab, "Door", -2)
  rework(tab, "Shoe", [join])
  choose(tab, "Let it run")
  expect time(tab) == "8:22"
  expect tab.texts(css(".stop p"))
    == ["Step 9: Shut the roof door", "Juno is here, and won’t have it."]
  so_far = lived_steps(tab)

  player.rename(tab, "Shoe", "Errands")
  expect block(tab, "Errands") == "9 from 8:14, 8 done, 1 stopped"
  expect tab.count(css(".autopilot")) == 0

  tab.click("Edit Errands")
  expect tab.texts(css(".stopped, .steps .why"))
    == ["8:22 Shut the roof door", "It stopped here. Juno is here, and won’t have it."]
  for target in ["Split before", "Close"] { tab.click(target) }

  expect rows(tab) == ["Errands", "Ladder", "Parcel", "Shut the roof door"]
  slide(tab, "Shut the roof door", 2)
  expect block(tab, "Errands") == "8 from 8:14"
    and block(tab, "Shut the roof door") == "1 from 8:24"
  expect tab.texts(css(".remark")) == ["Waits for next Tuesday."]
  expect so_far.size == 12 and lived_steps(tab) == so_far
  tab.click("Skip to 8:40")
  expect tab.is_visible("Take a bow")
}

test "a join is refused if there's no time for it, and not because Juno will stop it" {
  set_time_limit(120s)
  tab = open_with_four_routines()
  for (minutes, why) in [
    (-6, "It overlaps “Door”, so they can’t be joined."),
    (2, "There’s too little time to walk to “Door”, which takes 2 minutes."),
  ] {
    slide(tab, "Door", minutes)
    tab.click("Edit Shoe")
    expect refusal(tab, join) == why
    tab.click("Close")
  }

  slide(tab, "Door", 1)
  for target in ["Edit Shoe", join] { tab.click(target) }

  expect steps(tab)[5..]
    == ["8:19 Walk to the top landing", "8:20 Walk to the roof", "8:21 Shut the roof door"]
}

test "the last routine has nothing to join, and a single step can't be split or trimmed" {
  tab = open_with_four_routines()
  tab.click("Edit Parcel")
  expect refusal(tab, join) == "There’s no ticked routine after this one to join it to."
  expect refusal(tab, "Split before") == "There’s no step before this one."
  expect refusal(tab, "Trim all after") == "There’s no step after this one."
  expect refusal(tab, "Trim all before") == "There’s no step before this one."
  expect refusal(tab, "Remove this wait") == "This step isn’t a wait."
}

test "a wait can take a routine up to 8:40, and no further" {
  tab = open_with_four_routines()
  slide(tab, "Ladder", 4)
  for target in ["Edit Ladder", "8:38 Put the clock back", "Add a wait before"] {
    tab.click(target)
  }

  expect steps(tab)[6..] == ["8:38 Wait in Mr Pell’s kitchen", "8:39 Put the clock back"]
  expect refusal(tab, "Add a wait before") == "Another wait would run it past 8:40."
  for target in ["8:38 Wait in Mr Pell’s kitchen", "Trim all before"] {
    tab.click(target)
    expect tab.count(css(".refusal")) == 0
  }

  expect refusal(tab, "Remove this wait") == "This wait isn’t between two steps."
}

test "a routine can be edited until its first step, and then not until it's over" {
  set_time_limit(120s)
  tab = open_with_four_routines()
  choose(tab, "Wait until 8:14")
  rework(tab, "Shoe", ["8:16 Swap a roll for the shoe", "Trim all after"])
  for target in ["Wait until 8:15", "Edit Shoe"] { choose(tab, target) }

  expect tab.count(css("dialog")) == 0
  expect tab.is_visible("“Shoe” is partway through its steps, so it can’t be edited or joined.")
  for target in ["Carry on", "Edit Shoe"] { choose(tab, target) }

  expect time(tab) == "8:17" and steps(tab).size == 3
}

test "an edit that there's no room for is kept in this tab, and says that it wasn't saved" {
  is_full = each(true, false)
  tab = open_with_four_routines()
  tab.click("Run Shoe")
  tab.set_storage_full(is_full)
  for target in ["Edit Shoe", "8:17 Walk to Juno’s room", "Split before"] { tab.click(target) }

  expect tab.is_visible("The edit couldn’t be saved, so a reload may lose it.") == is_full
  expect refusal(tab, join) == "Only a ticked routine can be joined."
  tab.click("Close")
  expect block(tab, "Shoe") == "3 from 8:14" and block(tab, "Give Juno her shoe") == "2 from 8:17"
  expect not tab.is_checked("Run Shoe") and not tab.is_checked("Run Give Juno her shoe")
}

test "a double click joins only once" {
  tab = open_with_four_routines()
  tab.click("Edit Shoe")
  tab.double_click(join)
  expect rows(tab) == ["Shoe", "Ladder", "Parcel"]
}

const gone = "The routine that you were editing is gone, since another tab removed it."

test "a run goes on as it was though another tab trims it, and a forgotten routine stays gone" {
  set_time_limit(120s)
  one = open_with_four_routines()
  for target in ["Wait until 8:15", "Edit Shoe"] { choose(one, target) }

  expect one.count(css("dialog")) == 0
  other = player.open_game()
  rework(other, "Shoe", ["8:16 Swap a roll for the shoe", "Trim all after"])
  one.click("Skip to 8:40")
  expect one.count(css(".lived [aria-label='8:18 Give Juno her shoe']")) == 1
  expect one.is_visible("Take a bow") and block(one, "Shoe") == "3 from 8:14"

  one.click("Edit Door")
  one.type("Name", "Hatch")
  other.click("Forget Door")
  test_tabs.wait(1m)
  expect one.count(css("dialog")) == 0 and one.is_visible(gone)
  one.reload()
  expect rows(one) == ["Shoe", "Ladder", "Parcel"]
}

test "two tabs that edit one routine each see it as it now is" {
  set_time_limit(120s)
  one = open_with_four_routines()
  other = player.open_game()
  for target in ["Edit Shoe", "8:18 Give Juno her shoe"] { one.click(target) }

  player.rename(other, "Shoe", "Boot")
  for target in [
    "Start Boot later",
    "Edit Boot",
    "8:16 Walk to the first landing",
    "Trim all after",
  ] {
    other.click(target)
  }

  expect one.value("Name") == "Boot" and chosen(one) == ["8:16 Walk to the first landing"]
  one.click("Add a wait before")
  expect steps(other)
    == ["8:15 Rescue the rolls", "8:16 Wait in the bakery", "8:17 Walk to the first landing"]
  expect one.is_visible("Undo") and not other.is_visible("Undo")
}

test "a tab that has missed a change never writes the old routine back" {
  set_time_limit(120s)
  is_forgotten = each(true, false)
  tab = open_with_four_routines()
  for target in ["Edit Shoe", "8:18 Give Juno her shoe", "Add a wait before"] { tab.click(target) }

  theirs: List<Text> = if is_forgotten {
    ["Forget Shoe"]
  } else {
    ["Start Shoe earlier", "Start Shoe earlier"]
  }

  stored.change_elsewhere(tab, theirs, is_heard: false)
  after = stored.text(tab)

  tab.click(each("Split before", "Rename", "Undo"))
  expect stored.text(tab) == after and not tab.is_visible("Undo")
  if is_forgotten {
    expect tab.count(css("dialog")) == 0 and tab.is_visible(gone)
  } else {
    expect steps(tab)[0] == "8:12 Rescue the rolls"
    expect tab.is_visible("Another tab has just changed your routines. Have another look first.")
  }
}

test "undoing a split closes the editor of its second part, and doesn't blame another tab" {
  tab = open_with_four_routines()
  rework(tab, "Shoe", ["8:17 Walk to Juno’s room", "Split before"])
  for target in ["Edit Give Juno her shoe", "Undo"] { tab.click(target) }

  expect tab.count(css("dialog")) == 0 and tab.count(css(".toast")) == 1
  expect tab.has_text(css(".toast"), "since you undid the split that made it.")
}

test "a phone shows each routine's start, and can reach every step and every edit" {
  set_time_limit(180s)
  tab = open_with_four_routines()
  tab.resize(360, 740)
  expect starts(tab) == ["8:14", "8:24", "8:28", "8:37"]
  for row in 1..=4 {
    expect is_inside(tab, ".routine:nth-last-child({row}) time", ".timeline")
  }

  for target in ["Edit Shoe", join, join, join] { tab.click(target) }

  box = tab.bounding_box(css(".editor"))
  expect 0.0 <= box.x
    and box.x + box.width <= 360.0
    and 0.0 <= box.y
    and box.y + box.height <= 740.0
  for part in ["header", "form", ".steps", ".edits", ".undo-offer"] {
    expect is_inside(tab, ".editor {part}", ".editor")
  }

  expect steps(tab).size == 24 and not tab.overflows_horizontally(css("html"))
  for step in steps(tab) {
    tab.click(step)
    expect chosen(tab) == [step] and is_inside(tab, ".steps :checked", ".steps")
  }
}

test "a phone shows all of an ending that names a stop, and the editor opens at that step" {
  set_time_limit(120s)
  tab = player.open_with_routines([("A routine with a name as long as can be", 14, 33)])
  tab.resize(360, 740)
  tab.click("Skip to 8:40")
  expect is_inside(tab, ".ending section", ".stage") and not tab.overflows_horizontally(css("html"))
  tab.click("Edit")
  expect is_inside(tab, ".steps .why", ".steps")
}

test "by keyboard alone, a routine is renamed to three spaces, and split, and that's undone" {
  set_time_limit(180s)
  tab = open_with_four_routines()
  tab.resize(360, 740)
  tab_to(tab, "Edit Ladder")
  tab.press("enter")
  tab_to(tab, "Name", key: "shift+tab")
  for key in ["w", "backspace", "space", "space", "space"] { tab.press(key) }

  expect tab.value("Name") == "   "
  tab.press("enter")
  expect rows(tab)[2] == "Put the clock back" and tab.value("Name") == "Put the clock back"

  for key in ["tab", "tab", "down", "down"] { tab.press(key) }

  for (target, size) in [("Split before", 2), ("Undo", 7)] {
    tab_to(tab, target)
    tab.press("enter")
    expect steps(tab).size == size
  }

  for key in ["w", "escape"] { tab.press(key) }

  expect tab.is_focused("Edit Put the clock back") and time(tab) == "8:10"
}
