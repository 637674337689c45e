import test_tabs { css, wait }
import ../player { choose, open_game, time }
import ../stored

with test_tabs

test "the toast leaves his hand butter side up, and lands the other way" {
  tab = open_game()
  tab.click("Skip to 8:40")
  expect tab.count(css(".fall .butter")) > 0
  wait(3s)
  expect tab.count(css(".fall .butter")) == 0
  expect tab.is_visible("Butter side down.") and tab.is_visible("Tuesday no. 1")
  expect tab.is_visible("Mr Pell’s elbow was jogged. The toast made a turn and a half.")
}

test "what you know survives the night, and what you did or carried doesn't" {
  tab = open_game()
  tab.click("Make tea")
  choose(tab, "Go to the boiler room")
  expect not tab.is_visible("Kick the boiler")
  choose(tab, "Let it run")
  tab.click("Skip to 8:40")
  expect tab.count(css(".carried-things, .flame, .discovery")) == 3
  if each(true, false) { tab.click("Wake up again") } else { tab.reload() }

  expect time(tab) == "8:10" and tab.is_visible("Tuesday no. 2")
  expect tab.count(css(".carried-things, .flame, .discovery")) == 0
  choose(tab, "Go to the boiler room")
  tab.click("Kick the boiler")
  expect tab.count(css(".flame")) == 1
}

test "a second Tuesday that's played the same way reads the same, but has no news" {
  tab = open_game()
  var diaries = List<List<Text>>()
  for news in [1, 0] {
    choose(tab, "Go to the boiler room")
    tab.click("Skip to 8:40")
    expect tab.count(css(".discovery")) == news
    diaries.push(tab.texts(css(".diary time, .heard")))
    tab.click("Wake up again")
  }

  expect diaries[0] == diaries[1] and diaries[0].has("“SLAM!” from the roof.")
}

test "skipping to 8:40 leaves the same diary and the same save as letting the clock run" {
  set_time_limit(120s)
  var results = List<(List<Text>, Text)>()
  for button in ["Skip to 8:40", "Let it run"] {
    tab = test_tabs.open_tab("/", browser: button)
    tab.set_frame_rate(4)
    tab.click("Wake up")
    choose(tab, "Go to the roof")
    while time(tab) != "8:40" { choose(tab, button) }

    expect tab.count(css(".discovery")) == 2
    results.push((tab.texts(css(".diary li")), stored.text(tab)))
    tab.close()
  }

  expect results[0] == results[1]
}

// A reload clears every var, so this covers those in views, and any that are added later.
test "after a busy morning, waking shows just what a reload does, and changes nothing that's saved" {
  set_time_limit(120s)
  tab = player.open_with_routines([("Boiler", 12, 12), ("Shoe", 15, 18), ("Tea", 28, 28)])
  for target in [
    "Take over", "Make tea", "Let it run", "Start Tea later", "Go to the lobby", "Wait until 8:18",
    "Take the ladder", "Skip to 8:40", "Save a routine", "Save", "Notebook · 17 of 17",
  ] {
    choose(tab, target)
  }

  saved = stored.text(tab)
  tab.click("Wake up again")
  tab.hover(css("h1"))  // A room shows how far it is while the pointer's left over it.
  wait(1m)
  expect stored.text(tab) == saved
  expect tab.count(css(".routine")) == 4 and tab.is_visible("Tuesday no. 10")
  woken = tab.screen()
  tab.reload()
  expect tab.screen() == woken
}

test "one Enter too many on “Wait a minute” doesn't throw the morning away" {
  tab = open_game()
  tab.click("Make tea")
  choose(tab, "Wait until 8:38")
  tab.focus("Wait a minute")
  for _ in 0..3 { tab.press("enter") }

  expect time(tab) == "8:40" and not tab.is_disabled("Save a routine")
}

test "whichever control gets you to 8:40, its key does nothing more, and Tab leads on" {
  set_time_limit(120s)
  (last, way_on) = each((14, "Wake up again"), (33, "Take a bow"))
  tab = player.open_with_routines([("Chores", 12, last)])
  choose(tab, "Wait until 8:39")
  tab.press_in(each("Wait a minute", "Let it run", "Skip to 8:40", "Go to the lobby"), "enter")
  for key in ["enter", "space"] { tab.press(key) }

  expect tab.is_visible(way_on)
  tab.press("tab")
  expect tab.is_focused(way_on)
}

test "a losing ending names the routine that stopped, which can be mended from there" {
  set_time_limit(120s)
  tab = player.open_with_four_routines()
  player.rework(tab, "Ladder", ["8:30 Wait in Juno’s room", "Remove this wait", "Remove this wait"])
  tab.click("Skip to 8:40")
  expect tab.is_visible("Butter side down.")
  expect tab.texts(css(".first-stop p"))
    == ["“Ladder” stopped at 8:32: Gus has the ladder, in Mr Pell’s kitchen."]

  tab.click("Edit")
  expect tab.texts(css(".stopped")) == ["8:32 Put the clock back"]
  for target in ["8:30 Walk to Mr Pell’s kitchen", "Add a wait before", "Add a wait before"] {
    tab.click(target)
  }

  expect tab.texts(css(".steps label"))[2..4]
    == ["8:30 Wait in Juno’s room", "8:31 Wait in Juno’s room"]
  expect tab.count(css(".stopped")) == 0
  tab.click("Close")
  expect player.block(tab, "Ladder") == "7 from 8:28"
  expect tab.texts(css(".remark")) == ["Waits for next Tuesday."]
  for target in ["Wake up again", "Skip to 8:40"] { tab.click(target) }

  expect tab.is_visible("Butter side up!")
}

test "the ending names the first stop, which isn't a take-over, and offers Edit while it can" {
  set_time_limit(120s)
  tab = player.open_with_routines([("Clock", 23, 23), ("Swap", 16, 16), ("Boiler", 12, 12)])
  for target in ["Take over", "Skip to 8:40"] { tab.click(target) }

  player.rename(tab, "Swap", "Dog")
  expect tab.texts(css(".first-stop > *"))
    == ["“Dog” stopped at 8:16: You have no sausage roll.", "Edit"]
  for target in ["Undo", "Forget Swap", "Edit Boiler"] { tab.click(target) }

  expect tab.count(css(".stopped")) == 0
  expect tab.texts(css(".first-stop > *")) == ["“Swap” stopped at 8:16: You have no sausage roll."]
}

test "an ending names no stop if there was none, or if the morning was won all the same" {
  stretches: List<(Str, Int, Int)> = each([("Boiler", 12, 12)], [("All", 12, 33), ("Swap", 16, 16)])
  tab = player.open_with_routines(stretches)
  tab.click("Skip to 8:40")
  expect tab.count(css(".first-stop")) == 0
}

test "a near miss says whether it was the jog or the height that was wrong, and names no stop" {
  set_time_limit(120s)
  tab = player.open_with_four_routines()
  for target in ["Run Parcel", "Skip to 8:40"] { tab.click(target) }

  expect tab.texts(css(".ending p"))
    == ["The height was right, but he was jogged. The toast made two and a half turns."]
  for target in ["Run Parcel", "Run Ladder", "Wake up again", "Skip to 8:40"] { tab.click(target) }

  expect tab.texts(css(".ending p"))
    == ["Nothing jogged him, but it didn’t have far enough to fall. The toast made half a turn."]
}
