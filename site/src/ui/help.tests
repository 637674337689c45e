import test_tabs { css, open_tab }
import ../player { is_inside, open_game, open_with_routines, rows, time }

with test_tabs

test "only a new player is welcomed" {
  tab = open_tab("/")
  expect tab.is_visible("It’s always Tuesday.")
  tab.click("Wake up")
  tab.click("Skip to 8:40")
  tab.reload()
  expect not tab.is_visible("It’s always Tuesday.")
}

test "starting afresh asks first, and then forgets it all" {
  tab = open_with_routines([("Rolls", 14, 14)])
  tab.click("Wait a minute")
  tab.click("Help")
  tab.click("Start afresh…")
  tab.click("Cancel")
  expect tab.count(css(".routine")) == 1
  tab.click("Start afresh…")
  tab.click("Forget it all")
  expect tab.count(css(".routine")) == 0 and time(tab) == "8:10"
  expect tab.is_visible("Tuesday no. 1") and tab.is_visible("Notebook · 0 of 17")
  tab.reload()
  expect tab.is_visible("It’s always Tuesday.")
}

test "the keys work the clock, but not from a dialog or after 8:40" {
  tab = open_game()
  tab.press("s")
  expect tab.count(css("dialog")) == 0
  for key in ["w", "p", "p", "s", "w"] { tab.press(key) }

  expect time(tab) == "8:12" and tab.count(css("dialog")) == 1
  tab.click("Cancel")
  tab.click("Skip to 8:40")
  for key in ["w", "p"] { tab.press(key) }

  expect time(tab) == "8:40" and tab.is_visible("Tuesday no. 1")
}

test "a routine that's saved after starting afresh doesn't get an old one's report in another tab" {
  one = open_with_routines([("Boiler", 10, 12)])
  one.click("Take over")
  expect one.texts(css(".remark")) == ["You took over."]

  other = open_game()
  for target in ["Help", "Start afresh…", "Forget it all", "Make tea", "Save a routine", "Save"] {
    other.click(target)
  }

  expect rows(one) == ["Make tea"]
  expect one.texts(css(".remark")).is_empty() and one.is_visible("“Make tea” is running")
}

test "a tab that's at 8:40 is on its first Tuesday once another has started afresh" {
  one = open_game()
  one.click("Skip to 8:40")
  other = open_game()
  for target in ["Help", "Start afresh…", "Forget it all"] { other.click(target) }

  expect one.texts(css(".clock small")) == ["Tuesday no. 1"]
}

test "starting afresh ends the offer to undo, and thinking better of it doesn't" {
  tab = open_with_routines([("Tea", 28, 28)])
  for target in ["Forget Tea", "Help", "Start afresh…", "Cancel", "Back to Tuesday", "Undo"] {
    tab.click(target)
  }

  expect rows(tab) == ["Tea"]
  for target in ["Forget Tea", "Help", "Start afresh…", "Forget it all"] { tab.click(target) }

  expect not tab.is_visible("Undo") and tab.count(css(".routine")) == 0
  tab.reload()
  expect tab.count(css(".routine")) == 0
}

// This compares all that shows, so it covers any offer that's added later.
test "starting afresh in a busy game leaves just what a new player has" {
  set_time_limit(120s)
  tab = open_with_routines([
    ("All", 12, 33), ("Boiler", 12, 12), ("Rolls", 14, 14), ("Tea", 28, 28),
  ])
  for target in [
    "Skip to 8:40", "Forget Tea", "Wake up again", "Forget Rolls", "Wait until 8:20",
    "Forget Boiler", "Help", "Start afresh…", "Forget it all",
  ] {
    tab.click(target)
  }

  newcomer = open_tab("/", browser: "another")
  newcomer.click("Wake up")
  for either in [tab, newcomer] { either.click(css("h1")) }

  expect tab.screen() == newcomer.screen()
}

test "the help mentions editing" {
  tab = open_game()
  tab.click("Help")
  expect tab.has_text(css("dialog"), "Press a routine’s Edit to rename, trim or split it")
}

test "the help mentions doing a routine now" {
  tab = open_game()
  tab.click("Help")
  expect tab.has_text(css("dialog"), "Press a routine’s Do it now to set off for it at once.")
}

test "on a phone, the welcome and the help open at their top, and can be closed by touch or key" {
  set_time_limit(120s)
  (width, height) = each((375, 553), (360, 740), (740, 360))
  tab = player.open_blank_phone(width, height)
  tab.visit("/")
  test_tabs.wait(1s)
  expect tab.texts(css(".premise :is(h2, b)"))
    == ["It’s always Tuesday.", "Make it land butter side up."]
  expect is_inside(tab, ".premise", "dialog")
  expect not tab.bounding_box(css(".premise")).overlaps(tab.bounding_box("Wake up"))
  if each(true, false) {
    tab.tap("Wake up")
  } else {
    player.tab_to(tab, "Wake up")
    expect is_inside(tab, "dialog :focus", "dialog")
    tab.press("enter")
  }

  test_tabs.wait(1s)
  tab.tap("Help")
  test_tabs.wait(1s)
  expect tab.texts(css("dialog h2")) == ["How to play"] and is_inside(tab, "dialog h2", "dialog")
}
