import test_tabs { css, wait }
import ./player { choose, idle_until, open_game, time }

with test_tabs

test "README.md's example works just as it's shown" {
  tab = test_tabs.open_tab("/")
  for target in ["Wake up", "Make tea"] { tab.click(target) }

  expect time(tab) == "8:11"
  for target in ["Save a routine", "Save"] { tab.click(target) }

  expect player.rows(tab) == ["Make tea"] and player.starts(tab) == ["8:10"]
  for target in ["Skip to 8:40", "Wake up again"] { tab.click(target) }

  expect tab.count(css(".carried-things")) == 0 and tab.is_visible("“Make tea” is running")
  tab.click("Carry on")
  wait(1m)
  expect time(tab) == "8:11" and tab.texts(css(".carried-things b")) == ["hot tea"]
}

test "time passes only when you spend it" {
  tab = open_game()
  wait(1m)
  tab.click("Go to your flat")
  expect time(tab) == "8:10"
  choose(tab, "Go to the bakery")
  wait(1m)
  expect time(tab) == "8:12" and tab.texts(css(".here h2")) == ["Bakery"]
}

test "a walk can be turned round halfway" {
  tab = open_game()
  tab.click("Go to the bakery")
  expect tab.texts(css(".here h2")) == ["First landing"]
  choose(tab, "Go to the roof")
  expect time(tab) == "8:13" and tab.texts(css(".here h2")) == ["Roof"]
}

test "the clock runs, pauses, and stops at 8:40" {
  tab = open_game()
  tab.click("Let it run")
  tab.click("Pause")
  wait(10s)
  expect time(tab) == "8:11"
  choose(tab, "Let it run")
  expect time(tab) == "8:40" and tab.is_disabled("Wait a minute")
}

test "a deed says why it can't be done yet, and then can be" {
  tab = open_game()
  choose(tab, "Go to the bakery")
  expect tab.texts(css("p.deed small")) == ["The rolls won’t be ready until 8:14."]
  idle_until(tab, "8:14")
  expect tab.texts(css("button.deed")) == ["Rescue the rolls"]
  tab.click("Rescue the rolls")
  expect tab.texts(css(".carried-things b")) == ["a sausage roll"]
}

test "a double click makes one mug of tea, which goes cold" {
  tab = open_game()
  tab.double_click("Make tea")
  expect time(tab) == "8:11"
  idle_until(tab, "8:21")
  expect tab.texts(css(".carried-things b")) == ["hot tea"]
  idle_until(tab, "8:22")
  expect tab.texts(css(".carried-things b")) == ["cold tea"]
}

test "the page fits a phone" {
  tab = player.open_with_routines([("A routine with a name as long as can be", 12, 33)])
  tab.resize(360, 740)
  expect not tab.overflows_horizontally(css("html"))
  tab.click("Skip to 8:40")
  tab.click("Take a bow")
  expect not tab.overflows_horizontally(css("html"))
}

test "a new player can learn enough on one Tuesday to win by hand on the next" {
  set_time_limit(120s)
  tab = open_game()
  tab.click("Notebook · 0 of 17")
  expect not tab.is_visible("How does it all fit?")
  learning = [
    "Go to Mr Pell’s kitchen",
    "Warn Mr Pell",
    "Go to the lobby",
    "Talk to Gus",
    "Go to the boiler room",
    "Let it run",
    "Go to the first landing",
    "Let it run",
    "Notebook · 4 of 17",
    "Hint: How does it all fit?",
    "Skip to 8:40",
    "Wake up again",
  ]
  winning = [
    "Go to the boiler room",
    "Kick the boiler",
    "Go to the bakery",
    "Rescue the rolls",
    "Go to the first landing",
    "Swap a roll for the shoe",
    "Go to Juno’s room",
    "Give Juno her shoe",
    "Go to the lobby",
    "Take the ladder",
    "Go to Mr Pell’s kitchen",
    "Stand the ladder up",
    "Put the clock back",
    "Go to the roof",
    "Shut the roof door",
    "Go to your flat",
    "Make tea",
    "Go to the boiler room",
    "Trade tea for the ladder",
    "Go to Mr Pell’s kitchen",
    "Stand the ladder up",
    "Let it run",
  ]
  for target in learning { choose(tab, target) }
  for target in winning { choose(tab, target) }

  expect tab.is_visible("Take a bow") and tab.is_visible("Tuesday no. 2")
}

test "clicking at random breaks nothing" {
  set_time_limit(300s)
  tab = player.open_with_routines([("Shoe", 14, 18), ("Clock", each(16, 20, 22), 23)])
  tab.run_random_steps(60)
}

test "whatever has a tooltip takes the focus, or is part of something with one that does" {
  tab = player.open_with_routines([("Boiler", 12, 12), ("The rest", 14, 33)])
  tab.click("Skip to 8:40")

  // The save dialog lists today's steps, the side panel says when you're on the way to a routine,
  // and a routine's name is in its block's tooltip.
  told_elsewhere = ".lived .cell, .approach, .routine .name"
  reachable = "button, input, [tabindex='0'], [tabindex='0'][data-tip] *"
  expect tab.count(css(".here [data-tip]")) == 1
  expect tab.count(css("[data-tip]:not({reachable}, {told_elsewhere})")) == 0
}
