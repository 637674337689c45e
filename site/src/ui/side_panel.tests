import test_tabs { css }
import ../player { choose, idle_until, open_game, time }

with test_tabs

test "the diary has only noises for what happens elsewhere, with the latest first" {
  tab = open_game()
  idle_until(tab, "8:15")
  expect tab.texts(css(".diary time")) == ["8:15", "8:14", "8:11", "8:10"]
  expect tab.texts(css(".heard"))
    == ["“ICE, Gus!” from the lobby.", "“Ding!” from the bakery.", "“Brrr!” from Madame’s flat."]
  expect tab.is_visible("Notebook · 0 of 17")
}

test "a deed is in the diary at the minute when it began, and its clue is noted once" {
  tab = open_game()
  choose(tab, "Go to the lobby")
  idle_until(tab, "8:14")
  tab.click("Talk to Madame")
  expect tab.texts(css(".diary li:first-child time")) == ["8:15", "8:14"]
  expect tab.count(css(".discovery")) == 1
}

test "a discovery stops the clock, and goes in the notebook" {
  tab = open_game()
  choose(tab, "Go to the boiler room")
  choose(tab, "Let it run")
  expect time(tab) == "8:28" and tab.has_text(css(".discovery"), "kick it low on the left")
  tab.click("Notebook · 1 of 17")
  expect tab.texts(css(".notebook h3 small")) == ["0 of 4", "1 of 4", "0 of 4", "0 of 5"]
  expect tab.texts(css(".notebook li b")) == ["The boiler’s secret."]
}

test "a hint stays hidden until it's asked for, and moves on once it has been followed" {
  tab = open_game()
  choose(tab, "Go to Juno’s room")
  tab.click("Read the science project")
  tab.click("Notebook · 1 of 17")
  expect not tab.is_visible("Try warning Mr Pell.")
  tab.click("Hint: Why butter side down?")
  expect tab.is_visible("Try warning Mr Pell.")
}

test "at every minute, the panel suggests a room just when there's one to walk to" {
  set_time_limit(120s)

  // You're setting off at 8:10, can't leave the boiler room at 8:13, and can't go far at 8:26.
  tab = player.open_with_routines(
    [("Boiler", 12, 12), ("Again", 12, 12), ("Tea", 28, 28)],
    clues: [],
  )
  for _ in 12..14 { tab.press_in("Start of Again", "right") }

  var stuck_with_nothing_to_do = 0
  loop {
    can_walk = tab.count(css(".room:enabled:not([aria-current=location])")) > 0
    is_idle = tab.has_text(css(".here"), "Nothing to do here yet. Wait and watch")
    expect tab.has_text(css(".side-panel"), "Click a room") == can_walk
    expect tab.has_text(css(".side-panel"), "pick another room") == (can_walk and is_idle)
    if is_idle and not can_walk { stuck_with_nothing_to_do += 1 }
    if time(tab) == "8:40" { break }
    tab.press("p")
    if tab.is_visible("Pause") { tab.press("p") }
  }

  expect stuck_with_nothing_to_do > 0
}
