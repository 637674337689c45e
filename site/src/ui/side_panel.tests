import test_tabs { css }
import ../player { choose, idle_until, open_game, time }

with test_tabs

test "the diary has only noises for what happens elsewhere, with the latest first" {
  tab = open_game()
  idle_until(tab, "8:15")
  expect tab.texts(css(".diary time")) == ["8:15", "8:14", "8:11", "8:10"]
  expect tab.texts(css(".heard"))
    == ["“ICE, Gus!” from the lobby.", "“Ding!” from the bakery.", "“Brrr!” from Madame’s flat."]
  expect tab.is_visible("Notebook · 0 of 17")
}

test "a deed is in the diary at the minute when it began, and its clue is noted once" {
  tab = open_game()
  choose(tab, "Go to the lobby")
  idle_until(tab, "8:14")
  tab.click("Talk to Madame")
  expect tab.texts(css(".diary li:first-child time")) == ["8:15", "8:14"]
  expect tab.count(css(".discovery")) == 1
}

test "a discovery stops the clock, and goes in the notebook" {
  tab = open_game()
  choose(tab, "Go to the boiler room")
  choose(tab, "Let it run")
  expect time(tab) == "8:28" and tab.has_text(css(".discovery"), "kick it low on the left")
  tab.click("Notebook · 1 of 17")
  expect tab.texts(css(".notebook h3 small")) == ["0 of 4", "1 of 4", "0 of 4", "0 of 5"]
  expect tab.texts(css(".notebook li b")) == ["The boiler’s secret."]
}

test "a hint stays hidden until it's asked for, and moves on once it has been followed" {
  tab = open_game()
  choose(tab, "Go to Juno’s room")
  tab.click("Read the science project")
  tab.click("Notebook · 1 of 17")
  expect not tab.is_visible("Try warning Mr Pell.")
  tab.click("Hint: Why butter side down?")
  expect tab.is_visible("Try warning Mr Pell.")
}

test "two tabs have a morning each, and pool what they learn" {
  (one, other) = (open_game(), open_game())
  one.click("Go to Juno’s room")
  other.click("Go to the first landing")
  one.click("Read the science project")
  other.click("Pat Biscuit")
  one.click("Wait a minute")
  expect (time(one), time(other)) == ("8:13", "8:12")
  expect one.is_visible("Notebook · 2 of 17") and other.is_visible("Notebook · 2 of 17")
}

test "the game can still be played if the browser won't save it" {
  tab = open_game()
  tab.set_storage_full(true)
  choose(tab, "Go to Juno’s room")
  tab.click("Read the science project")
  tab.click("Talk to Juno")
  expect tab.is_visible("Notebook · 2 of 17")
}

test "at every minute, the panel suggests a room just when there's one to walk to" {
  set_time_limit(120s)

  // You're setting off at 8:10, can't leave the boiler room at 8:13, and can't go far at 8:26.
  tab = player.open_with_routines(
    [("Boiler", 12, 12), ("Again", 12, 12), ("Tea", 28, 28)],
    clues: [],
  )
  for _ in 12..14 { tab.press_in("Start of Again", "right") }

  var stuck_with_nothing_to_do = 0
  loop {
    can_walk = tab.count(css(".room:enabled:not([aria-current=location])")) > 0
    is_idle = tab.has_text(css(".here"), "Nothing to do here yet. Wait and watch")
    expect tab.has_text(css(".side-panel"), "Click a room") == can_walk
    expect tab.has_text(css(".side-panel"), "pick another room") == (can_walk and is_idle)
    if is_idle and not can_walk { stuck_with_nothing_to_do += 1 }
    if time(tab) == "8:40" { break }
    tab.press("p")
    if tab.is_visible("Pause") { tab.press("p") }
  }

  expect stuck_with_nothing_to_do > 0
}

const gus_rule = "only once he has put it away himself"

fn talk_to_gus() -> test_tabs.BrowserTab {
  tab = open_game()
  for target in ["Go to the lobby", "Talk to Gus"] { choose(tab, target) }

  tab
}

test "the note and the refusal both say that Gus has to put the ladder away himself" {
  set_time_limit(120s)
  tab = talk_to_gus()
  expect tab.has_text(css(".discovery"), gus_rule)
  idle_until(tab, "8:18")
  for target in [
    "Take the ladder",
    "Go to the boiler room",
    "Stand the ladder up",
    "Go to your flat",
    "Make tea",
    "Go to the boiler room",
  ] {
    choose(tab, target)
  }

  expect time(tab) == "8:26"
  expect tab.texts(css("p.deed", showing: "Trade tea"))
    == ["Trade tea for the ladder Gus lends the ladder {gus_rule}."]
}

test "Gus trades at 8:33 if he's left to put the ladder away" {
  set_time_limit(120s)
  tab = talk_to_gus()
  choose(tab, "Go to your flat")
  idle_until(tab, "8:25")
  for target in ["Make tea", "Go to the boiler room"] { choose(tab, target) }

  while tab.count(css("button.deed", text: "Trade tea for the ladder")) == 0 {
    tab.click("Wait a minute")
  }

  expect time(tab) == "8:33"
  tab.click("Trade tea for the ladder")
  expect tab.texts(css(".carried-things b")) == ["the ladder"]
}
