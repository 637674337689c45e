import test_tabs { css, wait }
import ../player { choose, open_game, time }

with test_tabs

test "the toast leaves his hand butter side up, and lands the other way" {
  tab = open_game()
  tab.click("Skip to 8:40")
  expect tab.count(css(".fall .butter")) > 0
  wait(3s)
  expect tab.count(css(".fall .butter")) == 0
  expect tab.is_visible("Butter side down.") and tab.is_visible("Tuesday no. 1")
  expect tab.is_visible("Mr Pell’s elbow was jogged. The toast made a turn and a half.")
}

test "what you know survives the night, and what you did or carried doesn't" {
  tab = open_game()
  tab.click("Make tea")
  choose(tab, "Go to the boiler room")
  expect not tab.is_visible("Kick the boiler")
  choose(tab, "Let it run")
  tab.click("Skip to 8:40")
  expect tab.count(css(".carried-things, .flame, .discovery")) == 3
  if each(true, false) { tab.click("Wake up again") } else { tab.reload() }

  expect time(tab) == "8:10" and tab.is_visible("Tuesday no. 2")
  expect tab.count(css(".carried-things, .flame, .discovery")) == 0
  choose(tab, "Go to the boiler room")
  tab.click("Kick the boiler")
  expect tab.count(css(".flame")) == 1
}

test "a second Tuesday that's played the same way reads the same, but has no news" {
  tab = open_game()
  var diaries = List<List<Text>>()
  for news in [1, 0] {
    choose(tab, "Go to the boiler room")
    tab.click("Skip to 8:40")
    expect tab.count(css(".discovery")) == news
    diaries.push(tab.texts(css(".diary time, .heard")))
    tab.click("Wake up again")
  }

  expect diaries[0] == diaries[1] and diaries[0].has("“SLAM!” from the roof.")
}
