import test_tabs { BrowserTab, css, wait }
import ../player { open_game }

with test_tabs

fn position(tab: BrowserTab, who: Str) -> Text? {
  tab.attribute(css("[data-who={who}]"), "transform")
}

test "the picture follows the morning" {
  tab = open_game()
  expect tab.attribute(css(".minute-hand"), "transform") == "rotate(60)"
  expect position(tab, "gus") == "translate(384 522)"
    and position(tab, "ladder") == "translate(384 572)"
  expect tab.count(css(".roof-door.open, .smoke, .rolls.burnt, [data-who=dot]")) == 0

  for _ in 10..21 { tab.click("Wait a minute") }
  wait(1s)
  expect tab.attribute(css(".minute-hand"), "transform") == "rotate(126)"
  expect position(tab, "gus") == "translate(634 128)"
    and position(tab, "you") == "translate(218 276)"
  expect tab.count(css(".roof-door.open, .rolls.burnt")) == 2 and tab.count(css(".smoke")) == 5

  for _ in 21..37 { tab.click("Wait a minute") }
  expect tab.texts(css(".noise")) == ["Post!", "SLAM!"]
  expect tab.count(css(".roof-door.open")) == 0 and tab.count(css("[data-who=dot]")) == 1
}

test "what you've just done shows over your head" {
  tab = open_game()
  tab.click("Make tea")
  expect tab.count(css(".marker svg")) == 1
  tab.click("Wait a minute")
  expect tab.count(css(".marker svg")) == 0
}

test "on a winning morning, the clock is ten minutes slow and Mr Pell is up the ladder" {
  tab = player.open_with_routines([("All", 12, 33)])
  tab.click("Skip to 8:40")
  wait(1s)
  expect tab.attribute(css(".minute-hand"), "transform") == "rotate(180)"
  expect position(tab, "ladder") == "translate(220 424)"
  expect position(tab, "pell") == "translate(220 374)"
}
