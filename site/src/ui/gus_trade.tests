// Trading tea for the ladder, as the page tells it. The rule itself is in rules/needs.tests.
import test_tabs { BrowserTab, css }
import ../player { choose, idle_until, open_game, time }

with test_tabs

const gus_rule = "only once he has put it away himself"

fn talk_to_gus() -> BrowserTab {
  tab = open_game()
  for target in ["Go to the lobby", "Talk to Gus"] { choose(tab, target) }

  tab
}

test "the note and the refusal both say that Gus has to put the ladder away himself" {
  set_time_limit(120s)
  tab = talk_to_gus()
  expect tab.has_text(css(".discovery"), gus_rule)
  idle_until(tab, "8:18")
  for target in [
    "Take the ladder",
    "Go to the boiler room",
    "Stand the ladder up",
    "Go to your flat",
    "Make tea",
    "Go to the boiler room",
  ] {
    choose(tab, target)
  }

  expect time(tab) == "8:26"
  expect tab.texts(css("p.deed", showing: "Trade tea"))
    == ["Trade tea for the ladder Gus lends the ladder {gus_rule}."]
}

test "Gus trades at 8:33 if he's left to put the ladder away" {
  set_time_limit(120s)
  tab = talk_to_gus()
  choose(tab, "Go to your flat")
  idle_until(tab, "8:25")
  for target in ["Make tea", "Go to the boiler room"] { choose(tab, target) }

  while tab.count(css("button.deed", text: "Trade tea for the ladder")) == 0 {
    tab.click("Wait a minute")
  }

  expect time(tab) == "8:33"
  tab.click("Trade tea for the ladder")
  expect tab.texts(css(".carried-things b")) == ["the ladder"]
}
