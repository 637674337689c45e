import test_tabs { css, wait }
import ./player { choose, idle_until, open_game, time }

with test_tabs

test "time passes only when you spend it" {
  tab = open_game()
  wait(1m)
  tab.click("Go to your flat")
  expect time(tab) == "8:10"
  choose(tab, "Go to the bakery")
  wait(1m)
  expect time(tab) == "8:12" and tab.texts(css(".here h2")) == ["Bakery"]
}

test "a walk can be turned round halfway" {
  tab = open_game()
  tab.click("Go to the bakery")
  expect tab.texts(css(".here h2")) == ["First landing"]
  choose(tab, "Go to the roof")
  expect time(tab) == "8:13" and tab.texts(css(".here h2")) == ["Roof"]
}

test "the clock runs, pauses, and stops at 8:40" {
  tab = open_game()
  tab.click("Let it run")
  tab.click("Pause")
  wait(10s)
  expect time(tab) == "8:11"
  choose(tab, "Let it run")
  expect time(tab) == "8:40" and tab.is_disabled("Wait a minute")
}

test "a deed says why it can't be done yet, and then can be" {
  tab = open_game()
  choose(tab, "Go to the bakery")
  expect tab.texts(css("p.deed small")) == ["The rolls won’t be ready until 8:14."]
  idle_until(tab, "8:14")
  expect tab.texts(css("button.deed")) == ["Rescue the rolls"]
  tab.click("Rescue the rolls")
  expect tab.texts(css(".carried-things b")) == ["a sausage roll"]
}

test "a double click makes one mug of tea, which goes cold" {
  tab = open_game()
  tab.double_click("Make tea")
  expect time(tab) == "8:11"
  idle_until(tab, "8:21")
  expect tab.texts(css(".carried-things b")) == ["hot tea"]
  idle_until(tab, "8:22")
  expect tab.texts(css(".carried-things b")) == ["cold tea"]
}

test "the page fits a phone" {
  tab = player.open_with_routines([("A routine with a name as long as can be", 12, 33)])
  tab.resize(360, 740)
  expect not tab.overflows_horizontally(css("html"))
  tab.click("Skip to 8:40")
  tab.click("Take a bow")
  expect not tab.overflows_horizontally(css("html"))
}
