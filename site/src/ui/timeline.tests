import test_tabs { css }
import ../player { choose, open_game, time }

with test_tabs

test "the ruler waits until a minute, and today's lane shows each step in its column" {
  tab = open_game()
  choose(tab, "Wait until 8:13")
  tab.click("Make tea")
  expect time(tab) == "8:14" and tab.is_disabled("Wait until 8:14")
  expect tab.count(css(".lived .cell")) == 4
  expect tab.attribute(css(".lived .cell:not(.idle)"), "aria-label") == "8:13 Make tea"
  expect (
    tab.bounding_box(css(".lived .cell:not(.idle)")).x - tab.bounding_box("Wait until 8:13").x
  ).abs() < 3.0
}

test "a noise leaves a question mark, which takes you to its answer on the next Tuesday" {
  tab = open_game()
  choose(tab, "Wait until 8:30")
  clang = "“CLANG!” at 8:28, in the boiler room."
  tab.click(clang)
  expect time(tab) == "8:30" and tab.count(css(".pin.mystery")) == 4

  tab.reload()
  choose(tab, clang)
  expect time(tab) == "8:28" and tab.texts(css(".here h2")) == ["Boiler room"]
  expect tab.count(css(".pin.mystery")) == 3 and tab.count(css(".pin")) == 4
}

test "a block, the walk to it and a pin are each under their own minute" {
  tab = player.open_with_routines([("Rolls", 14, 16)])
  tab.click("Skip to 8:40")
  for (target, minute) in [
    (css(".approach"), 12), (css(".block"), 14), (css(".pin[aria-label*=ICE]"), 15),
  ] {
    expect (tab.bounding_box(target).x - tab.bounding_box("Wait until 8:{minute}").x).abs() < 6.0
  }
}

test "the ruler stops at its minute in the middle of a routine, so that you can take over there" {
  tab = player.open_with_routines([("All", 12, 33)])
  choose(tab, "Wait until 8:20")
  expect time(tab) == "8:20" and tab.is_visible("Step 9 of 22: Take the ladder")
  choose(tab, "Carry on")
  expect time(tab) == "8:34"
}

test "the ruler stops at every minute, whether you're free, setting off or in a routine" {
  set_time_limit(120s)
  tab = player.open_with_routines([("Shoe", 12, 18), ("Clock", 20, 23), ("The rest", 26, 33)])
  for minute in each(11..=13)..40 by 3 {
    choose(tab, "Wait until 8:{minute}")
    expect time(tab) == "8:{minute}"
  }

  choose(tab, "Let it run")
  expect tab.is_visible("Take a bow")
}
