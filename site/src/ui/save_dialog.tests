import test_tabs { BrowserTab, css }
import ../player { choose, open_game, rows, time }

with test_tabs

fn tea_and_rolls() -> BrowserTab {
  tab = open_game()
  for target in [
    "Make tea", "Go to the bakery", "Wait a minute", "Rescue the rolls", "Wait a minute",
  ] {
    choose(tab, target)
  }

  tab
}

test "there's nothing to save until a minute has passed, and then one step is enough" {
  tab = open_game()
  expect tab.is_disabled("Save a routine")
  tab.click("Make tea")
  tab.click("Save a routine")
  tab.type("Name", "   ")
  tab.click("Save")
  expect rows(tab) == ["Make tea"]
}

test "the chosen stretch is the one that's saved, and it outlasts a reload" {
  tab = tea_and_rolls()
  tab.click("Save a routine")
  expect tab.count(css(".save li")) == 5
  tab.type("First minute", "12")
  expect tab.texts(css(".save li"))
    == ["8:12 Walk to the bakery", "8:13 Wait in the bakery", "8:14 Rescue the rolls"]
  expect tab.count(css(".unchosen")) == 3
  tab.type("Name", "Bakery run")
  tab.press("enter")
  tab.reload()
  expect rows(tab) == ["Bakery run"] and tab.count(css(".block .cell")) == 3
  expect tab.attribute(css(".block .cell:not(.idle)"), "aria-label") == "8:14 Rescue the rolls"
}

test "the dialog stops the clock, and a half-filled one is forgotten" {
  tab = tea_and_rolls()
  tab.click("Let it run")
  tab.click("Save a routine")
  tab.type("Name", "Never mind")
  test_tabs.wait(1m)
  tab.press("escape")
  expect time(tab) == "8:17" and tab.count(css(".routine")) == 0
  tab.click("Save a routine")
  expect tab.value("Name") == ""
}

test "a routine that there's no room for isn't called saved" {
  tab = open_game()
  tab.click("Make tea")
  tab.set_storage_full(true)
  for target in ["Save a routine", "Save"] { tab.click(target) }

  expect not tab.screen().contains("Saved for 8:10")
  expect tab.is_visible("“Make tea” couldn’t be saved, so a reload may lose it.")
}

// Stet's own notice of a failed save doesn't come back once it has been dismissed.
test "each routine is called saved if a new tab finds it, and is otherwise called unsaved" {
  set_time_limit(120s)
  tab = open_game()
  tab.click("Make tea")
  for name in ["One", "Two", "Three"] {
    is_full = each(false, true)
    tab.set_storage_full(is_full)
    tab.click("Save a routine")
    tab.type("Name", name)
    tab.click("Save")
    said = tab.screen()

    other = open_game()
    is_kept = rows(other).has(name)
    other.close()
    expect is_kept == not is_full
    expect said.contains("Saved for 8:10 on later Tuesdays.") == is_kept
    expect said.contains("“{name}” couldn’t be saved") == not is_kept

    tab.click(css(".toast button"))
    if tab.is_visible("Dismiss") { tab.click("Dismiss") }
  }
}
