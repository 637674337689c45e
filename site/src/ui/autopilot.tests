import test_tabs { BrowserTab, css, wait }
import ../player { choose, open_game, open_with_routines, time }

with test_tabs

test "a routine that's saved at 8:40 runs itself the next morning, and hands back" {
  tab = open_game()
  for target in [
    "Go to the bakery", "Wait until 8:14", "Rescue the rolls", "Skip to 8:40", "Save a routine",
    "Save", "Wake up again",
  ] {
    choose(tab, target)
  }

  tab.click("Make tea")
  tab.click("Wait a minute")
  expect tab.is_visible("On the way to “Rescue the rolls”") and tab.is_disabled("Go to the roof")
  wait(1m)
  expect time(tab) == "8:15" and tab.count(css(".cell.done")) == 1
  expect tab.texts(css(".carried-things b")) == ["hot tea", "a sausage roll"]
}

test "a routine stops at the first step that can't be taken, says why, and stops the clock" {
  tab = open_with_routines([("Shoe", 15, 18)])
  choose(tab, "Let it run")
  expect time(tab) == "8:16"
  expect tab.texts(css(".stop > *")) == [
    "“Shoe” stopped at 8:16",
    "Step 2: Swap a roll for the shoe",
    "You have no sausage roll.",
    "Edit",
  ]
  expect tab.count(css(".cell.done")) == 1
  expect tab.attribute(css(".cell.failed"), "aria-label") == "8:16 Swap a roll for the shoe"

  tab.click("Skip to 8:40")
  expect tab.texts(css(".here h2")) == ["First landing"]
  expect tab.texts(css(".remark")) == ["You have no sausage roll."]
  tab.click("Wake up again")
  expect tab.count(css(".remark, .stop, .done, .failed")) == 0
}

test "an overlap is marked before it's run, and explained when it is" {
  tab = open_with_routines([("Rolls", 14, 18), ("Swap", 16, 16)])
  expect tab.texts(css(".remark")) == ["Overlaps “Rolls”."]
  choose(tab, "Let it run")
  expect tab.texts(css(".why")) == ["You were busy with “Rolls”."]
  expect tab.is_visible("“Swap” stopped at 8:16") and time(tab) == "8:17"
  expect tab.is_visible("Step 4 of 5: Walk to Juno’s room")
  choose(tab, "Carry on")
  expect tab.count(css(".cell.done")) == 5
}

test "taking over calls a routine off for one morning" {
  tab = open_with_routines([("Chores", 12, 14)])
  tab.click("Take over")
  tab.click("Skip to 8:40")
  expect tab.count(css(".rolls.burnt")) == 1 and tab.texts(css(".remark")) == ["You took over."]
  tab.click("Wake up again")
  tab.click("Skip to 8:40")
  expect tab.count(css(".rolls.saved")) == 1
}

test "a walk that a routine interrupts is dropped" {
  tab = open_with_routines([("Rolls", 14, 14)])
  tab.click("Wait a minute")
  choose(tab, "Go to the boiler room")
  expect time(tab) == "8:15" and tab.texts(css(".here h2")) == ["Bakery"]
}

test "going to wait for a noise doesn't make you late for a routine, and is taken up after it" {
  tab = open_with_routines([("Rolls", 14, 14)])
  for target in [
    "Run Rolls",
    "Skip to 8:40",
    "Wake up again",
    "Run Rolls",
    "Make tea",
    "“Creeeak” at 8:21, on the roof.",
  ] {
    choose(tab, target)
  }

  expect tab.texts(css(".remark")) == [] and tab.count(css(".rolls.saved")) == 1
  expect time(tab) == "8:21" and tab.texts(css(".here h2")) == ["Roof"]
}

test "a walk ends where another floor would make you late, and the page says why" {
  tab = open_with_routines([("Tea", 28, 28)])
  choose(tab, "Wait until 8:25")
  expect tab.count(css(".last-free-minute, .room:disabled")) == 0
  choose(tab, "Go to the bakery")
  expect time(tab) == "8:26" and tab.texts(css(".here h2")) == ["First landing"]
  expect tab.texts(css(".last-free-minute")) == [
    "“Tea” starts at 8:28, so there’s no time to go further from your flat unless you untick it.",
  ]
  expect tab.is_disabled("Go to the bakery") and tab.count(css(".room:disabled")) == 3
  tab.click("Run Tea")
  expect tab.count(css(".last-free-minute, .room:disabled")) == 0
}

test "a routine isn't told that you're busy with one that's then called off before its step" {
  tab = open_with_routines([("Boiler", 12, 12), ("Chores", 12, 14)])
  choose(tab, "Let it run")
  tab.click(each("Run Boiler", "Forget Boiler"))
  tab.click("Skip to 8:40")
  expect tab.has_text(css(".remark"), "busy with “Boiler”")
  expect tab.count(css(".lived [aria-label='8:12 Kick the boiler']")) == 1
}

test "each routine that gives way has a notice, until the clock next moves" {
  tab = open_with_routines([("Boiler", 12, 12), ("Chores", 12, 14), ("More", 12, 18)])
  choose(tab, "Let it run")
  expect tab.texts(css(".stop b")) == ["“Chores” stopped at 8:12", "“More” stopped at 8:12"]
  tab.click("Wait a minute")
  expect time(tab) == "8:14" and tab.count(css(".stop")) == 0
}

test "a double click takes over only one routine" {
  tab = open_with_routines([("Boiler", 12, 12), ("Chores", 12, 14)])
  tab.double_click("Take over")
  expect tab.is_visible("On the way to “Chores”")
}

test "a double click on what can't be taken back does just what a click does" {
  set_time_limit(120s)
  (minute, target) = each(
    (12, "Carry on"),
    (12, "Wait until 8:16"),
    (12, "“ICE, Gus!” at 8:15, in the lobby."),
    (11, "Take over"),
    (11, "Skip to 8:40"),
    (13, "Go to the roof"),
  )
  var screens = List<Text>()
  for is_double in [false, true] {
    tab = open_with_routines([("Boiler", 12, 12), ("Chores", 12, 14)])
    for earlier in ["Skip to 8:40", "Wake up again", "Wait until 8:{minute}"] {
      choose(tab, earlier)
    }

    if is_double { tab.double_click(target) } else { tab.click(target) }
    wait(5s)
    screens.push(tab.texts(css(".clock, .stop, .here, .routine")).join(" | "))
    tab.close()
  }

  expect screens[0] == screens[1]
}

// "Sit" is five waits in your flat, from 8:10.
fn wake_to_sit() -> BrowserTab {
  tab = open_game()
  for target in ["Wait until 8:15", "Save a routine"] { choose(tab, target) }

  expect tab.count(css(".save li")) == 5
  tab.type("Name", "Sit")
  for target in ["Save", "Skip to 8:40", "Wake up again"] { tab.click(target) }

  tab
}

test "a routine that another tab moves while it runs was already running, and goes on as it was" {
  one = wake_to_sit()
  choose(one, "Wait until 8:11")
  other = open_game()
  for _ in 0..2 { other.press_in("Start of Sit", "right") }

  if each(false, true) {
    choose(one, "Let it run")
    expect time(one) == "8:13" and one.texts(css(".why")) == ["It was already running."]
    expect one.is_visible("Step 4 of 5: Wait in your flat")
  }

  one.click("Skip to 8:40")
  expect one.texts(css(".remark")) == ["It was already running."]
}

test "the diary doesn't ask for a click on a room while a routine has the minute" {
  tab = wake_to_sit()
  expect tab.texts(css(".diary p"))
    == ["You wake. It’s Tuesday again. The clock only moves when you do."]
  tab.click("Take over")
  expect tab.texts(css(".diary p")) == [
    "You wake. It’s Tuesday again. Click a room to walk there. The clock only moves when you do.",
  ]
}

test "a stop's notice uses each routine's latest name, and offers Edit while there's one to edit" {
  set_time_limit(120s)
  tab = open_with_routines([("Boiler", 12, 12), ("Chores", 12, 14)])
  choose(tab, "Let it run")
  player.rename(tab, "Boiler", "Kick")
  tab.click("Edit")
  expect tab.texts(css(".stopped")) == ["8:12 Kick the boiler"]
  tab.type("Name", "Jobs")
  for target in ["Rename", "Close"] { tab.click(target) }

  expect tab.texts(css(".stop b")) == ["“Jobs” stopped at 8:12"]
  expect tab.texts(css(".why, .remark"))
    == ["You were busy with “Kick”.", "You were busy with “Kick”."]
  tab.click("Forget Jobs")
  expect tab.count(css(".stop")) == 1 and tab.count(css(".stop button")) == 0
}
