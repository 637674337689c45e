// The "Do it now" button in a routine's row.
import test_tabs { BrowserTab, css }
import ../player {
  all_four, block, choose, is_inside, lived_steps, notices, open_game, open_with_four_routines,
  rework, slide, starts, ticked, time,
}
import ../stored

with test_tabs

const not_saved = "The change couldn’t be saved, so a reload may lose it."

// Presses the button and waits for the clock to stop. No minute that had been lived may change.
fn do_now(tab: BrowserTab, name: Str) {
  before = lived_steps(tab)
  choose(tab, "Do it now: {name}")
  expect lived_steps(tab).starts_with(before)
}

fn skip_to_win(tab: BrowserTab) {
  tab.click("Skip to 8:40")
  expect tab.is_visible("Take a bow")
}

fn open_unticked() -> BrowserTab {
  tab = open_with_four_routines()
  for name in all_four { tab.click("Run {name}") }

  tab
}

test "a routine is moved, ticked and walked to, the clock runs on, and that's saved" {
  set_time_limit(120s)
  tab = open_with_four_routines()
  tab.click("Run Door")
  slide(tab, "Door", 6)
  choose(tab, "Wait until 8:22")
  expect tab.texts(css(".here h2")) == ["Juno’s room"] and starts(tab)[1] == "8:30"

  do_now(tab, "Door")
  expect tab.is_checked("Run Door") and block(tab, "Door") == "1 from 8:24, 1 done"
  expect lived_steps(tab, from: 22)[..3]
    == ["8:22 Walk to the top landing", "8:23 Walk to the roof", "8:24 Shut the roof door"]
  expect time(tab) == "8:35" and block(tab, "Ladder") == "7 from 8:28, 7 done"
  expect tab.count(css(".toast")) == 0
  skip_to_win(tab)

  tab.reload()
  expect starts(tab) == ["8:14", "8:24", "8:28", "8:37"] and ticked(tab) == all_four
}

test "it doesn't wait for the rolls, and a second go leaves the minutes before it alone" {
  set_time_limit(120s)
  tab = open_with_four_routines()
  do_now(tab, "Shoe")
  expect time(tab) == "8:12" and block(tab, "Shoe") == "5 from 8:12, 1 stopped"
  expect tab.texts(css(".why")) == ["The rolls won’t be ready until 8:14."]

  player.idle_until(tab, "8:14")
  do_now(tab, "Shoe")
  expect time(tab) == "8:19" and block(tab, "Shoe") == "5 from 8:14, 5 done"
  expect lived_steps(tab)[..5] == [
    "8:10 Walk to the first landing",
    "8:11 Walk to the bakery",
    "8:12 Wait in the bakery",
    "8:13 Wait in the bakery",
    "8:14 Rescue the rolls",
  ]
  skip_to_win(tab)
}

test "a routine that begins with a walk starts from wherever that walk can be taken" {
  tab = open_with_four_routines()
  rework(tab, "Shoe", ["8:17 Walk to Juno’s room", "Split before"])
  expect tab.is_visible("Undo")
  do_now(tab, "Give Juno her shoe")
  expect block(tab, "Give Juno her shoe") == "2 from 8:10, 1 done, 1 stopped"
  expect tab.texts(css(".stop :is(b, p)")) == [
    "“Give Juno her shoe” stopped at 8:11",
    "Step 2: Give Juno her shoe",
    "You don’t have Juno’s shoe.",
  ]
  expect time(tab) == "8:11" and not tab.is_visible("Undo")
}

// Presses a button that has to change nothing, and returns the reason that's given.
fn refusal(tab: BrowserTab, name: Str) -> List<Text> {
  before = (tab.texts(css(".controls, .here, .lanes")), stored.text(tab))
  tab.click("Do it now: {name}")
  expect (tab.texts(css(".controls, .here, .lanes")), stored.text(tab)) == before
  notices(tab)
}

const partway = "“Shoe” is partway through its steps. Let it finish, or take over."

test "it's refused while a routine is partway through, and disabled at 8:40" {
  tab = open_with_four_routines()
  choose(tab, "Wait until 8:15")
  expect refusal(tab, each("Parcel", "Shoe")) == [partway]
  expect time(tab) == "8:15" and starts(tab) == ["8:14", "8:24", "8:28", "8:37"]
  expect tab.count(css(".do-now:enabled")) == 4
  skip_to_win(tab)
  expect all_four.all(name => tab.is_disabled("Do it now: {name}"))
}

test "a refusal leaves the clock running, and the wait that it was running for" {
  tab = open_with_four_routines()
  choose(tab, "Wait until 8:14")
  tab.click("Wait until 8:21")
  expect refusal(tab, "Door") == [partway] and tab.is_visible("Pause")
  player.wait_for_stop(tab)
  expect time(tab) == "8:21"
}

test "it's refused if the routine would run past 8:40, and not if it would end then" {
  set_time_limit(120s)
  tab = open_unticked()
  choose(tab, "Wait until 8:32")
  expect refusal(tab, "Ladder") == ["There’s no time to finish “Ladder” by 8:40."]
  choose(tab, "Wait until 8:37")
  do_now(tab, "Parcel")
  expect starts(tab) == ["8:14", "8:24", "8:28", "8:39"] and ticked(tab) == ["Parcel"]
}

test "with storage full, it says so, and the routine still runs" {
  tab = open_unticked()
  tab.set_storage_full(true)
  do_now(tab, "Ladder")
  expect tab.is_visible(not_saved)
  expect ticked(tab) == ["Ladder"] and block(tab, "Ladder") == "7 from 8:12, 1 stopped"
  expect time(tab) == "8:12" and tab.texts(css(".why")) == ["Gus is here, and won’t have it."]
}

test "it runs a routine a second time, in place of a wait, whether that's paused or not" {
  set_time_limit(120s)
  tab = open_unticked()
  for target in ["Make tea", "Save a routine"] { tab.click(target) }

  tab.type("Name", "Tea")
  for target in ["Save", "Skip to 8:40", "Wake up again", "Wait until 8:30"] { tab.click(target) }

  if each(true, false) { tab.click("Pause") }
  expect time(tab) == "8:11" and block(tab, "Tea") == "1 from 8:10, 1 done"
  do_now(tab, "Tea")
  expect block(tab, "Tea") == "1 from 8:11, 1 done"
  expect lived_steps(tab) == ["8:10 Make tea", "8:11 Make tea"]
  test_tabs.wait(1m)
  expect time(tab) == "8:12"
  choose(tab, "Let it run")
  expect time(tab) == "8:40"
}

test "it replaces an unfinished walk or trip to a noise" {
  set_time_limit(120s)
  tab = player.open_with_routines([("Tea", 28, 28)])
  errand = each("Go to the bakery", "“CLANG!” at 8:28, in the boiler room.")
  for target in ["Skip to 8:40", "Wake up again", errand] { tab.click(target) }

  do_now(tab, "Tea")
  expect lived_steps(tab)
    == ["8:10 Walk to the first landing", "8:11 Walk to your flat", "8:12 Make tea"]
}

test "a routine that you took over from runs after all, even at the start that it had" {
  set_time_limit(120s)
  tab = open_with_four_routines()
  choose(tab, "Wait until 8:{each(12, 13, 14)}")
  tab.click("Take over")
  expect tab.texts(css(".remark")) == ["You took over."]
  do_now(tab, "Shoe")
  expect time(tab) == "8:19" and block(tab, "Shoe") == "5 from 8:14, 5 done"
  expect tab.texts(css(".remark")) == []
}

test "a routine that has just stopped at its first step stops there still, and no time passes" {
  tab = open_with_four_routines()
  do_now(tab, "Shoe")
  tab.click("Run Shoe")
  do_now(tab, "Shoe")
  expect time(tab) == "8:12" and ticked(tab) == all_four
  expect tab.texts(css(".why")) == ["The rolls won’t be ready until 8:14."]
}

const shoe_is_first = "“Shoe” starts at 8:14 and is in the way, so untick it first."

test "on the way to one routine, you turn round for another that can start sooner" {
  tab = open_with_four_routines()
  choose(tab, "Wait until 8:12")
  expect tab.is_visible("On the way to “Shoe”")
  tab.click("Do it now: Door")
  expect lived_steps(tab, from: 12) == ["8:12 Walk to the roof"] and notices(tab) == []
  expect starts(tab) == ["8:14", "8:13", "8:28", "8:37"] and ticked(tab) == all_four
}

test "it's refused if another is due sooner, or as soon and in a higher row, and the win is kept" {
  set_time_limit(120s)
  (minute, name) = each((12, "Parcel"), (13, "Parcel"), (14, "Parcel"), (13, "Door"))
  tab = open_with_four_routines()
  choose(tab, "Wait until 8:{minute}")
  expect refusal(tab, name) == [shoe_is_first]
  test_tabs.wait(1m)
  expect time(tab) == "8:{minute}" and starts(tab) == ["8:14", "8:24", "8:28", "8:37"]
  skip_to_win(tab)
}

test "of two routines that are in the way, the refusal names the sooner" {
  tab = open_with_four_routines()
  slide(tab, "Shoe", -2)
  slide(tab, "Door", -13)
  expect refusal(tab, "Parcel") == ["“Door” starts at 8:11 and is in the way, so untick it first."]
  for target in ["Dismiss", "Run Door"] { tab.click(target) }

  expect refusal(tab, "Parcel") == ["“Shoe” starts at 8:12 and is in the way, so untick it first."]
  expect time(tab) == "8:10" and starts(tab) == ["8:12", "8:11", "8:28", "8:37"]
}

test "after one press is refused, another that would start sooner goes ahead" {
  tab = open_with_four_routines()
  choose(tab, "Wait until 8:12")
  expect refusal(tab, "Parcel") == [shoe_is_first]
  do_now(tab, "Door")
  expect starts(tab) == ["8:14", "8:13", "8:28", "8:37"] and time(tab) == "8:13"
  expect tab.texts(css(".why")) == ["The roof door isn’t open."]
}

test "a routine that's in the way no longer is once it's unticked, or you've taken over" {
  set_time_limit(120s)
  tab = open_with_four_routines()
  choose(tab, "Wait until 8:13")
  expect refusal(tab, "Door") == [shoe_is_first]
  for target in ["Dismiss", each("Run Shoe", "Take over"), "Do it now: Door"] { tab.click(target) }

  expect starts(tab) == ["8:14", "8:15", "8:28", "8:37"] and notices(tab) == []
  expect lived_steps(tab, from: 13) == ["8:13 Walk to the top landing"]
}

test "it doesn't walk you away from a sooner routine that you're waiting for, unless that's unticked" {
  set_time_limit(120s)
  tab = open_with_four_routines()
  choose(tab, "Go to the bakery")
  expect refusal(tab, "Door") == [shoe_is_first]
  for target in ["Dismiss", "Run Shoe", "Do it now: Door"] { tab.click(target) }

  expect starts(tab) == ["8:14", "8:15", "8:28", "8:37"]
  expect notices(tab) == [] and lived_steps(tab, from: 12) == ["8:12 Walk to the first landing"]
}

test "a double click does a routine once" {
  tab = player.open_with_routines([("Tea", 28, 28)])
  tab.double_click("Do it now: Tea")
  expect lived_steps(tab) == ["8:10 Make tea"] and starts(tab) == ["8:10"]
}

test "a tab that has missed another's changes keeps them, and goes by the routine as it now is" {
  set_time_limit(120s)
  tab = open_with_four_routines()
  theirs = ["Edit Shoe", "8:16 Swap a roll for the shoe", "Trim all before", "Close", "Forget Door"]
  stored.change_elsewhere(tab, theirs, is_heard: false)
  after = stored.text(tab)
  if each(true, false) {
    do_now(tab, "Shoe")
    expect block(tab, "Shoe") == "3 from 8:11, 1 stopped"
    expect starts(open_game()) == ["8:11", "8:28", "8:37"]
  } else {
    do_now(tab, "Door")
    expect notices(tab) == ["Another tab has just removed that routine."]
    expect time(tab) == "8:10" and stored.text(tab) == after
  }
}

test "one tab's press doesn't disturb a run of the same routine in another" {
  one = open_with_four_routines()
  choose(one, "Wait until 8:14")
  one.click("Carry on")
  do_now(open_game(), "Shoe")
  player.wait_for_stop(one)
  expect time(one) == "8:19" and starts(one) == ["8:12", "8:24", "8:28", "8:37"]
  skip_to_win(one)
}

test "from a phone up, each row shows its name, its start and the button" {
  set_time_limit(180s)
  tab = open_with_four_routines()
  tab.resize(each(360, 768, 1280), 740)
  expect not tab.overflows_horizontally(css("html"))
  expect tab.texts(css(".routine :is(.name, time, .do-now)")).join(" ")
    == "Shoe 8:14 Do it now Door 8:24 Do it now Ladder 8:28 Do it now Parcel 8:37 Do it now"
  for row in 1..=4 {
    label = ".routine:nth-last-child({row}) > :first-child"
    expect is_inside(tab, label, ".timeline")
    for part in [".name", "time", ".do-now"] {
      expect is_inside(tab, "{label} {part}", label)
      expect not tab.overflows_horizontally(css("{label} {part}"))
    }
  }
}

test "by keyboard alone, on a phone, a routine is done now, and its button keeps the focus" {
  set_time_limit(180s)
  tab = open_with_four_routines()
  tab.resize(360, 740)
  player.tab_to(tab, "Do it now: Shoe")
  tab.press(each("enter", "space"))
  player.wait_for_stop(tab)
  expect starts(tab) == ["8:12", "8:24", "8:28", "8:37"] and time(tab) == "8:12"
  expect tab.is_focused("Do it now: Shoe")
  expect is_inside(tab, ".routine:nth-last-child(4) time", ".timeline")
}
