import test_tabs { BrowserTab, css }
import ../player { choose, lived_steps, open_game, open_with_routines, time, wait_for_stop }

with test_tabs

const clang = "“CLANG!” at 8:28, in the boiler room."
const complaint = "“ICE, Gus!” at 8:15, in the lobby."

fn whereabouts(tab: BrowserTab) -> Text { "{time(tab)} {tab.texts(css(".here h2"))[0]}" }

test "a paused walk or wait is taken up again, by the button or by its key" {
  tab = open_game()
  tab.click("Go to the boiler room")
  tab.click("Pause")
  expect whereabouts(tab) == "8:11 First landing"
  choose(tab, "Let it run")
  expect whereabouts(tab) == "8:12 Boiler room"

  tab.click("Wait until 8:20")
  tab.click("Pause")
  expect time(tab) == "8:13"
  tab.press("p")
  wait_for_stop(tab)
  expect time(tab) == "8:20"
}

test "a paused trip to a noise still gets there, and stops at its minute" {
  tab = open_game()
  for target in ["Skip to 8:40", "Wake up again", clang, "Pause"] { tab.click(target) }

  expect whereabouts(tab) == "8:11 First landing"
  choose(tab, "Let it run")
  expect tab.count(css(".lived [aria-label='8:11 Walk to the boiler room']")) == 1
  expect whereabouts(tab) == "8:28 Boiler room"
  tab.click("Notebook · 1 of 17")
  expect tab.texts(css(".notebook li b")) == ["The boiler’s secret."]
}

test "a walk that a clue stops is taken up again, and after that the clock runs on" {
  tab = open_game()
  choose(tab, "Wait until 8:32")
  choose(tab, "Go to the lobby")
  expect whereabouts(tab) == "8:33 First landing" and tab.has_text(css(".discovery"), "Juno’s shoe")
  choose(tab, "Let it run")
  expect whereabouts(tab) == "8:34 Lobby"
  choose(tab, "Let it run")
  expect whereabouts(tab) == "8:38 Lobby" and tab.has_text(css(".diary"), "she buzzes at 8:38")
}

// The ways to stop the clock, which take turns.
const interruptions: List<List<Text>> = [
  ["Pause"],
  ["Help", "Back to Tuesday"],
  ["Save a routine", "Cancel"],
]

test "stopping at every minute changes neither an errand's steps nor when it ends" {
  set_time_limit(180s)
  (target, first, last) = each(
    ("Go to the bakery", 28, 28),
    ("Wait until 8:14", 28, 28),
    ("Wait until 8:13", 14, 16),  // It ends on the way to the routine,
    ("Wait until 8:15", 14, 16),  // in it,
    ("Wait until 8:19", 14, 16),  // or after it.
    (complaint, 28, 28),
    (complaint, 14, 16),  // The routine keeps you from getting there,
    (complaint, 12, 12),  // or only holds you up.
  )
  var mornings = List<(Text, List<Text>)>()
  for is_interrupted in [false, true] {
    tab = open_with_routines([("Chore", first, last)])
    for earlier in ["Skip to 8:40", "Wake up again", target] { tab.click(earlier) }

    var stops = 0
    while is_interrupted and tab.is_visible("Pause") {
      for button in interruptions[stops % interruptions.size] { tab.click(button) }

      tab.click("Let it run")
      stops += 1
    }

    expect (stops > 0) == is_interrupted
    wait_for_stop(tab)
    mornings.push((time(tab), lived_steps(tab)))
    tab.close()
  }

  expect mornings[0] == mornings[1]
}

test "a wait is taken up again after a routine's stop" {
  tab = open_with_routines([("Shoe", 15, 18)])
  choose(tab, "Wait until 8:20")
  expect time(tab) == "8:16" and tab.count(css(".stop")) == 1
  choose(tab, "Let it run")
  expect time(tab) == "8:20"
}

test "a trip to a noise is over at its minute, even if you didn't get there" {
  tab = open_with_routines([])
  for target in ["Skip to 8:40", "Wake up again", "Wait until 8:27", clang] { choose(tab, target) }

  expect whereabouts(tab) == "8:28 First landing"
  choose(tab, "Let it run")
  expect whereabouts(tab) == "8:40 First landing"
}

test "choosing something else replaces a paused walk" {
  (instead, ending) = each(
    ("Wait a minute", "8:40 First landing"),
    ("Pat Biscuit", "8:40 First landing"),
    ("Wait until 8:13", "8:40 First landing"),
    ("Go to Juno’s room", "8:40 Juno’s room"),
  )
  tab = open_with_routines([])
  tab.click("Go to the boiler room")
  for target in ["Pause", instead, "Let it run"] { choose(tab, target) }

  expect whereabouts(tab) == ending
}

test "a walk that's paused as a routine interrupts it is dropped, and stops where it would have" {
  tab = open_with_routines([("Tea", 28, 28)])
  choose(tab, "Wait until 8:26")
  tab.click("Go to the boiler room")
  expect whereabouts(tab) == "8:27 First landing" and tab.is_visible("On the way to “Tea”")
  if each(false, true) {
    for target in ["Pause", "Let it run"] { tab.click(target) }
  }

  wait_for_stop(tab)
  expect whereabouts(tab) == "8:29 Your flat"
  choose(tab, "Let it run")
  expect whereabouts(tab) == "8:40 Your flat"
}

test "a walk that would make you late is taken up again only if the routine is unticked" {
  (is_unticked, ending) = each((false, "8:40 Your flat"), (true, "8:27 Bakery"))
  tab = open_with_routines([("Tea", 28, 28)])
  for target in ["Wait until 8:25", "Go to the bakery"] { choose(tab, target) }

  if is_unticked { tab.click("Run Tea") }
  choose(tab, "Let it run")
  expect whereabouts(tab) == ending
}
