import test_tabs { BrowserTab, becomes_true, css }
import ../player { choose, open_game, open_with_routines, time }

with test_tabs

const clang = "“CLANG!” at 8:28, in the boiler room."
const complaint = "“ICE, Gus!” at 8:15, in the lobby."

fn whereabouts(tab: BrowserTab) -> Text { "{time(tab)} {tab.texts(css(".here h2"))[0]}" }

test "a paused walk or wait is taken up again, by the button or by its key" {
  tab = open_game()
  tab.click("Go to the boiler room")
  tab.click("Pause")
  expect whereabouts(tab) == "8:11 First landing"
  choose(tab, "Let it run")
  expect whereabouts(tab) == "8:12 Boiler room"

  tab.click("Wait until 8:20")
  tab.click("Pause")
  expect time(tab) == "8:13"
  tab.press("p")
  expect becomes_true(60s, () => not tab.is_visible("Pause"))
  expect time(tab) == "8:20"
}

test "a paused trip to a noise still gets there, and stops at its minute" {
  tab = open_game()
  for target in ["Skip to 8:40", "Wake up again", clang, "Pause"] { tab.click(target) }

  expect whereabouts(tab) == "8:11 First landing"
  choose(tab, "Let it run")
  expect tab.count(css(".lived [aria-label='8:11 Walk to the boiler room']")) == 1
  expect whereabouts(tab) == "8:28 Boiler room"
  tab.click("Notebook · 1 of 17")
  expect tab.texts(css(".notebook li b")) == ["The boiler’s secret."]
}

test "a walk that a clue stops is taken up again, and after that the clock runs on" {
  tab = open_game()
  choose(tab, "Wait until 8:32")
  choose(tab, "Go to the lobby")
  expect whereabouts(tab) == "8:33 First landing" and tab.has_text(css(".discovery"), "Juno’s shoe")
  choose(tab, "Let it run")
  expect whereabouts(tab) == "8:34 Lobby"
  choose(tab, "Let it run")
  expect whereabouts(tab) == "8:38 Lobby" and tab.has_text(css(".diary"), "she buzzes at 8:38")
}

fn steps_taken(tab: BrowserTab) -> List<Text?> {
  List.filled_by(tab.count(css(".lived .cell")), i => {
    tab.attribute(css(".lived .track > :nth-last-child({i + 1}) .cell"), "aria-label")
  })
}

// The ways to stop the clock, which take turns.
const interruptions: List<List<Text>> = [
  ["Pause"],
  ["Help", "Back to Tuesday"],
  ["Save a routine", "Cancel"],
]

test "stopping at every minute changes neither an errand's steps nor when it ends" {
  set_time_limit(180s)
  (target, first, last) = each(
    ("Go to the bakery", 28, 28),
    ("Wait until 8:14", 28, 28),
    ("Wait until 8:13", 14, 16),  // It ends on the way to the routine,
    ("Wait until 8:15", 14, 16),  // in it,
    ("Wait until 8:19", 14, 16),  // or after it.
    (complaint, 28, 28),
    (complaint, 14, 16),  // The routine keeps you from getting there,
    (complaint, 12, 12),  // or only holds you up.
  )
  var mornings = List<(Text, List<Text?>)>()
  for is_interrupted in [false, true] {
    tab = open_with_routines([("Chore", first, last)])
    for earlier in ["Skip to 8:40", "Wake up again", target] { tab.click(earlier) }

    var stops = 0
    while is_interrupted and tab.is_visible("Pause") {
      for button in interruptions[stops % interruptions.size] { tab.click(button) }

      tab.click("Let it run")
      stops += 1
    }

    expect (stops > 0) == is_interrupted
    expect becomes_true(60s, () => not tab.is_visible("Pause"))
    mornings.push((time(tab), steps_taken(tab)))
    tab.close()
  }

  expect mornings[0] == mornings[1]
}
