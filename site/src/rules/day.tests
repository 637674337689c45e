import ./routines { Playbook }
import ./scripts { Direction, book_of }
import ./world { World }

fn run_until(edit today: Day, book: Playbook, minute: Int) {
  while today.morning.now().minute < minute {
    today.advance(book.plan(), Step { deed: :wait, place: today.morning.now().you })
  }
}

fn hands_off(book: Playbook) -> Day {
  var today = Day()
  run_until(edit today, book, clock.landing)
  today
}

fn stops(today: Day) -> List<Text> {
  today.reports
    .filter(report => report.is_stop())
    .map(
      report => "{report.routine.name} at {report.minute()}: {today.explain(report, Playbook())}"
    )
}

test "a winning morning that's cut in two anywhere plays back the same" {
  cut = each(10..39)
  today = hands_off(book_of([("Later", cut + 1, 39), ("Sooner", 10, cut)]))
  expect today.morning.turns == scripts.played(scripts.neighbourly).turns
}

test "you walk between routines by yourself, and leave at the last minute" {
  steps = hands_off(book_of([("Rolls", 14, 14)])).morning.steps()
  expect steps == scripts.steps_of([:until(12), :go(:bakery), :act(:rescue_rolls), :until(40)])
}

test "a step that would take you too far from a routine is refused, and costs no time" {
  book = book_of([("Rolls", 14, 14)])
  var today = Day()
  run_until(edit today, book, 11)
  today.advance(book.plan(), Step { deed: :walk, place: :roof })
  expect today.morning.now() == World { minute: 11 }
  today.advance(book.plan(), Step { deed: :walk, place: :salon })
  expect today.morning.now() == World { minute: 12, you: :salon }
  run_until(edit today, book, clock.landing)
  expect today.morning.now().rolls == :saved
}

test "a routine that works alone is broken by one that changes the residents' schedules" {
  script: List<Direction> = [
    :go(:lobby), :until(28), :act(:take_ladder), :go(:kitchen), :act(:stand_ladder),
    :act(:put_clock_back),
  ]
  var book = book_of([("Boiler", 12, 12)])
  book.save("Clock", scripts.played(script), 28, 31)
  expect stops(hands_off(book)) == ["Clock at 28: Gus has the ladder, in the lobby."]
  book.set_ticked(1, false)
  expect stops(hands_off(book)).is_empty() and hands_off(book).morning.now().is_clock_wrong
}

test "a routine takes no step after the one that stopped it" {
  today = hands_off(book_of([("Shoe", 15, 20)]))
  expect stops(today) == ["Shoe at 16: You have no sausage roll."]
  expect today.morning.steps() == scripts.steps_of([:until(15), :go(:first_landing), :until(40)])
}

test "of two routines that overlap, the one that began first goes on" {
  expect stops(hands_off(book_of([("B", 14, 14), ("A", 12, 16)])))
    == ["B at 14: You were busy with “A”."]
  expect stops(hands_off(book_of([("A", 12, 12), ("B", 12, 14)])))
    == ["B at 12: You were busy with “A”."]
}

test "a routine that stops leaves its minute to another" {
  var book = book_of([("Swap", 16, 16), ("Tea", 28, 28)])
  book.move(1, 10)
  book.move(2, 10)
  today = hands_off(book)
  expect stops(today)
    == ["Swap at 10: You need to be on the first landing, but you’re in your flat."]
  expect today.morning.now().tea_made_at == 11
}

test "taking over calls a routine off, whether it's under way or only being walked to" {
  book = book_of([("Both", 12, 14)])
  var today = Day()
  run_until(edit today, book, each(11, 13))
  today.take_over(book.plan())
  run_until(edit today, book, clock.landing)
  expect today.morning.now().rolls == :burnt
  expect today.reports.map(report => report.outcome) == [:taken_over]
}

type Offset = Int where 0 <= it < clock.length

test "any timeline gets to 8:40, reports once on each routine, and could have been played by hand" (
  cuts: List<(Offset, Offset, Offset)>,
) {
  var book = Playbook()
  lived = scripts.played(scripts.neighbourly)
  for i, (first, extra, start) in cuts {
    book.save("R", lived, 10 + first, min(39, 10 + first + extra))
    book.move(i + 1, 10 + start)
  }

  today = hands_off(book)
  expect today.reports.map(report => report.routine.id).sorted()
    == book.routines.map(routine => routine.id)
  expect morning.replay(today.morning.steps()).turns == today.morning.turns
}

test "wherever a routine is moved in a run, it's busy only with another, even one of the same name" {
  (id, why) = each((1, "It was already running."), (2, "You were busy with “Chores”."))
  minute = each(13..=18)
  start = each(minute..=18)
  var book = book_of([("Chores", 12, 18), ("Chores", 28, 28)])
  var today = Day()
  run_until(edit today, book, minute)
  book.move(id, start)
  run_until(edit today, book, clock.landing)
  expect stops(today) == ["Chores at {start}: {why}"]
  expect today.morning.steps()[..9] == scripts.steps_of(scripts.neighbourly)[..9]
}

test "a routine keeps its marks under a new name, and loses them with new steps" {
  book = book_of([("Shoe", 14, 18)])
  shoe = book.routines[0]
  (minute, done) = each((16, 2), (40, 5))
  var today = Day()
  run_until(edit today, book, minute)
  expect today.steps_done(Routine { ..shoe, name: "Errands" }) == done

  shorter = Routine { ..shoe, steps: shoe.steps[..3] }
  expect today.steps_done(shorter) == 0 and today.waits_for_next_tuesday(shorter)
}

test "new steps give a routine that was called off another go, and a new name doesn't" {
  shoe = book_of([("Shoe", 14, 18)]).routines[0]
  var today = Day()
  run_until(edit today, book_of([("Shoe", 14, 18)]), 14)
  today.take_over([shoe])
  expect today.cue([Routine { ..shoe, name: "Errands" }]) is none

  shorter = Routine { ..shoe, steps: shoe.steps[..3] }
  expect today.cue([shorter]) == :perform(shorter)
}

test "a routine that was called off before its first step can be called back, and only that one" {
  book = book_of([("Boiler", 12, 12), ("Chores", 12, 14)])
  var today = Day()
  run_until(edit today, book, each(10, 11, 12))
  today.take_over(book.plan())
  today.take_over(book.plan())
  today.call_back(book.routines[1])
  run_until(edit today, book, clock.landing)
  expect today.reports.map(report => (report.routine.id, report.outcome))
    == [(1, :taken_over), (2, :finished)]
}

test "calling back leaves a stop, a whole run, and a take-over that came after a step" {
  book = book_of([("Chores", 12, 14), ("Swap", 16, 16), ("Tea", 28, 28)])
  var today = Day()
  run_until(edit today, book, 13)
  today.take_over(book.plan())
  run_until(edit today, book, clock.landing)
  before = today.reports
  for routine in book.routines { today.call_back(routine) }

  expect today.reports == before and before.map(report => report.done) == [1, 0, 1]
}
