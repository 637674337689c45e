import ./scripts { Direction, four_routines }

// A day on which no routine has run.
fn day_after(script: [Direction]) -> Day {
  var today = Day()
  for step in scripts.steps_of(script) { today.advance([], step) }

  today
}

test "a routine is moved to the end of the walk there and ticked, and no other is touched" {
  var book = four_routines()
  book.set_placed(2, false)
  book.set_placed(3, false)
  var expected = copy book.routines
  expected[1] = Routine { ..expected[1], start: 15, is_placed: true }
  expect schedule(edit book, 2, day_after([:go(:bakery)])) == expected[1]
  expect book.routines == expected
}

// This tries every way of walking, and knows nothing of floors.
fn fewest_walks(from: Place, first: Step) -> Int {
  var reached: List<Place> = [from], walks = 0
  while not reached.any(place => can_take(first, place)) {
    reached = Place.all.filter(next => reached.any(place => {
      can_take(Step { deed: :walk, place: next }, place)
    }))

    walks += 1
  }

  walks
}

fn can_take(step: Step, place: Place) -> Bool { step.first_unmet(World { you: place }) is none }

test "from any room to any other, no way of walking is sooner, and you do get there in time" {
  (from, to) = (each(Place.all), each(Place.all))
  first = Step { deed: each(:wait, :walk), place: to }
  var book = Playbook()
  book.restore(Routine { id: 1, name: "Go", steps: [first], start: 12, is_placed: false })
  var today = day_after([:go(from), :until(20)])
  routine = schedule(edit book, 1, today)
  expect routine.start == 20 + fewest_walks(from, first)

  today.skip_to_end(book.plan())
  expect today.report_on(routine)?.outcome == :finished
}

test "a routine may end at 8:40, and no later" {
  var book = four_routines()
  expect schedule(edit book, 3, day_after([:until(31)])).start == 33

  before = book.routines
  expect schedule(edit book, 3, day_after([:until(32)])) fails Refusal.past_landing("Ladder")
  expect schedule(edit book, 2, day_after([:go(:roof), :until(40)])) fails Refusal.past_landing(
    "Door"
  )
  expect book.routines == before
}

test "it's refused from a routine's first step to its last, and not on the way or afterwards" {
  (minute, id) = (each(12..=19), each(1, 4))
  var book = four_routines(), today = Day()
  for _ in 10..minute {
    today.advance(book.plan(), Step { deed: :wait, place: today.morning.now().you })
  }

  if 15 <= minute <= 18 {
    expect schedule(edit book, id, today) fails Refusal.under_way("Shoe")
    expect book.routines == four_routines().routines
  } else {
    expect schedule(edit book, id, today) succeeds
  }
}

test "a routine that has gone is refused" {
  var book = four_routines()
  book.forget(2)
  expect schedule(edit book, 2, Day()) fails Refusal.gone
}
