import ./scripts { Direction, four_routines }

// A day on which no routine has run.
fn day_after(script: [Direction]) -> Day {
  var today = Day()
  for step in scripts.steps_of(script) { today.advance([], step) }

  today
}

test "a routine is moved to the end of the walk there and ticked, and no other is touched" {
  var book = four_routines()
  for id in 1..=3 { book.set_ticked(id, false) }

  var expected = copy book.routines
  expected[1] = Routine { ..expected[1], start: 15, is_ticked: true }
  expect move_and_tick(edit book, 2, day_after([:go(:bakery)])) == expected[1]
  expect book.routines == expected
}

// This tries every way of walking, and knows nothing of floors.
fn fewest_walks(from: Place, first: Step) -> Int {
  var reached: List<Place> = [from], walks = 0
  while not reached.any(place => can_take(first, place)) {
    reached = Place.all.filter(next => reached.any(place => {
      can_take(Step { deed: :walk, place: next }, place)
    }))

    walks += 1
  }

  walks
}

fn can_take(step: Step, place: Place) -> Bool { step.first_unmet(World { you: place }) is none }

test "from any room to any other, no way of walking is sooner, and you do get there in time" {
  (from, to) = (each(Place.all), each(Place.all))
  first = Step { deed: each(:wait, :walk), place: to }
  var book = Playbook()
  book.restore(Routine { id: 1, name: "Go", steps: [first], start: 12, is_ticked: false })
  var today = day_after([:go(from), :until(20)])
  routine = move_and_tick(edit book, 1, today)
  expect routine.start == 20 + fewest_walks(from, first)

  today.skip_to_end(book.plan())
  expect today.report_on(routine)?.outcome == :finished
}

test "a routine may end at 8:40, and no later" {
  var book = four_routines()
  expect move_and_tick(edit book, 3, day_after([:until(31)])).start == 33

  before = book.routines
  expect move_and_tick(edit book, 3, day_after([:until(32)])) fails Refusal.past_landing("Ladder")
  expect move_and_tick(edit book, 2, day_after([
    :go(:roof), :until(40),
  ])) fails Refusal.past_landing("Door")
  expect book.routines == before
}

test "it's refused from a routine's first step to its last, and before that if it would come later" {
  (minute, id) = (each(12..=19), each(1, 4))
  var book = four_routines(), today = Day()
  for _ in 10..minute {
    today.advance(book.plan(), Step { deed: :wait, place: today.morning.now().you })
  }

  if 15 <= minute <= 18 {
    expect move_and_tick(edit book, id, today) fails Refusal.under_way("Shoe")
    expect book.routines == four_routines().routines
  } else if minute < 15 and id == 4 {
    expect move_and_tick(edit book, id, today) fails Refusal.behind(Routine { name: "Shoe", .. })
  } else {
    expect move_and_tick(edit book, id, today) succeeds
  }
}

test "a routine that has gone is refused" {
  var book = four_routines()
  book.forget(2)
  expect move_and_tick(edit book, 2, Day()) fails Refusal.gone
}

test "in a tie, the higher row goes ahead and the lower is refused" {
  var book = four_routines()
  book.move(2, 12)
  expect move_and_tick(edit book, 4, Day()) fails Refusal.behind(Routine {
    name: "Door",
    start: 12,
    ..,
  })

  expect move_and_tick(edit book, 1, Day()).start == 12
}

test "a routine that has just stopped at this step isn't refused, though a higher row is due" {
  var book = four_routines(), today = day_after([:go(:roof)])
  _ = move_and_tick(edit book, 2, today)
  today.advance(book.plan(), Step { deed: :wait, place: :roof })
  expect today.first_stop()?.routine.name == "Door"
  book.move(1, 11)
  expect move_and_tick(edit book, 2, today).start == 11
}
