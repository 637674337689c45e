import ./scripts { book_of }

// "Boiler" is the kick at 8:12, and "Rolls" goes from the bakery at 8:14 to the dog at 8:16.
fn two_routines() -> Playbook { book_of([("Boiler", 12, 12), ("Rolls", 14, 16)]) }

fn approaches(book: Playbook) -> List<Approach?> {
  book.routines.map(routine => book.approach(routine))
}

test "a routine holds its stretch, and can't be moved out of the morning" {
  var book = two_routines()
  expect book.routines[1].steps.map(step => step.deed) == [:rescue_rolls, :walk, :swap_roll]
  book.move(2, 3)
  book.move(1, 99)
  expect book.plan().map(routine => (routine.id, routine.start)) == [(2, 10), (1, 39)]
}

test "the timeline shows walks, overlaps and gaps that are too short" {
  var book = two_routines()
  expect approaches(book) == [:walk(2), :walk(1)]
  book.move(1, 13)
  expect approaches(book) == [:walk(2), :too_far(1)]
  book.move(1, 16)
  expect approaches(book) == [:overlaps("Rolls"), :walk(2)]
  book.set_ticked(2, false)
  expect approaches(book) == [:walk(2), none]
}

test "the way into a routine is from the last step of whichever ends latest before it" {
  book = book_of([("Lobby to roof", 20, 26), ("Clock", 23, 23), ("Trade", 31, 31)])
  expect approaches(book) == [:walk(2), :overlaps("Lobby to roof"), :walk(3)]
}

test "a forgotten routine comes back once, in its old row" {
  var book = two_routines()
  boiler = book.routines[0]
  book.forget(1)
  expect book.routines.map(routine => routine.id) == [2]
  book.restore(boiler)
  book.restore(boiler)
  expect book == two_routines()
}
