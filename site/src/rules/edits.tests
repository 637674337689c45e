import ./routines { Playbook }
import ./scripts

// Left alone, these win.
fn four_routines() -> Playbook {
  lived = scripts.played(scripts.sneaky)
  var book = Playbook()
  for (name, first, last) in scripts.sneaky_stretches { book.save(name, lived, first, last) }

  book
}

fn shoe() -> Routine { four_routines().routines[0] }

fn ladder() -> Routine { four_routines().routines[2] }

fn listing(routine: Routine) -> List<Text> {
  List.filled_by(routine.steps.size, i => "{routine.start + i} {routine.steps[i].describe()}")
}

test "a name is trimmed, and a blank one gets the suggestion" {
  expect renamed(ladder(), "  Up we go ").name == "Up we go"
  expect renamed(ladder(), each("", "   ")).name == "Put the clock back"
}

test "the steps that a trim leaves keep their minutes, and one always stays" {
  middle = trimmed_after(trimmed_before(shoe(), 2), 0)
  expect listing(middle) == ["16 Swap a roll for the shoe"]
  expect trimmed_before(middle, 0) fails Refusal.nothing_before
  expect trimmed_after(middle, 0) fails Refusal.nothing_after
}

test "an added wait is where the step before leaves you, and can be removed again" {
  longer = with_wait(with_wait(shoe(), 2), 1)
  expect listing(longer)[..5] == [
    "14 Rescue the rolls", "15 Wait in the bakery", "16 Walk to the first landing",
    "17 Wait on the first landing", "18 Swap a roll for the shoe",
  ]
  expect without_wait(without_wait(longer, 3), 1) == shoe()
}

test "a wait is added or removed only between two steps, and within the morning" {
  expect with_wait(ladder(), 0) fails Refusal.nothing_before
  expect without_wait(ladder(), 1) fails Refusal.not_a_wait
  expect without_wait(trimmed_before(ladder(), 2), 0) fails Refusal.wait_at_end
  expect without_wait(trimmed_after(ladder(), 3), 3) fails Refusal.wait_at_end

  latest = with_wait(ladder().starting_near(32), 1)
  expect latest.end() == 40
  expect with_wait(latest, 1) fails Refusal.past_landing
}
