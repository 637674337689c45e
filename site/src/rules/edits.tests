import ./scripts

fn shoe() -> Routine { scripts.four_routines().routines[0] }

fn door() -> Routine { scripts.four_routines().routines[1] }

fn ladder() -> Routine { scripts.four_routines().routines[2] }

fn listing(routine: Routine) -> List<Text> {
  List.filled_by(routine.steps.size, i => "{routine.start + i} {routine.steps[i].describe()}")
}

test "a name is trimmed, and a blank one gets the suggestion" {
  expect renamed(ladder(), "  Up we go ").name == "Up we go"
  expect renamed(ladder(), each("", "   ")).name == "Put the clock back"
}

test "the steps that a trim leaves keep their minutes, and one always stays" {
  middle = trimmed_after(trimmed_before(shoe(), 2), 0)
  expect listing(middle) == ["16 Swap a roll for the shoe"]
  expect trimmed_before(middle, 0) fails Refusal.nothing_before
  expect trimmed_after(middle, 0) fails Refusal.nothing_after
}

test "an added wait is where the step before leaves you, and can be removed again" {
  longer = with_wait(with_wait(shoe(), 2), 1)
  expect listing(longer)[..5] == [
    "14 Rescue the rolls", "15 Wait in the bakery", "16 Walk to the first landing",
    "17 Wait on the first landing", "18 Swap a roll for the shoe",
  ]
  expect without_wait(without_wait(longer, 3), 1) == shoe()
}

test "a wait is added or removed only between two steps, and within the morning" {
  expect with_wait(ladder(), 0) fails Refusal.nothing_before
  expect without_wait(ladder(), 1) fails Refusal.not_a_wait
  expect without_wait(trimmed_before(ladder(), 2), 0) fails Refusal.wait_at_end
  expect without_wait(trimmed_after(ladder(), 3), 3) fails Refusal.wait_at_end

  latest = with_wait(ladder().starting_near(32), 1)
  expect latest.end() == 40
  expect with_wait(latest, 1) fails Refusal.past_landing
}

test "the second part of a split has the same tick, and the name that saving would suggest" {
  is_ticked = each(true, false)
  (first, second) = split(Routine { ..shoe(), is_ticked }, 3, 5)
  expect first == Routine { id: 1, name: "Shoe", steps: shoe().steps[..3], start: 14, is_ticked }
  expect (second.id, second.name, second.is_ticked) == (5, "Give Juno her shoe", is_ticked)
  expect listing(second) == ["17 Walk to Juno’s room", "18 Give Juno her shoe"]
  expect split(shoe(), 0, 5) fails Refusal.nothing_before
}

test "a join waits, and then sets off at the last minute" {
  expect listing(joined(shoe(), door()))[4..] == [
    "18 Give Juno her shoe", "19 Wait in Juno’s room", "20 Wait in Juno’s room",
    "21 Wait in Juno’s room", "22 Walk to the top landing", "23 Walk to the roof",
    "24 Shut the roof door",
  ]
}

test "a join is refused for an overlap or a short gap, and not for a step that will fail" {
  expect joined(shoe(), door().starting_near(each(14, 18))) fails Refusal.overlaps("Door")
  expect joined(shoe(), door().starting_near(each(19, 20))) fails Refusal.too_far("Door", 2)
  expect listing(joined(shoe(), door().starting_near(21)))[5..]
    == ["19 Walk to the top landing", "20 Walk to the roof", "21 Shut the roof door"]
}

test "joining the parts of a split gives the routine back, even if one begins with a walk" {
  (first, second) = split(ladder(), each(1..7), 5)
  expect joined(first, second) == ladder()
}
