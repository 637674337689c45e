import ../rules/scripts

test "the retelling is of the morning that was really played" {
  yours = beats(scripts.played(scripts.sneaky)).filter(beat => beat.is_yours)
  expect yours.map(beat => beat.minute) == [14, 16, 18, 24, 28, 33, 34, 37]
  expect yours[0].text
    == "You stroll down to the bakery and lift out the rolls at the very instant of perfection."
  expect yours[3].text == "You stroll up to the roof and close the door with one finger."
  expect yours[6].text == "You borrow ten minutes from the clock."
}
