import ./scripts { Direction, played, refusal }

test "there's more than one way to win" {
  expect played(scripts.neighbourly).now().is_won()
  expect played(scripts.sneaky).now().is_won()
}

test "a winning morning loses if any one of its deeds is left out" {
  steps = scripts.steps_of(each(scripts.neighbourly, scripts.sneaky))
  for i, step in steps {
    if step.deed.is_idle() { continue }
    var lazier = Morning()
    for j, other in steps {
      if j == i or lazier.attempt(other) is not none {
        expect lazier.attempt(Step { ..other, deed: :wait }) is none
      }
    }

    expect lazier.now().is_over() and not lazier.now().is_won()
  }
}

test "the rolls can be rescued from 8:14 to 8:16" {
  expect refusal([:go(:bakery), :until(13)], :rescue_rolls)
    == "The rolls won’t be ready until 8:14."
  expect refusal([:go(:bakery), :until(each(14, 16))], :rescue_rolls) == "allowed"
  expect refusal([:go(:bakery), :until(17)], :rescue_rolls) == "The rolls burnt at 8:17."
}

test "Gus guards the ladder, and takes it back from the kitchen or from your hands" {
  expect refusal([:go(:lobby)], :take_ladder) == "Gus is here, and won’t have it."
  taken: List<Direction> = [:go(:lobby), :until(18), :act(:take_ladder), :go(:kitchen)]
  expect refusal(taken + [:act(:stand_ladder), :until(31)], :put_clock_back) == "allowed"
  expect refusal(taken + [:act(:stand_ladder), :until(33)], :put_clock_back)
    == "Gus has the ladder, in the boiler room."
  expect refusal(taken + [:until(32)], :stand_ladder) == "Gus has the ladder, in Mr Pell’s kitchen."
}

test "tea stays hot for ten minutes" {
  errand: List<Direction> = [:act(:make_tea), :go(:boiler_room), :until(33)]
  expect refusal([Direction.until(22)] + errand, :trade_tea) == "allowed"
  expect refusal([Direction.until(21)] + errand, :trade_tea)
    == "The tea that was ready at 8:22 has gone cold."
}

test "Juno takes her shoe until 8:28" {
  fetched: List<Direction> = [
    :go(:bakery), :until(14), :act(:rescue_rolls), :go(:first_landing), :act(:swap_roll),
    :go(:bedroom),
  ]
  expect played(fetched + [:until(28), :act(:return_shoe), :until(37)]).now().is_pigeon_fed
  expect refusal(fetched + [:until(29)], :return_shoe) == "Juno isn’t here, but on the top landing."
}
