// Each refusal is reached by steps that a player can take, beside a moment when it isn't given.
import ./deeds { Deed, Step }
import ./scripts { Direction, played, refusal, with_ladder, with_roll, with_shoe }

const shoe_given: List<Direction> = with_shoe + [:go(:bedroom), :act(:return_shoe)]

test "nothing that takes a hand can be done until the ladder is put down" {
  cases: List<(List<Direction>, Deed)> = [
    (with_ladder + [:go(:home)], :make_tea),
    (with_roll + with_ladder + [:go(:first_landing)], :swap_roll),
    (with_ladder + [:go(:roof), :until(24)], :shut_roof_door),
    (with_ladder + [:go(:bedroom), :until(32), :go(:kitchen)], :put_clock_back),
  ]
  for (script, deed) in cases {
    expect refusal(script, deed) == "Your hands are full of ladder."
    expect refusal(script + [:act(:stand_ladder)], deed) == "allowed"
  }

  expect refusal(with_ladder + [:go(:bedroom), :until(36), :go(:lobby)], :sign_for_parcel)
    == "Your hands are full of ladder."
}

test "the clock is put back once, from the ladder, and not in front of Mr Pell" {
  ready = with_ladder + [:go(:kitchen), :act(:stand_ladder)]
  expect refusal(ready + [:until(30)], :put_clock_back) == "Mr Pell is here, and won’t have it."
  expect refusal(ready + [:until(31), :act(:put_clock_back)], :put_clock_back)
    == "The clock is already wrong."
  expect refusal([:go(:kitchen), :until(31)], :put_clock_back)
    == "The ladder is standing in the lobby."
}

test "the roof door is shut only while it's open, and not in front of Gus or Juno" {
  expect refusal([:go(:roof), :until(20)], :shut_roof_door) == "The roof door isn’t open."
  expect refusal([:go(:roof), :until(24), :act(:shut_roof_door)], :shut_roof_door)
    == "The roof door isn’t open."
  for minute in 21..=23 {
    expect refusal([:go(:roof), :until(minute)], :shut_roof_door)
      == "Gus is here, and won’t have it."
    expect refusal(shoe_given + [:go(:roof), :until(minute)], :shut_roof_door)
      == "Juno is here, and won’t have it."
  }

  expect refusal(shoe_given + [:go(:roof), :until(24)], :shut_roof_door) == "allowed"
}

test "the ladder can't be taken twice, or from under Mr Pell" {
  expect refusal(with_ladder, :take_ladder) == "You already have the ladder."
  all_set = scripts.neighbourly.filter(direction => direction != :until(40))
  expect refusal(all_set + [:until(37)], :take_ladder) == "allowed"
  expect refusal(all_set + [:until(each(38, 39))], :take_ladder)
    == "Mr Pell is standing on the ladder."
}

test "Gus wants a mug of tea for each loan, and lends only a ladder that he has" {
  calling: List<Direction> = [:go(:boiler_room), :until(33)]
  expect refusal(calling, :trade_tea) == "You have no tea."
  brewed: List<Direction> = [:go(:home), :until(30), :act(:make_tea)]
  expect played(brewed + calling + [:act(:trade_tea)]).now().carried() == ["the ladder"]
  expect refusal(with_ladder + [:go(:home), :act(:stand_ladder)] + brewed + calling, :trade_tea)
    == "The ladder is standing in your flat. Gus lends the ladder only once he has put it away himself."
  expect refusal([:act(:make_tea), :go(:boiler_room)], :trade_tea)
    == "Gus isn’t here, but in the lobby."
}

test "the shoe goes from Biscuit to you to Juno, once" {
  expect refusal([:go(:bedroom)], :return_shoe) == "You don’t have Juno’s shoe."
  expect refusal(with_shoe, :swap_roll) == "The shoe isn’t under Biscuit any more."
  expect refusal(with_shoe + [:go(:bedroom)], :ask_juno) == "allowed"
  expect refusal(shoe_given, :return_shoe) == "You don’t have Juno’s shoe."
  expect refusal(shoe_given, :ask_juno) == "Juno has her shoe, and no time to talk."
}

test "there's one roll, to eat or to swap" {
  expect refusal(with_roll, :rescue_rolls) == "The rolls are already out."
  expect refusal(with_shoe, :eat_roll) == "You have no sausage roll."
  expect refusal(with_roll + [:act(:eat_roll), :go(:first_landing)], :swap_roll)
    == "You have no sausage roll."
}

test "the boiler is lit once, by you or by Gus" {
  expect refusal([:go(:boiler_room), :until(27)], :kick_boiler) == "allowed"
  expect refusal([:go(:boiler_room), :until(28)], :kick_boiler) == "The boiler is already lit."
  expect refusal([:go(:boiler_room), :act(:kick_boiler)], :kick_boiler)
    == "The boiler is already lit."
}

test "the parcel can be signed for only at 8:37" {
  expect refusal([:go(:lobby), :until(36)], :sign_for_parcel) == "Dot isn’t in the building."
  expect refusal([:go(:lobby), :until(37)], :sign_for_parcel) == "allowed"
  expect refusal([:go(:lobby), :until(each(38, 39))], :sign_for_parcel)
    == "The moment to sign was 8:37."
}

test "Madame can't be talked to for the thirteen minutes of her bath" {
  visit: List<Direction> = [:go(:boiler_room), :act(:kick_boiler), :go(:salon)]
  expect refusal(visit + [:until(each(19, 33))], :ask_madame) == "allowed"
  expect refusal(visit + [:until(each(20, 32))], :ask_madame)
    == "Madame is in the bath, and can hear only herself."
}

test "a walk covers one floor at most" {
  expect Step { deed: :walk, place: :kitchen }.first_unmet(World {}) is none
  need = Step { deed: :walk, place: :bakery }.first_unmet(World {})
  expect need?.explain(World {}) == "You’re in your flat, 2 minutes from the bakery."
}
