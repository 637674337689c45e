// What a step can require of the world, and how to explain that it doesn't hold.
import ./clock
import ./places { Place }
import ./residents { Resident }
import ./world { World }

pub type Need =
  | in_place(Place)
  | near(Place)
  | with_resident(Resident)
  | without_resident(Resident)
  | hands_free
  | carrying_ladder
  | ladder_here
  | ladder_with_gus
  | ladder_unoccupied
  | roll
  | hot_tea
  | shoe
  | shoe_under_dog
  | shoe_missing
  | rolls_ready
  | boiler_cold
  | roof_door_open
  | clock_right
  | parcel_waiting
  | madame_dressed

pub fn Need.holds(self, now: World) -> Bool {
  match self {
    :in_place(place) => now.you == place
    :near(place) => now.you.minutes_to(place) <= 1
    :with_resident(resident) => resident.place(now) == now.you
    :without_resident(resident) => resident.place(now) != now.you
    :hands_free => now.ladder != :with_you
    :carrying_ladder => now.ladder == :with_you
    :ladder_here => now.ladder == :standing(now.you)
    :ladder_with_gus => now.ladder == :with_gus
    :ladder_unoccupied => not now.is_pell_up_ladder
    :roll => now.has_roll
    :hot_tea => now.has_hot_tea()
    :shoe => now.shoe == :with_you
    :shoe_under_dog => now.shoe == :under_dog
    :shoe_missing => now.shoe is :under_dog | :with_you
    :rolls_ready => now.rolls == :baking and now.minute >= 14
    :boiler_cold => now.boiler_lit_at is none
    :roof_door_open => now.is_roof_door_open
    :clock_right => not now.is_clock_wrong
    :parcel_waiting => now.minute == 37 and not now.is_parcel_signed_for
    :madame_dressed => not residents.is_madame_bathing(now)
  }
}

// Says what's wrong, in a world where this need doesn't hold.
pub fn Need.explain(self, now: World) -> Text {
  match self {
    :in_place(place) => "You need to be {place.located()}, but you’re {now.you.located()}."
    :near(place) =>
      "You’re {now.you.located()}, {now.you.minutes_to(place)} minutes from {place.phrase}."
    :with_resident(resident) => explain_absence(resident, now)
    :without_resident(resident) => "{resident.title} is here, and won’t have it."
    :hands_free => "Your hands are full of ladder."
    :carrying_ladder | :ladder_here => explain_ladder(now)
    :ladder_with_gus => explain_no_loan(now)
    :ladder_unoccupied => "Mr Pell is standing on the ladder."
    :roll => "You have no sausage roll."
    :hot_tea => match now.tea_made_at {
      some(made) => "The tea that was ready at {clock.time(made)} has gone cold."
      none => "You have no tea."
    }
    :shoe => "You don’t have Juno’s shoe."
    :shoe_under_dog => "The shoe isn’t under Biscuit any more."
    :shoe_missing => "Juno has her shoe, and no time to talk."
    :rolls_ready => match now.rolls {
      :baking => "The rolls won’t be ready until 8:14."
      :saved => "The rolls are already out."
      :burnt => "The rolls burnt at 8:17."
    }
    :boiler_cold => "The boiler is already lit."
    :roof_door_open => "The roof door isn’t open."
    :clock_right => "The clock is already wrong."
    :parcel_waiting => "The moment to sign was 8:37."
    :madame_dressed => "Madame is in the bath, and can hear only herself."
  }
}

fn explain_absence(resident: Resident, now: World) -> Text {
  place = resident.place(now) else return "{resident.title} isn’t in the building."
  "{resident.title} isn’t here, but {place.located()}."
}

fn explain_no_loan(now: World) -> Text {
  rule = "Gus lends the ladder only once he has put it away himself."
  match now.ladder {
    :standing(place) if place == now.you => rule
    :standing(_) => "{explain_ladder(now)} {rule}"
    :with_you | :with_gus => explain_ladder(now)
  }
}

fn explain_ladder(now: World) -> Text {
  match now.ladder {
    :standing(place) => "The ladder is standing {place.located()}."
    :with_you => "You already have the ladder."
    :with_gus => "Gus has the ladder, {residents.ladder_place(now).located()}."
  }
}
