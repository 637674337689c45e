// All that's true of the building at one minute. Nothing in it comes from an earlier Tuesday, so
// `World {}` is how every one of them begins.
import ./clock { Minute }
import ./places { Place }

pub const minutes_tea_stays_hot = 10

pub type Rolls = baking | saved | burnt
pub type Shoe = under_dog | with_you | returned(Minute) | found_late
pub type Ladder = standing(Place) | with_you | with_gus

pub data World {
  minute: Minute = clock.waking,
  you: Place = :home,
  tea_made_at: Minute? = none,
  has_roll: Bool = false,
  rolls: Rolls = :baking,
  shoe: Shoe = :under_dog,
  ladder: Ladder = :standing(:lobby),
  boiler_lit_at: Minute? = none,
  is_roof_door_open: Bool = false,
  has_door_slammed: Bool = false,
  has_gus_missed_ladder: Bool = false,
  is_clock_wrong: Bool = false,
  is_parcel_signed_for: Bool = false,
  is_pigeon_fed: Bool = false,
  is_dog_startled: Bool = false,
  is_pell_up_ladder: Bool = false,
  is_elbow_jogged: Bool = false,
}

pub fn World.is_over(self) -> Bool { @minute == clock.landing }

pub fn World.has_hot_tea(self) -> Bool {
  @tea_made_at is some(made) and @minute - made <= minutes_tea_stays_hot
}

pub fn World.carried(self) -> List<Text> {
  var things = List<Text>()
  if @tea_made_at is not none {
    things.push(if @has_hot_tea() { "hot tea" } else { "cold tea" })
  }

  if @has_roll { things.push("a sausage roll") }
  if @shoe == :with_you { things.push("Juno’s shoe") }
  if @ladder == :with_you { things.push("the ladder") }
  things
}

// The toast always falls. All that can be changed is how far, and with how much spin.
table half_turns_of(is_high: Bool, is_jogged: Bool) -> Int {
  false | false => 1
  false | true  => 3
  true  | false => 2
  true  | true  => 5
}

pub fn World.half_turns(self) -> Int { half_turns_of(@is_pell_up_ladder, @is_elbow_jogged) }

pub fn World.is_won(self) -> Bool {
  claim result == (@minute == 40 and @is_pell_up_ladder and not @is_elbow_jogged)

  @is_over() and @half_turns() % 2 == 0
}
