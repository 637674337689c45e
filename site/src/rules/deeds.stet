// What the player can do with a minute: what each deed requires, and what it changes.
import ./clues { Clue }
import ./needs { Need }
import ./places { Place }
import ./world { World }

// You only think of a deed once you know its `idea`, and doing it shows you its `lesson`.
pub table Deed    | label: Str                 | idea: Clue?     | lesson: Clue? {
  walk            | "Walk"                     | none            | none
  wait            | "Wait"                     | none            | none
  warn_pell       | "Warn Mr Pell"             | none            | :pell_is_proud
  ask_madame      | "Talk to Madame"           | none            | :late_bath
  ask_gus         | "Talk to Gus"              | none            | :gus_loves_tea
  ask_baker       | "Talk to Mrs Okoro"        | none            | :rolls_burn
  ask_juno        | "Talk to Juno"             | none            | :juno_feeds
  pat_dog         | "Pat Biscuit"              | none            | :dog_hates_noise
  salute_pigeon   | "Salute the Colonel"       | none            | :pigeon_jogs
  read_project    | "Read the science project" | none            | :half_turn
  make_tea        | "Make tea"                 | none            | none
  kick_boiler     | "Kick the boiler"          | :boiler_kick    | none
  rescue_rolls    | "Rescue the rolls"         | none            | :rolls_burn
  swap_roll       | "Swap a roll for the shoe" | :shoe_under_dog | none
  return_shoe     | "Give Juno her shoe"       | :shoe_under_dog | :juno_feeds
  shut_roof_door  | "Shut the roof door"       | none            | none
  take_ladder     | "Take the ladder"          | none            | none
  stand_ladder    | "Stand the ladder up"      | none            | none
  trade_tea       | "Trade tea for the ladder" | :gus_loves_tea  | none
  put_clock_back  | "Put the clock back"       | :pell_is_proud  | none
  sign_for_parcel | "Sign for the parcel"      | none            | :buzzer
  eat_roll        | "Eat the roll"             | none            | none
}

pub fn Deed.is_idle(self) -> Bool { self is :walk | :wait }

// Whether it changes anything, beyond where you are and what you know.
pub fn Deed.is_work(self) -> Bool {
  match self {
    :walk | :wait | :warn_pell | :ask_madame | :ask_gus | :ask_baker | :ask_juno => false
    :pat_dog | :salute_pigeon | :read_project => false
    else => true
  }
}

// One minute of a morning. A walk ends at `place`, and any other deed is done there.
pub data Step { deed: Deed, place: Place }

pub fn Step.describe(self) -> Text {
  match @deed {
    :walk => "Walk to {@place.phrase}"
    :wait => "Wait {@place.located()}"
    :stand_ladder => "Stand the ladder {@place.located()}"
    else => @deed.label
  }
}

// What has to be at hand for a deed to make any sense. The page offers it only then.
pub table occasion(deed: Deed) -> Need? {
  :walk or :wait                => none
  :warn_pell                    => :with_resident(:pell)
  :ask_madame                   => :with_resident(:madame)
  :ask_gus                      => :with_resident(:gus)
  :ask_baker                    => :with_resident(:baker)
  :ask_juno                     => :with_resident(:juno)
  :pat_dog or :swap_roll        => :with_resident(:dog)
  :salute_pigeon                => :with_resident(:pigeon)
  :sign_for_parcel              => :with_resident(:dot)
  :read_project or :return_shoe => :in_place(:bedroom)
  :make_tea                     => :in_place(:home)
  :kick_boiler or :trade_tea    => :in_place(:boiler_room)
  :rescue_rolls                 => :in_place(:bakery)
  :shut_roof_door               => :in_place(:roof)
  :put_clock_back               => :in_place(:kitchen)
  :take_ladder                  => :ladder_here
  :stand_ladder                 => :carrying_ladder
  :eat_roll                     => :roll
}

table conditions(deed: Deed) -> List<Need> {
  :ask_madame      => [:madame_dressed]
  :ask_juno        => [:shoe_missing]
  :make_tea        => [:hands_free]
  :kick_boiler     => [:boiler_cold]
  :rescue_rolls    => [:rolls_ready, :hands_free]
  :swap_roll       => [:shoe_under_dog, :roll, :hands_free]
  :return_shoe     => [:shoe, :with_resident(:juno)]
  :shut_roof_door  => [:roof_door_open, :without_resident(:gus), :without_resident(:juno), :hands_free]
  :take_ladder     => [:without_resident(:gus), :ladder_unoccupied]
  :trade_tea       => [:with_resident(:gus), :ladder_with_gus, :hot_tea]
  :put_clock_back  => [:clock_right, :without_resident(:pell), :hands_free, :ladder_here]
  :sign_for_parcel => [:parcel_waiting, :hands_free]
  else             => []
}

// All that a step requires, with the most basic first.
pub fn Step.needs(self) -> List<Need> {
  var all: List<Need> = [if @deed == :walk { :near(@place) } else { :in_place(@place) }]
  if occasion(@deed) is some(need) { all.push(need) }
  all + conditions(@deed)
}

pub fn Step.first_unmet(self, now: World) -> Need? {
  claim (result is none) == every need in @needs() { need.holds(now) }
  claim if result is some(need) { @needs().has(need) and not need.holds(now) }

  @needs().first_where(need => not need.holds(now))
}

// What's made or handed over counts from the end of the step's minute.
pub fn Step.apply(self, edit now: World) {
  require not now.is_over()
  claim now.minute == old now.minute

  finished = now.minute + 1
  match @deed {
    :walk => now.you = @place
    :make_tea => now.tea_made_at = finished
    :kick_boiler => now.boiler_lit_at = finished
    :rescue_rolls => {
      now.rolls = :saved
      now.has_roll = true
    }
    :eat_roll => now.has_roll = false
    :swap_roll => {
      now.has_roll = false
      now.shoe = :with_you
    }
    :return_shoe => now.shoe = :returned(finished)
    :shut_roof_door => now.is_roof_door_open = false
    :take_ladder => now.ladder = :with_you
    :stand_ladder => now.ladder = :standing(now.you)
    :trade_tea => {
      now.tea_made_at = none
      now.ladder = :with_you
    }
    :put_clock_back => now.is_clock_wrong = true
    :sign_for_parcel => now.is_parcel_signed_for = true
    else => {}
  }
}
