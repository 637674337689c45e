// A winning morning, told as though it had been no trouble at all.
import ../rules/deeds { Deed }
import ../rules/morning { Morning }
import ../rules/places { Place }
import ../rules/scenes { Scene }

table flourish(deed: Deed) -> Str? {
  :walk or :wait   => none
  :warn_pell       => "wish Mr Pell a very good morning"
  :ask_madame      => "agree with Madame about everything"
  :ask_gus         => "find time to admire Gus’s work"
  :ask_baker       => "swap the news with Mrs Okoro"
  :ask_juno        => "consult Juno, as one scientist to another"
  :pat_dog         => "pat Biscuit in passing"
  :salute_pigeon   => "return the Colonel’s salute"
  :read_project    => "glance over the literature"
  :make_tea        => "pour a mug of tea from a showy height"
  :kick_boiler     => "wake the boiler with one tap of a slipper"
  :rescue_rolls    => "lift out the rolls at the very instant of perfection"
  :swap_roll       => "leave a roll where a shoe was, like a conjuror"
  :return_shoe     => "hold out the shoe just as Juno turns to look for it"
  :shut_roof_door  => "close the door with one finger"
  :take_ladder     => "collect the ladder like a dancing partner"
  :stand_ladder    => "let the ladder settle just so"
  :trade_tea       => "turn the ladder in Gus’s hands into a mug of tea"
  :put_clock_back  => "borrow ten minutes from the clock"
  :sign_for_parcel => "sign before Dot has found her pen"
  :eat_roll        => "pause for breakfast"
}

table aside(scene: Scene) -> Str? {
  :bath_begins         => "On cue, the water runs hot, and Madame begins to sing."
  :pell_listens        => "Mr Pell floats upstairs toward the music."
  :juno_feeds          => "The Colonel dines."
  :gus_misses_ladder   => "Gus notices something missing."
  :gus_reclaims_ladder => "Gus kindly takes the ladder off your hands."
  :post_arrives        => "The street door opens. Nothing slams."
  :madame_signs        => "Madame is there to sign. Biscuit doesn’t stir."
  :pell_climbs         => "Mr Pell, toast in hand, ascends."
  :toast_slips         => "The toast slips. You don’t even look."
  else                 => none
}

fn entrance(from: Place, to: Place, minute: Int) -> Text {
  if from == to { return "" }
  gaits = ["glide", "saunter", "drift", "waltz", "stroll"]
  way = if to.floor > from.floor { "up" } else if to.floor < from.floor { "down" } else { "across" }
  "{gaits[minute % gaits.size]} {way} to {to.phrase} and "
}

pub data Beat { minute: Int, text: Text, is_yours: Bool }

// The walks and the waiting melt into the deeds that they led to.
pub fn beats(lived: Morning) -> List<Beat> {
  var told = List<Beat>(), last_place = Place.home
  for turn in lived.turns {
    if flourish(turn.step.deed) is some(deed) {
      text = "You {entrance(last_place, turn.step.place, turn.minute())}{deed}."
      told.push(Beat { minute: turn.minute(), text, is_yours: true })
      last_place = turn.step.place
    }

    asides = turn.scenes.filter_map(scene => aside(scene))
    if not asides.is_empty() {
      told.push(Beat { minute: turn.world.minute, text: asides.join(" "), is_yours: false })
    }
  }

  told
}
