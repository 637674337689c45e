// The things that happen by themselves: when each is due, and what it changes.
import ./clues { Clue }
import ./places { Place }
import ./residents { Resident }
import ./world { World }

// Scenes that share a minute happen in this order. The whole building hears the noise, but the clue
// only goes to someone who's in the room.
pub table Scene       | star: Resident | noise: Str   | clue: Clue? {
  cold_tap            | :madame        | "Brrr!"      | none
  complaint           | :madame        | "ICE, Gus!"  | :late_bath
  rolls_ready         | :baker         | "Ding!"      | none
  rolls_burn          | :baker         | "Fwoof!"     | :rolls_burn
  gus_snacks          | :gus           | "Mmm"        | none
  gus_airs            | :gus           | "Creeeak"    | :gus_airs
  gus_kicks           | :gus           | "CLANG!"     | :boiler_kick
  bath_begins         | :madame        | "Splosh"     | none
  pell_listens        | :pell          | "Sigh…"      | :pell_listens
  bath_ends           | :madame        | "Glug glug"  | none
  gus_misses_ladder   | :gus           | "OI!"        | none
  gus_reclaims_ladder | :gus           | "Aha!"       | :gus_hunts
  gus_changes_bulb    | :gus           | "Plink"      | none
  juno_opens_door     | :juno          | "Colonel!"   | none
  juno_feeds          | :juno          | "Coo"        | none
  juno_leaves_door    | :juno          | "Creeeak"    | :juno_leaves_door
  juno_finds_shoe     | :juno          | "BISCUIT!"   | :shoe_under_dog
  toast_pops          | :pell          | "Pop!"       | none
  post_arrives        | :dot           | "Post!"      | none
  door_slams          | :dot           | "SLAM!"      | :draught
  madame_signs        | :madame        | "For me?"    | none
  dot_buzzes          | :dot           | "BZZZT!"     | :buzzer
  dog_startles        | :dog           | "YIP!"       | :dog_hates_noise
  pell_butters        | :pell          | "Scritch"    | none
  pell_frets          | :pell          | "Slow?!"     | none
  pell_climbs         | :pell          | "Slow?!"     | none
  dog_jogs            | :dog           | "Oof!"       | :dog_jogs
  pigeon_jogs         | :pigeon        | "Flap flap!" | :pigeon_jogs
  toast_slips         | :pell          | "Whoops"     | none
}

pub fn Scene.place(self, now: World) -> Place {
  match self {
    :rolls_ready | :rolls_burn => :bakery
    :juno_leaves_door | :door_slams => :roof
    else => @star.place(now) else panic("a scene's star is out of the building")
  }
}

fn Scene.is_due(self, now: World) -> Bool {
  minute = now.minute
  bath = residents.minutes_since_bath_began(now)
  gus_back = residents.minutes_since_gus_returned(now)
  shoe_back = residents.minutes_since_shoe_returned(now)
  is_ladder_ready = now.ladder == :standing(:kitchen)

  match self {
    :cold_tap => minute == 11
    :complaint => minute == 15
    :rolls_ready => minute == 14
    :rolls_burn => minute == 17 and now.rolls == :baking
    :gus_snacks => minute == 19 and now.rolls == :saved
    :gus_airs => minute == 21 and now.rolls == :burnt
    :gus_kicks => minute == 28 and now.boiler_lit_at is none
    :bath_begins => bath == 0
    :pell_listens => bath == 2
    :bath_ends => bath == residents.bath_minutes
    :gus_misses_ladder => gus_back == 0 and now.ladder != :standing(:lobby)
    :gus_reclaims_ladder => gus_back <= 2 and has_gus_found_ladder(now)
    :gus_changes_bulb => gus_back == 2 and not now.has_gus_missed_ladder
    :juno_opens_door => shoe_back == 2
    :juno_feeds => shoe_back == 3
    :juno_leaves_door => shoe_back == 5
    :juno_finds_shoe => minute == 33 and now.shoe == :under_dog
    :toast_pops => minute == 36
    :post_arrives => minute == 37
    :door_slams => minute == 37 and now.is_roof_door_open
    :madame_signs =>
      minute == 38 and not now.is_parcel_signed_for and Resident.madame.place(now) == :lobby
    :dot_buzzes => minute == 38 and not now.is_parcel_signed_for
    :dog_startles => minute == 38 and (now.has_door_slammed or not now.is_parcel_signed_for)
    :pell_butters => minute == 38 and not now.is_clock_wrong
    :pell_frets => minute == 38 and now.is_clock_wrong and not is_ladder_ready
    :pell_climbs => minute == 38 and now.is_clock_wrong and is_ladder_ready
    :dog_jogs => minute == 39 and now.is_dog_startled
    :pigeon_jogs => minute == 39 and not now.is_elbow_jogged and not now.is_pigeon_fed
    :toast_slips => minute == 39 and not now.is_elbow_jogged
  }
}

fn has_gus_found_ladder(now: World) -> Bool {
  now.has_gus_missed_ladder
    and now.ladder != :with_gus
    and Resident.gus.place(now) == residents.ladder_place(now)
}

fn Scene.happen(self, edit now: World) {
  claim now.minute == old now.minute and now.you == old now.you

  match self {
    :rolls_burn => now.rolls = :burnt
    :gus_airs | :juno_opens_door => now.is_roof_door_open = true
    :gus_kicks => now.boiler_lit_at = now.minute
    :gus_misses_ladder => now.has_gus_missed_ladder = true
    :gus_reclaims_ladder | :gus_changes_bulb => now.ladder = :with_gus
    :juno_feeds => now.is_pigeon_fed = true
    :juno_finds_shoe => now.shoe = :found_late
    :door_slams => {
      now.is_roof_door_open = false
      now.has_door_slammed = true
    }
    :madame_signs => now.is_parcel_signed_for = true
    :dog_startles => now.is_dog_startled = true
    :pell_climbs => now.is_pell_up_ladder = true
    :dog_jogs | :pigeon_jogs => now.is_elbow_jogged = true
    else => {}
  }
}

// Moves the clock on, and returns what happens in the new minute.
pub fn pass_minute(edit now: World) -> List<Scene> {
  require not now.is_over()
  claim now.minute == old now.minute + 1 and now.you == old now.you

  now.minute += 1
  var happened = List<Scene>()
  for scene in Scene.all {
    if scene.is_due(now) {
      scene.happen(edit now)
      happened.push(scene)
    }
  }

  happened
}
