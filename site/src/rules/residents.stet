// Who lives here, and where each of them is. A schedule depends on the others through the world:
// Mr Pell follows Madame's singing, which follows the boiler, which waits for Gus.
import ./places { Place }
import ./world { World }

pub const bath_minutes = 13

pub table Resident | title: Str    | role: Str {
  pell             | "Mr Pell"     | "a retired clockmaker, and the owner of the toast"
  madame           | "Madame"      | "a soprano"
  gus              | "Gus"         | "the caretaker"
  baker            | "Mrs Okoro"   | "the baker"
  juno             | "Juno"        | "a scientist, aged nine"
  dot              | "Dot"         | "who brings the post"
  dog              | "Biscuit"     | "a dachshund of delicate nerves"
  pigeon           | "The Colonel" | "a pigeon"
}

// This is none for someone who's out of the building.
pub fn Resident.place(self, now: World) -> Place? {
  match self {
    :pell => if is_pell_listening(now) { :top_landing } else { :kitchen }
    :madame => madame_place(now)
    :gus => gus_place(now)
    :baker => if 14 <= now.minute <= 17 { :lobby } else { :bakery }
    :juno => juno_place(now)
    :dot => if now.minute >= 37 { :lobby } else { none }
    :dog => if now.is_dog_startled and now.minute >= 39 { :kitchen } else { :first_landing }
    :pigeon => if not now.is_pigeon_fed and now.minute >= 38 { :kitchen } else { :roof }
  }
}

pub fn present(now: World, place: Place) -> List<Resident> {
  Resident.all.filter(resident => resident.place(now) == place)
}

pub fn ladder_place(now: World) -> Place {
  match now.ladder {
    :standing(place) => place
    :with_you => now.you
    :with_gus => gus_place(now)
  }
}

// Madame gets into her bath once she's home and the water's hot. This is none until then.
pub fn minutes_since_bath_began(now: World) -> Int? {
  began = max(20, (try now.boiler_lit_at) + 1)
  if now.minute >= began { now.minute - began } else { none }
}

pub fn is_madame_bathing(now: World) -> Bool {
  minutes_since_bath_began(now) is some(minutes) and minutes < bath_minutes
}

fn is_pell_listening(now: World) -> Bool { minutes_since_bath_began(now) is some(2..=5) }

fn madame_place(now: World) -> Place {
  if minutes_since_bath_began(now) is some(minutes) and minutes > bath_minutes {
    return if minutes == bath_minutes + 1 { :first_landing } else { :lobby }
  }

  match now.minute {
    12 | 18 => :first_landing
    13..=17 => :lobby
    else => :salon
  }
}

// Gus comes back for his ladder four minutes sooner if the boiler doesn't need him. This is
// negative until he does.
pub fn minutes_since_gus_returned(now: World) -> Int {
  now.minute - (if now.boiler_lit_at is some(lit) and lit <= 25 { 26 } else { 30 })
}

fn gus_place(now: World) -> Place {
  match minutes_since_gus_returned(now) {
    1 if now.has_gus_missed_ladder => :first_landing
    2 if now.has_gus_missed_ladder => :kitchen
    0..=2 => :lobby
    else => gus_rounds(now.minute, now.rolls == :burnt)
  }
}

table gus_rounds(minute: Int, is_smoky: Bool) -> Place {
  10..=17  | _     => :lobby
  18..=25  | false => :bakery
  18 or 25 | true  => :first_landing
  19 or 24 | true  => :top_landing
  20..=23  | true  => :roof
  _        | _     => :boiler_room
}

pub fn minutes_since_shoe_returned(now: World) -> Int? {
  if now.shoe is :returned(minute) { now.minute - minute } else { none }
}

fn juno_place(now: World) -> Place? {
  minutes = minutes_since_shoe_returned(now) else return juno_searching(now.minute)
  juno_feeding(minutes)
}

table juno_searching(minute: Int) -> Place? {
  10..=28 => :bedroom
  29..=32 => :top_landing
  33      => :first_landing
  34      => :bakery
  else    => none
}

table juno_feeding(minutes_with_shoe: Int) -> Place? {
  0      => :bedroom
  1 or 5 => :top_landing
  2..=4  => :roof
  6      => :first_landing
  7      => :bakery
  else   => none
}
