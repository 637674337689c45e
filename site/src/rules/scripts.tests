// Mornings that were worked out by hand, for tests to share.
import ./clock
import ./deeds { Deed, Step }
import ./morning { Morning }
import ./places { Place }
import ./routines { Playbook }
import ./scenes { Scene }

pub type Direction = go(Place) | act(Deed) | until(Int)

pub fn steps_of(script: [Direction]) -> List<Step> {
  var steps = List<Step>(), place = Place.home
  for direction in script {
    match direction {
      :go(goal) => while place != goal {
        place = place.toward(goal)
        steps.push(Step { deed: :walk, place })
      }
      :act(deed) => steps.push(Step { deed, place })
      :until(minute) => while 10 + steps.size < minute { steps.push(Step { deed: :wait, place }) }
    }
  }

  steps
}

pub fn played(script: [Direction]) -> Morning {
  steps = steps_of(script)
  lived = morning.replay(steps)
  expect lived.steps() == steps
  lived
}

// What the player is told on trying the deed at the end of the script.
pub fn refusal(script: [Direction], deed: Deed) -> Text {
  now = played(script).now()
  need = Step { deed, place: now.you }.first_unmet(now) else return "allowed"
  need.explain(now)
}

pub fn lived_out(script: [Direction]) -> Morning {
  played(script + [Direction.until(clock.landing)])
}

pub fn minute_of(scene: Scene, lived: Morning) -> Int? {
  lived.turns.first_where(turn => turn.scenes.has(scene))?.world.minute
}

// The minutes at which the deed could be done, by someone who waits at the end of the script.
pub fn chances(script: [Direction], deed: Deed) -> List<Int> {
  var minutes = List<Int>()
  for minute in played(script).now().minute..clock.landing {
    if refusal(script + [Direction.until(minute)], deed) == "allowed" { minutes.push(minute) }
  }

  minutes
}

// The last time at which the deed brings the scene about. Every earlier chance has to work too.
pub fn deadline(script: [Direction], deed: Deed, scene: Scene) -> Text {
  all = chances(script, deed)
  in_time = all.filter(minute => {
    minute_of(scene, lived_out(script + [Direction.until(minute), :act(deed)])) is not none
  })

  expect in_time == all[..in_time.size]
  clock.time(in_time[in_time.size - 1])
}

pub const with_ladder: List<Direction> = [:go(:lobby), :until(18), :act(:take_ladder)]
pub const with_roll: List<Direction> = [:go(:bakery), :until(14), :act(:rescue_rolls)]
pub const with_shoe: List<Direction> = with_roll + [:go(:first_landing), :act(:swap_roll)]

// This lights the boiler early, and borrows the ladder back with tea.
pub const neighbourly: List<Direction> = [
  :go(:boiler_room), :act(:kick_boiler), :go(:bakery), :act(:rescue_rolls),
  :go(:first_landing), :act(:swap_roll), :go(:bedroom), :act(:return_shoe),
  :go(:lobby), :act(:take_ladder), :go(:kitchen), :act(:stand_ladder), :act(:put_clock_back),
  :go(:roof), :act(:shut_roof_door), :go(:home), :act(:make_tea),
  :go(:boiler_room), :act(:trade_tea), :go(:kitchen), :act(:stand_ladder), :until(40),
]

// This leaves the boiler alone, hides from Gus, and signs for the parcel.
pub const sneaky: List<Direction> = [
  :go(:bakery), :until(14), :act(:rescue_rolls), :go(:first_landing), :act(:swap_roll),
  :go(:bedroom), :act(:return_shoe), :go(:roof), :until(24), :act(:shut_roof_door),
  :go(:lobby), :act(:take_ladder), :go(:bedroom), :until(32), :go(:kitchen),
  :act(:stand_ladder), :act(:put_clock_back), :go(:lobby), :until(37), :act(:sign_for_parcel),
  :until(40),
]

// Routines that are cut from a morning. Each stretch has a name, and its first and last minutes.
pub fn book_of(stretches: [(Str, Int, Int)], script: List<Direction> = neighbourly) -> Playbook {
  lived = played(script)
  var book = Playbook()
  for (name, first, last) in stretches { book.save(name, lived, first, last) }

  book
}

// The work in the sneaky morning. Left alone, these win.
pub fn four_routines() -> Playbook {
  book_of([("Shoe", 14, 18), ("Door", 24, 24), ("Ladder", 28, 34), ("Parcel", 37, 37)], sneaky)
}
