// Mornings that were worked out by hand, for tests to share.
import ./deeds { Deed, Step }
import ./morning { Morning }
import ./places { Place }

pub type Direction = go(Place) | act(Deed) | until(Int)

pub fn steps_of(script: [Direction]) -> List<Step> {
  var steps = List<Step>(), place = Place.home
  for direction in script {
    match direction {
      :go(goal) => while place != goal {
        place = place.toward(goal)
        steps.push(Step { deed: :walk, place })
      }
      :act(deed) => steps.push(Step { deed, place })
      :until(minute) => while 10 + steps.size < minute { steps.push(Step { deed: :wait, place }) }
    }
  }

  steps
}

pub fn played(script: [Direction]) -> Morning {
  steps = steps_of(script)
  lived = morning.replay(steps)
  expect lived.steps() == steps
  lived
}

// What the player is told on trying the deed at the end of the script.
pub fn refusal(script: [Direction], deed: Deed) -> Text {
  now = played(script).now()
  need = Step { deed, place: now.you }.first_unmet(now) else return "allowed"
  need.explain(now)
}

// This lights the boiler early, and borrows the ladder back with tea.
pub const neighbourly: List<Direction> = [
  :go(:boiler_room), :act(:kick_boiler), :go(:bakery), :act(:rescue_rolls),
  :go(:first_landing), :act(:swap_roll), :go(:bedroom), :act(:return_shoe),
  :go(:lobby), :act(:take_ladder), :go(:kitchen), :act(:stand_ladder), :act(:put_clock_back),
  :go(:roof), :act(:shut_roof_door), :go(:home), :act(:make_tea),
  :go(:boiler_room), :act(:trade_tea), :go(:kitchen), :act(:stand_ladder), :until(40),
]

// This leaves the boiler alone, hides from Gus, and signs for the parcel.
pub const sneaky: List<Direction> = [
  :go(:bakery), :until(14), :act(:rescue_rolls), :go(:first_landing), :act(:swap_roll),
  :go(:bedroom), :act(:return_shoe), :go(:roof), :until(24), :act(:shut_roof_door),
  :go(:lobby), :act(:take_ladder), :go(:bedroom), :until(32), :go(:kitchen),
  :act(:stand_ladder), :act(:put_clock_back), :go(:lobby), :until(37), :act(:sign_for_parcel),
  :until(40),
]
