// One Tuesday so far. Its fields can only be changed here, by taking a step.
import ./clock
import ./deeds { Step }
import ./needs { Need }
import ./scenes { Scene }
import ./world { World }

// A minute that has been lived: the step, what happened as it ended, and the world after that.
pub data Turn { step: Step, scenes: List<Scene>, world: World }

// The minute at which the step began.
pub fn Turn.minute(self) -> Int { @world.minute - 1 }

pub fn play_turn(before: World, step: Step) -> Turn {
  require not before.is_over()
  claim result.step == step and result.world.minute == before.minute + 1

  var after = before
  step.apply(edit after)
  happened = scenes.pass_minute(edit after)
  Turn { step, scenes: happened, world: after }
}

pub type Morning { pub readonly turns: List<Turn> }
  claim @turns.size <= clock.length
  // Each minute follows from the minute before it and from one possible step, and from nothing
  // else.
  claim every i in 0..@turns.size { follows(world_after(@turns, i), @turns[i]) }
  claim world_after(@turns, @turns.size).minute == clock.waking + @turns.size

spec fn follows(before: World, turn: Turn) -> Bool {
  not before.is_over()
    and turn.step.first_unmet(before) is none
    and turn == play_turn(before, turn.step)
}

fn world_after(turns: [Turn], count: Int) -> World {
  require 0 <= count <= turns.size

  if count == 0 { World {} } else { turns[count - 1].world }
}

pub fn Morning.new() -> Morning { Morning { turns: [] } }

pub fn Morning.now(self) -> World { world_after(@turns, @turns.size) }

pub fn Morning.at(self, minute: Int) -> World {
  require clock.waking <= minute <= @now().minute
  claim result
    == if minute == clock.waking { World {} } else { @turns[minute - clock.waking - 1].world }

  world_after(@turns, minute - clock.waking)
}

pub fn Morning.a_minute_ago(self) -> World { world_after(@turns, max(0, @turns.size - 1)) }

pub fn Morning.steps(self) -> List<Step> { @turns.map(turn => turn.step) }

// Takes the step, or else returns the first of its needs that doesn't hold.
pub fn Morning.attempt(edit self, step: Step) -> Need? {
  require not @now().is_over()
  claim result == step.first_unmet(old @now())
  claim if result is none { @turns == old @turns + [play_turn(old @now(), step)] }
  claim if result is not none { identical(self, old self) }

  unmet = step.first_unmet(@now())
  if unmet is none { @turns.push(play_turn(@now(), step)) }
  unmet
}

// Plays the steps from waking, as far as they're possible.
pub fn replay(steps: [Step]) -> Morning {
  var replayed = Morning()
  for step in steps {
    if replayed.now().is_over() or replayed.attempt(step) is not none { break }
  }

  replayed
}

// Two mornings that begin with the same steps are the same for as long as their steps are.
pub proof fn same_steps_make_same_morning(a: Morning, b: Morning, count: Int) {
  require 0 <= count <= a.turns.size and count <= b.turns.size
  require every i in 0..count { a.turns[i].step == b.turns[i].step }
  claim every i in 0..count { a.turns[i] == b.turns[i] }

  if count > 0 { same_steps_make_same_morning(a, b, count - 1) }
}
