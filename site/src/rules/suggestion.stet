// A first guess at the routine that the player wants to save.
import ./clock
import ./deeds { Step }
import ./morning { Morning, Turn }
import ./routines { Routine }

fn is_saved(turn: Turn, plan: [Routine]) -> Bool {
  plan.any(routine => routine.steps.get(turn.minute() - routine.start) == turn.step)
}

// The first and last minutes of the latest work that no routine covers. The walk there is left out,
// since a routine makes its own way to its first step.
pub fn minutes_to_keep(lived: Morning, plan: [Routine]) -> (Int, Int) {
  require not lived.turns.is_empty()

  latest = lived.turns.last_where(turn => turn.step.deed.is_work() and not is_saved(turn, plan))
    else return (clock.waking, lived.now().minute - 1)
  var first = latest.minute()
  for turn in lived.turns[..first - clock.waking].reversed() {
    if is_saved(turn, plan) { break }
    if turn.step.deed.is_work() { first = turn.minute() }
  }

  (first, latest.minute())
}

pub fn name(steps: [Step]) -> Text {
  require not steps.is_empty()

  (steps.last_where(step => step.deed.is_work()) else steps[steps.size - 1]).describe()
}

// What a routine is called, given what the player typed for its name.
pub fn chosen_name(typed: Str, steps: [Step]) -> Text {
  require not steps.is_empty()

  if typed.is_blank() { name(steps) } else { typed.trim() }
}
