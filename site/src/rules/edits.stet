// Reworking a routine without living it again. Nothing here looks at the residents, so an edit is
// never refused because a step would fail.
import ./clock
import ./deeds { Step }
import ./places { Place }
import ./routines { Routine }
import ./suggestion

pub type Refusal =
  | changed_elsewhere
  | under_way(name: Text)
  | nothing_before
  | nothing_after
  | not_a_wait
  | wait_at_end
  | past_landing
  | unticked
  | nothing_to_join
  | overlaps(other: Text)
  | too_far(other: Text, minutes: Int)

pub fn Refusal.explain(self) -> Text {
  match self {
    :changed_elsewhere => "Another tab has just changed your routines. Have another look first."
    :under_way(name) => "“{name}” is partway through its steps, so it can’t be edited or joined."
    :nothing_before => "There’s no step before this one."
    :nothing_after => "There’s no step after this one."
    :not_a_wait => "This step isn’t a wait."
    :wait_at_end => "This wait isn’t between two steps."
    :past_landing => "Another wait would run it past {clock.time(clock.landing)}."
    :unticked => "Only a ticked routine can be joined."
    :nothing_to_join => "There’s no ticked routine after this one to join it to."
    :overlaps(other) => "It overlaps “{other}”, so they can’t be joined."
    :too_far(other, minutes) => "There’s too little time to walk to “{other}”, which takes {minutes.with_noun("minute", "minutes")}."
  }
}

pub fn renamed(routine: Routine, typed: Str) -> Routine {
  claim result == Routine { ..routine, name: result.name }

  Routine { ..routine, name: suggestion.chosen_name(typed, routine.steps) }
}

// Each of the part's steps is in the whole, at the same minute.
spec fn is_part_of(part: Routine, whole: Routine) -> Bool {
  whole.start <= part.start
    and part.end() <= whole.end()
    and every i in 0..part.steps.size { part.steps[i] == whole.steps[part.start - whole.start + i] }
}

spec fn has_same_row(a: Routine, b: Routine) -> Bool {
  a.id == b.id and a.name == b.name and a.is_ticked == b.is_ticked
}

pub fn trimmed_before(routine: Routine, index: Int) -> Routine {
  require 0 <= index < routine.steps.size
  claim fails == (index == 0)
  claim if succeeds {
    is_part_of(result, routine) and has_same_row(result, routine)
  }

  claim if succeeds {
    result.start == routine.start + index and result.end() == routine.end()
  }

  if index == 0 { fail Refusal.nothing_before }
  Routine { ..routine, steps: routine.steps[index..], start: routine.start + index }
}

pub fn trimmed_after(routine: Routine, index: Int) -> Routine {
  require 0 <= index < routine.steps.size
  claim fails == (index == routine.steps.size - 1)
  claim if succeeds {
    is_part_of(result, routine) and has_same_row(result, routine)
  }

  claim if succeeds {
    result.start == routine.start and result.steps.size == index + 1
  }

  if index == routine.steps.size - 1 { fail Refusal.nothing_after }
  Routine { ..routine, steps: routine.steps[..index + 1] }
}

// The two differ only by a wait at that index, which puts the later steps off by a minute.
spec fn has_extra_wait(longer: Routine, shorter: Routine, index: Int) -> Bool {
  has_same_row(longer, shorter)
    and longer.start == shorter.start
    and longer.steps.size == shorter.steps.size + 1
    and longer.steps.get(index)?.deed == :wait
    and every i in 0..shorter.steps.size { shorter.steps[i] == longer.steps[i + Int(i >= index)] }
}

pub fn with_wait(routine: Routine, index: Int) -> Routine {
  require 0 <= index < routine.steps.size
  claim succeeds == (index > 0 and routine.end() < 40)
  claim if succeeds {
    has_extra_wait(result, routine, index)
      and result.steps[index].place == routine.steps[index - 1].place
  }

  if index == 0 { fail Refusal.nothing_before }
  if routine.end() == clock.landing { fail Refusal.past_landing }
  var steps = routine.steps
  steps.insert(index, Step { deed: :wait, place: routine.steps[index - 1].place })
  Routine { ..routine, steps }
}

pub fn without_wait(routine: Routine, index: Int) -> Routine {
  require 0 <= index < routine.steps.size
  claim succeeds == (0 < index < routine.steps.size - 1 and routine.steps[index].deed == :wait)
  claim if succeeds { has_extra_wait(routine, result, index) }

  if routine.steps[index].deed != :wait { fail Refusal.not_a_wait }
  if index == 0 or index == routine.steps.size - 1 { fail Refusal.wait_at_end }
  var steps = routine.steps
  _ = steps.remove(index)
  Routine { ..routine, steps }
}

pub fn split(routine: Routine, index: Int, new_id: Int) -> (Routine, Routine) {
  require 0 <= index < routine.steps.size
  claim fails == (index == 0)

  // Between them the parts have every step, at its old minute.
  claim if succeeds {
    (first, second) = result
    is_part_of(first, routine)
      and is_part_of(second, routine)
      and first.start == routine.start
      and first.end() == second.start
      and second.start == routine.start + index
      and second.end() == routine.end()
      and has_same_row(first, routine)
      and second.id == new_id
      and second.is_ticked == routine.is_ticked
  }

  rest = trimmed_before(routine, index)
  (
    trimmed_after(routine, index - 1),
    Routine { ..rest, id: new_id, name: suggestion.name(rest.steps) },
  )
}

// What the timeline does with a free minute, if you're at that place.
spec fn step_before(next: Routine, place: Place, minute: Int) -> Step {
  if next.start - minute <= next.minutes_from(place) {
    Step { deed: :walk, place: place.toward(next.steps[0].place) }
  } else {
    Step { deed: :wait, place }
  }
}

pub fn joined(first: Routine, next: Routine) -> Routine {
  spec left_at = first.steps[first.steps.size - 1].place
  claim succeeds == (first.end() + next.minutes_from(left_at) <= next.start)
  claim if succeeds {
    is_part_of(first, result)
      and is_part_of(next, result)
      and result.start == first.start
      and result.end() == next.end()
      and has_same_row(result, first)
  }

  claim if succeeds {
    every i in first.steps.size..next.start - first.start {
      result.steps[i] == step_before(next, result.steps[i - 1].place, first.start + i)
    }
  }

  // The gap never leaves you short of where the later routine begins.
  claim if succeeds {
    next.minutes_from(result.steps[next.start - first.start - 1].place) == 0
  }

  if first.end() > next.start { fail Refusal.overlaps(next.name) }
  var steps = first.steps, place = first.steps[first.steps.size - 1].place
  walk = next.minutes_from(place)
  if first.end() + walk > next.start { fail Refusal.too_far(next.name, walk) }

  for minute in first.end()..next.start {
    invariant steps.size == minute - first.start and place == steps[steps.size - 1].place
    invariant next.minutes_from(place) == min(walk, next.start - minute)
    invariant every i in first.steps.size..steps.size {
      steps[i] == step_before(next, steps[i - 1].place, first.start + i)
    }

    if minute < next.start - walk {
      steps.push(Step { deed: :wait, place })
    } else {
      place = place.toward(next.steps[0].place)
      steps.push(Step { deed: :walk, place })
    }
  }

  Routine { ..first, steps: steps + next.steps }
}
