// "Do it now" moves a routine to the first minute at which you could begin it. Nothing here looks
// at the residents, so it's never refused because a step would fail.
import ./clock
import ./day { Day }
import ./deeds { Step }
import ./places { Place }
import ./routines { Playbook, Routine }
import ./world { World }

pub type Refusal = under_way(name: Text) | gone | past_landing(name: Text) | behind(other: Routine)

pub fn Refusal.explain(self) -> Text {
  match self {
    :under_way(name) => "“{name}” is partway through its steps. Let it finish, or take over."
    :gone => routines.gone_notice
    :past_landing(name) => "There’s no time to finish “{name}” by {clock.time(clock.landing)}."
    :behind(other) =>
      "“{other.name}” starts at {clock.time(other.start)} and is in the way, so untick it first."
  }
}

// Returns the routine as it then is.
pub fn move_and_tick(edit book: Playbook, id: Int, today: Day) -> Routine {
  spec minute = today.morning.now().minute
  spec you = today.morning.now().you
  claim succeeds
    == (today.running is none and any was in old book.routines {
      was.id == id
        and minute + was.minutes_from(you) + was.steps.size <= 40
        and not is_held_up(old book, today, was, minute + was.minutes_from(you))
    })

  claim if fails { identical(book, old book) }

  // Only that routine changes, and only in its start and its tick.
  claim book.routines.size == old book.routines.size
  claim every i, was in old book.routines {
    if succeeds and was.id == id {
      book.routines[i] == result
        and result == Routine { ..was, start: result.start, is_ticked: true }
    } else {
      book.routines[i] == was
    }
  }

  claim if succeeds { result.start == minute + result.minutes_from(you) }

  // It's never put behind the clock, where it would wait for next Tuesday.
  claim if succeeds { not today.waits_for_next_tuesday(result) }

  // Unless it has just stopped there, it's the very next routine to begin.
  claim if succeeds and today.stop_of(result) is none {
    every other in book.routines {
      other == result or not is_to_come(today, other) or routines.goes_before(result, other)
    }
  }

  if today.running is some(other) { fail Refusal.under_way(book.name_of(other)) }
  routine = book.find(id) else fail Refusal.gone
  now = today.morning.now()
  start = now.minute + routine.minutes_from(now.you)
  if start + routine.steps.size > clock.landing { fail Refusal.past_landing(routine.name) }

  moved = Routine { ..routine, start, is_ticked: true }
  if today.stop_of(moved) is none and routine_ahead_of(moved, book, today) is some(other) {
    fail Refusal.behind(other)
  }

  prove not is_held_up(book, today, moved, start)
  book.move(id, start)
  book.set_ticked(id, true)
  moved
}

fn routine_ahead_of(moved: Routine, book: Playbook, today: Day) -> Routine? {
  claim if result is some(first) { book.routines.has(first) and is_ahead(today, first, moved) }

  claim every other in book.routines {
    if is_ahead(today, other, moved) {
      result is some(first) and not routines.goes_before(other, first)
    }
  }

  next = try today.next_to_begin(book.plan().filter(other => other.id != moved.id))
  if (next.start, next.id) < (moved.start, moved.id) { next } else { none }
}

spec fn is_to_come(today: Day, routine: Routine) -> Bool {
  routine.is_ticked
    and routine.start >= today.morning.now().minute
    and today.report_on(routine) is none
}

// That one other routine would begin before the moved one.
spec fn is_ahead(today: Day, other: Routine, moved: Routine) -> Bool {
  other.id != moved.id and is_to_come(today, other) and routines.goes_before(other, moved)
}

// The whole rule for `behind`: with that start, some routine would be ahead of this one, which
// hasn't just stopped there. It's spelt out, so that a slip in `is_ahead` or `stop_of` can't get
// in.
spec fn is_held_up(book: Playbook, today: Day, was: Routine, start: Int) -> Bool {
  has_stopped_there = any report in today.reports {
    report.routine.id == was.id
      and report.routine.start == start
      and report.routine.steps == was.steps
      and report.outcome is :unmet(_) | :busy_with(_)
  }

  not has_stopped_there and any other in book.routines {
    other.id != was.id
      and is_to_come(today, other)
      and (other.start < start or (other.start == start and other.id < was.id))
  }
}

// The walk that `move_and_tick` allows for is the shortest. It's over just when you're where the
// first step can be taken, each minute of going straight there takes one off, and no walk takes off
// more.
pub proof fn no_walk_is_quicker(routine: Routine, from: Place, to: Place) {
  claim (routine.minutes_from(from) == 0) == routine.steps[0].needs()[0].holds(World { you: from })
  claim routine.minutes_from(from.toward(routine.steps[0].place))
    == max(0, routine.minutes_from(from) - 1)
  claim if (Step { deed: :walk, place: to }).first_unmet(World { you: from }) is none {
    routine.minutes_from(to) >= routine.minutes_from(from) - 1
  }
}
