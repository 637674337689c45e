// Moving a routine to the first minute at which you could begin it. Nothing here looks at the
// residents, so it's never refused because a step would fail.
import ./clock
import ./day { Day }
import ./routines { Playbook, Routine }

pub type Refusal = under_way(name: Text) | gone | past_landing(name: Text)

pub fn Refusal.explain(self) -> Text {
  match self {
    :under_way(name) => "“{name}” is partway through its steps. Let it finish, or take over."
    :gone => "Another tab has just removed that routine."
    :past_landing(name) => "There’s no time to finish “{name}” by {clock.time(clock.landing)}."
  }
}

// Moves and ticks the routine, and returns it as it then is.
pub fn schedule(edit book: Playbook, id: Int, today: Day) -> Routine {
  if today.running is some(other) { fail Refusal.under_way(book.name_of(other)) }
  routine = book.find(id) else fail Refusal.gone
  now = today.morning.now()
  start = now.minute + routine.minutes_from(now.you)
  if start + routine.steps.size > clock.landing { fail Refusal.past_landing(routine.name) }

  book.move(id, start)
  book.set_placed(id, true)
  Routine { ..routine, start, is_placed: true }
}
