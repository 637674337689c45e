// Making an edit in the playbook, and taking it back.
import ./edits { Refusal }
import ./routines { Playbook, Routine }

// Each number is a step's index. A join names the routine that the player was told comes next.
pub type Edit =
  | rename(typed: Text)
  | trim_before(Int)
  | trim_after(Int)
  | add_wait_before(Int)
  | remove_wait(Int)
  | split_before(Int)
  | join(next: Routine?)

// The routines that an edit touched, as it found them and as it left them.
pub type Revision {
  change: Edit,
  pub readonly before: List<Routine>,
  pub readonly after: List<Routine>,
}
  claim routines.have_own_ids(@before) and routines.have_own_ids(@after)

// `seen` is the routine as the player saw it, and `running` is one that's partway through its
// steps.
pub fn revise(edit book: Playbook, seen: Routine, change: Edit, running: Routine?) -> Revision {
  claim if fails { identical(book, old book) }

  // It changes just the routines that it says, starting from what they are now.
  claim if succeeds { is_exchange(old book, book, result.before, result.after) }
  claim if succeeds {
    every routine in result.before { old book.routines.has(routine) and running?.id != routine.id }
  }

  claim if succeeds {
    every routine: Routine {
      result.before.has(routine)
        == (routine == seen or (change is :join(_) and (old book).next_after(seen) == routine))
    }
  }

  claim if succeeds { result.can_undo(book) }

  check_can_edit(seen, running)
  if not book.routines.has(seen) { fail Refusal.changed_elsewhere }
  var before: List<Routine> = [seen]
  after: List<Routine> = match change {
    :rename(typed) => [edits.renamed(seen, typed)]
    :trim_before(index) => [edits.trimmed_before(seen, index)]
    :trim_after(index) => [edits.trimmed_after(seen, index)]
    :add_wait_before(index) => [edits.with_wait(seen, index)]
    :remove_wait(index) => [edits.without_wait(seen, index)]
    :split_before(index) => {
      (first, second) = edits.split(seen, index, book.unused_id())
      [first, second]
    }
    :join(offered) => {
      if not seen.is_ticked { fail Refusal.unticked }
      if book.next_after(seen) != offered { fail Refusal.changed_elsewhere }
      next = offered else fail Refusal.nothing_to_join
      check_can_edit(next, running)
      before.push(next)
      [edits.joined(seen, next)]
    }
  }

  book.exchange(before, after)
  Revision { change, before, after }
}

fn check_can_edit(routine: Routine, running: Routine?) {
  if running?.id == routine.id { fail Refusal.under_way(routine.name) }
}

spec fn is_exchange(was: Playbook, now: Playbook, left: [Routine], came: [Routine]) -> Bool {
  every routine: Routine {
    now.routines.has(routine)
      == (came.has(routine) or (was.routines.has(routine) and not left.has(routine)))
  }
}

pub fn Revision.describe(self) -> Text {
  name = @before[0].name
  match @change {
    :rename(_) => "Renamed “{name}” to “{@after[0].name}”."
    :trim_before(_) | :trim_after(_) => "Trimmed “{name}”."
    :add_wait_before(_) => "Added a wait to “{name}”."
    :remove_wait(_) => "Removed a wait from “{name}”."
    :split_before(_) => "Split “{@after[1].name}” from “{name}”."
    :join(_) => "Joined “{name}” to “{@before[1].name}”."
  }
}

pub fn Revision.touches(self, id: Int) -> Bool {
  @before.any(routine => routine.id == id) or @after.any(routine => routine.id == id)
}

// Whether the routines that it touched are still as it left them.
pub fn Revision.can_undo(self, book: Playbook) -> Bool {
  @after.all(routine => book.routines.has(routine))
    and book.routines.all(routine => not @touches(routine.id) or @after.has(routine))
}

pub fn Revision.undo(self, edit book: Playbook) {
  claim succeeds == @can_undo(old book)
  claim if fails { identical(book, old book) }
  claim if succeeds { is_exchange(old book, book, @after, @before) }

  // It never overwrites a later change, or brings back a routine that has since been forgotten.
  claim every routine in old book.routines { book.routines.has(routine) or @after.has(routine) }
  claim every routine in @after { fails or old book.routines.has(routine) }

  if not @can_undo(book) { fail Refusal.changed_elsewhere }
  book.exchange(@after, @before)
}
