// What the player can do to their routines. Each of these saves its change.
import ./game
import ./rules/do_now
import ./rules/revisions { Edit, Revision }
import ./rules/routines { Routine }
import ./saving
import ./undo

pub fn save_routine(name: Str, first: Int, last: Int) {
  so_far = game.lived
  saving.change(it => it.playbook.save(name, so_far, first, last))
  saving.tell_if_failed("“{name}”")
}

// A routine can't be moved while it's halfway through its steps.
pub fn move_routine(id: Int, start: Int) {
  if not game.is_under_way(id) { saving.change(it => it.playbook.move(id, start)) }
}

// This counts from the saved start, which another tab may have changed.
pub fn nudge_routine(id: Int, minutes: Int) {
  if game.is_under_way(id) { return }
  saving.change(it => {
    if it.playbook.find(id) is some(routine) { it.playbook.move(id, routine.start + minutes) }
  })
}

pub fn set_ticked(id: Int, is_ticked: Bool) {
  saving.change(it => it.playbook.set_ticked(id, is_ticked))
}

pub fn do_now(id: Int) {
  so_far = game.day_so_far()
  routine = saving.change(it => do_now.move_and_tick(edit it.playbook, id, so_far))
  saving.tell_if_failed("The change")
  game.set_off_for(routine)
}

pub fn forget_routine(id: Int) -> Routine? { saving.change(it => it.playbook.forget(id)) }

pub fn restore_routine(routine: Routine) { saving.change(it => it.playbook.restore(routine)) }

pub fn edit_routine(seen: Routine, change: Edit) {
  running = game.day_so_far().running
  undo.offer(saving.change(it => revisions.revise(edit it.playbook, seen, change, running)))
  saving.tell_if_failed("The edit")
}

pub fn undo_edit(revision: Revision) {
  saving.change(it => revision.undo(edit it.playbook))
  saving.tell_if_failed("The undo")
}
