// The offer to undo this tab's latest edit. It lasts until a routine that the edit touched is
// changed in any tab, or is run in this one.
import ./rules/day { Day }
import ./rules/revisions { Revision }
import ./rules/routines { Playbook }

pub var offered: Revision? = none

// An edit that changed nothing leaves the last offer as it was.
pub fn offer(revision: Revision) {
  if revision.before != revision.after { @offered = revision }
}

pub fn end_if_changed(book: Playbook) {
  if @offered is some(revision) and not revision.can_undo(book) { @offered = none }
}

// `reported` is how many reports the day had before the clock moved. A routine that it has just run
// is under way, or has one of the reports after those.
pub fn end_if_run(today: Day, reported: Int) {
  revision = @offered else return
  has_begun = today.running is some(routine) and revision.touches(routine.id)
  has_ended = today.reports[reported..].any(report => revision.touches(report.routine.id))
  if has_begun or has_ended { @offered = none }
}
