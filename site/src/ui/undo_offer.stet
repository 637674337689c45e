// The latest edit, and a button to take it back.
import widgets/toasts
import ../planning
import ../rules/revisions { Revision }
import ../undo

// The box stays when the offer ends, to keep the focus and to announce the next.
pub view UndoOffer(on.undo) {
  fn take_back(revision: Revision) {
    planning.undo_edit(revision) catch refusal {
      return toasts.show(refusal.explain(), kind: :warning)
    }

    on.undo()
  }

  <div class="undo-offer" role="status" tabindex="-1">
    if undo.offered is some(revision) {
      <p>
        <span>{revision.describe()}</span>
        <button class="small" on.click={take_back(revision)}>"Undo"</button>
      </p>
    }
  </div>
}
