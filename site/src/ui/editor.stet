// Reworking a routine: choose one of its steps, and then an edit.
import widgets/dialog
import widgets/toasts
import ../art/symbols { DeedIcon }
import ../game
import ../planning
import ../rules/edits { Refusal }
import ../rules/revisions { Edit }
import ../rules/routines { Playbook, Routine }
import ../rules/suggestion
import ../saving
import ./once_button { OnceButton }
import ./undo_offer { UndoOffer }

// Only the id is kept, so the editor always shows the routine as it now is.
var edited_id: Int? = none
live edited = if @edited_id is some(id) { saving.playbook.find(id) } else { none }
pub live is_open = @edited is not none

fn open(routine: Routine) {
  if game.is_under_way(routine.id) {
    return toasts.show(Refusal.under_way(routine.name).explain())
  }

  game.pause()
  @edited_id = routine.id
}

fn close() { @edited_id = none }

// It can still be pressed while the routine is under way, so that it can say why not.
pub view EditButton(routine: Routine, ...button) {
  <button class="edit" class.locked={game.is_under_way(routine.id)} on.click={open(routine)} ...>
    "Edit"
  </button>
}

fn close_if_gone(why: Str) {
  if @edited_id is not none and @edited is none {
    close()
    toasts.show(
      "The routine that you were editing is gone, since {why}.",
      kind: :warning,
      duration: 0s,
    )
  }
}

pub view Editor() {
  task watch_routine {
    restart on @is_open

    close_if_gone("another tab removed it")
  }

  if @edited is some(routine) { <EditDialog key={routine.id} routine={routine}/> }
}

// A refusal stands for as long as the routines are as they were when it was given.
data Refused { why: Text, playbook: Playbook }

view EditDialog(routine: Routine) {
  var picked = game.stop_of(routine)?.done else 0
  var refused: Refused? = none

  // The routine can get shorter while one of its later steps is picked.
  live chosen = min(@picked, routine.steps.size - 1)
  live next = saving.playbook.next_after(routine)

  fn make(change: Edit) {
    planning.edit_routine(routine, change) catch refusal {
      @refused = Refused { why: refusal.explain(), playbook: saving.playbook }
      return
    }

    // The same step stays chosen, if it's still there.
    pick(match change {
      :trim_before(_) => 0
      :add_wait_before(index) => index + 1
      else => @picked
    })
  }

  fn pick(index: Int) {
    @picked = index
    @refused = none
  }

  <dialog.Dialog class="editor" aria-label="Edit a routine" on.close={close()}>
    <header>
      <h2>"Edit “{routine.name}”"</h2>
      <button on.click={close()}>"Close"</button>
    </header>
    <NameForm routine={routine} on.rename={make(:rename(value))}/>
    <Steps routine={routine} chosen={@chosen} on.pick={pick(value)}/>
    <div class="edits">
      <OnceButton on.press={make(:trim_before(@chosen))}>"Trim all before"</OnceButton>
      <OnceButton on.press={make(:trim_after(@chosen))}>"Trim all after"</OnceButton>
      <button on.click={make(:add_wait_before(@chosen))}>"Add a wait before"</button>
      <button on.click={make(:remove_wait(@chosen))}>"Remove this wait"</button>
      <OnceButton on.press={make(:split_before(@chosen))}>"Split before"</OnceButton>
      <OnceButton on.press={make(:join(@next))}>"Join to the next"</OnceButton>
    </div>
    if @refused is some(refused) and refused.playbook == saving.playbook {
      <p class="refusal" role="alert">{refused.why}</p>
    } else {
      <p class="muted guide">
        "Choose a step, and then an edit."
        if @next is some(next) { " The next routine is “{next.name}”." }
      </p>
    }
    <UndoOffer on.undo={close_if_gone("you undid the split that made it")}/>
  </dialog.Dialog>
}

view NameForm(routine: Routine, on.rename: Text) {
  var typed = routine.name

  task follow_name {
    restart on routine.name

    @typed = routine.name
  }

  fn submit() {
    on.rename(@typed)
    if @edited is some(renamed) { @typed = renamed.name }
  }

  <form on.submit={submit()}>
    <label>
      "Name"
      <input maxlength="40" placeholder={suggestion.name(routine.steps)} value={edit @typed}/>
    </label>
    <button>"Rename"</button>
  </form>
}

view Steps(routine: Routine, chosen: Int, on.pick: Int) {
  var first_chosen = chosen
  live stop = game.stop_of(routine)

  task show_chosen {
    restart on chosen

    Window.scroll_into_view("step-{chosen}")
  }

  <div class="steps" role="radiogroup" aria-label="Steps">
    for i, step in routine.steps key i {
      is_stopped = @stop?.done == i
      <div id="step-{i}">
        <label class.stopped={is_stopped}>
          <input
            type="radio"
            name="step"
            aria-describedby={if is_stopped { "why-stopped" } else { none }}
            autofocus={i == @first_chosen}
            checked={i == chosen}
            on.change={on.pick(i)}
          />
          <DeedIcon deed={step.deed}/>{symbols.caption(step, routine.start + i)}
        </label>
        if is_stopped and @stop is some(report) {
          <p class="why" id="why-stopped">"It stopped here. {game.explain(report)}"</p>
        }
      </div>
    }
  </div>
}
