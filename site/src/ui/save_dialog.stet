// Choosing a stretch of this morning to keep.
import widgets/dialog
import widgets/range_slider { Range }
import widgets/toasts
import ../art/symbols { DeedIcon, StepCell }
import ../game
import ../planning
import ../rules/clock
import ../rules/routines
import ../rules/suggestion
import ../saving

fn suggested_range() -> Range {
  (low, high) = suggestion.minutes_to_keep(game.lived, game.plan)
  Range { low, high }
}

pub view SaveDialog(on.close) {
  var range = suggested_range()
  var name = ""
  live steps = routines.steps_between(game.lived, @range.low, @range.high)
  live usual_name = suggestion.name(@steps)

  fn save() {
    planning.save_routine(suggestion.chosen_name(@name, @steps), @range.low, @range.high)
    if not saving.has_failed {
      toasts.show(
        "Saved for {clock.time(@range.low)} on later Tuesdays. Drag it to change the time.",
        kind: :success,
      )
    }

    on.close()
  }

  <dialog.Dialog class="save" aria-label="Save a routine" on.close={on.close()}>
    <form on.submit={save()}>
      <h2>"Save a routine"</h2>
      <p>
        "On later Tuesdays you’ll walk to its first step in time, and do the rest without thinking."
      </p>
      <div>
        <div class="strip">
          for turn in game.lived.turns key turn.world.minute {
            <StepCell
              step={turn.step}
              minute={turn.minute()}
              class.unchosen={not (@range.low <= turn.minute() <= @range.high)}
            />
          }
        </div>
        if game.lived.turns.size > 1 {
          // The margin puts each thumb under the middle of its step.
          <div style.margin-inline="calc({50.0 / F64(game.lived.turns.size)}% - 16px)">
            <range_slider.Slider
              aria-label="Minutes to keep"
              low_label="First minute"
              high_label="Last minute"
              min={clock.waking}
              max={game.now.minute - 1}
              value={edit @range}
            />
          </div>
        }
      </div>
      <ol>
        for i, step in @steps key i {
          <li class.muted={step.deed.is_idle()}>
            <DeedIcon deed={step.deed}/>"{clock.time(@range.low + i)} {step.describe()}"
          </li>
        }
      </ol>
      <label>
        "Name" <input autofocus maxlength="40" placeholder={@usual_name} value={edit @name}/>
      </label>
      <footer>
        <button type="button" on.click={on.close()}>"Cancel"</button>
        <button class="primary">"Save"</button>
      </footer>
    </form>
  </dialog.Dialog>
}
