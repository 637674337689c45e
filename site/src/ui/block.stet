// A routine's steps on the timeline, which are moved by dragging or by the arrow keys.
import ../art/symbols { StepCell }
import ../game
import ../planning
import ../rules/clock
import ../rules/routines { Routine }
import ./track { Span }

// Where the pointer took hold of a block, and the start that it has been pulled to.
pub data Drag { from_x: F64, start: Int }

// The mouse can point at each step, but the keyboard's focus is on the whole block.
fn in_words(routine: Routine) -> Text {
  steps =
    List.filled_by(routine.steps.size, i => symbols.caption(routine.steps[i], routine.start + i))
  "{routine.name}: {steps.join(" · ")}"
}

pub view Block(routine: Routine, edit drag: Drag?) {
  live done = game.steps_done(routine)
  live is_stopped = game.stop_of(routine) is not none
  live start = @drag?.start else routine.start

  fn grab(event: PointerEvent) {
    game.pause()
    if event.button == 0 and not game.is_under_way(routine.id) {
      @drag = Drag { from_x: event.client_x, start: routine.start }
    }
  }

  fn pull(event: PointerEvent) {
    held = @drag else return
    columns = (event.client_x - held.from_x) * F64(routine.steps.size) / event.width
    minutes = columns.round().to_int_clamped(-clock.length, clock.length)
    @drag = Drag { ..held, start: routine.starting_near(routine.start + minutes).start }
  }

  fn let_go() {
    if @drag is some(held) and held.start != routine.start {
      planning.move_routine(routine.id, held.start)
    }

    @drag = none
  }

  <Span
    class="block"
    start={@start}
    minutes={routine.steps.size}
    role="slider"
    tabindex="0"
    aria-label="Start of {routine.name}"
    aria-valuemin={clock.waking}
    aria-valuemax={clock.landing - routine.steps.size}
    aria-valuenow={@start}
    aria-valuetext={clock.time(@start)}
    data-tip={in_words(routine)}
    on.pointerdown={grab(event)}
    on.pointermove={pull(event)}
    on.pointerup={let_go()}
    on.pointercancel={@drag = none}
    on.keydown.escape={@drag = none}
    on.keydown.left.prevent={planning.nudge_routine(routine.id, -1)}
    on.keydown.right.prevent={planning.nudge_routine(routine.id, 1)}
  >
    for i, step in routine.steps key i {
      <StepCell
        step={step}
        minute={@start + i}
        class.done={i < @done}
        class.failed={@is_stopped and i == @done}
      />
    }
  </Span>
}
