// A routine's row of the timeline.
import icons { Icon }
import widgets/toasts
import ../game
import ../planning
import ../rules/clock
import ../rules/routines { Routine }
import ../saving
import ./block { Block, Drag }
import ./editor { EditButton }
import ./once_button { OnceButton }
import ./track { Span, Track }

action forget(id: Int) {
  overlap if running

  routine =
    planning.forget_routine(id) else return toasts.show(routines.gone_notice, kind: :warning)

  if await toasts.show_with_button("Forgot “{routine.name}”.", "Undo") {
    planning.restore_routine(routine)
  }
}

// Each toast goes with the action that's waiting on it.
pub fn end_undo_offers() { forget.stop() }

fn do_now(routine: Routine) {
  planning.do_now(routine.id) catch refusal { toasts.show(refusal.explain(), kind: :warning) }
}

pub view RoutineLane(routine: Routine) {
  var drag: Drag? = none

  <div class="lane routine" class.unticked={not routine.is_ticked}>
    <RoutineTools routine={routine}/>
    <Track>
      if @drag is none {
        if saving.playbook.approach(routine) is some(:walk(minutes)) and minutes > 0 {
          <Span
            class="approach"
            start={routine.start - minutes}
            minutes={minutes}
            data-tip="Walking there"
          ></Span>
        }
        if trouble(routine) is some(text) {
          <Remark routine={routine} text={text}/>
        } else if game.waits_for_next_tuesday(routine) {
          <Remark routine={routine} text="Waits for next Tuesday." is_calm={true}/>
        }
      }
      <Block routine={routine} drag={edit @drag}/>
    </Track>
  </div>
}

view RoutineTools(routine: Routine) {
  live is_locked = game.is_under_way(routine.id)

  <div>
    <input
      type="checkbox"
      aria-label="Run {routine.name}"
      data-tip="Run this routine"
      disabled={@is_locked}
      checked={routine.is_ticked}
      on.change={planning.set_ticked(routine.id, checked)}
    />
    <span class="name" data-tip={routine.name}>{routine.name}</span>
    <time>{clock.time(routine.start)}</time>
    <OnceButton
      class="do-now"
      aria-label="Do it now: {routine.name}"
      disabled={game.now.is_over()}
      on.press={do_now(routine)}
    >
      "Do it now"
    </OnceButton>
    <Tool
      label="Start {routine.name} earlier"
      symbol={icons.chevron_left}
      disabled={@is_locked}
      on.click={planning.nudge_routine(routine.id, -1)}
    />
    <Tool
      label="Start {routine.name} later"
      symbol={icons.chevron_right}
      disabled={@is_locked}
      on.click={planning.nudge_routine(routine.id, 1)}
    />
    <EditButton class="ghost" aria-label="Edit {routine.name}" routine={routine}/>
    <Tool
      label="Forget {routine.name}"
      symbol={icons.trash_2}
      disabled={@is_locked}
      on.click={forget(routine.id)}
    />
  </div>
}

view Tool(label: Str, symbol: icons.Drawing, ...button) {
  <button class="ghost icon" aria-label={label} ...><Icon name={symbol}/></button>
}

// What went wrong today, or else what's bound to.
fn trouble(routine: Routine) -> Text? {
  if game.report_on(routine) is some(report) and report.outcome != :finished {
    return game.explain(report)
  }

  match try saving.playbook.approach(routine) {
    :overlaps(other) => "Overlaps “{other}”."
    :too_far(minutes) => "Needs {minutes.with_noun("minute", "minutes")} to walk here."
    :walk(_) => none
  }
}

// The remark goes on whichever side of the block has more room.
view Remark(routine: Routine, text: Str, is_calm: Bool = false) {
  (before, after) = (routine.start - clock.waking, clock.landing - routine.end())

  if max(before, after) < 6 {
    <p class="remark below" class.calm={is_calm}>{text}</p>
  } else if after >= before {
    <Span class="remark" class.calm={is_calm} start={routine.end()} minutes={after}>{text}</Span>
  } else {
    <Span class="remark before" class.calm={is_calm} start={clock.waking} minutes={before}>
      {text}
    </Span>
  }
}
