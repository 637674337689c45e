// A routine's row of the timeline.
import ../game
import ../rules/clock
import ../rules/routines { Routine }
import ./symbols { StepCell }
import ./timeline { Span, Track }

pub view RoutineLane(routine: Routine) {
  <div class="lane routine">
    <div><span class="name">{routine.name}</span></div>
    <Track>
      if game.playbook.approach(routine) is :walk(minutes) and minutes > 0 {
        <Span
          class="approach"
          start={routine.start - minutes}
          minutes={minutes}
          data-tip="Walking there"
        ></Span>
      }
      <Block routine={routine}/>
      <Remark routine={routine}/>
    </Track>
  </div>
}

view Block(routine: Routine) {
  live done = game.steps_done(routine)
  live is_stopped = game.report_on(routine) is some(report) and report.is_stop()

  <Span class="block" start={routine.start} minutes={routine.steps.size}>
    for i, step in routine.steps key i {
      <StepCell
        step={step}
        minute={routine.start + i}
        class.done={i < @done}
        class.failed={@is_stopped and i == @done}
      />
    }
  </Span>
}

// What went wrong today, or else what's bound to.
fn trouble(routine: Routine) -> Text? {
  if game.report_on(routine) is some(report) and report.outcome != :finished {
    return game.explain(report)
  }

  match game.playbook.approach(routine) {
    :overlaps(other) => "Overlaps “{other}”."
    :too_far(minutes) => "Needs {minutes.with_noun("minute", "minutes")} to walk here."
    :walk(_) => none
  }
}

// The remark goes on whichever side of the block has more room.
view Remark(routine: Routine) {
  text = trouble(routine) else return
  (before, after) = (routine.start - clock.waking, clock.landing - routine.end())

  if max(before, after) < 6 {
    <p class="remark below">{text}</p>
  } else if after >= before {
    <Span class="remark" start={routine.end()} minutes={after}>{text}</Span>
  } else {
    <Span class="remark before" start={clock.waking} minutes={before}>{text}</Span>
  }
}
