// A routine's row of the timeline.
import ../game
import ../rules/day { Report }
import ../rules/routines { Routine }
import ./symbols { StepCell }
import ./timeline { Span, Track }

pub view RoutineLane(routine: Routine) {
  <div class="lane routine">
    <div><span class="name">{routine.name}</span></div>
    <Track>
      <Span class="block" start={routine.start} minutes={routine.steps.size}>
        for i, step in routine.steps key i { <StepCell step={step} minute={routine.start + i}/> }
      </Span>
    </Track>
  </div>
}
