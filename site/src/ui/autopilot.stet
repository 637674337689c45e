// What the routines are up to, in words.
import icons { Icon }
import ../game
import ../rules/clock
import ../rules/day { Cue, Report }
import ./once_button { OnceButton }

pub view Autopilot(cue: Cue) {
  <div class="autopilot">
    match cue {
      :set_off(routine) => {
        <b>"On the way to “{routine.name}”"</b>
        <p>"It starts at {clock.time(routine.start)}."</p>
      }
      :perform(routine) => {
        done = game.now.minute - routine.start
        <b>"“{routine.name}” is running"</b>
        <p>"Step {done + 1} of {routine.steps.size}: {routine.steps[done].describe()}"</p>
      }
    }
    <div class="row">
      <OnceButton class="small" on.press={game.take_over()}>
        <Icon name={icons.hand}/>"Take over"
      </OnceButton>
      if not game.is_running {
        <OnceButton class="small primary" on.press={game.carry_on()}>"Carry on"</OnceButton>
      }
    </div>
  </div>
}

pub view StopNotice(report: Report) {
  <div class="stop" role="alert">
    <b>"“{report.routine.name}” stopped at {clock.time(report.minute())}"</b>
    <p>"Step {report.done + 1}: {report.routine.steps[report.done].describe()}"</p>
    <p class="why">{game.explain(report)}</p>
  </div>
}
