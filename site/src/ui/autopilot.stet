// What the routines are up to, in words.
import icons { Icon }
import ../game
import ../rules/clock
import ../rules/day { Cue, Report }
import ../saving
import ./editor { EditButton }
import ./once_button { OnceButton }

pub view Autopilot(cue: Cue) {
  live name = saving.playbook.name_of(cue.routine())

  <div class="autopilot">
    match cue {
      :set_off(routine) => {
        <b>"On the way to “{@name}”"</b>
        <p>"It starts at {clock.time(routine.start)}."</p>
      }
      :perform(routine) => {
        done = game.now.minute - routine.start
        <b>"“{@name}” is running"</b>
        <p>"Step {done + 1} of {routine.steps.size}: {routine.steps[done].describe()}"</p>
      }
    }
    <div class="row">
      <OnceButton class="small" on.press={game.take_over()}>
        <Icon name={icons.hand}/>"Take over"
      </OnceButton>
      if not game.is_running {
        <OnceButton class="small primary" on.press={game.carry_on()}>"Carry on"</OnceButton>
      }
    </div>
  </div>
}

pub fn stop_headline(report: Report) -> Text {
  "“{saving.playbook.name_of(report.routine)}” stopped at {clock.time(report.minute())}"
}

pub view StopNotice(report: Report) {
  <div class="stop" role="alert">
    <b>{stop_headline(report)}</b>
    <p>"Step {report.done + 1}: {report.routine.steps[report.done].describe()}"</p>
    <p class="why">{game.explain(report)}</p>
    if saving.playbook.find(report.routine.id) is some(routine) {
      <EditButton class="small" routine={routine}/>
    }
  </div>
}
