// 8:40. This covers only the picture, so that routines can still be saved before the morning goes.
import icons { Icon }
import ../art/toast { Fall }
import ../game
import ../rules/day { Report }
import ../rules/world { World }
import ../saving
import ../words/verdict
import ./autopilot
import ./editor { EditButton }

pub view Ending(on.bow) {
  // No button gets the focus, since a key that was meant for the clock would press it.
  <Landing now={game.now} tabindex="-1" autofocus>
    <p>{verdict.reason(game.now)}</p>
    if game.now.is_won() {
      <button class="primary" on.click={on.bow()}>
        <Icon name={icons.drama}/>"Take a bow"
      </button>
    } else if game.first_stop is some(report) {
      <FirstStop report={report}/>
    }
    <button class.primary={not game.now.is_won()} on.click={game.wake()}>
      <Icon name={icons.alarm_clock}/>"Wake up again"
    </button>
  </Landing>
}

view FirstStop(report: Report) {
  <div class="first-stop">
    <p><b>"{autopilot.stop_headline(report)}: "</b>{game.explain(report)}</p>
    if saving.playbook.find(report.routine.id) is some(routine) {
      <EditButton class="small" routine={routine}/>
    }
  </div>
}

pub view Landing(now: World, children: view(), ...section) {
  <div class="ending">
    <section aria-label="8:40" ...>
      <Fall now={now}/>
      <div>
        <h2>{verdict.headline(now)}</h2>
        children()
      </div>
    </section>
  </div>
}
