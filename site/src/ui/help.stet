// The first thing that a new player sees, and the help that's there afterwards.
import icons { Icon }
import widgets/dialog
import widgets/shortcuts
import ../art/toast { Fall }
import ../game
import ../rules/clock
import ../rules/world { World }
import ./controls
import ./routine_lane

const usual_ending = World { minute: clock.landing, is_dog_startled: true, is_elbow_jogged: true }

pub view Welcome(on.close) {
  <dialog.Dialog class="help" aria-label="Welcome" on.close={on.close()}>
    <div class="premise">
      <Fall now={usual_ending}/>
      <div>
        <h2>"It’s always Tuesday."</h2>
        <p>
          "A door slams. A dog bolts. At 8:40, Mr Pell’s toast lands butter side down. Then you wake up, and it’s 8:10."
        </p>
        <p><b>"Make it land butter side up."</b></p>
      </div>
    </div>
    <Method/>
    <footer><button class="primary" autofocus on.click={on.close()}>"Wake up"</button></footer>
  </dialog.Dialog>
}

view Method() {
  <ul>
    <li>
      <Icon name={icons.footprints}/>
      <p>
        <b>"Explore. "</b>
        "Click a room to walk there. You can hear the whole building, but you have to be in the room to learn why."
      </p>
    </li>
    <li>
      <Icon name={icons.lightbulb}/>
      <p>
        <b>"Remember. "</b>
        "What you learn stays in your notebook, and gives you new things to try. It has hints, too."
      </p>
    </li>
    <li>
      <Icon name={icons.bookmark_plus}/>
      <p>
        <b>"Rehearse. "</b>
        "Save what works as a routine, and it runs itself. Slide routines along the timeline until they all fit."
      </p>
    </li>
    <li>
      <Icon name={icons.zap}/>
      <p>
        <b>"Seize the moment. "</b>
        "Press a routine’s Do it now to set off for it at once. It keeps its new time on later Tuesdays."
      </p>
    </li>
    <li>
      <Icon name={icons.pencil}/>
      <p>
        <b>"Rework. "</b>
        "Press a routine’s Edit to rename, trim or split it, add or remove a wait, or join it to the next."
      </p>
    </li>
  </ul>
}

pub view Help(on.close) {
  action start_afresh() {
    skip if running

    if await dialog.confirm(
      "Forget everything?",
      detail: "Your notebook, your routines and any winning morning will be lost.",
      accept: "Forget it all",
      is_destructive: true,
    ) {
      routine_lane.end_undo_offers()
      game.forget_everything()
      await on.close()
    }
  }

  <dialog.Dialog class="help" aria-label="How to play" on.close={on.close()}>
    <h2>"How to play"</h2>
    <Method/>
    <shortcuts.Sheet commands={controls.commands}/>
    <footer class="row">
      <button class="ghost" on.click={start_afresh()}>"Start afresh…"</button>
      <button class="primary end" autofocus on.click={on.close()}>"Back to Tuesday"</button>
    </footer>
  </dialog.Dialog>
}
