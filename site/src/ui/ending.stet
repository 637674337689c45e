// 8:40. This covers only the picture, so that routines can still be saved before the morning goes.
import icons { Icon }
import ../art/toast { Fall }
import ../game
import ../rules/world { World }
import ../words/verdict

pub view Ending() {
  <Landing now={game.now}>
    <p>{verdict.reason(game.now)}</p>
    <button class="primary" autofocus on.click={game.wake()}>
      <Icon name={icons.alarm_clock}/>"Wake up again"
    </button>
  </Landing>
}

pub view Landing(now: World, children: view()) {
  <div class="ending">
    <section aria-label="8:40">
      <Fall now={now}/>
      <div>
        <h2>{verdict.headline(now)}</h2>
        children()
      </div>
    </section>
  </div>
}
