// The winning morning, played again from its steps, with the curtains up.
import widgets/toasts
import ../art/stage { Stage }
import ../rules/clock
import ../rules/deeds { Step }
import ../rules/morning
import ../waltz
import ../words/retelling
import ./ending { Landing }

var has_music = true
var bars_played = 0

fn hold(bars: Int) {
  for _ in 0..bars {
    if @has_music { waltz.play_bar(@bars_played) }
    @bars_played += 1
    await sleep(waltz.bar_length)
  }
}

pub view Performance(steps: List<Step>, on.close) {
  var played = 0
  var encores = 0
  live lived = morning.replay(steps[..@played])
  live beats = retelling.beats(@lived)

  task perform {
    restart on @encores

    @played = 0
    @bars_played = 0
    await hold(2)
    while @played < steps.size {
      told = @beats.size
      @played += 1
      if @played == steps.size { break }

      // A minute that has something to read is held for a second bar.
      await hold(if @beats.size > told { 2 } else { 1 })
    }

    if @has_music { waltz.play_ending() }
  }

  <main class="light game theatre">
    <header class="top">
      <h1>"One Effortless " <em>"Tuesday"</em></h1>
      <div class="controls">
        <p class="clock"><strong>{clock.time(@lived.now().minute)}</strong></p>
        <label><input type="checkbox" role="switch" checked={edit @has_music}/>"Music"</label>
        <button disabled={@played == steps.size} on.click={@played = steps.size}>
          "Skip to the toast"
        </button>
        <button autofocus on.click={on.close()}>"Leave"</button>
      </div>
    </header>
    <div class="stage">
      <Stage lived={@lived} has_spotlight={@lived.now().minute < 37}/>
      <div class="curtains" class.drawn={@played == 0}></div>
      if @lived.now().is_over() {
        <Landing now={@lived.now()}>
          <p>
            "Madame’s parcel turns out to be marmalade, and she has nobody to share it with. Then, for the first time, it’s 8:41. Tomorrow is Wednesday."
          </p>
          <button class="primary" on.click={@encores += 1}>"Encore"</button>
        </Landing>
      }
    </div>
    <aside class="side-panel">
      <ol class="programme" aria-label="The retelling" aria-live="polite" follow={@played}>
        <li>
          <time>{clock.time(clock.waking)}</time><span>"You wake, as if for the first time."</span>
        </li>
        for i, beat in @beats key i {
          <li class.yours={beat.is_yours}>
            <time>{clock.time(beat.minute)}</time><span>{beat.text}</span>
          </li>
        }
      </ol>
    </aside>
    <toasts.ToastList/>
  </main>
}
