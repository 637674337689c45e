// The clock, and the buttons that move it.
import icons { Icon }
import widgets/shortcuts { Command }
import ../game
import ../rules/clock

pub type Shortcut = wait | play | save | help

pub const commands: List<Command<Shortcut>> = [
  Command { id: Shortcut.wait, label: "Wait a minute", keys: "w" },
  Command { id: Shortcut.play, label: "Let it run, or pause", keys: "p" },
  Command { id: Shortcut.save, label: "Save a routine", keys: "s" },
  Command { id: Shortcut.help, label: "Show this help", keys: "?" },
]

pub view Controls() {
  <div class="controls">
    <p class="clock">
      <small>"Tuesday no. {game.tuesday_number}"</small>
      <strong>{clock.time(game.now.minute)}</strong>
    </p>
    <button disabled={game.now.is_over() or game.cue is not none} on.click={game.act(:wait)}>
      <Icon name={icons.hourglass}/><span>"Wait a minute"</span>
    </button>
    <button class="play" disabled={game.now.is_over()} on.click={play_or_pause()}>
      <Icon name={if game.is_running { icons.pause } else { icons.play }}/>
      <span>
        if game.is_running { "Pause" } else { "Let it run" }
      </span>
    </button>
    <button disabled={game.now.is_over()} on.click={game.skip_to_end()}>
      <Icon name={icons.skip_forward}/><span>"Skip to 8:40"</span>
    </button>
  </div>
}

pub fn play_or_pause() {
  if game.is_running { game.pause() } else { game.let_it_run() }
}
