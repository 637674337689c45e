import icons { Icon }
import widgets/dialog
import widgets/shortcuts
import widgets/toasts
import widgets/tooltips
import ./art/stage { Stage }
import ./art/toast { Slice }
import ./game
import ./planning
import ./rules/deeds { Step }
import ./saving
import ./ui/controls { Controls, Shortcut }
import ./ui/editor { Editor }
import ./ui/ending { Ending }
import ./ui/help { Help, Welcome }
import ./ui/performance { Performance }
import ./ui/rooms { RoomButtons }
import ./ui/save_dialog { SaveDialog }
import ./ui/side_panel { SidePanel }
import ./ui/timeline { Timeline }

// What outlasts a Tuesday changes only when you learn, edit a routine, or agree to start afresh.
// Catching up stores only a game that this tab or another already had.
claim never uses Storage.set except [
  game.take_notes,
  game.forget_everything,
  planning.save_routine,
  planning.move_routine,
  planning.nudge_routine,
  planning.set_ticked,
  planning.forget_routine,
  planning.restore_routine,
  planning.edit_routine,
  planning.undo_edit,
  planning.do_now,
  saving.catch_up,
]

claim before game.forget_everything() { dialog.confirm returned true }

// No save gets round the check for text that can't be read.
claim never uses Storage.set except [saving.change, saving.catch_up]

// The clock stands still for each of these.
type Interlude = welcome | help | saving | performance(winning_steps: List<Step>)

var interlude: Interlude? = if saving.is_new_player { :welcome } else { none }

fn open(chosen: Interlude) {
  game.pause()
  @interlude = chosen
}

fn run(shortcut: Shortcut) {
  match shortcut {
    :wait => if game.cue is none { game.act(:wait) }
    :play => controls.play_or_pause()
    :save => if not game.lived.turns.is_empty() { open(:saving) }
    :help => open(:help)
  }
}

view Page() {
  if @interlude is some(:performance(steps)) {
    <Performance steps={steps} on.close={@interlude = none}/>
  } else {
    <Game/>
  }
}

view Game() {
  var keys = shortcuts.Listener()

  <main
    class="light game"
    on.keydown={if @keys.press(event, controls.commands) is some(shortcut) { run(shortcut) }}
  >
    <TopBar/>
    <div class="stage">
      <Stage lived={game.lived}/>
      if game.now.is_over() {
        <Ending on.bow={open(:performance(game.lived.steps()))}/>
      } else {
        <RoomButtons/>
      }
    </div>
    <SidePanel/>
    <Timeline on.save={open(:saving)}/>
    match @interlude {
      some(:welcome) => <Welcome on.close={@interlude = none}/>
      some(:help) => <Help on.close={@interlude = none}/>
      some(:saving) => <SaveDialog on.close={@interlude = none}/>
      else => {}
    }
    <Editor/>
    <dialog.ConfirmDialog/>
    <toasts.ToastList/>
    <tooltips.Tooltips/>
  </main>
}

view TopBar() {
  <header class="top">
    <svg class="drawing logo" viewBox="-20 -20 40 40" aria-hidden="true">
      <Slice is_butter_up={true}/>
    </svg>
    <h1>"Butter Side Up " <em>"Tuesday"</em></h1>
    <button class="ghost icon" aria-label="Help" data-tip="How to play" on.click={open(:help)}>
      <Icon name={icons.circle_question_mark}/>
    </button>
    if not saving.knowledge.winning_steps.is_empty() {
      <button
        class="ghost icon"
        aria-label="Your winning morning"
        data-tip="Your winning morning"
        on.click={open(:performance(saving.knowledge.winning_steps))}
      >
        <Icon name={icons.drama}/>
      </button>
    }
    <Controls/>
  </header>
}
