import icons { Icon }
import widgets/toasts
import widgets/tooltips
import ./art/stage { Stage }
import ./art/toast { Slice }
import ./game
import ./ui/controls { Controls }
import ./ui/ending { Ending }
import ./ui/performance { Performance }
import ./ui/rooms { RoomButtons }
import ./ui/save_dialog { SaveDialog }
import ./ui/side_panel { SidePanel }
import ./ui/timeline { Timeline }

// The clock stands still for each of these.
type Interlude = saving | performance

var interlude: Interlude? = none

fn open(chosen: Interlude) {
  game.pause()
  @interlude = chosen
}

view Page() {
  if @interlude == :performance {
    <Performance winning_steps={game.knowledge.winning_steps} on.close={@interlude = none}/>
  } else {
    <Game/>
  }
}

view Game() {
  <main class="light game">
    <TopBar/>
    <div class="stage">
      <Stage lived={game.lived}/>
      if game.now.is_over() { <Ending on.bow={open(:performance)}/> } else { <RoomButtons/> }
    </div>
    <SidePanel/>
    <Timeline on.save={open(:saving)}/>
    if @interlude == :saving { <SaveDialog on.close={@interlude = none}/> }
    <toasts.ToastList/>
    <tooltips.Tooltips/>
  </main>
}

view TopBar() {
  <header class="top">
    <svg class="drawing logo" viewBox="-20 -20 40 40" aria-hidden="true">
      <Slice is_butter_up={true}/>
    </svg>
    <h1>"Butter Side Up " <em>"Tuesday"</em></h1>
    if not game.knowledge.winning_steps.is_empty() {
      <button
        class="ghost icon"
        aria-label="Your winning morning"
        data-tip="Your winning morning"
        on.click={open(:performance)}
      >
        <Icon name={icons.drama}/>
      </button>
    }
    <Controls/>
  </header>
}
