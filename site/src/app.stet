import widgets/toasts
import widgets/tooltips
import ./art/stage { Stage }
import ./art/toast { Slice }
import ./game
import ./ui/controls { Controls }
import ./ui/ending { Ending }
import ./ui/rooms { RoomButtons }
import ./ui/save_dialog { SaveDialog }
import ./ui/side_panel { SidePanel }
import ./ui/timeline { Timeline }

var is_saving = false

fn start_saving() {
  game.pause()
  @is_saving = true
}

view Page() {
  <main class="light game">
    <header class="top">
      <svg class="drawing logo" viewBox="-20 -20 40 40" aria-hidden="true">
        <Slice is_butter_up={true}/>
      </svg>
      <h1>"Butter Side Up " <em>"Tuesday"</em></h1>
      <Controls/>
    </header>
    <div class="stage">
      <Stage lived={game.lived}/>
      if game.now.is_over() { <Ending/> } else { <RoomButtons/> }
    </div>
    <SidePanel/>
    <Timeline on.save={start_saving()}/>
    if @is_saving { <SaveDialog on.close={@is_saving = false}/> }
    <toasts.ToastList/>
    <tooltips.Tooltips/>
  </main>
}
