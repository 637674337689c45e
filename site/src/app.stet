import widgets/tooltips
import ./art/stage { Stage }
import ./game
import ./ui/controls { Controls }
import ./ui/side_panel { SidePanel }
import ./ui/rooms { RoomButtons }

view Page() {
  <main class="light game">
    <header class="top">
      <h1>"Butter Side Up " <em>"Tuesday"</em></h1>
      <Controls/>
    </header>
    <div class="stage">
      <Stage lived={game.lived}/>
      <RoomButtons/>
    </div>
    <SidePanel/>
    <tooltips.Tooltips/>
  </main>
}
