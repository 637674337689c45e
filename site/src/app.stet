import widgets/tooltips
import ./art/stage { Stage }
import ./game
import ./ui/controls { Controls }
import ./ui/here { Here }
import ./ui/rooms { RoomButtons }

view Page() {
  <main class="light game">
    <header class="top">
      <h1>"Butter Side Up " <em>"Tuesday"</em></h1>
      <Controls/>
    </header>
    <div class="stage">
      <Stage lived={game.lived}/>
      <RoomButtons/>
    </div>
    <aside class="side-panel"><Here/></aside>
    <tooltips.Tooltips/>
  </main>
}
