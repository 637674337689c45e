// The part of a lane that has a column for each minute.
import ../game
import ../rules/clock

// Covers some minutes of a lane's track.
pub view Span(start: Int, minutes: Int = 1, children: view(), ...div) {
  <div
    style.grid-column-start={start - clock.waking + 1}
    style.grid-column-end={start + minutes - clock.waking + 1}
    ...
  >
    children()
  </div>
}

pub view Track(children: view()) {
  <div class="track">
    if not game.now.is_over() { <Span class="playhead" start={game.now.minute}></Span> }
    children()
  </div>
}
