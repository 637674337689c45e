// A button over each room of the picture.
import ../art/geometry
import ../game
import ../rules/places { Place }
import ./once_button { OnceButton }

pub view RoomButtons() {
  for place in Place.all {
    frame = geometry.frame(place)
    minutes = game.now.you.minutes_to(place)
    <OnceButton
      class="plain room {place.name}"
      aria-label="Go to {place.phrase}"
      aria-current={if minutes == 0 { "location" } else { "false" }}
      disabled={not game.can_choose(place)}
      style.left="{100.0 * frame.left / geometry.width}%"
      style.top="{100.0 * (frame.floor - frame.height) / geometry.height}%"
      style.width="{100.0 * frame.width / geometry.width}%"
      style.height="{100.0 * frame.height / geometry.height}%"
      on.press={game.go(place)}
    >
      <span>
        {place.title} if minutes > 0 { <i>" · {minutes} min"</i> }
      </span>
    </OnceButton>
  }
}
