// What you've done, seen and heard this morning, with the latest first.
import icons { Icon }
import ../art/people { Portrait }
import ../game
import ../rules/clock
import ../rules/clues
import ../words/narration { Line }
import ./symbols { DeedIcon }

pub view Diary() {
  <ol class="diary" aria-label="Diary" aria-live="polite">
    for turn in game.lived.turns.reversed() key turn.world.minute {
      lines = narration.lines(turn)
      if lines.is_empty() { continue }
      <li>
        <time>{clock.time(turn.world.minute)}</time>
        for i, line in lines key i { <DiaryLine line={line}/> }
        for found in game.discoveries.filter(it => it.minute == turn.world.minute) {
          <p class="discovery">
            <Icon name={icons.lightbulb}/><span><b>"Noted: "</b>{clues.note(found.clue)}</span>
          </p>
        }
      </li>
    }
    <li>
      <time>{clock.time(clock.waking)}</time>
      <p>
        if game.tuesday_number == 1 {
          "You wake. It’s Tuesday. "
        } else {
          "You wake. It’s Tuesday again. "
        }
        "Click a room to walk there. The clock only moves when you do."
      </p>
    </li>
  </ol>
}

view DiaryLine(line: Line) {
  match line {
    :did(deed, text) => <p><DeedIcon deed={deed}/>{text}</p>
    :saw(star, text) => <p><Portrait resident={star}/>{text}</p>
    :heard(text) => <p class="heard"><Icon name={icons.ear}/>{text}</p>
  }
}
