// What you've done, seen and heard this morning, with the latest first.
import icons { Icon }
import ../art/people { Portrait }
import ../art/symbols { DeedIcon }
import ../game
import ../rules/clock
import ../rules/clues { Clue }
import ../words/narration { Entry, Line }

pub view Diary() {
  <ol class="diary" aria-label="Diary" aria-live="polite">
    for turn in game.lived.turns.reversed() key turn.world.minute {
      entries = narration.entries(turn)
      if entries.is_empty() { continue }
      <li>
        for entry in entries {
          <DiaryEntry entry={entry} news={game.clues_found_at(turn.world.minute)}/>
        }
      </li>
    }
    <li>
      <time>{clock.time(clock.waking)}</time>
      <p>
        if game.tuesday_number == 1 {
          "You wake. It’s Tuesday. "
        } else {
          "You wake. It’s Tuesday again. "
        }
        if game.can_walk { "Click a room to walk there. " }
        "The clock only moves when you do."
      </p>
    </li>
  </ol>
}

view DiaryEntry(entry: Entry, news: [Clue]) {
  <time>{clock.time(entry.minute)}</time>
  for i, line in entry.lines key i { <DiaryLine line={line}/> }
  for clue in news.filter(it => entry.clues.has(it)) {
    <p class="discovery">
      <Icon name={icons.lightbulb}/><span><b>"Noted: "</b>{clues.note(clue)}</span>
    </p>
  }
}

view DiaryLine(line: Line) {
  match line {
    :did(deed, text) => <p><DeedIcon deed={deed}/>{text}</p>
    :saw(star, text) => <p><Portrait resident={star}/>{text}</p>
    :heard(text) => <p class="heard"><Icon name={icons.ear}/>{text}</p>
  }
}
