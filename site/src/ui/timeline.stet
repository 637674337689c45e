// The morning from left to right, with a column for each minute.
import ../art/people { Portrait }
import ../game
import ../rules/clock
import ../rules/clues
import ../rules/memory { Sighting }
import ./symbols { StepCell }

pub view Timeline() {
  <section class="timeline" aria-label="Timeline">
    <div class="lanes">
      <Ruler/>
      <Noticed/>
      <Lived/>
    </div>
  </section>
}

// Covers some minutes of a lane's track.
pub view Span(start: Int, minutes: Int = 1, children: view(), ...div) {
  <div
    style.grid-column-start={start - clock.waking + 1}
    style.grid-column-end={start + minutes - clock.waking + 1}
    ...
  >
    children()
  </div>
}

pub view Track(children: view()) {
  <div class="track">
    if not game.now.is_over() { <Span class="playhead" start={game.now.minute}></Span> }
    children()
  </div>
}

view Ruler() {
  <div class="lane ruler">
    <p>"Wait until…"</p>
    <div class="track">
      for minute in clock.waking..clock.landing {
        <button
          class="plain"
          class.fifth={minute % 5 == 0}
          aria-label="Wait until {clock.time(minute)}"
          aria-current={if minute == game.now.minute { "time" } else { "false" }}
          disabled={minute <= game.now.minute}
          on.click={game.wait_until(minute)}
        >
          if minute % 5 == 0 { {clock.time(minute)} } else { "{minute}" }
        </button>
      }
    </div>
  </div>
}

view Noticed() {
  <div class="lane noticed">
    <p>"Noticed"</p>
    <Track>
      for minute in clock.waking..clock.landing {
        sightings = game.knowledge.sightings.filter(sighting => sighting.minute == minute)
        if sightings.is_empty() { continue }
        <Span class="pins" start={minute}>
          for sighting in sightings { <Pin sighting={sighting}/> }
        </Span>
      }
    </Track>
  </div>
}

view Pin(sighting: Sighting) {
  live is_understood = game.knowledge.understands(sighting.scene)
  live is_ahead = sighting.minute > game.now.minute
  live label =
    "“{sighting.scene.noise}” at {clock.time(sighting.minute)}, {sighting.place.located()}."
  live note = if @is_understood and sighting.scene.clue is some(clue) {
    " {clues.note(clue)}"
  } else {
    ""
  }

  live offer = if @is_ahead { " Click to go and wait for it." } else { "" }

  <button
    class="plain pin"
    class.mystery={not @is_understood}
    aria-label={@label}
    data-tip="{@label}{@note}{@offer}"
    on.click={if @is_ahead { game.attend(sighting.place, sighting.minute) }}
  >
    if @is_understood { <Portrait resident={sighting.scene.star}/> } else { "?" }
  </button>
}

view Lived() {
  <div class="lane lived">
    <p>"Today"</p>
    <Track>
      for turn in game.lived.turns key turn.world.minute {
        <Span start={turn.minute()}><StepCell step={turn.step} minute={turn.minute()}/></Span>
      }
    </Track>
  </div>
}
