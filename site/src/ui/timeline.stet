// The morning from left to right, with a column for each minute.
import icons { Icon }
import ../art/people { Portrait }
import ../art/symbols { StepCell }
import ../game
import ../rules/clock
import ../rules/clues
import ../rules/memory { Sighting }
import ../saving
import ./editor
import ./once_button { OnceButton }
import ./routine_lane { RoutineLane }
import ./track { Span, Track }
import ./undo_offer { UndoOffer }

pub view Timeline(on.save) {
  <section class="timeline" aria-label="Timeline">
    <div class="lanes">
      <Ruler/>
      <Noticed/>
      <Lived on.save={on.save()}/>
      for routine in saving.playbook.routines { <RoutineLane routine={routine}/> }
    </div>
    if saving.playbook.routines.is_empty() {
      <p class="advice">
        "When something goes well, save it as a routine. It’ll appear here, and run itself on every Tuesday after."
      </p>
    }
    if not editor.is_open { <UndoOffer/> }
  </section>
}

view Ruler() {
  <div class="lane ruler">
    <p>"Wait until…"</p>
    <div class="track">
      for minute in clock.waking..clock.landing {
        <OnceButton
          class="plain"
          class.fifth={minute % 5 == 0}
          aria-label="Wait until {clock.time(minute)}"
          aria-current={if minute == game.now.minute { "time" } else { "false" }}
          disabled={minute <= game.now.minute}
          on.press={game.wait_until(minute)}
        >
          if minute % 5 == 0 { {clock.time(minute)} } else { "{minute}" }
        </OnceButton>
      }
    </div>
  </div>
}

view Noticed() {
  <div class="lane noticed">
    <p>"Noticed"</p>
    <Track>
      for minute in clock.waking..clock.landing {
        sightings = saving.knowledge.sightings.filter(sighting => sighting.minute == minute)
        if sightings.is_empty() { continue }
        <Span class="pins" start={minute}>
          for sighting in sightings { <Pin sighting={sighting}/> }
        </Span>
      }
    </Track>
  </div>
}

view Pin(sighting: Sighting) {
  live is_understood = saving.knowledge.understands(sighting.scene)
  live is_ahead = sighting.minute > game.now.minute
  live label =
    "“{sighting.scene.noise}” at {clock.time(sighting.minute)}, {sighting.place.located()}."
  live note = if @is_understood and sighting.scene.clue is some(clue) {
    " {clues.note(clue)}"
  } else {
    ""
  }

  live offer = if @is_ahead { " Click to go and wait for it." } else { "" }

  <OnceButton
    class="plain pin"
    class.mystery={not @is_understood}
    aria-label={@label}
    data-tip="{@label}{@note}{@offer}"
    on.press={if @is_ahead { game.attend(sighting.place, sighting.minute) }}
  >
    if @is_understood { <Portrait resident={sighting.scene.star}/> } else { "?" }
  </OnceButton>
}

view Lived(on.save) {
  <div class="lane lived">
    <div>
      "Today"
      <button class="small" disabled={game.lived.turns.is_empty()} on.click={on.save()}>
        <Icon name={icons.bookmark_plus}/>"Save a routine"
      </button>
    </div>
    <Track>
      for turn in game.lived.turns key turn.world.minute {
        <Span start={turn.minute()}><StepCell step={turn.step} minute={turn.minute()}/></Span>
      }
    </Track>
  </div>
}
