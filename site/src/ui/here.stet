// Where you are, what you're carrying, and what you could do with this minute.
import ../art/people { Portrait }
import ../art/symbols { DeedIcon }
import ../game
import ../rules/clock
import ../rules/deeds { Deed, Step }
import ../rules/places { Place }
import ../rules/residents
import ../saving
import ./autopilot { Autopilot }
import ./once_button { OnceButton }

pub view Here() {
  live ideas = saving.knowledge.ideas(game.now)

  <section class="here" aria-label="Here and now" tabindex="-1">
    <header>
      <h2>{game.now.you.title}</h2>
      for resident in residents.present(game.now, game.now.you) {
        <span
          role="img"
          tabindex="0"
          aria-label={resident.title}
          data-tip="{resident.title}, {resident.role}"
        >
          <Portrait resident={resident}/>
        </span>
      }
    </header>
    if not game.now.carried().is_empty() {
      <p class="carried-things">
        "Carrying" for thing in game.now.carried() { <b>{thing}</b> }
      </p>
    }
    if game.cue is some(cue) {
      <Autopilot cue={cue}/>
    } else if not game.now.is_over() {
      <div class="deeds">
        for deed in @ideas { <DeedButton deed={deed}/> }
      </div>
      if @ideas.is_empty() {
        <p class="muted">
          "Nothing to do here yet. "
          if game.can_walk { "Wait and watch, or pick another room." } else { "Wait and watch." }
        </p>
      }
      if not game.is_running { <LastFreeMinute/> }
    }
  </section>
}

// Says why some rooms can't be chosen.
view LastFreeMinute() {
  routine = Place.all.filter_map(place => game.missed_by_going(place)).first() else return

  <p class="muted last-free-minute">
    "“{routine.name}” starts at {clock.time(routine.start)}, so there’s no time to go further from {routine.steps[0].place.phrase} unless you untick it."
  </p>
}

view DeedButton(deed: Deed) {
  live unmet = Step { deed, place: game.now.you }.first_unmet(game.now)

  if @unmet is some(need) {
    <p class="deed">
      <DeedIcon deed={deed}/><span>{deed.label}<small>{need.explain(game.now)}</small></span>
    </p>
  } else {
    <OnceButton class="deed" on.press={game.act(deed)}>
      <DeedIcon deed={deed}/>{deed.label}
    </OnceButton>
  }
}
