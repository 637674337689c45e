// What outlasts 8:40: the player's knowledge, and their routines.
import json { Json }
import ./clues { Clue, Question }
import ./deeds { Deed, Step }
import ./morning { Morning, Turn }
import ./places { Place }
import ./routines { Playbook }
import ./scenes { Scene }
import ./world { World }

// When and where a scene that holds a clue was last seen or heard.
pub data Sighting { key scene: Scene, minute: Int, place: Place }

pub data Knowledge {
  clues: List<Clue> = [],
  sightings: List<Sighting> = [],
  tuesdays_lived: Int = 0,
  // The latest morning that ended butter side up, or nothing if none has.
  winning_steps: List<Step> = [],
}

pub data Memory { knowledge: Knowledge = Knowledge {}, playbook: Playbook = Playbook() }
Memory is Json

// These have defaults, so if one's name were damaged, what it holds would be dropped unnoticed.
const field_names: List<Text> = [
  "knowledge", "clues", "sightings", "tuesdays_lived", "winning_steps", "playbook", "routines",
  "next_id",
]

// An unknown field may be from a later version. It's taken for damage only if another is missing.
pub fn from_text(text: Str) -> Memory? {
  if field_names.all(name => text.contains("\"{name}\":")) { return json.try_decode<Memory>(text) }
  json.decode_strict<Memory>(text) catch _ { return none }
}

pub fn Memory.is_blank(self) -> Bool {
  @knowledge == Knowledge {} and @playbook.routines.is_empty()
}

// The playbook is emptied and not replaced, since another tab may have reports on its old ids.
pub fn Memory.forget_everything(edit self) {
  claim @is_blank()

  @knowledge = Knowledge {}
  @playbook.forget_all()
}

fn witnessed(turn: Turn) -> List<Scene> {
  turn.scenes.filter(scene => scene.place(turn.world) == turn.world.you)
}

pub fn clues_in(turn: Turn) -> List<Clue> {
  claim every clue: Clue { result.has(clue) == shows(turn, clue) }

  var found = List<Clue>()
  if turn.step.deed.lesson is some(clue) { found.push(clue) }
  found + witnessed(turn).filter_map(scene => scene.clue)
}

spec fn shows(turn: Turn, clue: Clue) -> Bool {
  turn.step.deed.lesson == clue or any scene in turn.scenes {
    scene.clue == clue and scene.place(turn.world) == turn.world.you
  }
}

spec fn are_noted(sightings: [Sighting], heard: [Scene], minute: Int) -> Bool {
  every scene in heard {
    scene.clue is none or any noted in sightings { noted.scene == scene and noted.minute == minute }
  }
}

// What was just heard is noted only at this time and its own place, and nothing else is added.
spec fn are_up_to_date(
  sightings: [Sighting],
  before: [Sighting],
  heard: [Scene],
  now: World,
) -> Bool {
  every noted in sightings {
    if heard.has(noted.scene) and noted.scene.clue is not none {
      noted.minute == now.minute and noted.place == noted.scene.place(now)
    } else {
      before.has(noted)
    }
  }
}

// Takes in one of the morning's turns, and returns the clues that are new.
pub fn Knowledge.observe(edit self, lived: Morning, index: Int) -> List<Clue> {
  require 0 <= index < lived.turns.size
  claim @clues == old @clues + result

  // You learn just what was shown to you, and keep what you knew.
  spec observed = lived.turns[index]
  claim every clue: Clue {
    result.has(clue) == (shows(observed, clue) and not old @clues.has(clue))
  }

  claim every sighting in old @sightings {
    @sightings.has(sighting) or observed.scenes.has(sighting.scene)
  }

  claim are_noted(@sightings, observed.scenes, observed.world.minute)
  claim are_up_to_date(@sightings, old @sightings, observed.scenes, observed.world)
  claim @tuesdays_lived == old @tuesdays_lived + Int(observed.world.is_over())
  claim @winning_steps == if observed.world.is_won() { lived.steps() } else { old @winning_steps }

  turn = lived.turns[index]
  var news = List<Clue>()
  shown = clues_in(turn)
  for i, clue in shown {
    invariant every other: Clue {
      news.has(other) == (shown[..i].has(other) and not @clues.has(other))
    }

    if not @clues.has(clue) and not news.has(clue) { news.push(clue) }
  }

  @clues += news
  for i, scene in turn.scenes {
    invariant are_noted(@sightings, turn.scenes[..i], turn.world.minute)
    invariant are_up_to_date(@sightings, old @sightings, turn.scenes[..i], turn.world)

    if scene.clue is none { continue }
    @sightings.retain(sighting => sighting.scene != scene)
    @sightings.push(Sighting { scene, minute: turn.world.minute, place: scene.place(turn.world) })
  }

  if turn.world.is_over() { @tuesdays_lived += 1 }
  if turn.world.is_won() { @winning_steps = lived.steps() }
  news
}

// The morning that has just ended is already counted among those lived, unless another tab has
// started afresh since.
pub fn Knowledge.tuesday_number(self, now: World) -> Int {
  claim result >= 1

  max(1, @tuesdays_lived + (if now.is_over() { 0 } else { 1 }))
}

pub fn Knowledge.understands(self, scene: Scene) -> Bool {
  scene.clue is some(clue) and @clues.has(clue)
}

pub fn Knowledge.next_lead(self, question: Question) -> Clue? {
  question.clues().first_where(clue => not @clues.has(clue))
}

pub fn Knowledge.can_think_of(self, deed: Deed) -> Bool {
  if deed.idea is some(clue) { @clues.has(clue) } else { true }
}

// The deeds that would occur to the player here. Knowledge decides only this, and never what a deed
// does, so it can't make the same steps turn out differently.
pub fn Knowledge.ideas(self, now: World) -> List<Deed> {
  Deed.all.filter(deed => {
    @can_think_of(deed) and deeds.occasion(deed) is some(need) and need.holds(now)
  })
}
