// Stretches of a morning that the player has saved, and where each one is on the timeline.
import json { Json }
import ./clock
import ./deeds { Step }
import ./morning { Morning }
import ./places { Place }
import ./world { World }

// Each step takes a minute, so step i belongs to the minute `start + i`.
pub data Routine { key id: Int, name: Text, steps: List<Step>, start: Int, is_ticked: Bool = true }
  where 1 <= steps.size and clock.waking <= start <= clock.landing - steps.size

// Players' saves already have the tick under this name.
Routine is Json { is_ticked as "is_placed" }

// The minute at which it's over.
pub fn Routine.end(self) -> Int { @start + @steps.size }

// How long it takes to get from a place to one where the first step can be taken.
pub fn Routine.minutes_from(self, place: Place) -> Int {
  claim result >= 0

  // A step's first need is about where you are.
  claim (result == 0) == @steps[0].needs()[0].holds(World { you: place })

  first = @steps[0]
  minutes = place.minutes_to(first.place)
  if first.deed == :walk { max(0, minutes - 1) } else { minutes }
}

// The start that's nearest to `wanted` and still fits in the morning.
pub fn Routine.starting_near(take self, wanted: Int) -> Routine {
  Routine { ..self, start: wanted.clamp(clock.waking, clock.landing - @steps.size) }
}

// The steps that began from the minute `first` to the minute `last`.
pub fn steps_between(lived: Morning, first: Int, last: Int) -> List<Step> {
  require clock.waking <= first <= last < lived.now().minute
  claim result.size == last - first + 1
  claim every i in 0..result.size { result[i] == lived.turns[first - clock.waking + i].step }

  lived.turns[first - clock.waking..last + 1 - clock.waking].map(turn => turn.step)
}

pub type Playbook { pub readonly routines: List<Routine> = [], next_id: Int = 1 }
  // The oldest is first, and no two share an id, which is how a report finds its routine.
  // allow(slow-guard): Each routine is saved by hand, so there are few.
  claim every later in 0..@routines.size {
    every earlier in 0..later { @routines[earlier].id < @routines[later].id }
  }
  claim every routine in @routines { routine.id < @next_id }
  // A forgotten routine's id isn't given out again, since it may have a report, or be restored.
  claim every method { @next_id >= old @next_id }

pub Playbook is Json

pub fn Playbook.new() -> Playbook { Playbook {} }

pub fn Playbook.find(self, id: Int) -> Routine? {
  @routines.first_where(routine => routine.id == id)
}

// What the player is told on asking for a routine that `find` no longer finds.
pub const gone_notice = "Another tab has just removed that routine."

// A morning keeps its own copy of a routine that has run, which may have been renamed since.
pub fn Playbook.name_of(self, routine: Routine) -> Text {
  @find(routine.id)?.name else routine.name
}

pub fn Playbook.unused_id(self) -> Int { @next_id }

// Makes a change that no player can see. It's for saving.stet, which has to write a game again when
// its save is damaged, though Stet's slot writes only a value that has changed.
pub fn Playbook.skip_id(edit self) {
  claim @routines == old @routines and self != old self

  @next_id += 1
}

// Saves a stretch of the morning, ticked, at the minutes when it worked.
pub fn Playbook.save(edit self, name: Str, lived: Morning, first: Int, last: Int) {
  require clock.waking <= first <= last < lived.now().minute
  claim @routines.size == old @routines.size + 1
    and @routines[..old @routines.size] == old @routines
  claim @routines.last() is some(saved)
    and saved.id == old @next_id
    and saved.name == name
    and saved.is_ticked
    and saved.start == first
    and saved.steps == steps_between(lived, first, last)

  @routines.push(Routine {
    id: @next_id,
    name,
    steps: steps_between(lived, first, last),
    start: first,
  })

  @next_id += 1
}

pub fn Playbook.move(edit self, id: Int, start: Int) {
  // It goes to that start, or as near as fits in the morning, and nothing else changes.
  claim @routines.size == old @routines.size
  claim every i, was in old @routines {
    fitted = max(clock.waking, min(start, clock.landing - was.steps.size))
    @routines[i] == if was.id == id { Routine { ..was, start: fitted } } else { was }
  }

  for edit routine in @routines {
    if routine.id == id { routine = routine.starting_near(start) }
  }
}

pub fn Playbook.set_ticked(edit self, id: Int, is_ticked: Bool) {
  claim @routines.size == old @routines.size
  claim every i, was in old @routines {
    @routines[i] == if was.id == id { Routine { ..was, is_ticked } } else { was }
  }

  for edit routine in @routines {
    if routine.id == id { routine = Routine { ..routine, is_ticked } }
  }
}

// Returns the routine as it was here, which is what to restore.
pub fn Playbook.forget(edit self, id: Int) -> ignorable Routine? {
  claim every routine: Routine {
    (result == routine) == (old @routines.has(routine) and routine.id == id)
  }

  claim every routine: Routine {
    @routines.has(routine) == (old @routines.has(routine) and routine.id != id)
  }

  forgotten = @find(id)
  @routines.retain(routine => routine.id != id)
  forgotten
}

pub fn Playbook.forget_all(edit self) { @routines.clear() }

// Puts back a routine that was forgotten, in its old row.
pub fn Playbook.restore(edit self, routine: Routine) {
  spec is_missing = every other in old @routines { other.id != routine.id }
  claim every other: Routine {
    @routines.has(other) == (old @routines.has(other) or (is_missing and other == routine))
  }

  if @routines.any(other => other.id == routine.id) { return }
  @routines.push(routine)
  @routines.sort_by(other => other.id)
  @next_id = max(@next_id, routine.id + 1)
}

pub spec fn have_own_ids(some_routines: [Routine]) -> Bool {
  every a in some_routines {
    every b in some_routines { a.id != b.id or a == b }
  }
}

// Takes some routines out and puts others in. Each goes in the row that its id gives it.
pub fn Playbook.exchange(edit self, leaving: [Routine], coming: [Routine]) {
  proved require have_own_ids(coming)
  proved require every routine in @routines {
    leaving.has(routine) or every other in coming { other.id != routine.id }
  }

  claim every routine: Routine {
    @routines.has(routine)
      == (coming.has(routine) or (old @routines.has(routine) and not leaving.has(routine)))
  }

  @routines.retain(routine => not leaving.has(routine))
  for routine in coming { @restore(routine) }
}

// The sooner routine comes first, or the older one in a tie.
pub spec fn is_in_order(plan: [Routine]) -> Bool {
  every later in 0..plan.size {
    every earlier in 0..later { goes_before(plan[earlier], plan[later]) }
  }
}

pub spec fn goes_before(a: Routine, b: Routine) -> Bool {
  a.start < b.start or (a.start == b.start and a.id < b.id)
}

// The ticked routines, in the order that they'll start.
pub fn Playbook.plan(self) -> List<Routine> {
  claim every routine: Routine {
    result.has(routine) == (@routines.has(routine) and routine.is_ticked)
  }

  claim is_in_order(result)

  @routines.filter(routine => routine.is_ticked).sorted_by(routine => routine.start)
}

// The ticked routine that follows a ticked one in running order.
pub fn Playbook.next_after(self, routine: Routine) -> Routine? {
  claim if result is some(next) {
    @routines.has(next) and next.is_ticked and goes_before(routine, next)
  }

  claim every other in @routines {
    if @routines.has(routine)
        and routine.is_ticked
        and other.is_ticked
        and goes_before(routine, other) {
      result is some(next) and not goes_before(other, next)
    }
  }

  plan = @plan()
  position = try plan.find(routine)
  plan.get(position + 1)
}

// What the timeline alone shows about the way into a routine. Clashes with the residents only come
// out when the morning is run.
pub type Approach = walk(minutes: Int) | too_far(minutes: Int) | overlaps(other: Text)

// An unticked routine has none, since you don't go to it.
pub fn Playbook.approach(self, routine: Routine) -> Approach? {
  plan = @plan()
  position = try plan.find_where(other => other.id == routine.id)
  var place = Place.home, free_at = clock.waking
  if plan[..position].max_by(other => other.end()) is some(previous) {
    if previous.end() > routine.start { return :overlaps(previous.name) }
    place = previous.steps[previous.steps.size - 1].place
    free_at = previous.end()
  }

  minutes = routine.minutes_from(place)
  if free_at + minutes > routine.start { :too_far(minutes) } else { :walk(minutes) }
}
