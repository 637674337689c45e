// Today's morning, the player's errand and the clock. What outlasts 8:40 is kept by saving.stet.
import ./rules/clock
import ./rules/clues { Clue }
import ./rules/day { Day, Report }
import ./rules/deeds { Deed, Step }
import ./rules/places { Place }
import ./rules/routines { Routine }
import ./rules/world { World }
import ./saving
import ./undo

// What the player has asked for: to get to `goal`, and to let the clock run as far as `until`.
data Errand { goal: Place? = none, until: Int = 0 }

data Discovery { minute: Int, clue: Clue }

data Today {
  day: Day = Day(),
  errand: Errand = Errand {},
  is_running: Bool = false,
  discoveries: List<Discovery> = [],
}

var today = Today {}

pub live plan = saving.playbook.plan()
pub live lived = @today.day.morning
pub live now = @lived.now()
pub live cue = @today.day.cue(@plan)
pub live fresh_stops = @today.day.fresh_stops()
pub live first_stop = @today.day.first_stop()
pub live is_running = @today.is_running
pub live tuesday_number = saving.knowledge.tuesday_number(@now)
pub live can_walk = Place.all.any(place => place != @now.you and can_choose(place))

pub fn day_so_far() -> Day { @today.day }

pub fn clues_found_at(minute: Int) -> List<Clue> {
  @today.discoveries.filter(it => it.minute == minute).map(it => it.clue)
}

pub fn report_on(routine: Routine) -> Report? { @today.day.report_on(routine) }

pub fn stop_of(routine: Routine) -> Report? { @today.day.stop_of(routine) }

pub fn is_under_way(id: Int) -> Bool { @today.day.running?.id == id }

pub fn steps_done(routine: Routine) -> Int { @today.day.steps_done(routine) }

pub fn waits_for_next_tuesday(routine: Routine) -> Bool {
  @today.day.waits_for_next_tuesday(routine)
}

pub fn explain(report: Report) -> Text { @today.day.explain(report, saving.playbook) }

// The routine that you'd be late for, if you spent this minute walking to `goal`.
pub fn missed_by_going(goal: Place) -> Routine? {
  @today.day.missed_from(@plan, @now.you.toward(goal))
}

pub fn can_choose(place: Place) -> Bool {
  not @now.is_over() and @cue is none and missed_by_going(place) is none
}

pub fn wake() {
  // Nothing is left of the morning before.
  claim @today == Today {}
  claim @now == World {} and @lived.turns.is_empty() and @today.discoveries.is_empty()
  claim @today.day.running is none and @today.day.reports.is_empty()
  claim not @is_running and is_errand_done()

  // Knowledge and routines are left alone.
  claim never uses Storage

  @today = Today {}
}

pub fn forget_everything() {
  saving.change(it => it.forget_everything())
  wake()
}

pub fn act(deed: Deed) {
  @today.errand = Errand {}
  spend_minute(Step { deed, place: @now.you })
}

pub fn go(place: Place) {
  if place != @now.you { begin(Errand { goal: place }) }
}

pub fn wait_until(minute: Int) { begin(Errand { until: minute }) }

pub fn attend(place: Place, minute: Int) { begin(Errand { goal: place, until: minute }) }

pub fn pause() {
  claim @today == Today { ..old @today, is_running: false }

  @today.is_running = false
}

pub fn carry_on() { spend_minute(errand_step()) }

pub fn let_it_run() {
  if can_resume_errand() { carry_on() } else { wait_until(clock.landing) }
}

pub fn take_over() {
  @today.day.take_over(@plan)
  @today.errand = Errand {}
  pause()
}

pub fn skip_to_end() {
  @today.errand = Errand {}
  pause()
  (noted, reported) = (@lived.turns.size, @today.day.reports.size)
  @today.day.skip_to_end(@plan)
  undo.end_if_run(@today.day, reported)
  for index in noted..@lived.turns.size { _ = take_notes(index) }
}

// Replaces whatever was unfinished with a routine that has just been moved to start at once.
pub fn set_off_for(routine: Routine) {
  @today.day.call_back(routine)
  @today.errand = Errand {}

  // If it has just stopped at this very step, nothing has changed that could let it go on.
  if stop_of(routine) is none { carry_on() } else { pause() }
}

fn begin(errand: Errand) {
  @today.errand = errand
  carry_on()
}

fn errand_step() -> Step {
  if @today.errand.goal is some(goal) and goal != @now.you and missed_by_going(goal) is none {
    Step { deed: :walk, place: @now.you.toward(goal) }
  } else {
    Step { deed: :wait, place: @now.you }
  }
}

fn is_errand_done() -> Bool {
  errand_step().deed == :wait and @now.minute >= @today.errand.until
}

// A "?" or a wait is over at its minute, wherever you are. A plain walk is over on arrival, or for
// as long as it's refused. If a routine has the minute, `spend_minute` drops the walk.
fn can_resume_errand() -> Bool {
  if @today.errand.until > 0 { return @now.minute < @today.errand.until }
  goal = @today.errand.goal else return false
  goal != @now.you and (@cue is not none or missed_by_going(goal) is none)
}

// The clock stops at the minute that you asked for, and whenever there's something new to read or
// nothing left to do.
fn spend_minute(wish: Step) {
  if @now.is_over() { return }
  (minute, reported) = (@now.minute, @today.day.reports.size)

  // A walk that a routine interrupts isn't taken up again afterwards.
  if @cue is not none and minute >= @today.errand.until { @today.errand = Errand {} }
  @today.day.advance(@plan, wish)
  undo.end_if_run(@today.day, reported)
  if @now.minute == minute { return pause() }

  has_news = take_notes(@lived.turns.size - 1) or not @fresh_stops.is_empty()
  has_more_to_do = @cue is not none or not is_errand_done()
  is_time_up = @now.minute == @today.errand.until or @now.is_over()
  @today.is_running = has_more_to_do and not has_news and not is_time_up
}

// Returns whether that turn of the morning held a new clue.
fn take_notes(index: Int) -> Bool {
  so_far = @lived
  news = saving.change(it => it.knowledge.observe(so_far, index))
  minute = so_far.turns[index].world.minute
  @today.discoveries += news.map(clue => Discovery { minute, clue })
  not news.is_empty()
}

task run_clock {
  run while @is_running
  restart on @now.minute

  loop {
    was_quiet =
      @lived.turns.last() is some(turn) and turn.step.deed == :wait and turn.scenes.is_empty()
    await sleep(if was_quiet { 500ms } else { 850ms })
    carry_on()
  }
}
