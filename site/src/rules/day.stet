// A morning in which routines run themselves. All of this is lost when Tuesday starts over.
import ./clock
import ./deeds { Step }
import ./morning { Morning }
import ./needs { Need }
import ./places { Place }
import ./routines { Playbook, Routine }

part day_specs

pub type Outcome = finished | unmet(Need) | busy_with(other: Routine) | taken_over

// How a routine ended, after taking `done` of its steps.
pub data Report { routine: Routine, done: Int, outcome: Outcome }
  where 0 <= done <= routine.steps.size

pub fn Report.minute(self) -> Int { @routine.start + @done }

pub fn Report.is_stop(self) -> Bool { @outcome is :unmet(_) | :busy_with(_) }

pub type Day {
  pub readonly morning: Morning,
  pub readonly running: Routine?,
  pub readonly reports: List<Report>,
}
  claim if @running is some(routine) {
    routine.start < @morning.now().minute < routine.end()
      and was_followed(@morning, routine, @morning.now().minute - routine.start)
  }
  claim every report in @reports { is_truthful(@morning, report) }
  claim if @running is some(routine) {
    every report in @reports { not is_same_run(report.routine, routine) }
  }
  // No run is reported on twice.
  claim every later in 0..@reports.size {
    every earlier in 0..later {
      not is_same_run(@reports[earlier].routine, @reports[later].routine)
    }
  }
  // Nothing rewrites a minute that has been lived.
  claim every method { @morning.turns.starts_with(old @morning.turns) }
  // Nor a report that has been made, unless you change your mind about taking over.
  claim every method except [call_back] { @reports.starts_with(old @reports) }

pub fn Day.new() -> Day {
  claim result.morning.turns.is_empty() and result.running is none and result.reports.is_empty()

  Day { morning: Morning(), running: none, reports: [] }
}

// A routine whose start or steps have changed since it ran has no report, and gets another go.
pub fn Day.report_on(self, routine: Routine) -> Report? {
  claim every report: Report {
    is_about_it = report.routine.id == routine.id
      and report.routine.start == routine.start
      and report.routine.steps == routine.steps
    (result == report) == (@reports.has(report) and is_about_it)
  }

  @reports.first_where(report => is_same_run(report.routine, routine))
}

pub fn Day.stop_of(self, routine: Routine) -> Report? {
  claim every report: Report {
    (result == report)
      == (@report_on(routine) == report and report.outcome is :unmet(_) | :busy_with(_))
  }

  report = try @report_on(routine)
  if report.is_stop() { report } else { none }
}

fn is_same_run(a: Routine, b: Routine) -> Bool {
  a.id == b.id and a.start == b.start and a.steps == b.steps
}

pub fn Day.steps_done(self, routine: Routine) -> Int {
  // Whatever has been done to a routine, each step that counts as done was taken at its minute.
  claim was_followed(@morning, routine, result)

  if @running is some(other) and is_same_run(other, routine) {
    return @morning.now().minute - routine.start
  }

  @report_on(routine)?.done else 0
}

// It's ticked, but its start has gone by without its beginning or stopping there.
pub fn Day.waits_for_next_tuesday(self, routine: Routine) -> Bool {
  // One that's said to wait has taken no step, and doesn't have this minute.
  claim if result { @steps_done(routine) == 0 }
  claim every plan: List<Routine> {
    if result and @cue(plan) is some(cue) { not is_same_run(cue.routine(), routine) }
  }

  // A ticked routine that's behind the clock is never left with nothing to show.
  claim if routine.is_ticked and routine.start < @morning.now().minute {
    result or @steps_done(routine) > 0 or @report_on(routine) is not none
  }

  routine.is_ticked
    and routine.start < @morning.now().minute
    and @report_on(routine) is none
    and not (@running is some(other) and is_same_run(other, routine))
}

// The routines that have just stopped: at this minute's step, or by losing the last one to another.
pub fn Day.fresh_stops(self) -> List<Report> {
  minute = @morning.now().minute
  @reports.filter(report => match report.outcome {
    :unmet(_) => report.minute() == minute
    :busy_with(_) => report.minute() == minute - 1
    :finished | :taken_over => false
  })
}

pub fn Day.first_stop(self) -> Report? {
  claim if result is some(first) {
    @reports.has(first) and first.outcome is :unmet(_) | :busy_with(_)
  }

  claim every report in @reports {
    report.outcome is :finished | :taken_over
      or (result is some(first) and first.minute() <= report.minute())
  }

  @reports.filter(report => report.is_stop()).min_by(report => report.minute())
}

pub fn Day.explain(self, report: Report, book: Playbook) -> Text {
  match report.outcome {
    :finished => "It ran to the end."
    :unmet(need) => need.explain(@morning.at(report.minute()))
    // Another tab can move a routine that's running in this one.
    :busy_with(other) if other.id == report.routine.id => "It was already running."
    :busy_with(other) => "You were busy with “{book.name_of(other)}”."
    :taken_over => "You took over."
  }
}

// What the timeline wants of this minute: a routine's step, or a walk to where one begins.
pub type Cue = perform(Routine) | set_off(Routine)

pub fn Cue.routine(self) -> Routine {
  match self {
    :perform(routine) | :set_off(routine) => routine
  }
}

// The first of the routines that are still to begin, at this minute or a later one.
pub fn Day.next_to_begin(self, plan: [Routine]) -> Routine? {
  claim every routine: Routine {
    if routines.is_in_order(plan) { (result == routine) == @is_next(plan, routine) }
  }

  plan.first_where(
    routine => routine.start >= @morning.now().minute and @report_on(routine) is none
  )
}

pub fn Day.cue(self, plan: [Routine]) -> Cue? {
  // A routine that has stopped stays stopped.
  claim if result is some(cue) { @report_on(cue.routine()) is none }

  // One that has begun goes on. Otherwise only the plan's next routine can have the cue, and it
  // does from the last minute at which you could set off.
  claim if @running is some(routine) { result == :perform(routine) }
  claim if @running is none and result is some(cue) { @is_to_come(plan, cue.routine()) }
  claim every routine in plan {
    if @running is none and routines.is_in_order(plan) and @is_next(plan, routine) {
      spare = routine.start - @morning.now().minute
      if spare == 0 {
        result == :perform(routine)
      } else if spare <= routine.minutes_from(@morning.now().you) {
        result == :set_off(routine)
      } else {
        result is none
      }
    }
  }

  // If the next routine leaves just time for the walk, you set off for it or begin it this minute.
  claim if @next_to_begin(plan) is some(next) and routines.is_in_order(plan) and @running is none {
    if next.start == @morning.now().minute + next.minutes_from(@morning.now().you) {
      result is some(cue) and cue.routine() == next
    }
  }

  if @running is some(routine) { return :perform(routine) }
  (now, next) = (@morning.now(), try @next_to_begin(plan))
  if next.start == now.minute { return :perform(next) }
  if now.minute + next.minutes_from(now.you) >= next.start { :set_off(next) } else { none }
}

// The routine that you'd be late for, if this minute ended at that place.
pub fn Day.missed_from(self, plan: [Routine], place: Place) -> Routine? {
  next = try @next_to_begin(plan)
  if @morning.now().minute + 1 + next.minutes_from(place) > next.start { next } else { none }
}

// Lives the next minute, by the timeline if it has a cue, and otherwise by the player's wish. If
// that step can't be taken, no time passes, so that the player can step in.
pub fn Day.advance(edit self, plan: [Routine], wish: Step) {
  require not @morning.now().is_over()
  proved require routines.is_in_order(plan)

  // The clock never passes a routine's start without running it or reporting on it.
  claim every routine in plan {
    if old @morning.now().minute <= routine.start < @morning.now().minute {
      @report_on(routine) is not none or (@running is some(other) and is_same_run(other, routine))
    }
  }

  // Nor is one dropped halfway without a word.
  claim if old @running is some(routine) { @running == routine or @report_on(routine) is not none }

  // If there's time to get to the next routine, there still is afterwards, whatever you wish.
  claim every routine in plan {
    if old @running is none and (old self).is_next(plan, routine) {
      if old @morning.now().minute < routine.start and (old self).can_get_to(routine) {
        @can_get_to(routine)
      }
    }
  }

  // A step that can't be taken stops its routine there and then, and changes nothing.
  claim if old @cue(plan) is some(:perform(routine)) {
    now = old @morning.now()
    done = now.minute - routine.start
    if routine.steps[done].first_unmet(now) is some(need) {
      identical(@morning, old @morning)
        and @running is none
        and @reports == old @reports + [Report { routine, done, outcome: :unmet(need) }]
    }
  }

  // A step that can be taken is, and each other routine that starts now gives way to it.
  claim if old @cue(plan) is some(:perform(routine)) {
    now = old @morning.now()
    if routine.steps[now.minute - routine.start].first_unmet(now) is none {
      went_on(old self, self, routine) and every report: Report {
        @reports.has(report)
          == (old @reports.has(report) or (old self).is_owed(plan, routine, report))
      }
    }
  }

  // With no routine's step to take, you walk a minute nearer to the next, or else do as you wish.
  claim if old @cue(plan) is some(:set_off(routine)) { walked_toward(old self, self, routine) }
  claim if old @cue(plan) is none {
    if (old self).allows(plan, wish) {
      took(old self, self, wish)
    } else {
      identical(@morning, old @morning)
    }
  }

  claim if old @cue(plan) is not some(:perform(_)) { @running is none and @reports == old @reports }

  // Unless it's your own wish that's refused, a minute passes or a routine is reported on.
  spec is_wait = wish == Step { deed: :wait, place: old @morning.now().you }
  claim if old @cue(plan) is not none or is_wait or took(old self, self, wish) {
    @work_left(plan) < (old self).work_left(plan)
  }

  // It never says that you took over when you didn't.
  claim every report in @reports { report.outcome != :taken_over or old @reports.has(report) }

  match @cue(plan) {
    some(:perform(routine)) => @perform(routine, plan)
    some(:set_off(routine)) => {
      place = @morning.now().you.toward(routine.steps[0].place)
      _ = @morning.attempt(Step { deed: :walk, place })
    }
    none => if @missed_from(plan, wish.place) is none { _ = @morning.attempt(wish) }
  }
}

fn Day.begins_now(self, routine: Routine) -> Bool {
  routine.start == @morning.now().minute and @report_on(routine) is none
}

fn Day.perform(edit self, routine: Routine, plan: [Routine]) {
  proved require routines.is_in_order(plan)
  proved require @running == routine or (@running is none and @begins_now(routine))

  now = @morning.now()
  done = now.minute - routine.start
  step = routine.steps[done]
  if step.first_unmet(now) is some(need) {
    return @close(Report { routine, done, outcome: :unmet(need) })
  }

  // The routine that began first keeps your hands. Its rivals are told only as the minute is spent,
  // since until then it could be called off.
  rivals = plan.filter(other => @begins_now(other) and not is_same_run(other, routine))
  @running = none
  _ = @morning.attempt(step)
  @reports += rivals.map(rival => Report { routine: rival, done: 0, outcome: :busy_with(routine) })
  if done + 1 < routine.steps.size {
    @running = routine
  } else {
    @reports.push(Report { routine, done: done + 1, outcome: :finished })
  }
}

fn Day.close(edit self, report: Report) {
  proved require is_truthful(@morning, report) and @report_on(report.routine) is none

  @running = none
  @reports.push(report)
}

// Lets the routines run, and waits in between.
pub fn Day.skip_to_end(edit self, plan: [Routine]) {
  proved require routines.is_in_order(plan)
  claim terminates
  claim never panics
  claim @morning.now().is_over() and @running is none
  claim every routine in plan {
    if routine.start >= old @morning.now().minute { @report_on(routine) is not none }
  }

  while not @morning.now().is_over() {
    decreases @work_left(plan)

    @advance(plan, Step { deed: :wait, place: @morning.now().you })
  }
}

// Calls off the routine that has the cue, for this morning only.
pub fn Day.take_over(edit self, plan: [Routine]) {
  claim if old @cue(plan) is some(cue) {
    identical(@morning, old @morning)
      and @running is none
      and @reports
        == old @reports + [
          Report {
            routine: cue.routine(),
            done: old @steps_done(cue.routine()),
            outcome: :taken_over,
          },
        ]
  } else {
    identical(self, old self)
  }

  routine = (@cue(plan) else return).routine()
  done = max(0, @morning.now().minute - routine.start)
  @close(Report { routine, done, outcome: :taken_over })
}

// Takes back a take-over that came before the routine's first step, so that it can run at that same
// start after all.
pub fn Day.call_back(edit self, routine: Routine) {
  claim identical(@morning, old @morning) and @running == old @running

  // No other report is lost, so a stop, or a step that counts as done, stays on the record.
  claim every report: Report {
    is_taken_back =
      report.outcome == :taken_over and report.done == 0 and old @report_on(routine) == report
    @reports.has(report) == (old @reports.has(report) and not is_taken_back)
  }

  // Nothing that it did earlier keeps it from running, unless it has stopped at this very minute.
  claim if routine.start >= @morning.now().minute and @report_on(routine) is some(report) {
    report.outcome is :unmet(_) and report.done == 0 and report.minute() == @morning.now().minute
  }

  @reports.retain(report => {
    not (is_same_run(report.routine, routine)
      and report.outcome == :taken_over
      and report.done == 0)
  })
}
