// A morning in which routines run themselves. All of this is lost when Tuesday starts over.
import ./clock
import ./deeds { Step }
import ./morning { Morning }
import ./needs { Need }
import ./routines { Routine }

pub type Outcome = finished | unmet(Need) | busy_with(other: Routine) | taken_over

// How a routine ended, after taking `done` of its steps.
pub data Report { routine: Routine, done: Int, outcome: Outcome }

pub fn Report.minute(self) -> Int { @routine.start + @done }

pub fn Report.is_stop(self) -> Bool { @outcome is :unmet(_) | :busy_with(_) }

pub type Day {
  pub readonly morning: Morning,
  pub readonly running: Routine?,
  pub readonly reports: List<Report>,
}
  claim if @running is some(routine) {
    routine.start < @morning.now().minute < routine.end()
      and was_followed(@morning, routine, @morning.now().minute - routine.start)
  }
  claim every report in @reports { is_truthful(@morning, report) }
  claim if @running is some(routine) {
    every report in @reports { not is_same_run(report.routine, routine) }
  }
  claim every later in 0..@reports.size {
    every earlier in 0..later {
      not is_same_run(@reports[earlier].routine, @reports[later].routine)
    }
  }

// The routine's first `count` steps were taken, each at its own minute.
spec fn was_followed(lived: Morning, routine: Routine, count: Int) -> Bool {
  0 <= count <= routine.steps.size and every i in 0..count {
    routine.start - clock.waking + i < lived.turns.size
      and lived.turns[routine.start - clock.waking + i].step == routine.steps[i]
  }
}

// A morning holds only steps whose needs were met. So a routine that stopped for a need did so at
// the first step that had one unmet, and the need that it names really didn't hold.
spec fn is_truthful(lived: Morning, report: Report) -> Bool {
  steps = report.routine.steps
  was_followed(lived, report.routine, report.done) and match report.outcome {
    :finished => report.done == steps.size
    :unmet(need) => report.done < steps.size
      and report.minute() <= lived.now().minute
      and steps[report.done].first_unmet(lived.at(report.minute())) == need
    :busy_with(other) => report.done == 0
      and not is_same_run(other, report.routine)
      and has_minute(lived, other, report.minute())
    :taken_over => report.done < steps.size
  }
}

// The routine had got as far as that minute, and had a step for it that could be taken.
spec fn has_minute(lived: Morning, routine: Routine, minute: Int) -> Bool {
  routine.start <= minute < routine.end()
    and minute <= lived.now().minute
    and was_followed(lived, routine, minute - routine.start)
    and routine.steps[minute - routine.start].first_unmet(lived.at(minute)) is none
}

pub fn Day.new() -> Day {
  claim result.morning.turns.is_empty() and result.running is none and result.reports.is_empty()

  Day { morning: Morning(), running: none, reports: [] }
}

// A routine that has been moved since it ran has no report, and gets another go.
pub fn Day.report_on(self, routine: Routine) -> Report? {
  claim every report: Report {
    (result == report)
      == (@reports.has(report)
        and report.routine.id == routine.id
        and report.routine.start == routine.start)
  }

  @reports.first_where(report => is_same_run(report.routine, routine))
}

fn is_same_run(a: Routine, b: Routine) -> Bool { a.id == b.id and a.start == b.start }

pub fn Day.steps_done(self, routine: Routine) -> Int {
  if @running is some(other) and is_same_run(other, routine) {
    return @morning.now().minute - routine.start
  }

  @report_on(routine)?.done else 0
}

// The routines that have stopped since the clock last moved.
pub fn Day.fresh_stops(self) -> List<Report> {
  @reports.filter(report => report.is_stop() and report.minute() == @morning.now().minute)
}

pub fn Day.explain(self, report: Report) -> Text {
  match report.outcome {
    :finished => "It ran to the end."
    :unmet(need) => need.explain(@morning.at(report.minute()))
    :busy_with(other) => "You’re busy with “{other.name}”."
    :taken_over => "You took over."
  }
}

// What the timeline wants of this minute: a routine's step, or a walk to where one begins.
pub type Cue = perform(Routine) | set_off(Routine)

pub fn Cue.routine(self) -> Routine {
  match self {
    :perform(routine) | :set_off(routine) => routine
  }
}

fn Day.is_due(self, routine: Routine) -> Bool {
  routine.start == @morning.now().minute and @report_on(routine) is none
}

pub fn Day.cue(self, plan: [Routine]) -> Cue? {
  // A routine that has stopped stays stopped.
  claim if result is some(cue) { @report_on(cue.routine()) is none }

  if @running is some(routine) { return :perform(routine) }
  if plan.first_where(routine => @is_due(routine)) is some(routine) { return :perform(routine) }

  now = @morning.now()
  next = try plan.first_where(routine => routine.start > now.minute and @report_on(routine) is none)
  if now.minute + next.minutes_from(now.you) >= next.start { :set_off(next) } else { none }
}

// Lives the next minute, by the timeline if it has a cue, and otherwise by the player's wish. If a
// routine stops instead, no time passes, so that the player can step in.
pub fn Day.advance(edit self, plan: [Routine], wish: Step) {
  require not @morning.now().is_over()

  // The clock never passes a routine's start without running it or reporting on it.
  claim every routine in plan {
    if old @morning.now().minute <= routine.start < @morning.now().minute {
      @report_on(routine) is not none or (@running is some(other) and is_same_run(other, routine))
    }
  }

  // Nor is one dropped halfway without a word.
  claim if old @running is some(routine) { @running == routine or @report_on(routine) is not none }

  // A step that can't be taken stops its routine there and then, and changes nothing.
  claim if old @cue(plan) is some(:perform(routine)) {
    now = old @morning.now()
    done = now.minute - routine.start
    if routine.steps[done].first_unmet(now) is some(need) {
      identical(@morning, old @morning)
        and @running is none
        and @reports.last() is some(report)
        and report.routine == routine
        and report.done == done
        and report.outcome == :unmet(need)
    }
  }

  // It never says that you took over when you didn't.
  claim every report in @reports { report.outcome != :taken_over or old @reports.has(report) }

  match @cue(plan) {
    some(:perform(routine)) => @perform(routine, plan)
    some(:set_off(routine)) => {
      place = @morning.now().you.toward(routine.steps[0].place)
      _ = @morning.attempt(Step { deed: :walk, place })
    }
    none => _ = @morning.attempt(wish)
  }
}

fn Day.perform(edit self, routine: Routine, plan: [Routine]) {
  proved require @running == routine or (@running is none and @is_due(routine))

  now = @morning.now()
  done = now.minute - routine.start
  step = routine.steps[done]
  if step.first_unmet(now) is some(need) {
    return @close(Report { routine, done, outcome: :unmet(need) })
  }

  // The routine that began first keeps your hands.
  if plan.first_where(other => @is_due(other) and not is_same_run(other, routine)) is some(rival) {
    @reports.push(Report { routine: rival, done: 0, outcome: :busy_with(routine) })
    return
  }

  @running = none
  _ = @morning.attempt(step)
  if done + 1 < routine.steps.size {
    @running = routine
  } else {
    @reports.push(Report { routine, done: done + 1, outcome: :finished })
  }
}

fn Day.close(edit self, report: Report) {
  proved require is_truthful(@morning, report) and @report_on(report.routine) is none

  @running = none
  @reports.push(report)
}

// Calls off the routine that has the cue, for this morning only.
pub fn Day.take_over(edit self, plan: [Routine]) {
  claim if old @cue(plan) is some(cue) {
    identical(@morning, old @morning)
      and @running is none
      and @reports
        == old @reports + [
          Report {
            routine: cue.routine(),
            done: old @steps_done(cue.routine()),
            outcome: :taken_over,
          },
        ]
  } else {
    identical(self, old self)
  }

  routine = (@cue(plan) else return).routine()
  done = max(0, @morning.now().minute - routine.start)
  @close(Report { routine, done, outcome: :taken_over })
}
