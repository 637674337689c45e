// The words that day.stet's claims use. None of this runs. Some of it looks like the code there,
// and is kept apart so that one slip can't change both.
part of day

// The routine's first `count` steps were taken, each at its own minute.
spec fn was_followed(lived: Morning, routine: Routine, count: Int) -> Bool {
  0 <= count <= routine.steps.size and every i in 0..count {
    routine.start - clock.waking + i < lived.turns.size
      and lived.turns[routine.start - clock.waking + i].step == routine.steps[i]
  }
}

// A morning holds only steps whose needs were met. So a routine that stopped for a need did so at
// the first step that had one unmet, and the need that it names really didn't hold.
spec fn is_truthful(lived: Morning, report: Report) -> Bool {
  steps = report.routine.steps
  was_followed(lived, report.routine, report.done) and match report.outcome {
    :finished => report.done == steps.size
    :unmet(need) => report.done < steps.size
      and report.minute() <= lived.now().minute
      and steps[report.done].first_unmet(lived.at(report.minute())) == need
    :busy_with(other) => report.done == 0
      and not is_same_run(other, report.routine)
      and has_minute(lived, other, report.minute())
    :taken_over => report.done < steps.size
  }
}

// That minute was spent on one of the routine's steps.
spec fn has_minute(lived: Morning, routine: Routine, minute: Int) -> Bool {
  routine.start <= minute and was_followed(lived, routine, minute - routine.start + 1)
}

// It's still to begin today.
spec fn Day.is_to_come(self, plan: [Routine], routine: Routine) -> Bool {
  plan.has(routine) and routine.start >= @morning.now().minute and @report_on(routine) is none
}

spec fn Day.is_next(self, plan: [Routine], routine: Routine) -> Bool {
  @is_to_come(plan, routine) and every other in plan {
    not (@is_to_come(plan, other) and routines.goes_before(other, routine))
  }
}

spec fn Day.can_get_to(self, routine: Routine) -> Bool {
  @morning.now().minute + routine.minutes_from(@morning.now().you) <= routine.start
}

// Your own step has to be possible, and to leave time to get to the next routine.
spec fn Day.allows(self, plan: [Routine], wish: Step) -> Bool {
  wish.first_unmet(@morning.now()) is none and every routine in plan {
    if @is_next(plan, routine) {
      routine.minutes_from(wish.place) < routine.start - @morning.now().minute
    }
  }
}

// A limit on the calls of `advance` that it takes to get to 8:40. A minute counts twice, since it
// may leave a routine running, which can take a call to stop.
spec fn Day.work_left(self, plan: [Routine]) -> Int {
  claim result >= 0

  unreported = plan.count(routine => @report_on(routine) is none)
  2 * (clock.landing - @morning.now().minute) + unreported + Int(@running is not none)
}

// The morning is one minute longer, and that minute went on this step.
spec fn took(before: Day, after: Day, step: Step) -> Bool {
  after.morning.turns.last() is some(turn)
    and turn.step == step
    and after.morning.turns == before.morning.turns + [turn]
}

spec fn went_on(before: Day, after: Day, routine: Routine) -> Bool {
  routine.steps.get(before.morning.now().minute - routine.start) is some(step)
    and took(before, after, step)
    and if after.morning.now().minute < routine.end() {
      after.running == routine
    } else {
      after.running is none
    }
}

// The reports that are made when this minute goes to the routine.
spec fn Day.is_owed(self, plan: [Routine], routine: Routine, report: Report) -> Bool {
  if report.routine == routine {
    @morning.now().minute + 1 == routine.end()
      and report.done == routine.steps.size
      and report.outcome == :finished
  } else {
    plan.has(report.routine)
      and @is_rival(report.routine, routine)
      and report.done == 0
      and report.outcome == :busy_with(routine)
  }
}

spec fn Day.is_rival(self, rival: Routine, routine: Routine) -> Bool {
  rival.start == @morning.now().minute
    and @report_on(rival) is none
    and not is_same_run(rival, routine)
}

spec fn walked_toward(before: Day, after: Day, routine: Routine) -> Bool {
  (from, to) = (before.morning.now().you, after.morning.now().you)
  took(before, after, Step { deed: :walk, place: to })
    and routine.minutes_from(to) == routine.minutes_from(from) - 1
}
