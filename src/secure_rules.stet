// The ledger's rules for `secure`: who is asked to save, and when the work from before that is
// safe.
//
// The ledger keeps who is asked, and where each attempt began. Whoever asked keeps the goals, so
// any number may wait at once, and one that's killed leaves nothing to clear.
part of ledger

// What one solver has to keep, for none of its work from before a request to be undone.
pub data Goal {
  checkpoint: Size,  // It mustn't go back to a lower number. The beginning counts as 0.
  starts: Size,      // How long its `resumed_from` was at the request.
}

// Each list has the solvers that it's true of.
pub type Verdict = secured | lost(List<Size>) | at_risk(List<Size>)

pub fn Ledger.is_asked(self, attempt: Attempt) -> Bool {
  @is_current(attempt) and @asked.has(attempt)
}

// Whether a receive that offers to save is told to. Fails with AttemptIsOver if the attempt is
// over.
pub fn Ledger.should_save(self, attempt: Attempt, sender: Size) -> Bool {
  require attempt.solver < @solvers.size, sender < @solvers.size
  claim succeeds == @is_current(attempt)
  claim if succeeds {
    result == (@is_asked(attempt) or @after_receive(attempt, sender).is_costlier(self))
  }

  @is_asked(attempt) or @would_spoil(attempt, sender)
}

// What holds of any delivery that counts after an offer to save.
pub spec fn Ledger.heeds_advice(self, was: Ledger, attempt: Attempt) -> Bool {
  attempt.solver < was.solvers.size
    and not was.is_asked(attempt)
    and not @is_costlier(was)
    and @spoils_nothing(was)
}

// Asks every running attempt to save, and returns each solver's goal.
pub fn Ledger.ask_to_save(edit self) -> List<Goal> {
  claim identical(@solvers, old @solvers) and identical(@timelines, old @timelines)
  claim every solver in 0..@solvers.size {
    every number: Size {
      @is_asked(Attempt { solver, number }) == @is_current(Attempt { solver, number })
    }
  }

  // Going back to any earlier point would miss a solver's goal. Where it is now meets it, and so
  // will any checkpoint that it saves from here on.
  claim result.size == @solvers.size and every solver, goal in result {
    (every point in @past(solver) { point.mark.is_before(goal.checkpoint) })
      and goal.checkpoint <= @solvers[solver].checkpoints_saved + 1
      and goal.starts == @solvers[solver].resumed_from.size
      and not @has_lost(solver, goal)
  }

  // With nothing running, there's nothing to wait for.
  claim if (every solver in 0..@solvers.size { not @is_running(solver) }) { @is_secured(result) }

  spec present = @timelines.map(points => Size(points.size - 1))
  prove line.fits(@timelines, present)
  running = @everyone().filter(solver => @is_running(solver))
  @asked = running.map(solver => @latest_attempt(solver))
  List.filled_by(@solvers.size, solver => Goal {
    // A solver that's running, or has finished, is further on than any checkpoint so far.
    checkpoint: @position(solver).mark.number() else Size(@solvers[solver].checkpoints_saved + 1),
    starts: @solvers[solver].resumed_from.size,
  })
}

// Whether a recovery since the request has sent the solver back past its goal.
fn Ledger.has_lost(self, solver: Size, goal: Goal) -> Bool {
  @position(solver).mark.is_before(goal.checkpoint)
    or any start in goal.starts..@solvers[solver].resumed_from.size {
      @solvers[solver].resumed_from[start] < goal.checkpoint
    }
}

spec fn Ledger.remembers_losses(self, was: Ledger) -> Bool {
  @solvers.size == was.solvers.size and every solver in 0..@solvers.size {
    was.solvers[solver].resumed_from.size <= @solvers[solver].resumed_from.size
      and every goal: Goal {
        if goal.starts <= was.solvers[solver].resumed_from.size {
          @has_lost(solver, goal)
            == (was.has_lost(solver, goal) or @position(solver).mark.is_before(goal.checkpoint))
        }
      }
  }
}

// The line fits, needs nobody's unsaved work, and meets every goal.
spec fn is_safe_line(timelines: [Timeline], points: [Size], goals: [Goal]) -> Bool {
  line.fits(timelines, points) and goals.size == points.size and every solver in 0..points.size {
    mark = timelines[solver][points[solver]].mark
    mark is not :unsaved and not mark.is_before(goals[solver].checkpoint)
  }
}

spec fn has_safe_line(timelines: [Timeline], goals: [Goal]) -> Bool {
  any points: Line { is_safe_line(timelines, points, goals) }
}

spec fn Ledger.is_secured(self, goals: [Goal]) -> Bool {
  has_safe_line(@timelines, goals)
    and every solver in 0..@solvers.size { not @has_lost(solver, goals[solver]) }
}

spec fn Ledger.keeps_secured(self, was: Ledger) -> Bool {
  every goals: List<Goal> {
    if was.is_secured(goals) { @is_secured(goals) }
  }
}

// Some set of crashes would send the solver back past its goal.
spec fn Ledger.is_at_risk(self, solver: Size, goal: Goal) -> Bool {
  any crashed: List<Size>, restart: Line {
    is_restart_line(@timelines, restart, crashed)
      and solver < restart.size
      and @timelines[solver][restart[solver]].mark.is_before(goal.checkpoint)
  }
}

pub fn Ledger.verdict(self, goals: [Goal]) -> Verdict {
  require goals.size == @solvers.size
  claim (result is :secured) == @is_secured(goals)
  claim every solver in 0..@solvers.size {
    (result is :lost(solvers) and solvers.has(solver)) == @has_lost(solver, goals[solver])
  }

  claim if result is not :lost(_) {
    every solver in 0..@solvers.size {
      (result is :at_risk(solvers) and solvers.has(solver)) == @is_at_risk(solver, goals[solver])
    }
  }

  lost = @everyone().filter(solver => @has_lost(solver, goals[solver]))
  if not lost.is_empty() { return :lost(lost) }

  worst = @restart_line(@everyone())
  at_risk = @everyone().filter(solver => {
    @timelines[solver][worst[solver]].mark.is_before(goals[solver].checkpoint)
  })

  if at_risk.is_empty() { :secured } else { :at_risk(at_risk) }
}

// The line for everyone's crash is no earlier than any safe one, and clearing keeps its points.
proof fn clearing_keeps_secured(was: Ledger, now: Ledger, everyone: List<Size>, worst: Line) {
  require has_same_restarts(now.timelines, was.timelines)
  require is_restart_line(was.timelines, worst, everyone)
  require every solver in 0..was.timelines.size { everyone.has(solver) }
  claim every goals: List<Goal> {
    if has_safe_line(was.timelines, goals) { has_safe_line(now.timelines, goals) }
  }

  prove every goals: List<Goal> {
    if has_safe_line(was.timelines, goals) { is_safe_line(was.timelines, worst, goals) }
  }

  prove every goals: List<Goal>, same: Line {
    if is_safe_line(was.timelines, worst, goals)
        and is_restart_line(now.timelines, same, everyone)
        and has_same_points(now.timelines, same, was.timelines, worst) {
      is_safe_line(now.timelines, same, goals)
    }
  }
}
