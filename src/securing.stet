// Asking every running attempt to save, and telling when the work from before that is safe.
//
// The ledger keeps who is asked, and where each attempt began. Whoever asked keeps the goals, so
// any number may wait at once, and one that's killed leaves nothing to clear.
part of ledger

// What one solver has to keep, for none of its work from before a request to be undone.
pub data Goal {
  checkpoint: Size,  // It mustn't go back to a lower number. The beginning counts as 0.
  starts: Size,      // How long its `resumed_from` was at the request.
}

// Each list has the solvers that it's true of.
pub type Verdict = secured | lost(List<Size>) | at_risk(List<Size>)

pub fn Ledger.is_asked(self, attempt: Attempt) -> Bool {
  @is_current(attempt) and @asked.has(attempt)
}

// Whether a receive that offers to save is told to. Fails with AttemptIsOver if the attempt is
// over.
pub fn Ledger.should_save(self, attempt: Attempt, sender: Size) -> Bool {
  require attempt.solver < @solvers.size, sender < @solvers.size
  claim succeeds == @is_current(attempt)
  claim if succeeds {
    result == (@is_asked(attempt) or @after_receive(attempt, sender).is_costlier(self))
  }

  @is_asked(attempt) or @would_spoil(attempt, sender)
}

// What holds of any delivery that counts after an offer to save.
pub spec fn Ledger.heeds_advice(self, was: Ledger, attempt: Attempt) -> Bool {
  attempt.solver < was.solvers.size
    and not was.is_asked(attempt)
    and not @is_costlier(was)
    and @spoils_nothing(was)
}

// Asks every running attempt to save, and returns each solver's goal.
pub fn Ledger.ask_to_save(edit self) -> List<Goal> {
  running = @everyone().filter(solver => @is_running(solver))
  @asked = running.map(solver => @latest_attempt(solver))
  List.filled_by(@solvers.size, solver => Goal {
    // A solver that's running, or has finished, is further on than any checkpoint so far.
    checkpoint: @position(solver).mark.number() else Size(@solvers[solver].checkpoints_saved + 1),
    starts: @solvers[solver].resumed_from.size,
  })
}

// Whether a recovery since the request has sent the solver back past its goal.
fn Ledger.has_lost(self, solver: Size, goal: Goal) -> Bool {
  @position(solver).mark.is_before(goal.checkpoint)
    or any start in goal.starts..@solvers[solver].resumed_from.size {
      @solvers[solver].resumed_from[start] < goal.checkpoint
    }
}

pub fn Ledger.verdict(self, goals: [Goal]) -> Verdict {
  require goals.size == @solvers.size

  lost = @everyone().filter(solver => @has_lost(solver, goals[solver]))
  if not lost.is_empty() { return :lost(lost) }

  worst = @restart_line(@everyone())
  at_risk = @everyone().filter(solver => {
    @timelines[solver][worst[solver]].mark.is_before(goals[solver].checkpoint)
  })

  if at_risk.is_empty() { :secured } else { :at_risk(at_risk) }
}
