// When taking a delivery would spoil another solver's checkpoint.
//
// A checkpoint is spoiled when its solver's crash takes back a message, the receiver has to go back
// too, and that takes back one which the checkpoint has received. A receiver that saves first goes
// back only to there, and takes back nothing that it had sent.
part of ledger

// If the solver is running, its crash alone would take it back only to the point that it last saved
// or resumed from.
spec fn is_unspoiled(timelines: [Timeline], solver: Int) -> Bool {
  if solver < 0 or solver >= timelines.size { return true }
  timeline = timelines[solver]
  now = timeline.last() else return true
  now.mark is not :unsaved or any points: Line {
    line.fits(timelines, points) and points[solver] == timeline.size - 2
  }
}

spec fn Ledger.spoils_nothing(self, was: Ledger) -> Bool {
  every solver in 0..@timelines.size {
    if is_unspoiled(was.timelines, solver) { is_unspoiled(@timelines, solver) }
  }
}

// Some running solver's crash, alone, sends it further back than it did in `was`.
spec fn Ledger.is_costlier(self, was: Ledger) -> Bool {
  any solver in 0..@timelines.size {
    any now: Line, before: Line {
      is_restart_line(@timelines, now, [solver])
        and is_restart_line(was.timelines, before, [solver])
        and solver < was.timelines.size
        and was.is_running(solver)
        and now[solver] < before[solver]
    }
  }
}

fn Ledger.after_receive(self, attempt: Attempt, sender: Size, intent: Intent = :consume) -> Ledger {
  require attempt.solver < @solvers.size, sender < @solvers.size

  var after = copy self
  _ = after.receive(attempt, sender, intent)
  after
}

// Whether some running solver's crash would send that solver further back, once the attempt had
// taken its next delivery, than it would now. Fails with AttemptIsOver if it can't take any.
pub fn Ledger.would_spoil(self, attempt: Attempt, sender: Size) -> Bool {
  require attempt.solver < @solvers.size, sender < @solvers.size
  claim succeeds == @is_current(attempt)
  claim if succeeds { result == @after_receive(attempt, sender).is_costlier(self) }
  claim if succeeds and not result { @after_receive(attempt, sender).spoils_nothing(self) }

  after = @after_receive(attempt, sender)
  if after.position(attempt.solver) == @position(attempt.solver) { return false }

  // This runs under the recovery lock, so it makes only the searches that could matter.
  receiver_crash = @restart_line([attempt.solver])
  proof delivery_costs_at_most_a_crash(self, after, attempt.solver, receiver_crash)
  for solver in 0..@solvers.size {
    last_saved = @timelines[solver].size - 2
    if not @is_running(solver) or receiver_crash[solver] >= last_saved { continue }
    then = after.restart_line([solver])[solver]
    if then < last_saved and then < @restart_line([solver])[solver] { return true }
  }

  proof same_cost_spoils_nothing(self, after)
  false
}

// An offer to save needn't say whether it comes with a peek, since the right answer is the same.
pub proof fn peeking_costs_the_same(was: Ledger, attempt: Attempt, sender: Size) {
  require attempt.solver < was.solvers.size, sender < was.solvers.size, was.is_current(attempt)

  spec taken = was.after_receive(attempt, sender, :consume)
  spec peeked = was.after_receive(attempt, sender, :peek)
  claim peeked.is_costlier(was) == taken.is_costlier(was)
  claim peeked.spoils_nothing(was) == taken.spoils_nothing(was)

  same_counts_cost_alike(was, taken, peeked)
}

// Which lines fit doesn't depend on whether a message that was seen was also used up.
proof fn same_counts_cost_alike(was: Ledger, taken: Ledger, peeked: Ledger) {
  require taken.timelines.size == peeked.timelines.size
  require every solver, timeline in taken.timelines {
    peeked.timelines[solver].size == timeline.size and every at, point in timeline {
      other = peeked.timelines[solver][at]
      other.mark == point.mark and other.sent == point.sent and other.received == point.received
    }
  }

  claim peeked.is_costlier(was) == taken.is_costlier(was)
  claim peeked.spoils_nothing(was) == taken.spoils_nothing(was)

  prove every points: Line {
    line.fits(peeked.timelines, points) == line.fits(taken.timelines, points)
  }

  prove every points: Line, crashed: List<Size> {
    is_restart_line(peeked.timelines, points, crashed)
      == is_restart_line(taken.timelines, points, crashed)
  }
}

proof fn same_cost_spoils_nothing(was: Ledger, now: Ledger) {
  require not now.is_costlier(was), now.timelines.size == was.timelines.size
  require every solver, timeline in was.timelines {
    now.timelines[solver].size == timeline.size and now.is_running(solver) == was.is_running(solver)
  }

  claim now.spoils_nothing(was)

  prove every solver in 0..now.timelines.size {
    if was.is_running(solver) and is_unspoiled(was.timelines, solver) {
      is_unspoiled(now.timelines, solver)
    }
  } by {
    prove now.restart_line([solver])[solver] >= was.restart_line([solver])[solver]
  }
}

// At worst, a delivery adds the receiver's crash to another solver's.
proof fn delivery_costs_at_most_a_crash(was: Ledger, now: Ledger, receiver: Size, lost: Line) {
  require receiver < was.timelines.size, was.is_running(receiver)
  require now.has_moved_only(was, receiver), now.past(receiver) == was.past(receiver)
  require is_restart_line(was.timelines, lost, [receiver])
  claim every solver in 0..lost.size {
    every after: Line, before: Line {
      if is_restart_line(now.timelines, after, [solver])
          and is_restart_line(was.timelines, before, [solver]) {
        after[solver] >= min(before[solver], lost[solver])
      }
    }
  } by {
    both = range_list(0, lost.size).map(other => Size(min(before[other], lost[other])))
    prove line.fits(was.timelines, both)
    prove has_same_points(now.timelines, both, was.timelines, both)
    prove line.fits(now.timelines, both) and survives(now.timelines, both, [solver])
  }
}

// A start or a save adds a point with the solver's present counts, so every line still fits.
proof fn new_point_spoils_nothing(was: Ledger, now: Ledger, mover: Size) {
  require mover < was.timelines.size, now.has_moved_only(was, mover)
  require now.timelines[mover].size == was.timelines[mover].size + 1
  require every at, point in was.timelines[mover] {
    now.timelines[mover][at].sent == point.sent
      and now.timelines[mover][at].received == point.received
  }

  claim now.spoils_nothing(was)

  prove every points: Line {
    if line.fits(was.timelines, points) { line.fits(now.timelines, points) }
  }

  present = was.timelines.map(points => Size(points.size - 1))
  prove line.fits(was.timelines, present)
  prove is_unspoiled(now.timelines, mover)
}

// A solver that's still running fits the earlier of its own line and the recovery's.
proof fn recovering_spoils_nothing(was: Ledger, now: Ledger, restart: Line) {
  require line.fits(was.timelines, restart), now.timelines.size == restart.size
  require every solver in 0..restart.size {
    now.timelines[solver] == was.timelines[solver][..restart[solver] + 1]
  }

  claim now.spoils_nothing(was)

  prove every solver in 0..restart.size {
    every points: Line {
      if now.is_running(solver)
          and line.fits(was.timelines, points)
          and points[solver] == was.timelines[solver].size - 2 {
        is_unspoiled(now.timelines, solver)
      }
    }
  } by {
    earlier = range_list(0, restart.size).map(other => Size(min(points[other], restart[other])))
    prove line.fits(now.timelines, earlier)
  }
}

proof fn clearing_spoils_nothing(was: Ledger, now: Ledger, lines: [Line], kept: [List<Size>]) {
  require is_cleared(was.timelines, now.timelines, lines, kept)
  require every indexes in kept { indexes.size <= Size.max_items() }
  require every solver in 0..kept.size { now.position(solver) == was.position(solver) }
  claim now.spoils_nothing(was)

  prove every solver in 0..kept.size {
    if now.is_running(solver) and is_unspoiled(was.timelines, solver) {
      is_unspoiled(now.timelines, solver)
    }
  } by {
    own = lines[solver]
    prove own[solver] == was.timelines[solver].size - 2
    same = range_list(0, kept.size).map(other => Size(kept[other].find(own[other]) else 0))
    prove has_same_points(now.timelines, same, was.timelines, own)
    prove line.fits(now.timelines, same)
    prove same[solver] == now.timelines[solver].size - 2
  }
}
