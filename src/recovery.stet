// Where each solver goes back to after a crash, and why.
part of ledger

pub type Cause =
  | crashed
  | used_message(sender: Size, number: Size)  // Its sender no longer remembers sending it.
  | saw_end(sender: Size)                     // That solver is no longer finished.

// A solver that crashed may also have used something that another's rollback takes away.
pub data Rollback { solver: Size, to: Mark, causes: List<Cause> }

// The messages from `first` to `last`, inclusive.
pub data Span { sender: Size, receiver: Size, first: Size, last: Size }

// `replays` are the messages that were taken once already, and will be received again.
pub data Plan { rollbacks: List<Rollback> = [], replays: List<Span> = [] }

// The line needs nothing that a crashed solver had only in its memory.
spec fn survives(timelines: [Timeline], points: [Size], crashed: [Size]) -> Bool {
  line.is_line(timelines, points) and every solver in 0..points.size {
    if crashed.has(solver) { timelines[solver][points[solver]].mark is not :unsaved }
  }
}

spec fn is_restart_line(timelines: [Timeline], points: [Size], crashed: [Size]) -> Bool {
  line.fits(timelines, points) and survives(timelines, points, crashed) and every other: Line {
    if line.fits(timelines, other) and survives(timelines, other, crashed) {
      line.is_within(other, points)
    }
  }
}

fn Ledger.restart_line(self, crashed: [Size]) -> Line {
  claim is_restart_line(@timelines, result, crashed)

  limit = List.filled_by(@timelines.size, solver => {
    is_lost = crashed.has(solver) and @is_running(solver)
    Size(@timelines[solver].size - if is_lost { 2 } else { 1 })
  })

  line.latest_fitting(@timelines, limit)
}

// Rolls back the solvers that crashed, and those that then no longer fit. That ends their attempts,
// and leaves each waiting at a saved point. What they received after it is owed again.
pub fn Ledger.recover(edit self, crashed: [Size]) {
  spec before = (old self).timelines
  claim identical(@solvers, old @solvers)
  claim every solver in 0..before.size {
    @timelines[solver] == before[solver].first_items(@timelines[solver].size)
      and if crashed.has(solver) { not @is_running(solver) }
  }

  // Nobody rolls back further than consistency requires.
  claim every other: Line {
    if line.fits(before, other) and survives(before, other, crashed) {
      every solver in 0..before.size { other[solver] < @timelines[solver].size }
    }
  }

  // A solver whose checkpoint isn't spoiled, and which crashes alone, goes back just to there.
  claim if crashed is [solver] and solver < before.size and (old self).is_running(solver) {
    is_unspoiled(before, solver) == (@timelines[solver].size == before[solver].size - 1)
  }

  restart = @restart_line(crashed)
  @timelines =
    List.filled_by(restart.size, solver => copy @timelines[solver][..restart[solver] + 1])
  proof recovering_needs_nothing_more(old self, self, crashed, restart)
  proof recovering_spoils_nothing(old self, self, restart)
}

// Describes what `recover` would do.
pub fn Ledger.plan(self, crashed: [Size]) -> Plan {
  restart = @restart_line(crashed)
  var plan = Plan {}
  for solver, timeline in @timelines {
    if restart[solver] == timeline.size - 1 { continue }
    var causes = List<Cause>()
    if crashed.has(solver) and @is_running(solver) { causes.push(:crashed) }
    if @obstacle(restart, solver) is some(cause) { causes.push(cause) }
    plan.rollbacks.push(Rollback { solver, to: timeline[restart[solver]].mark, causes })
  }

  for span in @owed_on(restart) {
    last = min(span.last, @position(span.receiver).taken_from(span.sender))
    if span.first <= last { plan.replays.push(Span { ..span, last }) }
  }

  plan
}

// Why a solver can't use the point after its own on the line, if a message is the reason.
fn Ledger.obstacle(self, points: [Size], solver: Size) -> Cause? {
  next = @timelines[solver][points[solver] + 1]
  for sender, timeline in @timelines {
    number = timeline[points[sender]].sent[solver] + 1
    if next.received[sender] < number { continue }
    is_end = number > @position(sender).messages_to(solver)
    return if is_end { :saw_end(sender) } else { :used_message(sender, number) }
  }

  none
}

// Whether a span has just the messages that its sender has sent and its receiver hasn't taken.
spec fn is_backlog(timelines: [Timeline], points: [Size], span: Span) -> Bool {
  (sender, receiver) = (span.sender, span.receiver)
  line.is_well_formed(timelines)
    and line.is_line(timelines, points)
    and sender < points.size
    and receiver < points.size
    and span.first == timelines[receiver][points[receiver]].taken_from(sender) + 1
    and span.last == timelines[sender][points[sender]].messages_to(receiver)
    and span.first <= span.last
}

// The messages that have been sent and not taken, at these points.
fn Ledger.owed_on(self, points: [Size]) -> List<Span> {
  proved require line.is_line(@timelines, points)
  claim every span: Span { result.has(span) == is_backlog(@timelines, points, span) }

  var spans = List<Span>()
  for sender in 0..points.size {
    for receiver in 0..points.size {
      invariant every span: Span {
        is_done = span.sender < sender or (span.sender == sender and span.receiver < receiver)
        spans.has(span) == (is_backlog(@timelines, points, span) and is_done)
      }

      first = @timelines[receiver][points[receiver]].taken_from(sender) + 1
      last = @timelines[sender][points[sender]].messages_to(receiver)
      if first <= last { spans.push(Span { sender, receiver, first, last }) }
    }
  }

  spans
}

// The messages that are waiting to be received now.
pub fn Ledger.owed(self) -> List<Span> { @owed_on(@restart_line([])) }

// The solver's end is on a line that fits, and that needs nobody's unsaved work.
spec fn is_end_saved(timelines: [Timeline], points: [Size], solver: Int) -> Bool {
  line.fits(timelines, points)
    and 0 <= solver < points.size
    and timelines[solver][points[solver]].mark is :end
    and every other in 0..points.size { timelines[other][points[other]].mark is not :unsaved }
}

spec fn is_settled(timelines: [Timeline], solver: Int) -> Bool {
  any points: Line { is_end_saved(timelines, points, solver) }
}

fn Ledger.everyone(self) -> List<Size> {
  claim every solver in 0..@solvers.size { result.has(solver) }

  List.filled_by(@solvers.size, solver => Size(solver))
}

// Whether a solver has finished, and would stay finished even if all the others crashed.
pub fn Ledger.is_done(self, solver: Size) -> Bool {
  require solver < @solvers.size
  claim result == is_settled(@timelines, solver)
  claim if result { @has_finished(solver) }

  // It's true just if there's no set of crashes after which the solver would have to run again.
  claim result == every crashed: List<Size>, restart: Line {
    if is_restart_line(@timelines, restart, crashed) {
      @timelines[solver][restart[solver]].mark is :end
    }
  }

  // Nobody waits for good once all have finished.
  claim if (every other in 0..@solvers.size { @has_finished(other) }) { result }

  worst = @restart_line(@everyone())
  spec present = @timelines.map(points => Size(points.size - 1))
  prove if (every other in 0..@solvers.size { @has_finished(other) }) {
    is_end_saved(@timelines, present, solver)
  }

  @timelines[solver][worst[solver]].mark is :end
}

// `is_done` for each solver, in one search.
pub fn Ledger.which_are_done(self) -> List<Bool> {
  claim result.size == @solvers.size
  claim every solver in 0..@solvers.size { result[solver] == is_settled(@timelines, solver) }

  worst = @restart_line(@everyone())
  List.filled_by(@solvers.size, solver => @timelines[solver][worst[solver]].mark is :end)
}
