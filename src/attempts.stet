// What a supervisor does with the folder: it starts an attempt, and records its crash or its
// finish.
part of group

// `checkpoint` is the attempt's own copy, which the solver may change or move.
pub data Launch { attempt: Attempt, from: Mark, checkpoint: Path? }

// The checkpoint is checked first, so a damaged one starts no attempt. Returns none if the solver
// was sent further back meanwhile.
pub fn Group.start(self, solver: Size) -> Launch? {
  seen = @read()
  from = seen.position(solver).mark
  saved = @open_checkpoint(seen, solver) catch e {
    if @take_turn((edit ledger, edit _news) => ledger.position(solver).mark) == from { fail e }
    return none
  }

  attempt = try @take_turn((edit ledger, edit news) => {
    if ledger.position(solver).mark != from { return none }
    started = ledger.start(solver)
    @folder.make_folders(layout.attempt_folder(ledger, started), durable: false)
    @write_and_sweep(edit ledger, edit news)  // The last attempt's folder is free now.
    some(started)
  })

  original = saved else return Launch { attempt, from, checkpoint: none }
  checkpoint = layout.checkpoint_copy(seen, attempt)
  @unless_over(attempt, () => {
    @folder.save_with(checkpoint, durable: false, add => original.read_with(piece => add(piece)))
  })

  Launch { attempt, from, checkpoint: @path_of(checkpoint) }
}

// Returns none for a solver that's waiting at the beginning.
fn Group.open_checkpoint(self, ledger: Ledger, solver: Size) -> Checked? {
  match ledger.position(solver).mark {
    :beginning => none
    :checkpoint(number) => @open_checked(layout.checkpoint_file(ledger, solver, number))

    // Only this solver's own supervisor starts or finishes it, and that has seen it waiting.
    :unsaved | :end => fail @foreign_ledger()
  }
}

// A solver runs on for a moment after it's rolled back, and may still be reading its checkpoint.
// While this lock is held, sweeps leave the attempt's folder alone.
pub fn Group.hold_folder(self, attempt: Attempt) -> io.Lock {
  @folder.subfolder(layout.attempt_folder(@read(), attempt)).lock()
}

// Does work in an attempt's folder, which a recovery may take away at any time. If that's why the
// work fails, this fails with AttemptIsOver.
pub fn Group.unless_over<T: Owned, E>(self, attempt: Attempt, work: fn() -> T fails E) -> T {
  work() catch e {
    if not @read().is_current(attempt) { fail AttemptIsOver {} }
    fail e
  }
}

// Fails with AttemptIsOver if the attempt had already been rolled back.
pub fn Group.report_crash(self, attempt: Attempt) {
  @take_turn((edit ledger, edit news) => {
    if not ledger.is_current(attempt) { fail AttemptIsOver {} }
    @roll_back(edit ledger, edit news, [attempt.solver])
  })
}

// Fails with AttemptIsOver if the attempt had been rolled back, or has lost a message.
pub fn Group.finish(self, attempt: Attempt) {
  has_finished = @take_turn((edit ledger, edit news) => {
    if not ledger.is_current(attempt) { fail AttemptIsOver {} }

    // The solver has ended, so it will never see the rest of a message that's still being printed.
    if @first_unprinted(ledger, attempt) is some(lost) {
      ledger.record_loss(lost)
      @roll_back(edit ledger, edit news, [attempt.solver])
      return false
    }

    ledger.finish(attempt)
    @write_and_sweep(edit ledger, edit news)
    true
  })

  if not has_finished { fail AttemptIsOver {} }
}
