// A send and a save, each of which stores a copy of a solver's file.
//
// A file is put in its place before the ledger names it, and never changes afterward. The slow
// copying and checking are done outside the recovery lock, so that a large file holds nobody else
// up.
part of group

data Draft { file: Text, checksum: u64 }

// Copies a solver's file into its attempt's folder, from where a rename can put it in its place.
fn Group.draft(self, ledger: Ledger, attempt: Attempt, source: Path) -> Draft {
  draft = layout.draft_file(ledger, attempt, Random.bytes(16))

  @unless_over(attempt, () => {
    // This refuses a pipe, which would look complete even if the solver died while filling it.
    io.copy_file(source, @path_of(draft), durable: false)

    // A sync during the copy would warn of lost data if a recovery had removed the folder. The
    // rename syncs too, but this spares it the slow part, which it would do under the lock.
    @folder.sync(draft)
    Draft { file: draft, checksum: checksum_of(@folder.open(draft)) }
  })
}

// Removing a large file is slow, so this is done outside the lock. If it fails, the draft goes
// along with its attempt's folder.
fn Group.discard(self, draft: Draft) {
  @folder.remove(draft.file, durable: false) catch e {
    Log.line("together: some unneeded files are left for now: {e}")
  }
}

// Comes just before a send or a receive counts. A solver that's told to stop may still save, so it
// has to know what counted. From here until this command exits, it therefore ignores such signals.
fn hold_off_signals() {
  if Signals.catch([:int, :term, :hup], true, 0) is :failed(reason) {
    fail error.other("can't hold off signals: {reason}")
  }
}

pub fn Group.send(self, attempt: Attempt, receiver: Size, source: Path) {
  draft = @draft(@read(), attempt, source)
  is_kept = @take_turn((edit ledger, edit _news) => {
    // The ledger never names a file that a power cut could take away, if anyone could read it.
    claim before Group.write(_, counted) { Group.store returned _ or counted.is_done(receiver) }

    message = ledger.send(attempt, receiver)

    // The first test is only to spare most sends a search.
    is_unread = ledger.has_finished(receiver) and ledger.is_done(receiver)
    if not is_unread { @store(draft, layout.message_file(ledger, message)) }
    hold_off_signals()
    @write(ledger)
    not is_unread
  })

  if not is_kept { @discard(draft) }
}

// The file holds the solver's state from before this began, so it fits only the counts from then,
// and may be older than any checkpoint since.
pub fn Group.save(self, attempt: Attempt, source: Path) {
  seen = @read()
  was_printing = @first_unprinted(seen, attempt) is not none
  draft = @draft(seen, attempt, source)
  refusal = @take_turn((edit ledger, edit news) => {
    claim before Group.write { Group.store returned _ }
    claim before Group.write(_, saved) {
      saved.position(attempt.solver) == seen.position(attempt.solver)
    }

    // Its checkpoint is the very next after those that had counted when it began, so it never takes
    // the place of a later state.
    claim before Group.write(_, saved) {
      saved.solvers[attempt.solver].checkpoints_saved
        == seen.solvers[attempt.solver].checkpoints_saved + 1
    }

    number = ledger.save(attempt)
    if was_printing { return some(Refusal.beside_receive) }
    if ledger.position(attempt.solver) != seen.position(attempt.solver) { return some(:overtaken) }
    if number != seen.solvers[attempt.solver].checkpoints_saved + 1 { return some(:superseded) }
    @store(draft, layout.checkpoint_file(ledger, attempt.solver, number))
    @write_and_sweep(edit ledger, edit news)
    none
  }) else return

  @discard(draft)
  fail error.other("nothing was saved: {refusal.reason}")
}

table Refusal    | reason: LogLine {
  beside_receive | "the save began while a receive of this solver's was still printing"
  overtaken      | "a send or a receive of this solver's counted after the save began"
  superseded     | "another save of this solver's counted after this one began"
}
