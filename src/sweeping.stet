// Removing the files that the ledger no longer names.
part of group

// The ledger forgets first, and the files go once that's on the disk. So a crash in between leaves
// only files that don't count, and the next sweep removes them.
fn Group.write_and_sweep(self, edit ledger: Ledger) {
  claim before Group.sweep(_, swept) { last Group.write(_, swept) returned _ }

  ledger.clear_unneeded()
  @write(ledger)
  @sweep(ledger) catch e {
    Log.line("together: some unneeded files are left for now: {e}")
  }
}

fn Group.sweep(self, ledger: Ledger) {
  var checkpoints = Set<Text>(), attempts = Set<Text>()
  for solver, record in ledger.solvers {
    for number in ledger.checkpoints(solver) {
      checkpoints.add(numbered_name(ledger, solver, number))
    }

    if ledger.is_running(solver) {
      attempts.add(numbered_name(ledger, solver, record.attempts.size))
    }
  }

  messages = Set.of(ledger.needed_messages().map(message => message_name(ledger, message)))
  keep_only("{@top}/checkpoints", checkpoints)
  keep_only("{@top}/messages", messages)
  keep_only("{@top}/attempts", attempts)
}

fn keep_only(folder: Path, needed: Set<Text>) {
  for name in io.list_names(folder) {
    if needed.has(name) { continue }

    // An attempt that hasn't been stopped yet may add a file to its folder meanwhile. Nothing in
    // there counts, and the next sweep removes it.
    io.remove_tree("{folder}/{name}", durable: false) catch io.Error { reason: :not_empty, .. } {}
  }
}
