// Removing the files that the ledger no longer names.
part of group

// The ledger forgets first, and the files go once that's on the disk. So a crash in between leaves
// only files that don't count, and the next sweep removes them.
fn Group.write_and_sweep(self, edit ledger: Ledger, edit news: News) {
  claim before Group.sweep(_, swept) { last Group.write(_, swept) returned _ }

  ledger.clear_unneeded()
  @write(ledger)
  @sweep(ledger) catch e { news.push("some unneeded files are left for now: {e}") }
}

fn Group.sweep(self, ledger: Ledger) {
  var checkpoints = Set<Text>(), attempts = Set<Text>()
  for solver, record in ledger.solvers {
    for number in ledger.checkpoints(solver) {
      checkpoints.add(numbered_name(ledger, solver, number))
    }

    if ledger.is_running(solver) {
      attempts.add(numbered_name(ledger, solver, record.attempts.size))
    }
  }

  messages = Set.of(ledger.needed_messages().map(message => message_name(ledger, message)))
  for path in @unneeded("checkpoints", checkpoints) + @unneeded("messages", messages) {
    @folder.remove_tree(path, durable: false)
  }

  for name in @folder.list_names("checksums") {
    (file, _) = name.cut_last('.')
    if checkpoints.has(file) or messages.has(file) { continue }
    @folder.remove_tree("checksums/{name}", durable: false)
  }

  for name in @list_markers() {
    if current_receipt(ledger, name) is not none { continue }
    @folder.remove_tree("printing/{name}", durable: false)
  }

  for path in @unneeded("attempts", attempts) { @remove_unless_in_use(path) }
}

fn Group.unneeded(self, folder: Str, needed: Set<Text>) -> List<Text> {
  var paths = List<Text>()
  for name in @folder.list_names(folder) {
    if not needed.has(name) { paths.push("{folder}/{name}") }
  }

  paths
}

// A solver runs on for a moment after it's rolled back, and may still be reading its checkpoint.
// While this lock is held, sweeps leave the attempt's folder alone.
pub fn Group.hold_folder(self, attempt: Attempt) -> io.Lock {
  @folder.subfolder(attempt_folder(@read(), attempt)).lock()
}

// Nothing in an abandoned attempt's folder counts, and a later sweep removes what this leaves.
fn Group.remove_unless_in_use(self, path: Str) {
  _lock: io.Lock? = some(@folder.subfolder(path).lock(0s)) catch e {
    if e.reason is :busy { return }
    none  // What can't be locked, such as a stray file, is nobody's folder.
  }

  // A command that doesn't know of the rollback yet may add a file meanwhile.
  @folder.remove_tree(path, durable: false) catch io.Error { reason: :not_empty, .. } {}
}
