// Removing the files that the ledger no longer names.
part of group

// The ledger forgets first, and the files go once that's on the disk. So a crash in between leaves
// only files that don't count, and the next sweep removes them.
fn Group.write_and_sweep(self, edit ledger: Ledger, edit news: News) {
  claim before Group.sweep(_, swept) { last Group.write(_, swept) returned _ }

  ledger.clear_unneeded()
  @write(ledger)
  @sweep(ledger) catch e { news.push("some unneeded files are left for now: {e}") }
}

fn Group.sweep(self, ledger: Ledger) {
  needed = layout.needed_files(ledger)
  var checkpoints = Set<Str>(), messages = Set<Str>()
  for file in needed {
    if file.folder is :checkpoints { checkpoints.add(file.name) } else { messages.add(file.name) }
  }

  old_checkpoints = @unneeded(:checkpoints, name => checkpoints.has(name))
  @remove_all(old_checkpoints + @unneeded(:messages, name => messages.has(name)))
  @remove_all(@unneeded(:checksums, name => {
    owner = layout.checksum_owner(name)
    checkpoints.has(owner) or messages.has(owner)
  }))

  for name in @list_markers() {
    if layout.current_receipt(ledger, name) is not none { continue }
    @folder.remove_tree(Subfolder.printing.path_to(name), durable: false)
  }

  var attempts = Set<Text>()
  for solver in 0..ledger.solvers.size {
    if not ledger.is_running(solver) { continue }
    attempts.add(layout.attempt_name(ledger, ledger.latest_attempt(solver)))
  }

  for path in @unneeded(:attempts, name => attempts.has(name)) { @remove_unless_in_use(path) }
}

fn Group.unneeded(self, folder: Subfolder, is_needed: fn(Str) -> Bool) -> List<Text> {
  var paths = List<Text>()
  for name in @folder.list_names(folder.name) {
    if not is_needed(name) { paths.push(folder.path_to(name)) }
  }

  paths
}

fn Group.remove_all(self, paths: [Text]) {
  for path in paths { @folder.remove_tree(path, durable: false) }
}

// Nothing in an abandoned attempt's folder counts, and a later sweep removes what this leaves. The
// folder is in use while `hold_folder` has it.
fn Group.remove_unless_in_use(self, path: Str) {
  _lock: io.Lock? = some(@folder.subfolder(path).lock(0s)) catch e {
    if e.reason is :busy { return }
    none  // What can't be locked, such as a stray file, is nobody's folder.
  }

  // A command that doesn't know of the rollback yet may add a file meanwhile.
  @folder.remove_tree(path, durable: false) catch io.Error { reason: :not_empty, .. } {}
}
