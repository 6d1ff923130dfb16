// Waiting for the ledger to change. This is how a solver is told to go back: the recovery replaces
// the ledger, and the kernel wakes everyone who is watching it.
part of group

// The kernel may report that a lock file was closed just before it frees the lock, and it may have
// no watch to give. So a waiter also looks this often without being woken.
const look_interval = 500ms

// Returns the first ledger for which `is_ready` is true. Returns none after `limit`, or if this
// task is canceled. Meanwhile it recovers from any crash that it sees.
pub fn Group.wait_until(self, limit: Duration, is_ready: fn(Ledger) -> Bool) -> Ledger? {
  began = Clock.monotonic()

  // The watch begins before the first look, so that no change can fall between the two.
  var watch: file_watch.TreeWatch? = some(
    file_watch.watch_tree_filtered(@top, [], is_unwatched)
  ) catch _ {
    none
  }

  var has_warned = false
  loop {
    ledger = @read()
    if is_ready(ledger) { return ledger }

    // A recovery that has to wait, as for room on the disk, is no reason to stop a healthy solver.
    if not @find_crashed(ledger).is_empty() {
      tasks.uncanceled(forever, () => @recover([])) catch e {
        if not has_warned { Log.line("together: can't recover yet: {e}") }
        has_warned = true
      }
    }

    left = limit - (Clock.monotonic() - began)
    if left <= 0s { return none }
    tasks.limit_waits(min(left, look_interval), () => wait_for_change(edit watch))
    if tasks.is_canceled() { return none }
  }
}

fn is_unwatched(path: [u8], _is_folder: Bool) -> Bool {
  path != ledger_file and not path.starts_with(Subfolder.alive.name)
}

fn wait_for_change(edit watch: file_watch.TreeWatch?) {
  if edit watch is some(tree) {
    is_working = {
      _ = tree.next_skipping(is_unwatched)
      true
    } catch _ {
      false
    }

    if is_working { return }
  }

  _ = tasks.sleep(look_interval)
}
