// Looking at a group's files, and meddling with them.
import io
import server/scenarios {
  CommandResult, main_host, read_file, remove_file, run_command, write_file,
}

with scenarios

pub fn is_kept(file: Str) -> Bool { read_file("bridge/{file}") is not none }

pub fn stored(file: Str) -> Text { read_file("bridge/{file}") else panic("{file} is kept") }

// What each file in one of the group's folders holds.
pub fn contents_in(folder: Str) -> List<Text> {
  main_host().edit_disk(disk => disk.files.filter_map((path, contents) => {
    if path.starts_with("bridge/{folder}/") { contents.utf8_lossy() } else { none }
  }))
}

// A group's files, but for the drafts of sends and saves, which never count.
pub fn files_of(group: Str) -> Map<Text, List<u8>> {
  main_host().edit_disk(disk => Map.of_pairs(disk.files.filter_map((path, contents) => {
    name = try path.strip_prefix("{group}/")
    if name.contains("draft.") { none } else { (copy name, copy contents) }
  })))
}

pub fn move_folder(source: Path, target: Path) {
  main_host().run_function(() => io.rename(source, target) catch e { panic("{e}") })
}

pub fn holding_lock(file: Path, work: fn()) {
  main_host().run_function(() => {
    _lock = io.lock(file) catch e { panic("{e}") }
    work()
  })
}

// Keeps every command from its turn while `work` runs.
pub fn holding_recovery_lock(work: fn()) { holding_lock("bridge/recovery.lock", work) }

// Acts as deck's receive of its own first message, which is blocked on its output while `work`
// runs.
pub fn while_printing(work: fn()) { holding_lock("bridge/printing/deck.1.deck.1", work) }

// The ways in which a group can be spoiled under a `run`.
pub type Mishap =
  | ledger_damaged
  | ledger_removed
  | ledger_denied
  | ledger_of_smaller_group
  | alive_lock_removed
  | recovery_lock_removed
  | group_moved

pub fn Mishap.happen(self) {
  match self {
    :ledger_damaged => write_file("bridge/ledger.json", "[")
    :ledger_removed => remove_file("bridge/ledger.json")
    :ledger_denied => main_host().edit_disk(disk => disk.denied.push("bridge/ledger.json"))
    :ledger_of_smaller_group => {
      expect run_command("init small deck") == CommandResult {}
      write_file("bridge/ledger.json", read_file("small/ledger.json") else panic("it was made"))
    }
    :alive_lock_removed => remove_file("bridge/alive/wind")
    :recovery_lock_removed => remove_file("bridge/recovery.lock")
    :group_moved => move_folder("bridge", "moved")
  }
}
