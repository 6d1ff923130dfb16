// The folder that a group of solvers shares.
//
//     ledger.json                              the one file that says which of the others count
//     recovery.lock                            held by whoever is changing the ledger
//     alive/SOLVER                             locked for as long as that solver is running
//     checkpoints/SOLVER.NUMBER
//     messages/SENDER.RECEIVER.NUMBER.ATTEMPT
//     attempts/SOLVER.ATTEMPT/                 files that matter only while that attempt runs
import error
import file_changes
import io
import json
import ./ledger { Ledger, Name }

pub type Group { pub top: Path }

fn Group.ledger_file(self) -> Path { "{@top}/ledger.json" }
fn Group.recovery_lock(self) -> Path { "{@top}/recovery.lock" }
fn Group.alive_lock(self, name: Str) -> Path { "{@top}/alive/{name}" }

pub fn Group.create(self, names: [Name]) {
  // Files that the ledger doesn't name get removed, so the folder mustn't have anyone else's.
  file_changes.claim_folder(@top, ".together", "a group of solvers")
  _ = io.open_to_write(@recovery_lock())
  _lock = io.lock(@recovery_lock())
  if io.exists(@ledger_file()) { fail error.other("{@top.display()} already has a group") }

  for folder in ["alive", "attempts", "checkpoints", "messages"] {
    io.make_folders("{@top}/{folder}")
  }

  for name in names { _ = io.open_to_write(@alive_lock(name)) }
  @write(Ledger.new(names))
}

// The ledger is replaced in one step, so reading it takes no lock.
pub fn Group.read(self) -> Ledger {
  saved = io.read(@ledger_file()) catch io.Error { reason: :missing, .. } {
    fail error.other("{@top.display()} has no group: make one with `together init`")
  }

  json.decode_saved<Ledger>(saved) catch e {
    fail error.other("{@ledger_file().display()} is damaged: {e}")
  }
}

fn Group.write(self, ledger: Ledger) { io.save(@ledger_file(), json.encode(ledger)) }
