// The names of the files in a group's folder, and which of them a ledger needs.
//
//     .together                                shows that the folder is a group's
//     ledger.json                              the one file that says which of the others count
//     recovery.lock                            held by whoever is changing the ledger
//     alive/SOLVER                             locked for as long as that solver is running
//     checkpoints/SOLVER.NUMBER
//     messages/SENDER.RECEIVER.NUMBER.ATTEMPT
//     checksums/NAME.CHECKSUM                  an empty file for each checkpoint and message
//     attempts/SOLVER.ATTEMPT/                 files that matter only while that attempt runs
//         checkpoint                           its copy of the one that it began from
//         draft.RANDOM                         a file that it's sending or saving
//     printing/SOLVER.ATTEMPT.SENDER.NUMBER    locked by a receive until it has printed its message
import codec
import ./ledger { Attempt, Ledger, Message, Receipt }

pub const signpost = ".together"
pub const ledger_file = "ledger.json"
pub const recovery_lock = "recovery.lock"

pub type Subfolder = alive | attempts | checkpoints | checksums | messages | printing

pub fn Subfolder.path_to(self, entry: Str) -> Text { "{@name}/{entry}" }

pub fn alive_lock(solver: Str) -> Text { Subfolder.alive.path_to(solver) }

fn numbered(ledger: Ledger, solver: Size, number: Size) -> Text { "{ledger.name(solver)}.{number}" }

// A checkpoint or a message. Only one from before the group kept checksums has none.
pub data StoredFile { folder: Subfolder, name: Text, has_checksum: Bool }

pub fn StoredFile.path(self) -> Text { @folder.path_to(@name) }

pub fn checkpoint_file(ledger: Ledger, solver: Size, number: Size) -> StoredFile {
  StoredFile {
    folder: :checkpoints,
    name: numbered(ledger, solver, number),
    has_checksum: ledger.checkpoint_has_checksum(solver, number),
  }
}

pub fn message_file(ledger: Ledger, message: Message) -> StoredFile {
  (sender, receiver) = (ledger.name(message.sender), ledger.name(message.receiver))
  StoredFile {
    folder: :messages,
    name: "{sender}.{receiver}.{message.number}.{message.attempt}",
    has_checksum: ledger.message_has_checksum(message),
  }
}

// The checkpoints and messages that the ledger keeps. A sweep removes the others, and `secure`
// checks these.
pub fn needed_files(ledger: Ledger) -> List<StoredFile> {
  var files = List<StoredFile>()
  for solver in 0..ledger.solvers.size {
    for number in ledger.checkpoints(solver) { files.push(checkpoint_file(ledger, solver, number)) }
  }

  for message in ledger.needed_messages() { files.push(message_file(ledger, message)) }
  files
}

pub fn StoredFile.checksum_file(self, checksum: u64) -> Text {
  Subfolder.checksums.path_to("{@name}.{codec.hex(checksum.be_bytes())}")
}

// The name of the stored file that an entry in checksums/ is for.
pub fn checksum_owner(entry: Str) -> Str { entry.cut_last('.').0 }

pub fn attempt_name(ledger: Ledger, attempt: Attempt) -> Text {
  numbered(ledger, attempt.solver, attempt.number)
}

pub fn attempt_folder(ledger: Ledger, attempt: Attempt) -> Text {
  Subfolder.attempts.path_to(attempt_name(ledger, attempt))
}

pub fn checkpoint_copy(ledger: Ledger, attempt: Attempt) -> Text {
  "{attempt_folder(ledger, attempt)}/checkpoint"
}

pub fn draft_file(ledger: Ledger, attempt: Attempt, random: [u8]) -> Text {
  "{attempt_folder(ledger, attempt)}/draft.{codec.hex(random)}"
}

pub fn marker_file(ledger: Ledger, receipt: Receipt) -> Text {
  message = numbered(ledger, receipt.sender, receipt.number)
  Subfolder.printing.path_to("{attempt_name(ledger, receipt.attempt)}.{message}")
}

// Reads an entry in printing/. Returns none unless it's the marker of an attempt that's running.
pub fn current_receipt(ledger: Ledger, entry: Str) -> Receipt? {
  [receiver, attempt, sender, number] = entry.split('.').list() else return none
  receipt = Receipt {
    attempt: Attempt { solver: try ledger.find(receiver), number: try parse_size(attempt) },
    sender: try ledger.find(sender),
    number: try parse_size(number),
  }

  if ledger.is_current(receipt.attempt) { receipt } else { none }
}

fn parse_size(digits: Str) -> Size? { Size.of(try digits.to_int()) }
