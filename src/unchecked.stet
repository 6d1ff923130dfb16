// Which files are from before the group kept checksums. The ledger says so, since a file that had
// lost its checksum would look just like one that never had any.
part of ledger

// How far a solver had got when the group began to keep checksums.
pub data Unchecked { checkpoints: Size, attempts: Size, sent: List<Size> }

pub fn Ledger.keeps_checksums(self) -> Bool { @unchecked is not none }

pub fn Ledger.begin_checksums(edit self) {
  require not @keeps_checksums()
  claim identical(@solvers, old @solvers) and identical(@timelines, old @timelines)

  @unchecked = List.filled_by(@solvers.size, solver => Unchecked {
    checkpoints: @solvers[solver].checkpoints_saved,
    attempts: @solvers[solver].attempts.size,
    sent: @position(solver).sent,
  })
}

pub fn Ledger.checkpoint_has_checksum(self, solver: Size, number: Size) -> Bool {
  unchecked = @unchecked else return false
  earlier = unchecked.get(solver) else return true
  number > earlier.checkpoints
}

pub fn Ledger.message_has_checksum(self, message: Message) -> Bool {
  unchecked = @unchecked else return false
  earlier = unchecked.get(message.sender) else return true
  message.attempt > earlier.attempts or message.number > earlier.sent[message.receiver]
}
