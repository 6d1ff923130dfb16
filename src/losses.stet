// Messages that were taken, and never reached their solver.
part of ledger

// An attempt's receive of one message.
pub data Receipt { attempt: Attempt, sender: Size, number: Size }

// Whether the running attempt has taken this message, which a peek doesn't do. Seeing a sender's
// end uses up a number too, but that's no message.
pub fn Ledger.has_taken(self, receipt: Receipt) -> Bool {
  receiver = receipt.attempt.solver
  receipt.number <= @position(receiver).taken_from(receipt.sender)
    and receipt.number <= @position(receipt.sender).messages_to(receiver)
}

// Any process may do the recovery, so this is how a supervisor learns that the crash was its own
// solver's. Only a solver's latest loss is kept.
pub fn Ledger.record_loss(edit self, lost: Receipt) {
  claim identical(@solvers, old @solvers) and identical(@timelines, old @timelines)

  @losses.retain(earlier => earlier.attempt.solver != lost.attempt.solver)
  @losses.push(lost)
}

pub fn Ledger.loss_in(self, attempt: Attempt) -> Receipt? {
  @losses.first_where(lost => lost.attempt == attempt)
}
