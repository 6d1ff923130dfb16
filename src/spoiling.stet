// When taking a delivery would spoil another solver's checkpoint.
//
// A checkpoint is spoiled when its solver's crash takes back a message, the receiver has to go back
// too, and that takes back one which the checkpoint has received. A receiver that saves first goes
// back only to there, and takes back nothing that it had sent.
part of ledger

// Whether some running solver's crash would send that solver further back, once the attempt had
// taken its next delivery, than it would now. Fails with AttemptIsOver if it can't take any.
pub fn Ledger.would_spoil(self, attempt: Attempt, sender: Size) -> Bool {
  require attempt.solver < @solvers.size, sender < @solvers.size

  var after = copy self
  _ = after.receive(attempt, sender) else return false
  for solver in 0..@solvers.size {
    if not @is_running(solver) { continue }
    if after.restart_line([solver])[solver] < @restart_line([solver])[solver] { return true }
  }

  false
}
