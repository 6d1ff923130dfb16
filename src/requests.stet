// The operator's request to get the group's work saved.
part of group

// Asks every running attempt to save, and waits until the work from before that is safe or lost, or
// `limit` has passed. It holds no lock while it waits.
pub fn Group.secure(self, limit: Duration) -> Verdict {
  // The group is called secured only if a ledger says so, and the ledger is then written again.
  claim if succeeds and result is :secured { last Ledger.verdict returned :secured }
  claim if succeeds {
    after Ledger.verdict returned :secured { Group.write returned _ }
  }

  began = Clock.monotonic()
  goals = @take_turn((edit ledger, edit _news) => {
    asked = ledger.ask_to_save()
    @write(ledger)
    asked
  })

  // A wait that runs out may have just done a recovery, so it's followed by one more look.
  left = limit - (Clock.monotonic() - began)
  seen = @wait_until(left, ledger => ledger.verdict(goals) is not :at_risk(_)) else @read()
  verdict = seen.verdict(goals)

  // What was read may not be on the disk yet, and this writes it there.
  if verdict is :secured { @recover([]) }
  verdict
}
