test "the status says where everyone is, what's owed, and what each crash would cost" {
  var ledger = Ledger.new(["deck", "cable", "wind", "pier"])
  (deck, cable, wind) = (ledger.start(0), ledger.start(1), ledger.start(2))
  _ = ledger.save(cable)
  for sender in [deck, wind, wind, wind] { _ = ledger.send(sender, cable.solver) }
  for sender in [deck, wind, wind] { _ = ledger.receive(cable, sender.solver) }
  ledger.finish(wind)

  expect status_lines(ledger, []).join("\n") == """
    deck: in attempt 1; checkpoints kept: none
    cable: in attempt 1; checkpoints kept: 1
    wind: finished; checkpoints kept: none
    pier: waiting at the beginning; checkpoints kept: none
    cable is owed wind's message 3
    if deck crashes now:
      deck goes back to the beginning: it crashed
      cable goes back to checkpoint 1: it used deck's abandoned message 1
      cable gets wind's messages 1 to 2 again
    if cable crashes now:
      cable goes back to checkpoint 1: it crashed
      cable gets deck's message 1 again
      cable gets wind's messages 1 to 2 again
    """
}
