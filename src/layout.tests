// Groups that are already on a disk have these names, so none may change.
test "each file has the name that the layout gives it" {
  var ledger = Ledger.new(["deck", "cable"])
  (deck, cable) = (ledger.start(0), ledger.start(1))
  _ = ledger.save(deck)
  for _ in 0..2 { _ = ledger.send(deck, cable.solver) }

  needed = needed_files(ledger)
  expect needed.map(file => file.path())
    == ["checkpoints/deck.1", "messages/deck.cable.1.1", "messages/deck.cable.2.1"]
  expect needed[0].checksum_file(0xbeef) == "checksums/deck.1.000000000000beef"
  expect checksum_owner("deck.1.000000000000beef") == needed[0].name
  expect checkpoint_copy(ledger, cable) == "attempts/cable.1/checkpoint"
  expect draft_file(ledger, cable, [10, 11]) == "attempts/cable.1/draft.0a0b"

  receipt = Receipt { attempt: cable, sender: deck.solver, number: 2 }
  expect marker_file(ledger, receipt) == "printing/cable.1.deck.2"
  expect current_receipt(ledger, "cable.1.deck.2") == receipt
  expect current_receipt(ledger, each("cable.2.deck.2", "pier.1.deck.2", "cable.1", "")) is none
}
