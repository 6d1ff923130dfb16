const deck = 0
const cable = 1
const wind = 2

fn first(solver: Size) -> Attempt { Attempt { solver, number: 1 } }

// A bridge group whose solvers are each in their first attempt.
fn bridge() -> Ledger {
  var ledger = Ledger.new(["deck", "cable", "wind"])
  for solver in 0..3 { _ = ledger.start(solver) }
  ledger
}

test "messages arrive once each, in order, and only at their receiver" {
  var ledger = bridge()
  sent = [ledger.send(first(deck), cable), ledger.send(first(deck), cable)]
  expect ledger.receive(first(wind), deck) is none
  for message in sent {
    expect ledger.receive(first(cable), deck) == :message(message)
  }

  expect ledger.receive(first(cable), deck) is none
}

test "a sender's end comes after its last message, and as often as it's asked for" {
  var ledger = bridge()
  message = ledger.send(first(deck), cable)
  ledger.finish(first(deck))
  expect ledger.receive(first(cable), deck) == :message(message)
  for _ in 0..2 {
    expect ledger.receive(first(cable), deck) == :end_of_messages
  }

  expect ledger.send(first(deck), cable) fails AttemptIsOver {}
}

test "a saved ledger is refused if it has a message that was received and never sent" {
  var ledger = bridge()
  _ = ledger.send(first(deck), cable)
  _ = ledger.receive(first(cable), deck)
  expect ledger.save(first(cable)) == 1
  saved = json.encode(ledger)
  expect json.try_decode<Ledger>(saved) == ledger
  expect json.try_decode<Ledger>(saved.replace(`"sent":[0,1,0]`, `"sent":[0,0,0]`)) is none
}

test "a name can't be confused with another part of a file's name" {
  expect is_name("wind-2_b") and is_name("a".repeat(100))
  expect not is_name(each("", "a.b", "a/b", "a b", "é")) and not is_name("a".repeat(101))
}
