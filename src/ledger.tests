const deck = 0
const cable = 1
const wind = 2

fn first(solver: Size) -> Attempt { Attempt { solver, number: 1 } }

// A bridge group whose solvers are each in their first attempt.
fn bridge() -> Ledger {
  var ledger = Ledger.new(["deck", "cable", "wind"])
  for solver in 0..3 { _ = ledger.start(solver) }
  ledger
}

test "messages arrive once each, in order, and only at their receiver" {
  var ledger = bridge()
  sent = [ledger.send(first(deck), cable), ledger.send(first(deck), cable)]
  expect ledger.receive(first(wind), deck) is none
  for message in sent {
    expect ledger.receive(first(cable), deck) == :message(message)
  }

  expect ledger.receive(first(cable), deck) is none
}

test "a sender's end comes after its last message, and as often as it's asked for" {
  var ledger = bridge()
  message = ledger.send(first(deck), cable)
  ledger.finish(first(deck))
  expect ledger.receive(first(cable), deck) == :message(message)
  for _ in 0..2 {
    expect ledger.receive(first(cable), deck) == :end_of_messages
  }

  expect ledger.send(first(deck), cable) fails AttemptIsOver {}
}

test "a saved ledger is refused if it has a message that was received and never sent" {
  var ledger = bridge()
  _ = ledger.send(first(deck), cable)
  _ = ledger.receive(first(cable), deck)
  expect ledger.save(first(cable)) == 1
  saved = json.encode(ledger)
  expect json.try_decode<Ledger>(saved) == ledger
  expect json.try_decode<Ledger>(saved.replace(`"sent":[0,1,0]`, `"sent":[0,0,0]`)) is none
}

test "a name can't be confused with another part of a file's name" {
  expect is_name("wind-2_b") and is_name("a".repeat(100))
  expect not is_name(each("", "a.b", "a/b", "a b", "é")) and not is_name("a".repeat(101))
}

// Sends a message, which is received at once.
fn Ledger.pass(edit self, sender: Size, receiver: Size) {
  message = @send(first(sender), receiver)
  expect @receive(first(receiver), sender) == :message(message)
}

test "a crash takes back only those who used what it forgot, and replays what they're owed" {
  var ledger = bridge()
  ledger.pass(deck, cable)
  for solver in 0..3 { _ = ledger.save(first(solver)) }
  ledger.pass(wind, cable)
  ledger.pass(deck, cable)
  _ = ledger.send(first(deck), wind)

  expect ledger.plan([deck]) == Plan {
    rollbacks: [
      Rollback { solver: deck, to: :checkpoint(1), causes: [:crashed] },
      Rollback { solver: cable, to: :checkpoint(1), causes: [:used_message(deck, 2)] },
    ],
    replays: [Span { sender: wind, receiver: cable, first: 1, last: 1 }],
  }

  ledger.recover([deck])
  expect ledger.receive(first(wind), deck) is none
  expect ledger.owed() == [Span { sender: wind, receiver: cable, first: 1, last: 1 }]
}

test "an abandoned attempt can do nothing, even once the next has begun" {
  var ledger = bridge()
  abandoned = ledger.send(first(deck), cable)
  ledger.recover([deck])
  second = ledger.start(deck)
  expect ledger.send(first(deck), cable) fails AttemptIsOver {}
  expect ledger.receive(first(deck), cable) fails AttemptIsOver {}
  expect ledger.save(first(deck)) fails AttemptIsOver {}
  expect ledger.finish(first(deck)) fails AttemptIsOver {}

  _ = ledger.send(second, cable)
  expect ledger.receive(first(cable), deck) == :message(Message { ..abandoned, attempt: 2 })
}

test "a finished solver goes back if it must, and so does one that saw it finish" {
  var ledger = bridge()
  ledger.pass(deck, cable)
  ledger.finish(first(cable))
  expect ledger.receive(first(wind), cable) == :end_of_messages
  expect ledger.plan([cable]) == Plan {}
  expect ledger.plan([deck]).rollbacks.flat_map(rollback => rollback.causes)
    == [:crashed, :used_message(deck, 1), :saw_end(cable)]
}

fn Ledger.marks(self, solver: Size) -> List<Mark> { @timelines[solver].map(point => point.mark) }

test "an old checkpoint is kept only until its peer saves" {
  var ledger = bridge()
  _ = ledger.save(first(cable))
  ledger.pass(deck, cable)
  for _ in 0..2 { _ = ledger.save(first(cable)) }
  ledger.clear_unneeded()
  expect ledger.marks(cable) == [:checkpoint(1), :checkpoint(3), :unsaved]
  expect ledger.marks(deck) == [:beginning, :unsaved]

  _ = ledger.save(first(deck))
  ledger.clear_unneeded()
  expect ledger.marks(cable) == [:checkpoint(3), :unsaved]
  expect ledger.needed_messages().is_empty()
}

test "checkpoints don't pile up while a chain of rollbacks could reach the beginning" {
  var ledger = bridge()
  for _ in 0..50 {
    for (sender, receiver) in [(deck, cable), (cable, deck)] {
      ledger.pass(sender, receiver)
      _ = ledger.save(first(receiver))
      ledger.clear_unneeded()
    }
  }

  expect ledger.marks(deck) == [:beginning, :checkpoint(50), :unsaved]
  expect ledger.marks(cable) == [:beginning, :unsaved]
}

test "a saved ledger is refused if its checkpoints, attempts or ends don't add up" {
  var ledger = bridge()
  _ = ledger.save(first(deck))
  ledger.finish(first(wind))
  saved = json.encode(ledger)
  expect json.try_decode<Ledger>(saved) == ledger

  (right, wrong) = each(
    (`"checkpoints_saved":1`, `"checkpoints_saved":0`),
    (`"attempts":[[0,0,0]]`, `"attempts":[]`),
    (`"attempts":[[0,0,0]]`, `"attempts":[[0,0,0],[0,2,0]]`),
    (`"sent":[1,1,1]`, `"sent":[1,0,1]`),
    (`{"checkpoint":1}`, `"beginning"`),
    (`"peeked":[]`, `"peeked":[1]`),
    (`"peeked":[]`, `"peeked":[3]`),
    (`"asked":[]`, `"asked":[{"solver":0,"number":2}]`),
  )

  expect json.try_decode<Ledger>(saved.replace(right, wrong)) is none
}

// Each solver saves after a message from each of those before it, none of whom has saved since
// sending. So every one of those crashes leads back to a different checkpoint of its own.
test "a solver may need as many checkpoints as there are solvers, and then keeps them all" {
  size = each(1, 2, 4, 7, 12)
  var ledger = Ledger.new(List.filled_by(size, solver => Name("s{solver}")))
  for solver in 0..size {
    _ = ledger.save(ledger.start(solver))
    for sender in 0..solver {
      ledger.pass(sender, solver)
      for _ in 0..2 { _ = ledger.save(first(solver)) }
    }
  }

  ledger.clear_unneeded()
  for solver in 0..size {
    expect ledger.checkpoints(solver) == List.filled_by(solver + 1, at => Size(2 * at + 1))
  }

  for crashed in 0..size {
    var recovered = copy ledger
    recovered.recover([crashed])
    for solver in crashed..size {
      expect recovered.position(solver).mark == :checkpoint(2 * crashed + 1)
    }
  }
}

type Move = send(to_deck: Bool) | save | crash

// Deck's moves come before and after the group begins to keep checksums.
test "just the files that were made since checksums began have them" (
  before: List<Move>,
  since: List<Move>,
  was_running: Bool,
) {
  var ledger = Ledger { ..bridge(), unchecked: none }, attempt = first(deck)
  var new_messages = Set<Message>(), new_checkpoints = Set<Size>()
  for moves in [before, since] {
    for move in moves {
      if not ledger.is_running(deck) { attempt = ledger.start(deck) }
      match move {
        :send(to_deck) => {
          message = ledger.send(attempt, if to_deck { deck } else { cable })
          if ledger.keeps_checksums() { new_messages.add(message) }
        }
        :save => {
          number = ledger.save(attempt)
          if ledger.keeps_checksums() { new_checkpoints.add(number) }
        }
        :crash => ledger.recover([deck])
      }
    }

    for message in ledger.needed_messages() {
      expect ledger.message_has_checksum(message) == new_messages.has(message)
    }

    for number in ledger.checkpoints(deck) {
      expect ledger.checkpoint_has_checksum(deck, number) == new_checkpoints.has(number)
    }

    if not was_running { ledger.recover([deck]) }
    if not ledger.keeps_checksums() { ledger.begin_checksums() }
  }
}

test "a message that was only peeked at stays owed, and is kept, even past a checkpoint" {
  var ledger = bridge()
  message = ledger.send(first(deck), cable)
  for _ in 0..2 {
    expect ledger.receive(first(cable), deck, :peek) == :message(message)
  }

  for solver in 0..3 { _ = ledger.save(first(solver)) }
  ledger.clear_unneeded()
  expect ledger.owed() == [Span { sender: deck, receiver: cable, first: 1, last: 1 }]
  expect ledger.needed_messages().has(message) and ledger.plan([cable]).replays == []
  expect json.try_decode<Ledger>(json.encode(ledger)) == ledger

  ledger.recover([cable])
  second = ledger.start(cable)
  expect ledger.receive(second, deck) == :message(message) and ledger.receive(second, deck) is none
}

test "a solver goes back if a message that it peeked at is abandoned" {
  var ledger = bridge()
  _ = ledger.save(first(cable))
  _ = ledger.send(first(deck), cable)
  _ = ledger.receive(first(cable), deck, :peek)
  _ = ledger.save(first(cable))
  expect ledger.plan([deck]) == Plan {
    rollbacks: [
      Rollback { solver: deck, to: :beginning, causes: [:crashed] },
      Rollback { solver: cable, to: :checkpoint(1), causes: [:used_message(deck, 1)] },
    ],
  }
}
