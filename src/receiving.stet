// A receive, from waiting for a message to printing its last byte.
//
// It checks the message's file, counts in a turn, and then prints. Only the turn is under the
// recovery lock, so a large message or a slow reader holds nobody else up.
part of group

// What a solver asks for. With `or_save`, it may be told to save first, and nothing then counts.
pub data ReceiveRequest { attempt: Attempt, sender: Size, intent: Intent, or_save: Bool }

pub type Arrival = message | end_of_messages | nothing | save_first

// Waits up to `limit` for the sender's next message, and passes it to `print` a piece at a time.
pub fn Group.receive(
  self,
  request: ReceiveRequest,
  limit: Duration,
  print: fn([u8]) fails io.Error,
) -> Arrival {
  began = Clock.monotonic()
  loop {
    arrival = @try_receive(request, print) else continue
    left = limit - (Clock.monotonic() - began)
    if arrival is not :nothing or left <= 0s { return arrival }
    _ = @wait_until(left, ledger => request.has_answer(ledger)) else return :nothing
  }
}

fn ReceiveRequest.has_answer(self, ledger: Ledger) -> Bool {
  not ledger.is_current(@attempt) or @is_asked(ledger) or @next_delivery(ledger) is not none
}

fn ReceiveRequest.is_asked(self, ledger: Ledger) -> Bool { @or_save and ledger.is_asked(@attempt) }

fn ReceiveRequest.next_delivery(self, ledger: Ledger) -> Delivery? {
  ledger.next_delivery(@sender, @attempt.solver)
}

// Answers without waiting. Returns none, and counts nothing, if the message that's next in its turn
// isn't the one that it checked.
fn Group.try_receive(self, request: ReceiveRequest, print: fn([u8]) fails io.Error) -> Arrival? {
  // A solver never knows more than the ledger says.
  claim before Checked.read_with { Group.write returned _ }
  claim if succeeds and result is some(:message | :end_of_messages) { Group.write returned _ }
  claim if succeeds and result is some(:message) { Checked.read_with returned _ }

  // A receive that ends between counting and printing the last byte leaves its marker behind.
  claim before io.Folder.remove { Checked.read_with returned _ }

  next = @check_next(request)
  var marker: Marker? = none
  arrival = try @take_turn((edit ledger, edit _news) => {
    @count_receive(edit ledger, request, next, edit marker)
  })

  if arrival is :message {
    some(:sound(_, contents)) = next else panic("only a message that was found sound counts")
    contents.read_with(print)
    if marker is some(made) { @remove_marker(made) }
  }

  arrival
}

// The message that was next before the turn, with its open file or what's wrong with that.
type NextMessage = sound(Message, Checked) | unsound(Message, error.Error)

// Returns none if there's no message to check. An attempt that's asked to save has none, so that
// it's told at once, and not after a large message has been read.
fn Group.check_next(self, request: ReceiveRequest) -> NextMessage? {
  seen = @read()
  if request.is_asked(seen) { return none }
  some(:message(message)) = request.next_delivery(seen) else return none
  contents = @open_checked(layout.message_file(seen, message)) catch e {
    return :unsound(message, error.other("{e}"))
  }

  :sound(message, contents)
}

// A receive's turn. If it takes a message, it sets `marker`.
fn Group.count_receive(
  self,
  edit ledger: Ledger,
  request: ReceiveRequest,
  next: NextMessage?,
  edit marker: Marker?,
) -> Arrival? {
  claim before Group.write(_, counted) {
    if request.or_save { counted.heeds_advice(old ledger, request.attempt) }
  }

  // Only taking a message changes what's owed, and that never counts without a marker.
  claim before Group.write(_, counted) {
    if request.intent is :consume and request.next_delivery(old ledger) is some(:message(_)) {
      last io.Folder.open_to_write(durable: false) returned _
    } else {
      counted.has_same_owed(old ledger)
    }
  }

  claim if request.intent is :peek { io.Folder.open_to_write never called }

  (attempt, sender) = (request.attempt, request.sender)
  if request.or_save and ledger.should_save(attempt, sender) { return :save_first }

  // This changes only the turn's copy of the ledger, so nothing counts until that's written.
  delivery = ledger.receive(attempt, sender, request.intent) else return :nothing
  proof peeking_costs_the_same(old ledger, attempt, sender)
  :message(message) = delivery else {
    hold_off_signals()
    @write(ledger)
    return :end_of_messages
  }

  match next {
    some(:sound(checked, _)) if checked == message => {}

    // A recovery may have abandoned the message and removed its file, which is no error. So the
    // problem is reported only if the message is still next, and it then stays owed.
    some(:unsound(checked, problem)) if checked == message => fail problem
    else => return none
  }

  // A peek has nothing to lose, so it needs no marker, and a signal is free to end it.
  if request.intent is :consume {
    marker = @make_marker(ledger, Receipt { attempt, sender, number: message.number })
    hold_off_signals()
  }

  @write(ledger)
  :message
}
