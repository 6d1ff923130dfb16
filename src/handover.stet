// Handing a message to its solver, and noticing a receive that took one and then ended before it
// had printed all of it.
//
// A receive makes a file and locks it before it counts, and removes it once it has printed. So a
// file that's left with a free lock shows a loss, however the receive ended. It needn't be durable,
// since a power cut ends the attempt anyway. A peek has nothing to lose, and makes no file.
part of group

fn printing_file(ledger: Ledger, receipt: Receipt) -> Text {
  attempt = numbered_name(ledger, receipt.attempt.solver, receipt.attempt.number)
  "printing/{attempt}.{numbered_name(ledger, receipt.sender, receipt.number)}"
}

// Returns none unless the file is that of an attempt that's running.
fn current_receipt(ledger: Ledger, name: Str) -> Receipt? {
  [receiver, attempt, sender, number] = name.split('.').list() else return none
  receipt = Receipt {
    attempt: Attempt { solver: try ledger.find(receiver), number: try parse_size(attempt) },
    sender: try ledger.find(sender),
    number: try parse_size(number),
  }

  if ledger.is_current(receipt.attempt) { receipt } else { none }
}

fn parse_size(digits: Str) -> Size? { Size.of(try digits.to_int()) }

// The files share one folder, so that a look for crashes takes one listing in a group of any size.
// The first receive makes it.
fn Group.list_printing(self) -> List<Text> {
  @folder.list_names("printing") catch io.Error { reason: :missing, .. } { [] }
}

// What came of trying to count a message. `counted` holds its locked file in printing/.
type Counting = counted(io.File) | peeked | save_first | not_next

// Checks a message, counts it and prints it, unless the solver is to save first. Returns none, and
// does nothing, if it's no longer the attempt's next.
fn Group.hand_over(
  self,
  seen: Ledger,
  attempt: Attempt,
  message: Message,
  intent: Intent,
  or_save: Bool,
  print: fn([u8]) fails io.Error,
) -> Arrival? {
  // A solver never knows more than the ledger says.
  claim before Checked.read_with { Group.write returned _ }
  claim if succeeds and result is some(:message) {
    Group.write returned _ and Checked.read_with returned _
  }

  // A receive that ends between counting and printing the last byte leaves its file behind.
  claim before Group.count { last io.Folder.open_to_write(durable: false) returned _ }
  claim before io.Folder.remove { Checked.read_with returned _ }

  next: Delivery? = :message(message)
  contents = @open_checked(
    message_file(seen, message),
    seen.message_has_checksum(message),
  ) catch e {
    return @take_turn((edit ledger, edit _news) => {
      if or_save and ledger.should_save(attempt, message.sender) { return some(Arrival.save_first) }
      if ledger.receive(attempt, message.sender, intent) == next { fail e }
      none
    })
  }

  name = printing_file(seen, Receipt { attempt, sender: message.sender, number: message.number })
  counting = @take_turn((edit ledger, edit _news) => {
    claim before Group.write(_, counted) {
      if or_save { counted.heeds_advice(old ledger, attempt) }
    }

    // A peek uses up no message, and only a peek goes without a file.
    claim before Group.write(_, counted) {
      if intent is :peek {
        counted.has_same_owed(old ledger)
      } else {
        io.Folder.open_to_write returned _
      }
    }

    claim if intent is :peek { io.Folder.open_to_write never called }

    if or_save and ledger.should_save(attempt, message.sender) { return Counting.save_first }
    if ledger.receive(attempt, message.sender, intent) != next { return :not_next }
    if intent is :peek {
      proof peeking_costs_the_same(old ledger, attempt, message.sender)
      @write(ledger)  // Unlike `count`, this leaves a signal free to end the peek.
      return :peeked
    }

    @folder.make_folders("printing", durable: false)
    printing = @folder.open_to_write(name, durable: false)
    printing.lock()
    @count(ledger)
    :counted(printing)
  })

  _printing = match take counting {
    :counted(printing) => printing
    :peeked => {
      contents.read_with(print)
      return :message
    }
    :save_first => return :save_first
    :not_next => return none
  }

  contents.read_with(print)
  @folder.remove(name, durable: false)
  :message
}

// The messages that running attempts have taken and not printed in full, whether or not they
// still may. A receive that failed before it took its message may have left its file too.
fn Group.find_unprinted(self, ledger: Ledger) -> List<Receipt> {
  receipts = @list_printing().filter_map(name => current_receipt(ledger, name))
  receipts.filter(receipt => ledger.has_taken(receipt))
}

fn Group.first_unprinted(self, ledger: Ledger, attempt: Attempt) -> Receipt? {
  @find_unprinted(ledger).first_where(receipt => receipt.attempt == attempt)
}

// The messages that running attempts have lost.
fn Group.find_losses(self, ledger: Ledger) -> List<Receipt> {
  var losses = List<Receipt>()
  for receipt in @find_unprinted(ledger) {
    name = printing_file(ledger, receipt)
    printing = @folder.open(name) catch io.Error { reason: :missing, .. } { continue }
    printing.lock(0s, shared: true) catch io.Error { reason: :busy, .. } { continue }

    // Its receive may have ended well since the file was opened.
    if @folder.exists(name) { losses.push(receipt) }
  }

  losses
}
