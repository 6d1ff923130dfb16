// Handing a message to its solver, and noticing a receive that counted one and then ended before it
// had printed all of it.
//
// A receive makes a file and locks it before it counts, and removes it once it has printed. So a
// file that's left with a free lock shows a loss, however the receive ended. It needn't be durable,
// since a power cut ends the attempt anyway.
part of group

fn printing_file(ledger: Ledger, receipt: Receipt) -> Text {
  folder = attempt_folder(ledger, receipt.attempt)
  "{folder}/printing.{numbered_name(ledger, receipt.sender, receipt.number)}"
}

fn parse_printing_name(ledger: Ledger, attempt: Attempt, name: Str) -> Receipt? {
  ["printing", sender, digits] = name.split('.').list() else return none
  Receipt { attempt, sender: try ledger.find(sender), number: try Size.of(try digits.to_int()) }
}

// Checks a message, counts it and prints it. Returns false, and does nothing, if it's no longer the
// attempt's next.
fn Group.hand_over(
  self,
  seen: Ledger,
  attempt: Attempt,
  message: Message,
  print: fn([u8]) fails io.Error,
) -> Bool {
  // A solver never knows more than the ledger says.
  claim before Checked.read_with { Group.write returned _ }
  claim if succeeds and result { Group.write returned _ and Checked.read_with returned _ }

  // A receive that ends between counting and printing the last byte leaves its file behind.
  claim before Group.count { last io.Folder.open_to_write(durable: false) returned _ }
  claim before io.Folder.remove { Checked.read_with returned _ }

  next: Delivery? = :message(message)
  contents = @open_checked(
    message_file(seen, message),
    seen.message_has_checksum(message),
  ) catch e {
    due = @take_turn((edit ledger, edit _news) => ledger.receive(attempt, message.sender))
    if due == next { fail e }
    return false
  }

  name = printing_file(seen, Receipt { attempt, sender: message.sender, number: message.number })
  _printing = @take_turn((edit ledger, edit _news) => {
    if ledger.receive(attempt, message.sender) != next { return none }
    printing = @folder.open_to_write(name, durable: false)
    printing.lock()
    @count(ledger)
    some(printing)
  }) else return false

  contents.read_with(print)
  @folder.remove(name, durable: false)
  true
}

// The messages that an attempt has counted and not printed in full, whether or not it still may.
fn Group.find_unprinted(self, ledger: Ledger, attempt: Attempt) -> List<Receipt> {
  names = @folder.list_names(
    attempt_folder(ledger, attempt)
  ) catch io.Error { reason: :missing, .. } {
    return []
  }

  receipts = names.filter_map(name => parse_printing_name(ledger, attempt, name))

  // A receive that failed before it counted may have left its file too.
  receipts.filter(receipt => ledger.has_counted(receipt))
}

// Finds a message that a running solver has lost.
fn Group.find_loss(self, ledger: Ledger, solver: Size) -> Receipt? {
  for receipt in @find_unprinted(ledger, ledger.latest_attempt(solver)) {
    name = printing_file(ledger, receipt)
    printing = @folder.open(name) catch io.Error { reason: :missing, .. } { continue }
    printing.lock(0s, shared: true) catch io.Error { reason: :busy, .. } { continue }

    // Its receive may have ended well since the file was opened.
    if @folder.exists(name) { return receipt }
  }

  none
}
