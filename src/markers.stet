// Noticing a receive that took a message, and then ended before it had printed all of it.
//
// A receive makes a marker file and locks it before it counts, and removes it once it has printed.
// So a marker that's left with a free lock shows a loss, however the receive ended. It needn't be
// durable, since a power cut ends the attempt anyway.
part of group

// The markers share one folder, so that a look for crashes takes one listing in a group of any
// size. The first receive makes it.
fn Group.list_markers(self) -> List<Text> {
  @folder.list_names(Subfolder.printing.name) catch io.Error { reason: :missing, .. } { [] }
}

// The lock lasts as long as this does.
type Marker { file: Text, _lock: io.File }

fn Group.make_marker(self, ledger: Ledger, receipt: Receipt) -> Marker {
  file = layout.marker_file(ledger, receipt)
  @folder.make_folders(Subfolder.printing.name, durable: false)
  lock = @folder.open_to_write(file, durable: false)
  lock.lock()
  Marker { file, _lock: lock }
}

fn Group.remove_marker(self, marker: Marker) { @folder.remove(marker.file, durable: false) }

// The messages that running attempts have taken and not printed in full, whether or not they
// still may. A receive that failed before it took its message may have left its marker too.
fn Group.find_unprinted(self, ledger: Ledger) -> List<Receipt> {
  receipts = @list_markers().filter_map(name => layout.current_receipt(ledger, name))
  receipts.filter(receipt => ledger.has_taken(receipt))
}

fn Group.first_unprinted(self, ledger: Ledger, attempt: Attempt) -> Receipt? {
  @find_unprinted(ledger).first_where(receipt => receipt.attempt == attempt)
}

// The messages that running attempts have lost.
fn Group.find_losses(self, ledger: Ledger) -> List<Receipt> {
  var losses = List<Receipt>()
  for receipt in @find_unprinted(ledger) {
    file = layout.marker_file(ledger, receipt)
    marker = @folder.open(file) catch io.Error { reason: :missing, .. } { continue }
    marker.lock(0s, shared: true) catch io.Error { reason: :busy, .. } { continue }

    // Its receive may have ended well since the marker was opened.
    if @folder.exists(file) { losses.push(receipt) }
  }

  losses
}
