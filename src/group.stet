// The folder that a group of solvers shares.
//
//     ledger.json                              the one file that says which of the others count
//     recovery.lock                            held by whoever is changing the ledger
//     alive/SOLVER                             locked for as long as that solver is running
//     checkpoints/SOLVER.NUMBER
//     messages/SENDER.RECEIVER.NUMBER.ATTEMPT
//     attempts/SOLVER.ATTEMPT/                 files that matter only while that attempt runs
import codec
import crc
import error
import file_changes
import file_watch
import io
import json
import system { unquoted_line }
import tasks
import ./ledger { Attempt, AttemptIsOver, Ledger, Message, Name }
import ./line { Mark }
import ./report

part exchange, sweeping, waiting

pub type Group { pub top: Path }

fn Group.ledger_file(self) -> Path { "{@top}/ledger.json" }
fn Group.recovery_lock(self) -> Path { "{@top}/recovery.lock" }
fn Group.alive_lock(self, name: Str) -> Path { "{@top}/alive/{name}" }

pub fn Group.create(self, names: [Name]) {
  // Files that the ledger doesn't name get removed, so the folder mustn't have anyone else's.
  file_changes.claim_folder(@top, ".together", "a group of solvers")
  _ = io.open_to_write(@recovery_lock())
  _lock = io.lock(@recovery_lock())
  if io.exists(@ledger_file()) { fail error.other("{@top.display()} already has a group") }

  for folder in ["alive", "attempts", "checkpoints", "messages"] {
    io.make_folders("{@top}/{folder}")
  }

  for name in names { _ = io.open_to_write(@alive_lock(name)) }
  @write(Ledger.new(names))
}

fn Group.missing(self) -> error.Error {
  error.other("{@top.display()} has no group: make one with `together init`")
}

// The ledger is replaced in one step, so reading it takes no lock.
pub fn Group.read(self) -> Ledger {
  saved = io.read(@ledger_file()) catch io.Error { reason: :missing, .. } { fail @missing() }

  decode(saved) catch e {
    fail error.other("{@ledger_file().display()} is damaged: {e}")
  }
}

// A ledger with one wrong digit could still make sense, and have needed files removed.
data LedgerFile is json.Json { crc32: u32, ledger: json.RawJson }

fn encode(ledger: Ledger) -> Text {
  raw = json.encode_raw(ledger)
  json.encode(LedgerFile { crc32: crc.crc32(0, raw.text()), ledger: raw })
}

fn decode(saved: [u8]) -> Ledger {
  file = json.decode_strict<LedgerFile>(saved)
  if crc.crc32(0, file.ledger.text()) != file.crc32 { fail error.other("its checksum is wrong") }
  json.decode_saved<Ledger>(file.ledger.text())
}

fn Group.write(self, ledger: Ledger) {
  claim if succeeds { io.save(durable: true) returned _ }

  io.save(@ledger_file(), encode(ledger))
}

pub fn Group.find(self, name: Str) -> Size {
  @read().find(name) else fail error.other("the group has no solver named {unquoted_line(name)}")
}

// Shows that a solver is alive, until every copy of the lock is closed. The kernel does that
// however their processes end, so there's no heartbeat to miss and no process id to be reused.
pub fn Group.hold_alive_lock(self, name: Str) -> io.Lock {
  // The wait outlasts a look by `find_crashed`, and the dying processes of an earlier run.
  io.lock(@alive_lock(name), 2s) catch io.Error { reason: :busy, .. } {
    fail error.other("{unquoted_line(name)} is already running")
  }
}

fn Group.find_crashed(self, ledger: Ledger) -> List<Size> {
  var crashed = List<Size>()
  for solver in 0..ledger.solvers.size {
    if not ledger.is_running(solver) { continue }
    file = io.open(@alive_lock(ledger.name(solver)))
    file.lock(0s, shared: true) catch io.Error { reason: :busy, .. } { continue }
    crashed.push(solver)
  }

  crashed
}

// Returns the ledger and the solvers whose crashes it doesn't show yet, and changes nothing.
pub fn Group.inspect(self) -> (Ledger, List<Size>) {
  lock = io.open(@recovery_lock()) catch io.Error { reason: :missing, .. } { fail @missing() }
  lock.lock(shared: true)
  ledger = @read()
  crashed = @find_crashed(ledger)
  (ledger, crashed)
}

// Passes `work` the ledger, under the recovery lock. Whichever process takes that lock first
// recovers from any crash that it finds, so nothing new is built on a dead attempt.
fn Group.take_turn<T: Owned, E>(self, work: fn(edit Ledger) -> T fails E) -> T {
  lock = io.open_to_write(@recovery_lock(), create: false) catch io.Error { reason: :missing, .. } {
    fail @missing()
  }

  lock.lock()
  var ledger = @read()
  crashed = @find_crashed(ledger)
  if not crashed.is_empty() { @roll_back(edit ledger, crashed) }
  work(edit ledger)
}

// The whole recovery is this one write, so a crash can't leave half of it done.
fn Group.roll_back(self, edit ledger: Ledger, crashed: [Size]) {
  lines = report.plan_lines(ledger, ledger.plan(crashed))
  ledger.recover(crashed)
  @write_and_sweep(edit ledger)
  for text in lines { Log.line("together: {unquoted_line(text)}") }
}

// Recovers from the crashes that can be seen, and from those of `crashed`.
pub fn Group.recover(self, crashed: [Size]) {
  @take_turn((edit ledger) => @roll_back(edit ledger, crashed))
}

// Fails with AttemptIsOver if the attempt had already been rolled back.
pub fn Group.report_crash(self, attempt: Attempt) {
  @take_turn((edit ledger) => {
    if not ledger.is_current(attempt) { fail AttemptIsOver {} }
    @roll_back(edit ledger, [attempt.solver])
  })
}

pub fn Group.finish(self, attempt: Attempt) {
  @take_turn((edit ledger) => {
    ledger.finish(attempt)
    @write_and_sweep(edit ledger)
  })
}
