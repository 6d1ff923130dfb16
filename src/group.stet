// The folder that a group of solvers shares, and taking turns at its ledger. layout.stet names the
// files.
import crc
import error
import file_changes
import file_watch
import io
import json
import system { unquoted_line }
import tasks
import xxh
import ./layout { StoredFile, Subfolder, alive_lock, ledger_file, recovery_lock }
import ./ledger {
  Attempt, AttemptIsOver, Delivery, Intent, Ledger, Message, Name, Receipt, Verdict,
  peeking_costs_the_same,
}
import ./line { Mark }
import ./report

part attempts, checksums, markers, receiving, secure_command, send_and_save, sweeping, waiting

// Another group may come to be at the same path, and its attempts have the same numbers. So files
// are reached through the open folder, and a group is known by its recovery lock's inode. No other
// file can get that number while `anchor` is open.
pub type Group { pub readonly top: Path, folder: io.Folder, anchor: io.File, names: List<Name> }

pub fn Group.open(top: Path) -> Group {
  (folder, anchor) = open_folder(top)
  names = names_in(read_ledger(top, folder, anchor))
  Group { top, folder, anchor, names }
}

fn names_in(ledger: Ledger) -> List<Name> { ledger.solvers.map(solver => solver.name) }

// Returns the group's folder and its anchor.
fn open_folder(top: Path) -> (io.Folder, io.File) {
  {
    folder = io.Folder.open_to_edit(top)
    anchor = folder.open(recovery_lock)
    (folder, anchor)
  } catch io.Error { reason: :missing, .. } {
    fail missing(top)
  }
}

pub fn Group.create(top: Path, names: [Name]) {
  // Files that the ledger doesn't name get removed, so the folder mustn't have anyone else's.
  file_changes.claim_folder(top, layout.signpost, "a group of solvers")
  lock = io.open_to_write("{top}/{recovery_lock}")
  lock.lock()
  (folder, anchor) = open_folder(top)
  group = Group { top, folder, anchor, names }
  if group.folder.exists(ledger_file) { fail error.other("{top.display()} already has a group") }

  for subfolder in [Subfolder.alive, :attempts, :checkpoints, :checksums, :messages] {
    group.folder.make_folders(subfolder.name)
  }

  // An interrupted init leaves these empty, so anything in them is an earlier group's work.
  for subfolder in [Subfolder.attempts, :checkpoints, :messages] {
    if not group.folder.list_names(subfolder.name).is_empty() {
      fail error.other("{top.display()} has a group that has lost its ledger: use another folder")
    }
  }

  for name in names { _ = group.folder.open_to_write(alive_lock(name)) }
  group.write(Ledger.new(names))
}

fn missing(top: Path) -> error.Error {
  error.other("{top.display()} has no group: make one with `together init`")
}

fn replaced(top: Path) -> error.Error {
  error.other("the group in {top.display()} was removed or replaced while in use")
}

fn Group.foreign_ledger(self) -> error.Error {
  error.other("{@folder.name_of(ledger_file)} was changed by something else")
}

fn Group.path_of(self, file: Str) -> Path {
  @top.inside(file) else panic("a group's own files are inside its folder")
}

pub fn Group.id(self) -> Text { id_of(@anchor.stat()) }
fn id_of(stat: system.Stat) -> Text { "{stat.device}:{stat.inode}" }

// Fails unless this is the group that has the id, and its path still leads to it.
pub fn Group.check_id(self, id: Str) {
  check_path(@top, id)
  if @id() != id { fail replaced(@top) }
}

fn check_path(top: Path, id: Str) {
  if io.stat("{top}/{recovery_lock}").map(id_of) != id { fail replaced(top) }
}

// A solver goes by its place in the ledger, so one with other solvers would be misread.
pub fn Group.read(self) -> Ledger {
  ledger = read_ledger(@top, @folder, @anchor)
  if names_in(ledger) != @names { fail @foreign_ledger() }
  ledger
}

// The ledger is replaced in one step, so reading it takes no lock.
fn read_ledger(top: Path, folder: io.Folder, anchor: io.File) -> Ledger {
  saved = folder.read(ledger_file) catch io.Error { reason: :missing, .. } {
    check_path(top, id_of(anchor.stat()))
    fail missing(top)
  }

  check_path(top, id_of(anchor.stat()))
  decode(saved) catch e {
    fail error.other("{folder.name_of(ledger_file)} is damaged: {e}")
  }
}

// A ledger with one wrong digit could still make sense, and have needed files removed.
data LedgerFile is json.Json { crc32: u32, ledger: json.RawJson }

fn encode(ledger: Ledger) -> Text {
  raw = json.encode_raw(ledger)
  json.encode(LedgerFile { crc32: crc.crc32(0, raw.text()), ledger: raw })
}

fn decode(saved: [u8]) -> Ledger {
  file = json.decode_strict<LedgerFile>(saved)
  if crc.crc32(0, file.ledger.text()) != file.crc32 { fail error.other("its checksum is wrong") }
  json.decode_saved<Ledger>(file.ledger.text())
}

fn Group.write(self, ledger: Ledger) {
  claim if succeeds { io.Folder.save(durable: true) returned _ }

  @folder.save(ledger_file, encode(ledger))
}

pub fn Group.find(self, name: Str) -> Size {
  @names.find_where(own => own == name)
    else fail error.other("the group has no solver named {unquoted_line(name)}")
}

// Shows that a solver is alive, until every copy of the lock is closed. The kernel does that
// however their processes end, so there's no heartbeat to miss and no process id to be reused.
pub fn Group.hold_alive_lock(self, name: Str) -> io.File {
  file = @folder.open_to_write(alive_lock(name))

  // The wait outlasts a look by `find_crashed`, and the dying processes of an earlier run.
  file.lock(2s) catch io.Error { reason: :busy, .. } {
    fail error.other("{unquoted_line(name)} is already running")
  }

  file
}

fn Group.is_alive(self, name: Str) -> Bool {
  file = @folder.open(alive_lock(name))
  file.lock(0s, shared: true) catch io.Error { reason: :busy, .. } { return true }
  false
}

fn Group.find_crashed(self, ledger: Ledger) -> List<Size> {
  losses = @find_losses(ledger)
  var crashed = List<Size>()
  for solver in 0..ledger.solvers.size {
    if not ledger.is_running(solver) { continue }
    has_lost_message = losses.any(lost => lost.attempt.solver == solver)
    if has_lost_message or not @is_alive(ledger.name(solver)) { crashed.push(solver) }
  }

  crashed
}

// Returns the ledger and the solvers whose crashes it doesn't show yet, and changes nothing.
pub fn Group.inspect(self) -> (Ledger, List<Size>) {
  lock = @folder.open(recovery_lock)
  lock.lock(shared: true)
  ledger = @read()
  crashed = @find_crashed(ledger)
  (ledger, crashed)
}

// What a turn has to report, once it has let go of the recovery lock.
type News = List<Text>

// Passes `work` the ledger, under the recovery lock. Whichever process takes that lock first
// recovers from any crash that it finds, so nothing new is built on a dead attempt.
fn Group.take_turn<T: Owned, E>(self, work: fn(edit Ledger, edit News) -> T fails E) -> T {
  loop {
    var news: News = []
    outcome = @recover_or_work(edit news, work)
    for text in news { Log.line("together: {unquoted_line(text)}") }
    if take outcome is some(done) { return done }
  }
}

// Returns none if it had to recover. That's a turn of its own, so it's reported even if `work`
// fails.
fn Group.recover_or_work<T: Owned, E>(
  self,
  edit news: News,
  work: fn(edit Ledger, edit News) -> T fails E,
) -> T? {
  // A print blocks if nobody is reading, and would then hold up the whole group. Waiting for a lock
  // may print, but under this lock the others are only tried.
  claim never uses Log except [io.File.lock, io.Folder.lock]
  claim never uses Stdout

  // So would the check of a large file.
  claim never uses Group.open_checked

  lock = @folder.open_to_write(recovery_lock, create: false)
  lock.lock()
  var ledger = @read()
  @begin_checksums(edit ledger)
  crashed = @find_crashed(ledger)
  if crashed.is_empty() { return some(work(edit ledger, edit news)) }
  @roll_back(edit ledger, edit news, crashed)
  none
}

// The whole recovery is this one write, so a crash can't leave half of it done.
fn Group.roll_back(self, edit ledger: Ledger, edit news: News, crashed: [Size]) {
  for lost in @find_losses(ledger) {
    if crashed.has(lost.attempt.solver) { ledger.record_loss(lost) }
  }

  news += report.plan_lines(ledger, ledger.plan(crashed))
  ledger.recover(crashed)
  @write_and_sweep(edit ledger, edit news)
}

// Recovers from the crashes that can be seen, and from those of `crashed`.
pub fn Group.recover(self, crashed: [Size]) {
  @take_turn((edit ledger, edit news) => @roll_back(edit ledger, edit news, crashed))
}
