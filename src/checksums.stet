// Telling whether a checkpoint or a message still has the bytes that were stored.
//
// A checksum is kept as the name of an empty file, which nothing can cut short or overwrite. It's
// not in the ledger, where those of waiting messages would slow every command, nor in the stored
// file, where it would be copied along with the wrong contents.
part of group

// Passes on the file's pieces, and returns their checksum.
fn read_and_sum<E>(file: io.File, add: fn([u8]) fails E | io.Error) -> u64 {
  var hash = xxh.Xxh64.new()
  file.read_with(piece => {
    hash.add(piece)
    add(piece)
  })

  hash.digest()
}

fn checksum_of(file: io.File) -> u64 {
  read_and_sum(file, _ => {})
}

// A group from before checksums gets them from its next change on.
fn Group.begin_checksums(self, edit ledger: Ledger) {
  if ledger.keeps_checksums() { return }
  @folder.make_folders(Subfolder.checksums.name)
  ledger.begin_checksums()
}

// Puts a draft in its place, where the ledger may then name it.
fn Group.store(self, draft: Draft, stored: StoredFile) {
  claim if succeeds {
    io.Folder.rename(durable: true) returned _ and io.Folder.open_to_write(durable: true) returned _
  }

  @folder.rename(draft.file, stored.path())
  _ = @folder.open_to_write(stored.checksum_file(draft.checksum))
}

// A stored file that was found sound, or that has no checksum. It can still be read if a recovery
// removes it.
type Checked { file: io.File, checksum: u64? }

// This reads the whole file, so it's done outside the recovery lock. A recovery may remove the file
// or its checksum meanwhile, so a failure means something only if the file is still needed.
fn Group.open_checked(self, stored: StoredFile) -> Checked {
  file = @folder.open(stored.path())
  if not stored.has_checksum { return Checked { file, checksum: none } }
  checksum = checksum_of(file)
  if not @folder.exists(stored.checksum_file(checksum)) { fail damaged(file) }
  Checked { file, checksum }
}

// Fails at the end if the file has changed since it was checked.
fn Checked.read_with(self, add: fn([u8]) fails io.Error) {
  found = read_and_sum(@file, add)
  if @checksum is some(expected) and found != expected { fail damaged(@file) }
}

fn damaged(file: io.File) -> error.Error {
  error.other("{file.name} is damaged: it doesn't match its checksum")
}
