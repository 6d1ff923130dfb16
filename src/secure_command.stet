// What `secure` does with the folder: it asks, waits and checks the files. secure_rules.stet
// decides who is asked, and when the work is safe.
part of group

// Files that a recovery could need are missing or damaged. Each problem names its file.
pub data CannotRestart { problems: List<Text> }

// Asks every running attempt to save, and waits until the work from before that is safe or lost, or
// `limit` has passed. It holds no lock while it waits. If the work is safe, it checks the files,
// however long that takes, and may fail with CannotRestart.
pub fn Group.secure(self, limit: Duration) -> Verdict {
  // The group is called secured only if a ledger says so, and the ledger is then written again.
  claim if succeeds and result is :secured { last Ledger.verdict returned :secured }
  claim if succeeds {
    after Ledger.verdict returned :secured { Group.write returned _ }
  }

  // That write follows the check of the files.
  claim if succeeds {
    after Group.check_new_files returned _ { Group.write returned _ }
  }

  began = Clock.monotonic()
  goals = @take_turn((edit ledger, edit _news) => {
    asked = ledger.ask_to_save()
    @write(ledger)
    asked
  })

  // A wait that runs out may have just done a recovery, so it's followed by one more look.
  left = limit - (Clock.monotonic() - began)
  seen = @wait_until(left, ledger => ledger.verdict(goals) is not :at_risk(_)) else @read()
  verdict = seen.verdict(goals)
  if verdict is not :secured { return verdict }

  // A slow check gives the solvers time to store more files, so a second one takes those. To go on
  // until there were none could take forever.
  var findings = Findings()
  @check_new_files(seen, edit findings)
  @check_new_files(@read(), edit findings)

  // What was read may not be on the disk yet, and this writes it there. So no power cut brings back
  // the need for a file that this ledger can do without.
  written = @take_turn((edit ledger, edit news) => {
    @write_and_sweep(edit ledger, edit news)
    copy ledger
  })

  problems = layout.needed_files(written).filter_map(file => copy try findings.get(file.path()))
  if not problems.is_empty() { fail CannotRestart { problems } }
  verdict
}

// For the path of each file that has been checked, what's wrong with it.
type Findings = Map<Text, Text?>

fn Group.check_new_files(self, ledger: Ledger, edit findings: Findings) {
  for file in layout.needed_files(ledger) {
    path = file.path()
    if findings.has(path) { continue }
    findings[path] = none
    _ = @open_checked(file) catch e { findings[path] = "{e}" }
  }
}
