// Going back after a crash.
import tasks
import server/scenarios {
  CommandResult, becomes_true, check_concurrent, checkpoint, power_loss, read_file, run_command,
  set_disk_fault, start_command, write_file,
}
import ./helpers/commands {
  expect_refusal, expect_restart, from, kill_command, next, save, send, start_solver, status,
}
import ./helpers/files { holding_recovery_lock, is_kept }
import ./helpers/groups { entangle, rolled_back, state_after_power_cut, with_bridge, with_group }

with scenarios

test "a survivor recovers, only the affected go back, and what they're owed is replayed" {
  with_bridge(() => {
    (deck, cable, wind) = (start_solver("deck"), start_solver("cable"), start_solver("wind"))
    save("cable", "taut")
    send("wind", "cable", "gust")
    send("deck", "cable", "load")
    expect next("cable", "wind") == "gust" and next("cable", "deck") == "load"
    save("cable", "loaded")
    waiting = start_command(from("cable", "receive deck"))

    kill_command(deck)
    expect_restart(cable, "checkpoint 1")
    expect waiting.wait_for_exit(1s) == 5
    expect read_file("bridge/attempts/cable.2/checkpoint") == "taut"
    expect next("cable", "wind", 2) == "gust" and next("cable", "deck", 2) == "exit 3"
    expect status().contains("wind: in attempt 1")

    logs = cable.stderr() + wind.stderr() + waiting.stderr()
    expect logs.count("cable goes back to checkpoint 1: it used deck's abandoned message 1") == 1
  })
}

test "nothing from an abandoned attempt is accepted, even if its file comes back" {
  with_bridge(() => {
    deck = start_solver("deck")
    _ = start_solver("cable")
    for text in ["stale-1", "stale-2"] { send("deck", "cable", text) }
    kill_command(deck)
    expect next("cable", "deck") == "exit 3"

    _ = start_solver("deck")
    expect_refusal(from("deck", "send cable stale-1"), 5, "this attempt is over")
    send("deck", "cable", "fresh", attempt: 2)
    for number in 1..=2 { write_file("bridge/messages/deck.cable.{number}.1", "stale") }
    for text in ["fresh", "exit 3"] { expect next("cable", "deck") == text }
  })
}

test "a full disk delays a recovery, and stops no healthy solver" {
  with_bridge(() => {
    (deck, cable) = (start_solver("deck"), start_solver("cable"))
    set_disk_fault(:full)
    kill_command(deck)
    expect cable.wait_for_exit(5s) is none and cable.stderr().count("can't recover yet") == 1
    set_disk_fault(:ok)
    expect becomes_true(1s, () => cable.stderr().contains("deck goes back"))
  })
}

test "a recovery that's interrupted at any point comes out the same" {
  with_bridge(() => {
    _ = entangle()
    power_loss()
    _ = simulate(() => run_command("recover bridge"))
    expect state_after_power_cut() == rolled_back
    expect not is_kept("checkpoints/cable.2") and not is_kept("messages/deck.cable.1.1")
  })
}

test "of several recoveries at once, one does the work" {
  with_bridge(() => {
    _ = entangle()
    power_loss()
    outcomes = simulate(only: [], () => tasks.map_index(3, _ => run_command("recover bridge")))
    expect outcomes.all(outcome => outcome.exit_code == 0)
    expect outcomes.count(outcome => outcome.stderr.contains("goes back")) == 1
    expect state_after_power_cut() == rolled_back
  })
}

// A command copies its file outside the lock, into a folder that the recovery removes. Each of the
// two is paused at every step, while the other runs.
test "a recovery that overtakes a send or a save raises no false alarm" {
  with_bridge(() => {
    kill_command(start_solver("deck"))
    write_file("state", "late")
    late = from("deck", each("send cable state", "save state"))
    since = checkpoint()
    check_concurrent(late, "recover bridge", reads: ["status bridge"])
    check_concurrent("recover bridge", late, reads: ["status bridge"])

    // The runtime warns of lost data when a sync ends like this.
    expect Disk.sync_yielding.calls.all(call => call.result is not :failed(:missing))

    // A pause can be long enough for the other command to say what it's waiting for.
    said = since.log_lines().filter(text => not text.starts_with("waiting for the lock"))
    expect Set.of(said).keys().sorted()
      == ["together: deck goes back to the beginning: it crashed", "together: this attempt is over"]
  })
}

test "a status follows a crash through a solver that has finished, to one that saw it finish" {
  with_group(["a", "b", "c"], () => {
    _ = (start_solver("a"), start_solver("b", "brief"), start_solver("c"))
    send("a", "b", "one")
    expect next("b", "a") == "one"
    expect run_command(from("c", "receive b")) == CommandResult { exit_code: 4 }
    expect status().contains("""
      if a crashes now:
        a goes back to the beginning: it crashed
        b goes back to the beginning: it used a's abandoned message 1
        c goes back to the beginning: it saw b finish
      if c crashes now:
      """)
  })
}

test "a status doesn't look at the locks while the ledger is being changed" {
  with_bridge(() => {
    holding_recovery_lock(() => {
      expect start_command("status bridge").wait_for_exit(1s) is none
    })
  })
}
