// Starting, restarting and stopping a solver.
import unix
import server/scenarios { CommandResult, becomes_true, read_file, run_command, start_command, wait }
import ./helpers/commands {
  expect_refusal, expect_restart, kill_command, next, save, send, start_solver, status,
}
import ./helpers/files { Mishap, holding_recovery_lock }
import ./helpers/groups { with_bridge }

with scenarios

// SIGCONT follows, in case the solver is suspended.
fn has_had_only_sigterm() -> Bool { Exec.signals == [:term, :cont] }

test "a solver runs once at a time, and not again once it has finished" {
  with_bridge(() => {
    deck = start_solver("deck", "brief")
    expect_refusal("run bridge deck -- brief", 1, "deck is already running")
    expect_refusal("run bridge pier -- brief", 1, "no solver named pier")
    expect deck.wait_for_exit(1m) == 0
    expect run_command("run bridge deck -- brief").exit_code == 0
    expect status().starts_with("deck: finished") and Exec.calls.size == 1
  })
}

test "a solver starts again with a copy of its checkpoint" {
  with_bridge(() => {
    deck = start_solver("deck")
    for text in ["early", "late"] { save("deck", text) }
    kill_command(deck)
    expect start_solver("deck").stderr().ends_with("deck starts attempt 2 from checkpoint 2\n")
    expect read_file("bridge/attempts/deck.2/checkpoint") == "late"
  })
}

test "a solver that keeps crashing is given up on, and can be run again later" {
  with_bridge(() => {
    expect_refusal("run bridge deck --restarts 2 -- broken", 1, "deck has used up its restarts")
    expect Exec.calls.size == 3 and status().starts_with("deck: waiting at the beginning")
    expect run_command("run bridge deck -- brief").stderr.contains("deck starts attempt 4")
  })
}

test "being sent back by another's crash uses up no restart, even if the solver fails of it" {
  with_bridge(() => {
    deck = start_solver("deck")
    cable = start_command("run bridge cable --restarts 0 -- {each("idle", "broken")}")
    wait(2s)
    send("deck", "cable", "load")
    expect next("cable", "deck") == "load"

    // The broken program fails after deck's crash, and before anyone can recover.
    holding_recovery_lock(() => {
      kill_command(deck)
      wait(9s)
    })

    expect_restart(cable, "the beginning")
    expect cable.stderr().contains("cable goes back") and not cable.stderr().contains("can't")
  })
}

test "a solver that's stopped along with its supervisor is found by its lock" {
  with_bridge(() => {
    deck = start_solver("deck")
    deck.signal(each(:kill, :term))
    expect deck.wait_for_exit(1m) is not none
    expect status().ends_with("a recovery is due:\n  deck goes back to the beginning: it crashed\n")

    recovery = run_command("recover bridge")
    expect recovery.stderr == "together: deck goes back to the beginning: it crashed\n"
    expect recovery.stdout.starts_with("deck: waiting at the beginning")
    expect run_command("recover bridge") == CommandResult { stdout: recovery.stdout }
  })
}

test "a run that's stopped by a signal stops its solver gently, and doesn't exit with 0" {
  with_bridge(() => {
    (deck, cable) = (start_solver("deck"), start_solver("cable", "brief"))
    send("deck", "cable", "load")
    expect next("cable", "deck") == "load"
    wait(20s)

    // Cable has finished, but isn't done.
    (signal, code) =
      each((unix.SignalKind.hup, 129), (unix.SignalKind.int, 130), (unix.SignalKind.term, 143))
    for process in [cable, deck] {
      process.signal(signal)
      expect process.wait_for_exit(1m) == code
    }

    expect deck.stderr().ends_with("deck is being stopped\n")
    expect not cable.stderr().contains("is done")
  })
}

test "a signal reaches a solver even while its run is waiting for the recovery lock" {
  with_bridge(() => {
    (deck, cable) = (start_solver("deck"), start_solver("cable", "stubborn"))
    holding_recovery_lock(() => {
      kill_command(deck)
      wait(1s)
      cable.signal(:term)
      expect becomes_true(1s, has_had_only_sigterm)
      expect cable.wait_for_exit(1m) == 143
    })
  })
}

test "whatever error stops a run, its solver first gets SIGTERM and 5 s" {
  with_bridge(() => {
    wind = start_solver("wind", "stubborn")
    each(Mishap.all).happen()
    for time in [600ms, 4390ms] {
      expect wind.wait_for_exit(time) is none and has_had_only_sigterm()
    }

    expect wind.wait_for_exit(1s) == 1
    expect wind.stderr().lines().last() is some(error) and error.contains("bridge")
  })
}
