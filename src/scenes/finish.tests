// A solver that has finished: when it's done, and how it waits for room on the disk.
import server/scenarios {
  HostProcess, becomes_true, power_loss, set_disk_fault, start_command, wait,
}
import ./helpers/commands { expect_restart, kill_command, next, save, send, start_solver, status }
import ./helpers/files { Mishap, contents_in }
import ./helpers/groups { names, with_bridge, with_running }
import ./helpers/steps { at_each_step_during }

with scenarios

fn notices_of_waiting(supervisor: HostProcess) -> Int {
  supervisor.stderr().count("is waiting for room")
}

// Deck, which has no restarts, exits with 0 on a full disk. Cable has saved deck's message, and
// deck has used one of wind's if `uses_wind` is true.
fn with_finish_waiting(uses_wind: Bool, scene: fn(HostProcess, HostProcess)) {
  with_bridge(() => {
    (_, wind) = (start_solver("cable"), start_solver("wind"))
    deck = start_command("run bridge deck --restarts 0 -- brief")
    wait(1s)
    if uses_wind {
      send("wind", "deck", "gust")
      expect next("deck", "wind") == "gust"
    }

    send("deck", "cable", "one")
    expect next("cable", "deck") == "one"
    save("cable", "state")
    set_disk_fault(:full)
    expect deck.wait_for_exit(30s) is none and notices_of_waiting(deck) == 1
    expect names.all(name => status().contains("{name}: in attempt 1;"))
    expect not status().contains("a recovery is due")
    scene(deck, wind)
  })
}

test "a finished solver's run ends only when no crash can undo it" {
  with_bridge(() => {
    (deck, cable) = (start_solver("deck"), start_solver("cable", "brief"))
    send("deck", "cable", "load")
    expect next("cable", "deck") == "load"
    expect cable.wait_for_exit(20s) is none and status().contains("cable: finished")
    if each(true, false) {
      save("deck", "loaded")
      expect cable.wait_for_exit(1s) == 0
    } else {
      kill_command(deck)
      expect_restart(cable, "the beginning")
    }
  })
}

test "messages to a solver that's done count, but aren't kept" {
  with_bridge(() => {
    (_, cable) = (start_solver("deck"), start_solver("cable", "brief"))
    send("deck", "cable", "load")
    expect cable.wait_for_exit(1m) == 0
    expect contents_in("messages").is_empty()
    expect status().contains("\ncable never read deck's message 1\n")

    for text in ["sway", "gust"] { send("deck", "cable", text) }
    for folder in ["messages", "checksums", "attempts"] { expect contents_in(folder).is_empty() }
    expect status().contains("\ncable never read deck's messages 1 to 3\n")
    expect not status().contains("is owed")
  })
}

test "a solver that has finished but may go back keeps its messages" {
  with_bridge(() => {
    (deck, cable, wind) =
      (start_solver("deck"), start_solver("cable", "brief"), start_solver("wind"))
    send("wind", "cable", "gust")
    expect next("cable", "wind") == "gust"
    expect becomes_true(12s, () => cable.stderr().contains("has finished"))
    send("deck", "cable", "late")
    expect status().contains("\ncable is owed deck's message 1\n")

    if each(true, false) {
      kill_command(wind)
      expect_restart(cable, "the beginning")
      expect next("cable", "deck", 2) == "late" and not deck.stderr().contains("attempt 2")
    } else {
      save("wind", "calm")
      expect contents_in("messages").is_empty()
      expect status().contains("\ncable never read deck's message 1\n")
    }
  })
}

test "a finish waits for room on the disk, and nobody goes back" {
  with_finish_waiting(false, (deck, _) => {
    set_disk_fault(:ok)
    expect deck.wait_for_exit(1s) == 0 and notices_of_waiting(deck) == 1
    expect status().starts_with("deck: finished;")
    expect status().contains("\ncable: in attempt 1; checkpoints kept: 1\n")
  })
}

test "a finish that's waiting for room is sent back by another's crash" {
  with_finish_waiting(true, (deck, wind) => {
    kill_command(wind)
    expect deck.wait_for_exit(5s) is none
    set_disk_fault(:ok)
    expect_restart(deck, "the beginning")
    expect notices_of_waiting(deck) == 1 and not deck.stderr().contains("has finished")
  })
}

test "a finish that's waiting for room ends with a signal, or with an error that isn't about room" {
  with_finish_waiting(false, (deck, _) => {
    if each(true, false) {
      deck.signal(:term)
      expect deck.wait_for_exit(100ms) == 143 and deck.stderr().ends_with("deck is being stopped\n")
      expect status().contains("a recovery is due:\n  deck goes back to the beginning: it crashed")
    } else {
      Mishap.group_moved.happen()
      expect deck.wait_for_exit(1s) == 1 and deck.stderr().contains("removed or replaced")
    }
  })
}

test "whichever step of a finish the disk fills at, the run ends well once there's room" {
  set_time_limit(120s)
  with_running(["brief"], solvers => {
    wait(9s)
    early_code = at_each_step_during(
      200,
      () => solvers[0].wait_for_exit(5s),
      () => set_disk_fault(:full, optional: true),
    )

    set_disk_fault(:ok)
    expect solvers[0].wait_for_exit(1s) == 0
    expect notices_of_waiting(solvers[0]) == if early_code is none { 1 } else { 0 }

    power_loss()
    expect status() == "brief: finished; checkpoints kept: none\n" and Exec.calls.size == 1
  })
}
