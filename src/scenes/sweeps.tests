// Removing the files that are no longer needed.
import server/scenarios {
  becomes_true, main_host, read_file, run_command, start_command, write_file,
}
import ./helpers/commands {
  expect_restart, from, kill_command, next, save, send, start_solver, status,
}
import ./helpers/files { is_kept }
import ./helpers/groups { entangle, with_bridge }

with scenarios

test "files go as soon as a save makes them unneeded" {
  with_bridge(() => {
    _ = entangle()
    older = ["checkpoints/deck.1", "checkpoints/cable.1", "messages/wind.cable.1.1"]
    expect older.all(is_kept)
    save("deck", "deck-2")
    expect not older.any(is_kept)
    expect ["deck.2", "cable.2", "wind.1"].all(name => is_kept("checkpoints/{name}"))
  })
}

test "a finish sweeps away its attempt's folder, and any stray file" {
  with_bridge(() => {
    (_, cable) = (start_solver("deck"), start_solver("cable", "brief"))
    send("deck", "cable", "load")
    expect next("cable", "deck") == "load"
    strays = ["attempts/cable.1/scratch", "attempts/stray", "checkpoints/a/b", "messages/stray"]
    for file in strays { write_file("bridge/{file}", "") }
    expect cable.wait_for_exit(20s) is none and not strays.any(is_kept)
  })
}

test "a file that can't be removed is reported, and the save still counts" {
  with_bridge(() => {
    _ = start_solver("deck")
    save("deck", "early")
    main_host().edit_disk(disk => disk.denied.push("bridge/checkpoints/deck.1"))
    outcome = run_command(from("deck", "save early"))
    expect outcome.exit_code == 0 and outcome.stderr.contains("unneeded files are left for now")
    expect status().starts_with("deck: in attempt 1; checkpoints kept: 2\n")
  })
}

test "a folder that its abandoned attempt is still filling is left quietly for the next sweep" {
  with_bridge(() => {
    kill_command(start_solver("deck"))
    write_file("bridge/attempts/deck.1/scratch", "")
    recovery = simulate(only: [], () => {
      process = start_command("recover bridge")
      var count = 0
      while process.wait_for_exit(100ms) is none {
        count += 1
        write_file("bridge/attempts/deck.1/scratch-{count}", "")
      }

      process
    })

    expect recovery.stderr() == "together: deck goes back to the beginning: it crashed\n"
    expect run_command("recover bridge").stderr == ""
    expect not main_host().edit_disk(disk => disk.is_folder("bridge/attempts/deck.1"))
  })
}

test "a solver that's rolled back keeps its copy of the checkpoint until it has stopped" {
  with_bridge(() => {
    (deck, first_cable) = (start_solver("deck"), start_solver("cable"))
    save("cable", "taut")
    kill_command(first_cable)
    cable = start_solver("cable", "stubborn")
    send("deck", "cable", "load")
    expect next("cable", "deck", 2) == "load"

    kill_command(deck)
    expect becomes_true(1s, () => cable.stderr().ends_with("cable is being stopped\n"))
    expect read_file("bridge/attempts/cable.2/checkpoint") == "taut"
    expect_restart(cable, "checkpoint 1", attempt: 3, limit: 6s)
    expect not is_kept("attempts/cable.2/checkpoint")
  })
}
