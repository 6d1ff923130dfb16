// Making a group.
import server/scenarios {
  check_all_or_nothing, check_concurrent, main_host, power_loss, read_file, remove_file,
  run_command, write_file,
}
import /src/main { with_machine }
import ./helpers/commands { expect_refusal, kill_command, save, start_solver, status }
import ./helpers/files { contents_in }
import ./helpers/groups { entangle, with_bridge }

with scenarios

test "a group is made only in a new or empty folder, and with good names" {
  with_bridge(() => {
    expect status().starts_with("deck: waiting at the beginning; checkpoints kept: none\n")
    expect_refusal("init bridge deck", 1, "already has a group")
    write_file("project/checkpoints/mine", "")
    expect_refusal("init project deck", 1, "empty")
    expect_refusal("init new deck deck", 2, "has a name twice")
    expect_refusal("init new ../deck", 2, "letters, digits")
    expect_refusal("status new", 1, "has no group")
  })
}

test "a group is made whole or not at all" {
  with_machine(() => check_all_or_nothing("init bridge deck cable", reads: ["status bridge"]))
}

test "of two groups made in one folder at once, one wins" {
  with_machine(() => check_concurrent("init bridge deck", "init bridge wind", reads: [
    "status bridge",
  ]))
}

test "init refuses a group that has lost its ledger, and still has a checkpoint" {
  with_bridge(() => {
    deck = start_solver("deck")
    save("deck", "loaded")
    kill_command(deck)
    remove_file("bridge/ledger.json")
    expect_refusal("init bridge deck", 1, "has lost its ledger")
    _ = run_command("run bridge deck -- brief")
    expect read_file("bridge/checkpoints/deck.1") == "loaded"
  })
}

test "whichever of its own files a group loses, init never leads to the loss of its work" {
  with_bridge(() => {
    _ = entangle()
    power_loss()
    expect run_command("recover bridge").exit_code == 0

    // It's left with just checkpoints, or just a message.
    (kept, lost) = each(("checkpoints", "messages"), ("messages", "checkpoints"))
    main_host().edit_disk(disk => disk.files.retain((path, _) => not path.contains(lost)))
    work = contents_in(kept).sorted()
    expect not work.is_empty()
    for file in [".together", "ledger.json", "recovery.lock", "alive/deck"] {
      if each(true, false) { remove_file("bridge/{file}") }
    }

    expect run_command("init bridge deck cable wind").exit_code == 1
    _ = run_command("recover bridge")
    expect contents_in(kept).sorted() == work
  })
}
