// A group whose ledger or folder is swapped for another while it's in use.
import server/scenarios {
  CommandResult, becomes_true, read_file, run_command, start_command, wait, write_file,
}
import ./helpers/commands { from, kill_command, next, send, start_solver }
import ./helpers/files { Mishap, files_of, move_folder }
import ./helpers/groups { with_bridge }
import ./helpers/steps { at_each_step }

with scenarios

test "a supervisor reports a ledger that someone has swapped for an older one" {
  with_bridge(() => {
    (deck, cable) = (start_solver("deck"), start_solver("cable", "stubborn"))
    older = read_file("bridge/ledger.json") else panic("the group has a ledger")
    send("deck", "cable", "load")
    expect next("cable", "deck") == "load"
    kill_command(deck)
    expect becomes_true(1s, () => cable.stderr().ends_with("cable is being stopped\n"))

    write_file("bridge/ledger.json", older)
    expect cable.wait_for_exit(10s) == 1
    expect cable.stderr().ends_with("\"bridge/ledger.json\" was changed by something else\n")
  })
}

test "a smaller group's ledger is an error to a run whose solver has finished, too" {
  with_bridge(() => {
    (_, wind) = (start_solver("deck"), start_solver("wind", "brief"))
    send("deck", "wind", "load")
    expect next("wind", "deck") == "load" and wind.wait_for_exit(20s) is none
    Mishap.ledger_of_smaller_group.happen()
    expect wind.wait_for_exit(1s) == 1 and wind.stderr().ends_with("changed by something else\n")
  })
}

test "a group that takes another's place at any step is left alone by the other's processes" {
  with_bridge(() => {
    deck = start_solver("deck", "brief")
    send("deck", "deck", "load")

    // The spare's deck is in attempt 1 too, and any sweep would remove its file.
    expect run_command("init spare deck cable wind") == CommandResult {}
    spare_deck = start_command("run spare deck -- idle")
    wait(1s)
    kill_command(spare_deck)
    write_file("spare/checkpoints/deck.1", "spare")
    spare = files_of("spare")

    command = each("send cable load", "receive deck", "save load")
    _ = at_each_step(from("deck", command), _ => {
      move_folder("bridge", "old")
      move_folder("spare", "bridge")
    })

    exit_code = deck.wait_for_exit(1m)
    was_swapped = not files_of("old").is_empty()
    if was_swapped { expect files_of("bridge") == spare and exit_code == 1 }
  })
}
