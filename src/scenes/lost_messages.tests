// A receive that takes its message, and then doesn't print all of it.
import server/scenarios {
  HostProcess, becomes_true, main_host, run_command, start_command, wait, write_file,
}
import ./helpers/commands {
  expect_refusal, expect_restart, from, kill_command, next, save, send, start_solver, status,
}
import ./helpers/files { contents_in, holding_recovery_lock, is_kept, while_printing }
import ./helpers/groups { with_bridge, with_message_waiting }
import ./helpers/steps { at_each_step }

with scenarios

// Runs a receive whose output is a closed pipe.
fn receive_in_vain(receiver: Str, sender: Str, attempt: Int = 1) {
  receiving = start_command(from(receiver, "receive {sender}", attempt))
  receiving.close_output()
  expect receiving.wait_for_exit(1s) == 1
}

const deck_lost_one = "deck lost deck's message 1: its receive ended before printing all of it\n"

// Deck takes no notice of how its receive ended, and may save. Either it has the message once in
// this attempt, or it's restarted and has it then.
fn expect_no_loss(deck: HostProcess, printed: Str) {
  if each(true, false) { _ = run_command(from("deck", "save load")) }
  again = next("deck", "deck")
  if again == "exit 5" {
    // A failing disk may have ended the supervisor too.
    running = if deck.exit_code() == 1 { start_solver("deck") } else { deck }
    expect_restart(running, "checkpoint 1")
    expect next("deck", "deck", 2) == "load"
  } else {
    expect (printed, again[..]) is ("", "load") | ("load", "exit 3")
  }
}

test "a receive that loses its message crashes its attempt, and uses one restart" {
  with_bridge(() => {
    restarts = each(0, 1)
    deck = start_command("run bridge deck --restarts {restarts} -- brief")
    wait(1s)
    for text in ["one", "two"] { send("deck", "deck", text) }
    save("deck", "sent")
    receive_in_vain("deck", "deck")
    expect_refusal(from("deck", each("receive deck", "save one", "send cable one")), 5, "is over")

    expect becomes_true(1s, () => deck.stderr().contains(deck_lost_one))
    if restarts == 0 {
      expect deck.wait_for_exit(1s) == 1 and deck.stderr().ends_with("used up its restarts\n")
      expect status().starts_with("deck: waiting at checkpoint 1;")
    } else {
      expect_restart(deck, "checkpoint 1")
      for text in ["one", "two"] { expect next("deck", "deck", 2) == text }
      expect deck.wait_for_exit(1m) == 0
    }
  })
}

test "whoever recovers from a lost message, only its solver uses up a restart" {
  with_bridge(() => {
    deck = start_command("run bridge deck --restarts 0 -- idle")
    cable = start_command("run bridge cable --restarts 0 -- idle")
    wait(1s)
    for receiver in ["deck", "cable", "cable"] { send("deck", receiver, "load") }
    expect next("cable", "deck") == "load"
    receive_in_vain("deck", "deck")
    expect status().contains("a recovery is due:\n  deck goes back to the beginning: it crashed,")

    expect next("cable", "deck") == "exit 5"
    expect deck.wait_for_exit(1s) == 1 and deck.stderr().contains(deck_lost_one)
    expect_restart(cable, "the beginning")
  })
}

test "a receive that loses a message which it had peeked at still crashes its attempt" {
  with_message_waiting("idle", deck => {
    expect run_command(from("deck", "receive deck --peek")).stdout == "load"
    receive_in_vain("deck", "deck")
    expect_restart(deck, "checkpoint 1")
    expect deck.stderr().contains(deck_lost_one) and next("deck", "deck", 2) == "load"
  })
}

test "a receive that's killed or loses its reader at any step loses no message" {
  set_time_limit(120s)
  with_message_waiting("idle", deck => {
    is_killed = each(true, false)
    receiving = at_each_step(from("deck", "receive deck"), process => {
      if is_killed { process.signal(:kill) } else { process.close_output() }
    })

    expect_no_loss(deck, receiving.stdout())
  })
}

test "a receive on a failing disk loses no message" {
  set_time_limit(120s)
  with_message_waiting("idle", deck => {
    outcome = simulate(only: [:error], () => run_command(from("deck", "receive deck")))
    expect_no_loss(deck, outcome.stdout)
  })
}

test "a solver that loses a message just before it exits with 0 hasn't finished" {
  with_message_waiting("brief", deck => {
    expect next("deck", "deck") == "load"

    // Nobody can recover between the loss and the exit.
    holding_recovery_lock(() => {
      write_file("bridge/printing/deck.1.deck.1", "")
      wait(11s)
    })

    expect_restart(deck, "checkpoint 1")
    expect next("deck", "deck", 2) == "load" and not deck.stderr().contains("has finished")
  })
}

test "a receive that's still printing spoils nothing, but its solver can't finish without it" {
  with_message_waiting("brief", deck => {
    expect next("deck", "deck") == "load"
    while_printing(() => {
      send("deck", "deck", "sway")
      expect next("deck", "deck") == "sway"
      wait(8s)
      expect status().starts_with("deck: in attempt 1;")
      wait(3s)
    })

    expect deck.stderr().contains(deck_lost_one) and next("deck", "deck", 2) == "load"
    expect contents_in("printing").is_empty()
  })
}

test "another's save, and its sweep, leave a printing receive to be noticed if it then fails" {
  with_message_waiting("idle", deck => {
    _ = start_solver("cable")
    expect next("deck", "deck") == "load"
    while_printing(() => save("cable", "taut"))
    expect becomes_true(1s, () => deck.stderr().contains(deck_lost_one))
  })
}

test "a receive that fails without counting spoils nothing" {
  with_bridge(() => {
    (deck, _) = (start_solver("deck"), start_solver("cable"))
    send("deck", "cable", "load")
    main_host().edit_disk(disk => disk.failing_syncs = 1)
    expect next("cable", "deck") == "exit 1" and is_kept("printing/cable.1.deck.1")
    if each(true, false) {
      expect next("cable", "deck") == "load"
    } else {
      // Deck's end takes the number of the message that wasn't counted.
      kill_command(deck)
      expect start_solver("deck", "brief").wait_for_exit(1m) == 0
      expect next("cable", "deck") == "exit 4"
    }

    wait(2s)
    expect status().contains("cable: in attempt 1;")
  })
}
