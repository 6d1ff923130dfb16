// `receive --peek`.
import tasks
import unix
import server/scenarios { CommandResult, main_host, run_command, start_command, wait }
import ./helpers/commands {
  expect_restart, from, kill_command, next, outcome_of, peek, save, save_until_accepted, send,
  start_solver, status,
}
import ./helpers/files { contents_in, is_kept }
import ./helpers/groups { with_message_waiting, with_running }
import ./helpers/steps { at_each_step }

with scenarios

// Deck is still in attempt 1, and gets its message just once.
fn expect_nothing_lost() {
  wait(1s)
  save("deck", "later")
  for text in ["load", "exit 3"] { expect next("deck", "deck") == text }
}

test "a peek prints the next message, and leaves it owed" {
  with_running(["a", "b"], _ => {
    for text in ["one", "two"] { send("a", "b", text) }
    for _ in 0..2 { expect peek("b", "a") == "one" }
    expect status().contains("\nb is owed a's messages 1 to 2\n")
    expect next("b", "a") == "one" and peek("b", "a") == "two" and next("b", "a") == "two"
    expect peek("b", "a") == "exit 3"
  })
}

test "a peek waits for a message, and tells of the sender's end only once that's taken" {
  with_running(["brief", "b"], solvers => {
    peeking = from("b", "receive brief --peek")
    waiting = start_command(peeking)
    expect waiting.wait_for_exit(1s) is none
    send("brief", "b", "one")
    expect outcome_of(waiting) == CommandResult { stdout: "one" }

    expect solvers[0].wait_for_exit(1m) == 0
    expect run_command(peeking) == CommandResult { stdout: "one" } and next("b", "brief") == "one"
    expect run_command(peeking) == CommandResult { exit_code: 4 } and next("b", "brief") == "exit 4"
  })
}

test "a message that was peeked at before a save is still owed after a crash" {
  with_running(["a", "b"], solvers => {
    send("a", "b", "one")
    expect peek("b", "a") == "one"
    save("b", "state")
    kill_command(solvers[1])
    expect_restart(start_solver("b"), "checkpoint 1")
    expect status().starts_with("a: in attempt 1;") and peek("b", "a") == "exit 5"
    for text in ["one", "exit 3"] { expect next("b", "a", 2) == text }
  })
}

test "a solver that peeked at an abandoned message goes back, and gets the new one" {
  with_running(["a", "b"], solvers => {
    save("b", "before")
    send("a", "b", "stale")
    expect peek("b", "a") == "stale"
    if each(true, false) { save("b", "after") }
    expect status().contains("b goes back to checkpoint 1: it used a's abandoned message 1")

    kill_command(solvers[0])
    _ = start_solver("a")
    expect_restart(solvers[1], "checkpoint 1")
    send("a", "b", "fresh", attempt: 2)
    expect peek("b", "a", 2) == "fresh" and next("b", "a", 2) == "fresh"
  })
}

test "a solver that a peek told of a sender's end goes back with that sender" {
  with_running(["a", "brief", "b"], solvers => {
    send("a", "brief", "one")
    expect next("brief", "a") == "one"
    expect run_command(from("b", "receive brief --peek")) == CommandResult { exit_code: 4 }
    kill_command(solvers[0])
    expect_restart(solvers[2], "the beginning")
  })
}

test "a solver that finishes after a peek is done only once that message is saved" {
  with_running(["a", "brief"], solvers => {
    send("a", "brief", "one")
    expect run_command(from("brief", "receive a --peek")).stdout == "one"
    expect solvers[1].wait_for_exit(20s) is none
    save("a", "state")
    expect solvers[1].wait_for_exit(1s) == 0 and contents_in("messages").is_empty()
    expect status().contains("\nbrief never read a's message 1\n")
  })
}

test "a peek that's killed or loses its reader at any step loses nothing, and isn't a crash" {
  set_time_limit(120s)
  with_message_waiting("idle", _ => {
    signal: unix.SignalKind? = each(some(unix.SignalKind.kill), some(unix.SignalKind.term), none)
    peeking = at_each_step(from("deck", "receive deck --peek"), process => {
      if signal is some(kind) { process.signal(kind) } else { process.close_output() }
    })

    if signal is none {
      expect peeking.exit_code() == if peeking.stdout() == "load" { 0 } else { 1 }
    }

    expect_nothing_lost()
  })
}

test "a peek on a failing disk loses nothing" {
  set_time_limit(120s)
  with_message_waiting("idle", deck => {
    outcome = simulate(only: [:error], () => run_command(from("deck", "receive deck --peek")))
    expect outcome.exit_code == 1 or (outcome.exit_code == 0 and outcome.stdout == "load")

    // A failing disk may have ended the supervisor too.
    wait(10s)
    if deck.exit_code() is none {
      expect_nothing_lost()
    } else {
      _ = start_solver("deck")
      for text in ["load", "exit 3"] { expect next("deck", "deck", 2) == text }
    }
  })
}

test "a peek doesn't turn a receive that failed without counting into a loss" {
  with_message_waiting("idle", _ => {
    main_host().edit_disk(disk => disk.failing_syncs = 1)
    expect next("deck", "deck") == "exit 1" and is_kept("printing/deck.1.deck.1")
    expect run_command(from("deck", "receive deck --peek")) == CommandResult { stdout: "load" }
    expect_nothing_lost()
  })
}

test "whichever step of a peek its sender crashes at, nobody carries on with an abandoned message" {
  set_time_limit(120s)
  with_running(["a", "b"], solvers => {
    send("a", "b", "one")
    peeking = at_each_step(from("b", "receive a --peek --wait 0s"), most: 180, _ => {
      kill_command(solvers[0])
      _ = start_command("recover bridge").wait_for_exit(1s)
    })

    kill_command(solvers[0])
    expect (peeking.exit_code(), peeking.stdout()[..], next("b", "a")[..]) is (
      some(0),
      "one",
      "exit 5",
    ) | (some(3), "", "exit 3")
  })
}

test "peeks, receives and a save at the same time lose and repeat nothing" {
  set_time_limit(120s)
  with_running(["a", "b"], _ => {
    for text in ["one", "two", "three"] { send("a", "b", text) }
    (peeks, taken, _) = simulate(
      only: [],
      () => tasks.all(
        () => tasks.map_index(2, _ => peek("b", "a")),
        () => [next("b", "a"), next("b", "a")].join(" "),
        () => save_until_accepted("b", "state"),
      ),
    )

    expect peeks.all(text => text is "one" | "two" | "three") and taken == "one two"
    for text in ["three", "exit 3"] { expect next("b", "a") == text }
  })
}
