// Sending and receiving.
import tasks
import unix
import server/scenarios { run_command, start_command, write_file }
import ./helpers/commands {
  expect_refusal, from, kill_command, next, save_until_accepted, send, start_solver, status,
}
import ./helpers/groups { with_bridge }
import ./helpers/steps { at_each_step }

with scenarios

test "messages arrive in order, and then the sender's end" {
  with_bridge(() => {
    deck = start_solver("deck", "brief")
    _ = start_solver("cable")
    expect next("cable", "deck") == "exit 3"
    for text in ["load", "sway"] { send("deck", "cable", text) }
    expect deck.wait_for_exit(1m) == 0
    for text in ["load", "sway", "exit 4"] { expect next("cable", "deck") == text }
  })
}

test "a receiver is woken as soon as its message is sent, and gives up when it said it would" {
  with_bridge(() => {
    for name in ["deck", "cable"] { _ = start_solver(name) }
    patient = start_command(from("cable", "receive deck"))
    hurried = start_command(from("cable", "receive wind --wait 3s"))
    expect hurried.wait_for_exit(2900ms) is none and hurried.wait_for_exit(200ms) == 3
    send("deck", "cable", "load")
    expect patient.wait_for_exit(100ms) == 0 and patient.stdout() == "load"
  })
}

test "a receive that's waiting ends as soon as its solver is rolled back" {
  with_bridge(() => {
    (deck, _) = (start_solver("deck"), start_solver("cable"))
    send("deck", "cable", "load")
    expect next("cable", "deck") == "load"
    waiting = start_command(from("cable", "receive wind"))
    expect waiting.wait_for_exit(1s) is none
    kill_command(deck)
    expect waiting.wait_for_exit(1s) == 5
  })
}

test "a solver's command is refused if it can't count" {
  with_bridge(() => {
    _ = start_solver("deck")
    write_file("state", "")
    expect_refusal("save state", 2, "under `together run`")
    expect_refusal(from("deck", "save state", 2), 5, "this attempt is over")
    expect_refusal(from("deck", "save missing"), 1, "no such file")
    expect_refusal(from("deck", "send pier state"), 1, "no solver named pier")
  })
}

test "a send that's interrupted arrives whole or not at all" {
  with_bridge(() => {
    _ = start_solver("deck")
    write_file("message", "load")
    outcome = simulate(() => run_command(from("deck", "send cable message")))
    _ = start_solver("cable")
    arrival = next("cable", "deck")
    if status().starts_with("deck: in attempt 1") {
      expect arrival == "load" or (outcome.exit_code != 0 and arrival == "exit 3")
    } else {
      expect arrival == "exit 3"
    }
  })
}

test "a send that's signaled at any step has counted just if it exits with 0" {
  with_bridge(() => {
    for name in ["deck", "cable"] { _ = start_solver(name) }
    write_file("message", "load")
    sending = at_each_step(from("deck", "send cable message"), process => process.signal(:term))
    expect next("cable", "deck") == if sending.exit_code() == 0 { "load" } else { "exit 3" }
  })
}

test "a receive that's signaled at any step has counted just if it exits with 0" {
  with_bridge(() => {
    for name in ["deck", "cable"] { _ = start_solver(name) }
    send("deck", "cable", "load")
    signal = each(unix.SignalKind.term, unix.SignalKind.int, unix.SignalKind.hup)
    receiving = at_each_step(from("cable", "receive deck"), process => process.signal(signal))
    expect (receiving.stdout(), next("cable", "deck"))
      == if receiving.exit_code() == 0 { ("load", "exit 3") } else { ("", "load") }
  })
}

test "solvers that send, receive and save at the same time lose and repeat nothing" {
  with_bridge(() => {
    for name in ["deck", "cable"] { _ = start_solver(name) }
    (_, _, arrivals) = simulate(
      only: [],
      () => tasks.all(
        () => {
          _ = tasks.map(["load", "sway"], text => send("deck", "cable", text))
        },
        () => save_until_accepted("cable", "taut"),
        () => tasks.map_index(2, _ => run_command(from("cable", "receive deck")).stdout),
      ),
    )

    expect arrivals.sorted() == ["load", "sway"] and next("cable", "deck") == "exit 3"
    expect status().contains("cable: in attempt 1; checkpoints kept: 1")
  })
}
