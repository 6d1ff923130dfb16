// Saving, and when a save is refused.
import tasks
import server/scenarios { read_file, run_command, start_command, wait, write_file }
import ./helpers/commands {
  expect_refusal, expect_restart, from, kill_command, next, peek, save_until_accepted, send,
  start_solver, status,
}
import ./helpers/files { contents_in, stored, while_printing }
import ./helpers/groups {
  entangle, rolled_back, state_after_power_cut, with_bridge, with_message_waiting, with_running,
}
import ./helpers/steps { at_each_step }

with scenarios

test "a save that's interrupted counts in full or not at all" {
  set_time_limit(120s)
  with_bridge(() => {
    _ = entangle()
    write_file("state", "deck-2")
    outcome = simulate(() => run_command(from("deck", "save state")))
    state = state_after_power_cut()
    expect state == "deck-2 cable-2 wind-1, exit 3, exit 3"
      or (outcome.exit_code != 0 and state == rolled_back)
  })
}

// The solver keeps its state up to date, and so never begins a save with one that's stale.
test "a checkpoint's counts match its state, whichever step of the save a send or receive is at" {
  set_time_limit(120s)
  with_message_waiting("idle", deck => {
    is_send = each(true, false)
    command = from("deck", if is_send { "send deck load" } else { "receive deck" })
    write_file("state", "before")
    saving = at_each_step(from("deck", "save state"), _ => {
      if start_command(command).wait_for_exit(1s) == 0 { write_file("state", "after") }
    })

    wait(1s)
    expect status().starts_with("deck: in attempt 1;")
    kill_command(deck)
    _ = start_solver("deck")
    state = stored("attempts/deck.2/checkpoint")
    expect (saving.exit_code(), state[..]) is (some(0), "before" | "after") | (some(1), "sent")

    waiting = if state != "after" { 1 } else if is_send { 2 } else { 0 }
    for _ in 0..waiting { expect next("deck", "deck", 2) == "load" }
    expect next("deck", "deck", 2) == "exit 3"
  })
}

test "a save can't count a message that its solver is still being handed" {
  with_message_waiting("idle", deck => {
    expect next("deck", "deck") == "load"
    while_printing(() => {
      expect_refusal(from("deck", "save sent"), 1, "was still printing")
      expect status().starts_with("deck: in attempt 1; checkpoints kept: 1\n")
    })

    expect_restart(deck, "checkpoint 1")
    expect next("deck", "deck", 2) == "load"
  })
}

test "no other solver's command, and no receive that finds nothing, gets a save refused" {
  set_time_limit(120s)
  with_bridge(() => {
    for name in ["deck", "cable"] { _ = start_solver(name) }
    send("deck", "cable", "load")
    commands = [
      from("deck", "receive wind --wait 0s"),
      from("cable", "send deck load"),
      from("cable", "receive deck"),
      from("cable", "save load"),
    ]

    saving = at_each_step(from("deck", "save load"), _ => {
      for command in commands { _ = start_command(command).wait_for_exit(1s) }
    })

    expect saving.exit_code() == 0
  })
}

test "a save is overtaken by the first peek at a message or by its taking, and not by another peek" {
  set_time_limit(120s)
  with_running(["a", "b"], _ => {
    send("a", "b", "one")
    (has_peeked, options) = each((false, "--peek"), (true, "--peek"), (true, ""))
    if has_peeked { expect peek("b", "a") == "one" }
    write_file("state", "")
    saving = at_each_step(from("b", "save state"), _ => {
      is_copying = not contents_in("attempts").is_empty()
      has_ended = start_command(from("b", "receive a {options}")).wait_for_exit(1s) == 0
      if is_copying and has_ended { write_file("overlapped", "") }
    })

    if has_peeked and options == "--peek" {
      expect saving.exit_code() == 0
    } else if read_file("overlapped") is not none {
      expect saving.exit_code() == 1 and saving.stderr().contains("nothing was saved")
    }
  })
}

test "whichever step of a save a later one counts at, the solver resumes from the later" {
  set_time_limit(120s)
  with_running(["a"], solvers => {
    for text in ["step-10", "step-20"] { write_file(text, text) }
    slow = at_each_step(from("a", "save step-10"), _ => {
      is_copying = not contents_in("attempts").is_empty()
      has_counted = start_command(from("a", "save step-20")).wait_for_exit(1s) == 0
      if is_copying and has_counted { write_file("overtaken", "") }
    })

    if read_file("overtaken") is none { return }
    expect slow.exit_code() == 1 and slow.stderr().starts_with("together: nothing was saved")
    expect contents_in("attempts") == [] and contents_in("checksums").size == 1
    kill_command(solvers[0])
    expect_restart(start_solver("a"), "checkpoint 1")
    expect stored("attempts/a.2/checkpoint") == "step-20"
  })
}

test "of several saves at the same time, each is refused or counts, and may be tried again" {
  set_time_limit(120s)
  with_running(["a"], _ => {
    _ = simulate(only: [], () => tasks.map(["one", "two"], text => save_until_accepted("a", text)))
    expect status().starts_with("a: in attempt 1; checkpoints kept: 2\n")
    expect contents_in("attempts") == [] and contents_in("checkpoints").size == 1
  })
}
