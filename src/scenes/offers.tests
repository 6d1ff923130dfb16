// `receive --or-save`, where it guards another solver's checkpoint.
import server/scenarios { becomes_true, start_command, wait }
import ./helpers/commands {
  expect_restart, from, kill_command, next, offer, peek, save, send, start_solver, status,
}
import ./helpers/files { is_kept }
import ./helpers/groups { save_on_unsaved, with_running }
import ./helpers/steps { at_each_step }

with scenarios

type Variation = no_b1 | a_never_saves | a_sends_first | b_saves

test "a receive that would spoil another's checkpoint asks for a save, which a plain one ignores" {
  with_running(["a", "b"], solvers => {
    save_on_unsaved("b", "b")
    for _ in 0..2 { expect offer("b", "a") == "exit 6" }
    expect status().contains("\nb is owed a's message 1\n") and not is_kept("printing/b.1.a.1")

    takes_advice = each(true, false)
    if takes_advice { save("b", "state") }
    expect (if takes_advice { offer("b", "a") } else { next("b", "a") }) == "a1"
    kill_command(solvers[0])
    for supervisor in [start_solver("a"), solvers[1]] {
      expect_restart(supervisor, if takes_advice { "checkpoint 1" } else { "the beginning" })
    }
  })
}

test "a peek that would spoil another's checkpoint asks for a save, which a plain one ignores" {
  with_running(["a", "b"], solvers => {
    save_on_unsaved("b", "b")
    expect peek("b", "a", options: "--or-save") == "exit 6"
    takes_advice = each(true, false)
    if takes_advice { save("b", "state") }
    expect peek("b", "a", options: if takes_advice { "--or-save" } else { "" }) == "a1"

    // Taking it too would cost nobody any more.
    if each(true, false) { expect offer("b", "a") == "a1" }
    kill_command(solvers[0])
    for supervisor in [start_solver("a"), solvers[1]] {
      expect_restart(supervisor, if takes_advice { "checkpoint 1" } else { "the beginning" })
    }
  })
}

test "no save is asked for needlessly" {
  with_running(["a", "b"], _ => {
    variation = each(Variation.all)
    if variation is not :no_b1 {
      send("b", "a", "b1")
      if variation is :b_saves { save("b", "state") }
      expect offer("a", "b") == "b1"
    }

    if variation is :no_b1 | :b_saves { save("a", "state") }
    send("a", "b", "a1")
    if variation is :a_sends_first { save("a", "state") }
    expect offer("b", "a") == "a1"
  })
}

test "a solver's messages to itself ask for no save" {
  with_running(["a"], _ => {
    send("a", "a", "one")
    save("a", "state")
    send("a", "a", "two")
    for text in ["one", "two", "exit 3"] { expect offer("a", "a") == text }
  })
}

test "a checkpoint is looked after by the solver that closes the circle, however far round" {
  with_running(["a", "b", "c"], solvers => {
    save_on_unsaved("c", "b")
    expect offer("b", "a") == "a1"
    send("b", "c", "b1")
    expect offer("c", "b") == "exit 6"
    save("c", "state")
    expect offer("c", "b") == "b1"

    kill_command(solvers[0])
    expect_restart(start_solver("a"), "checkpoint 1")
    expect_restart(solvers[1], "the beginning")
    expect_restart(solvers[2], "checkpoint 1")
  })
}

test "seeing a sender's end can spoil a checkpoint too" {
  with_running(["a", "brief", "c"], solvers => {
    save_on_unsaved("c", "brief")
    expect offer("brief", "a") == "a1"
    expect becomes_true(12s, () => solvers[1].stderr().contains("has finished"))
    expect offer("c", "brief") == "exit 6"
    save("c", "state")
    for _ in 0..2 { expect offer("c", "brief") == "exit 4" }
  })
}

test "an attempt that's over is told so, and not told to save" {
  with_running(["a", "b"], solvers => {
    save_on_unsaved("b", "b")
    kill_command(solvers[1])
    expect offer("b", "a") == "exit 5"
  })
}

test "a receive that asks for a save gets no overlapping save refused" {
  set_time_limit(120s)
  with_running(["a", "b"], _ => {
    save_on_unsaved("b", "b")
    saving = at_each_step(from("b", "save state"), _ => {
      _ = start_command(from("b", "receive a --or-save")).wait_for_exit(1s)
    })

    expect saving.exit_code() == 0
  })
}

// Either of these two receives is harmless alone, and whichever counts second closes the circle.
test "whichever step of one receive another is at, just one of them is told to save" {
  set_time_limit(120s)
  with_running(["a", "b", "c"], _ => {
    send("c", "a", "c1")
    expect offer("a", "c") == "c1"
    save("a", "state")
    send("a", "b", "a1")
    send("b", "c", "b1")

    receiving = at_each_step(from("b", "receive a --or-save"), most: 180, _ => {
      _ = start_command(from("c", "receive b --or-save")).wait_for_exit(1s)
    })

    wait(1s)
    again = offer("c", "b")
    expect (receiving.exit_code(), again[..]) is (some(0), "exit 6") | (some(6), "exit 3")
    expect status().contains("if a crashes now:\n  a goes back to checkpoint 1:")
  })
}
