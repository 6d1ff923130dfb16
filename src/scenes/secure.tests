// `secure`, and how solvers hear its request. damage.tests has its check of the files.
import tasks
import server/scenarios {
  CommandResult, HostProcess, power_loss, read_file, run_command, start_command, wait, write_file,
}
import /src/main { with_machine }
import ./helpers/commands {
  at_risk, expect_refusal, expect_restart, from, kill_command, next, offer, outcome_of, peek, save,
  secured, send, start_securing, start_solver, status,
}
import ./helpers/files { holding_recovery_lock, stored, while_printing }
import ./helpers/groups {
  entangle, names, with_bridge, with_message_waiting, with_running, write_old_group,
}
import ./helpers/steps { at_each_step }

with scenarios

// The solvers that `status` says are asked to save.
fn asked() -> List<Text> {
  status().lines().filter_map(text => copy try text.strip_suffix(" is asked to save"))
}

// The command may have done the recovery, and reported it first.
fn expect_loss(securing: HostProcess, solvers: Str) {
  outcome = outcome_of(securing)
  expect outcome.exit_code == 1 and outcome.stdout == ""
  expect outcome.stderr.ends_with("together: work from before the request was lost: {solvers}\n")
}

// Waits for a message that never comes, and saves when it's told to.
fn save_when_told(solver: Str) {
  expect run_command(from(solver, "receive {solver} --or-save")).exit_code == 6
  save(solver, "{solver}-state")
}

test "secure waits until a power cut could undo nothing, and not just until all have saved" {
  with_running(["a", "b"], _ => {
    securing = start_securing()
    save("a", "state")
    send("a", "b", "one")
    expect next("b", "a") == "one"
    save("b", "state")
    expect asked() == [] and securing.wait_for_exit(1h) is none
    save("a", "state")
    expect outcome_of(securing) == secured
  })
}

test "a recovery that undoes only later work leaves secure waiting" {
  with_running(["a", "b"], solvers => {
    securing = start_securing()
    save("a", "state")
    kill_command(solvers[0])
    expect_restart(start_solver("a"), "checkpoint 1")
    expect asked() == ["b"] and securing.wait_for_exit(5s) is none
    save("b", "state")
    expect securing.wait_for_exit(100ms) == 0 and securing.stdout() == "secured\n"
  })
}

test "secure names a solver that loses earlier work, and its next attempt isn't asked" {
  with_running(["a", "b"], solvers => {
    if each(true, false) { save("b", "state") }
    securing = start_securing()
    save("a", "state")
    kill_command(solvers[1])
    expect_loss(securing, "b")
    _ = start_solver("b")
    expect asked() == []
  })
}

test "a request outlasts its command, and each one asks afresh" {
  with_running(["a", "b"], solvers => {
    if each(true, false) {
      expect run_command("secure bridge --wait 0s") == at_risk("a, b")
    } else {
      kill_command(start_securing())
    }

    lines = status().lines().map(text => copy text)
    expect lines[1].starts_with("b: in attempt 1;")
    expect lines[2] == "a is asked to save" and lines[3] == "b is asked to save"

    save("a", "state")
    expect asked() == ["b"]
    expect run_command("secure bridge --wait 0s") == at_risk("a, b") and asked() == ["a", "b"]

    // An attempt that has crashed has ended, even if nobody has recovered yet.
    holding_recovery_lock(() => for supervisor in solvers { kill_command(supervisor) })
    expect asked() == [] and status().contains("a recovery is due")
  })
}

test "a group in which nothing is running is secured at once" {
  with_bridge(() => {
    expect run_command("secure bridge --wait 0s") == secured
    for name in names {
      expect run_command("run bridge {name} -- brief").exit_code == 0
    }

    expect run_command("secure bridge --wait 0s") == secured
    expect_refusal("secure nowhere", 1, "has no group")
  })
}

test "a crash that was due before the request is no loss" {
  with_bridge(() => {
    _ = entangle()
    power_loss()
    outcome = run_command("secure bridge --wait 0s")
    expect outcome.exit_code == 0 and outcome.stdout == "secured\n"
    expect outcome.stderr.contains("cable goes back to checkpoint 1")
  })
}

test "a solver that has finished or stopped is at risk until the work that it used is saved" {
  with_running(["a", "brief"], solvers => {
    send("a", "brief", "one")
    expect next("brief", "a") == "one"
    if each(true, false) {
      wait(11s)
    } else {
      save("brief", "state")
      kill_command(solvers[1])
      wait(1s)
    }

    expect run_command("secure bridge --wait 0s") == at_risk("a, brief") and asked() == ["a"]
    securing = start_securing()
    if each(true, false) {
      save("a", "state")
      expect outcome_of(securing) == secured
    } else {
      kill_command(solvers[0])
      expect_loss(securing, "a, brief")
    }
  })
}

test "a finish answers a request as well as a save does" {
  with_running(["brief"], _ => {
    securing = start_securing()
    expect securing.wait_for_exit(10s) == 0 and asked() == []
  })
}

test "a refused save doesn't answer a request" {
  with_message_waiting("idle", _ => {
    securing = start_securing()
    expect next("deck", "deck") == "load"
    while_printing(() => {
      expect_refusal(from("deck", "save sent"), 1, "nothing was saved")
      expect asked() == ["deck"] and securing.wait_for_exit(1s) is none
    })
  })
}

test "several requests at once are each judged by their own" {
  with_running(["a", "b"], solvers => {
    (first, hurried) = (start_securing(), start_securing("--wait 5s"))
    save("a", "state")
    second = start_securing()
    expect hurried.wait_for_exit(2900ms) is none and outcome_of(hurried) == at_risk("b")

    save("b", "state")
    expect outcome_of(first) == secured and second.wait_for_exit(1s) is none
    kill_command(solvers[0])
    expect_loss(second, "a")
  })
}

test "a group that the program wrote before it kept requests can be secured" {
  with_machine(() => {
    write_old_group()
    expect run_command("secure bridge --wait 0s") == secured
    a = start_solver("a")
    securing = start_securing()
    kill_command(a)
    expect_loss(securing, "a")
  })
}

test "a receive that offers to save is told to by secure, even while it waits" {
  with_running(["a", "b"], solvers => {
    send("a", "b", "one")
    expect offer("b", "a") == "one"
    waiting = start_command(from("b", "receive a --or-save"))
    plain = start_command(from("b", "receive a"))
    expect waiting.wait_for_exit(1200ms) is none

    securing = start_command("secure bridge")
    expect waiting.wait_for_exit(100ms) == 6 and waiting.stdout() + waiting.stderr() == ""
    expect plain.wait_for_exit(1s) is none and asked() == ["a", "b"]
    kill_command(plain)
    save("b", "b-state")
    expect asked() == ["a"] and offer("a", "b") == "exit 6" and next("a", "b") == "exit 3"
    save("a", "a-state")
    expect outcome_of(securing) == secured

    for supervisor in solvers { kill_command(supervisor) }
    for name in ["a", "b"] { expect_restart(start_solver(name), "checkpoint 1") }
    expect offer("b", "a", 2) == "exit 3"
  })
}

test "a peek that offers to save is told to by secure" {
  with_running(["a", "b"], _ => {
    send("a", "b", "one")
    securing = start_securing()
    expect peek("b", "a", options: "--or-save") == "exit 6"
    for name in ["a", "b"] { save(name, "state") }
    expect outcome_of(securing) == secured
    expect peek("b", "a", options: "--or-save") == "one" and next("b", "a") == "one"
  })
}

test "being asked to save comes after an attempt's end, and before any delivery" {
  with_running(["a", "brief"], solvers => {
    send("brief", "a", "one")
    wait(11s)
    for delivery in ["one", "exit 4"] {
      expect run_command("secure bridge --wait 0s") == at_risk("a")
      expect offer("a", "brief") == "exit 6"
      save("a", "state")
      expect offer("a", "brief") == delivery
    }

    expect run_command("secure bridge --wait 0s") == at_risk("a")
    kill_command(solvers[0])
    expect offer("a", "brief") == "exit 5"
  })
}

test "at whichever step of a receive a request comes, no message counts between it and the save" {
  set_time_limit(120s)
  with_running(["a"], _ => {
    send("a", "a", "one")
    receiving = at_each_step(from("a", "receive a --or-save"), _ => {
      is_made = start_command("secure bridge --wait 0s").wait_for_exit(1s) == 3
      if is_made and status().contains("a is owed") { write_file("asked-first", "") }
    })

    was_asked_first = read_file("asked-first") is not none
    expect outcome_of(receiving)
      == if was_asked_first {
        CommandResult { exit_code: 6 }
      } else {
        CommandResult { stdout: "one" }
      }
  })
}

// The save is killed at each step, so its ledger may be there to read without being on the disk.
test "once secure has exited with 0, a power cut undoes nothing" {
  set_time_limit(120s)
  with_running(["a"], _ => {
    write_file("state", "late")
    securing = start_securing("--wait 10s")
    _ = at_each_step(from("a", "save state"), most: 250, process => process.signal(:kill))
    exit_code = securing.wait_for_exit(1m)
    expect exit_code == if asked().is_empty() { 0 } else { 3 }

    power_loss()
    _ = start_solver("a")
    if exit_code == 0 { expect stored("attempts/a.2/checkpoint") == "late" }
  })
}

test "a request, offers and saves at the same time end in a secured group" {
  set_time_limit(120s)
  with_running(["a", "b"], _ => {
    (outcome, _, _) = simulate(
      only: [],
      () => tasks.all(
        () => run_command("secure bridge"),
        () => save_when_told("a"),
        () => save_when_told("b"),
      ),
    )

    expect outcome.exit_code == 0 and outcome.stdout == "secured\n"
    power_loss()
    for name in ["a", "b"] { expect_restart(start_solver(name), "checkpoint 1") }
  })
}
