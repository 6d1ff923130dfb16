// A ledger, a checkpoint or a message that's damaged, and how each command finds that.
import io
import server/scenarios {
  CommandResult, check_concurrent, checkpoint, main_host, read_file, read_file_bytes, remove_file,
  run_command, set_disk_fault, start_command, write_file,
}
import /src/main { with_machine }
import ./helpers/commands {
  at_risk, expect_damaged, expect_refusal, expect_restart, from, kill_command, next, offer,
  outcome_of, peek, save, secured, send, start_securing, start_solver, status,
}
import ./helpers/files { files_of, stored }
import ./helpers/groups {
  save_on_unsaved, with_bridge, with_message_waiting, with_running, write_old_group,
}
import ./helpers/steps { at_each_step, at_each_step_of_start }

with scenarios

type Damage = flip(at: Size, bit: Bit) | cut(Size) | grow(List<u8>) | overwrite

type Bit = Int where 0 <= it < 8

// The result may be the same as `sound`. `other` is what another stored file holds.
fn Damage.done_to(self, sound: [u8], other: [u8]) -> List<u8> {
  var bytes = copy sound
  match self {
    :flip(at, bit) => if not bytes.is_empty() { bytes[at % sound.size] ^= u8(1 << bit) }
    :cut(size) => bytes.truncate(size % (sound.size + 1))
    :grow(more) => bytes.extend(more)
    :overwrite => bytes = copy other
  }

  bytes
}

// Changes a file where it lies, so that a command which has it open sees that too.
fn scribble_on(file: Path) {
  main_host().run_function(() => io.open_to_write(file).write_at(0, "X") catch e { panic("{e}") })
}

test "a damaged ledger is reported" {
  with_bridge(() => {
    write_file("bridge/ledger.json", "[")
    expect_refusal("status bridge", 1, "is damaged")
  })
}

test "a damaged ledger is reported even if it still parses" {
  with_bridge(() => {
    saved = read_file("bridge/ledger.json") else panic("the group has a ledger")
    write_file("bridge/ledger.json", saved.replace(`"sent":[0,0,0]`, `"sent":[0,0,4]`))
    expect_refusal("recover bridge", 1, "its checksum is wrong")
  })
}

test "a damaged checkpoint starts no attempt, until it's put back" {
  with_bridge(() => {
    deck = start_solver("deck")
    save("deck", "load-1250")
    sound = stored("checkpoints/deck.1")
    write_file("bridge/checkpoints/deck.1", sound.first_bytes(each(sound.size - 2, 0)))
    kill_command(deck)

    expect_damaged("run bridge deck -- brief", "checkpoints/deck.1")
    expect Exec.calls.size == 1
    expect status().starts_with("deck: waiting at checkpoint 1; checkpoints kept: 1\n")

    write_file("bridge/checkpoints/deck.1", sound)
    expect start_solver("deck").stderr() == "together: deck starts attempt 2 from checkpoint 1\n"
    expect stored("attempts/deck.2/checkpoint") == "load-1250"
  })
}

test "a damaged message is neither printed nor counted, until it's put back" {
  with_bridge(() => {
    _ = start_solver("deck")
    for text in ["load-1250", "load-7250"] { send("deck", "deck", text) }
    write_file("empty", "")
    expect run_command(from("deck", "send deck empty")) == CommandResult {}

    first = "messages/deck.deck.1.1"
    sound = stored(first)
    write_file("bridge/{first}", each(stored("messages/deck.deck.2.1"), sound.replace("5", "6")))
    expect_damaged(from("deck", "receive deck"), first)

    write_file("bridge/{first}", sound)
    for text in ["load-1250", "load-7250", "", "exit 3"] { expect next("deck", "deck") == text }
  })
}

test "a message whose checksum is lost is damaged, until an empty file of that name is put back" {
  with_running(["a", "b"], _ => {
    send("a", "b", "one")
    [entry] = files_of("bridge").keys().filter(file => file.starts_with("checksums/"))
      else panic("the message has one entry")
    remove_file("bridge/{entry}")
    expect_damaged(from("b", "receive a"), "messages/a.b.1.1")

    write_file("bridge/{entry}", "")
    expect next("b", "a") == "one" and status().contains("\nb: in attempt 1;")
  })
}

test "a peek prints none of a damaged message, until it's put back" {
  with_running(["a", "b"], _ => {
    send("a", "b", "one")
    write_file("bridge/messages/a.b.1.1", "onf")
    expect_damaged(from("b", "receive a --peek"), "messages/a.b.1.1")
    expect not status().contains("abandoned")
    write_file("bridge/messages/a.b.1.1", "one")
    expect peek("b", "a") == "one" and next("b", "a") == "one"
  })
}

test "a receive that asks for a save leaves a damaged message until it's asked again" {
  with_running(["a", "b"], _ => {
    save_on_unsaved("b", "b")
    write_file("bridge/messages/a.b.1.1", "a2")
    expect offer("b", "a") == "exit 6"
    save("b", "state")
    expect_damaged(from("b", "receive a --or-save"), "messages/a.b.1.1")
  })
}

test "a group from before checksums carries on, and its new files are checked" {
  with_machine(() => {
    write_old_group()
    a = start_solver("a")
    expect a.stderr() == "together: a starts attempt 2 from checkpoint 1\n"
    expect stored("attempts/a.2/checkpoint") == "state"
    send("a", "a", "new", 2)
    expect next("a", "a", 2) == "old"

    write_file("bridge/messages/a.a.2.2", each("now", "old", ""))
    expect_damaged(from("a", "receive a", 2), "messages/a.a.2.2")

    save("a", "later", 2)
    write_file("bridge/checkpoints/a.2", "state")
    kill_command(a)
    expect_damaged("run bridge a -- idle", "checkpoints/a.2")
  })
}

test "whatever becomes of a stored file, a solver gets the right bytes or an error" (
  right: List<u8>,
  other: List<u8>,
  damage: Damage,
) {
  with_bridge(() => {
    deck = start_solver("deck")
    write_file("right", right)
    write_file("other", other)
    for command in ["send deck right", "send deck other", "save right"] {
      expect run_command(from("deck", command)) == CommandResult {}
    }

    (message, checkpoint_file) = ("messages/deck.deck.1.1", "checkpoints/deck.1")
    neighbor = read_file_bytes("bridge/messages/deck.deck.2.1") else panic("it's owed")
    is_sound = damage.done_to(right, other) == right
    for file in [message, checkpoint_file] {
      sound = read_file_bytes("bridge/{file}") else panic("it's needed")
      write_file("bridge/{file}", damage.done_to(sound, neighbor))
    }

    if is_sound {
      receiving = start_command(from("deck", "receive deck"))
      expect receiving.wait_for_exit(1s) == 0 and receiving.stdout_bytes() == right
      kill_command(deck)
      _ = start_solver("deck")
      expect read_file_bytes("bridge/attempts/deck.2/checkpoint") == right
    } else {
      expect_damaged(from("deck", "receive deck"), message)
      kill_command(deck)
      expect_damaged("run bridge deck -- brief", checkpoint_file)
    }
  })
}

test "a message that's damaged at any step of its receive is never passed off as sound" {
  with_bridge(() => {
    _ = start_solver("deck")
    send("deck", "deck", "load")
    receiving =
      at_each_step(from("deck", "receive deck"), _ => scribble_on("bridge/messages/deck.deck.1.1"))
    expect (receiving.exit_code() == 0 and receiving.stdout() == "load")
      or (receiving.exit_code() == 1 and receiving.stderr().contains("is damaged"))
  })
}

test "a checkpoint that's damaged at any step of a start is never handed to the solver" {
  with_bridge(() => {
    deck = start_solver("deck")
    save("deck", "loaded")
    kill_command(deck)
    expect run_command("recover bridge").exit_code == 0

    running = at_each_step_of_start("deck", () => scribble_on("bridge/checkpoints/deck.1"))
    if Exec.calls.size == 1 {
      expect running.wait_for_exit(1s) == 1 and running.stderr().contains("is damaged")
    } else {
      expect stored("attempts/deck.2/checkpoint") == "loaded"
    }
  })
}

test "a checkpoint that a recovery abandons while it's being checked raises no false alarm" {
  set_time_limit(120s)
  with_bridge(() => {
    (deck, cable) = (start_solver("deck"), start_solver("cable"))
    save("cable", "taut")
    send("deck", "cable", "load")
    expect next("cable", "deck") == "load"
    save("cable", "loaded")
    kill_command(cable)
    expect run_command("recover bridge").exit_code == 0

    running = at_each_step_of_start("cable", () => {
      kill_command(deck)
      _ = start_command("recover bridge").wait_for_exit(1s)
    })

    expect running.wait_for_exit(2s) is none
    point = if deck.exit_code() is none { 2 } else { 1 }
    expect running.stderr().ends_with("from checkpoint {point}\n")
  })
}

test "a message that a recovery abandons while it's being checked raises no false alarm" {
  with_bridge(() => {
    deck = start_solver("deck")
    send("deck", "deck", "load")
    kill_command(deck)
    since = checkpoint()
    check_concurrent(from("deck", "receive deck"), "recover bridge", reads: ["status bridge"])
    expect not since.log_lines().any(text => text.contains("deck.deck.1.1"))
  })
}

test "secure names each damaged or missing file, and secures the group once they're put back" {
  with_running(["a", "b"], solvers => {
    send("a", "b", "one")
    for name in ["a", "b"] { save(name, "{name}-state") }
    for supervisor in solvers { kill_command(supervisor) }
    write_file("bridge/messages/a.b.1.1", "onf")
    remove_file("bridge/checkpoints/b.1")

    outcome = run_command("secure bridge")
    expect outcome.exit_code == 1 and outcome.stdout == ""
    expect outcome.stderr.contains("together: \"bridge/checkpoints/b.1\": no such file or folder\n")
    expect outcome.stderr.contains("together: \"bridge/messages/a.b.1.1\" is damaged")

    write_file("bridge/messages/a.b.1.1", "one")
    write_file("bridge/checkpoints/b.1", "b-state")
    expect run_command("secure bridge") == secured
    for name in ["a", "b"] { expect_restart(start_solver(name), "checkpoint 1") }
    expect next("b", "a", 2) == "one"
  })
}

test "a damaged checkpoint doesn't matter to secure once a later one has replaced it" {
  with_running(["a"], _ => {
    save("a", "early")
    write_file("bridge/checkpoints/a.1", "other")
    securing = start_securing()
    save("a", "late")
    expect outcome_of(securing) == secured
  })
}

test "secure asks of a file from before checksums only that it's there" {
  with_machine(() => {
    write_old_group()
    file = each("bridge/checkpoints/a.1", "bridge/messages/a.a.1.1")
    write_file(file, "other")
    expect run_command("secure bridge") == secured
    remove_file(file)
    expect_refusal("secure bridge", 1, "{file}\": no such file")
  })
}

test "files that stop being needed at any step of secure raise no false alarm" {
  set_time_limit(120s)
  with_message_waiting("idle", deck => {
    kill_command(deck)
    expect run_command("recover bridge").exit_code == 0
    securing = at_each_step("secure bridge --wait 0s", most: 180, _ => {
      _ = start_command("run bridge deck -- idle").wait_for_exit(1s)
      for command in ["receive deck", "save load"] {
        _ = start_command(from("deck", command, 2)).wait_for_exit(1s)
      }
    })

    expect outcome_of(securing) == secured or outcome_of(securing) == at_risk("deck")
  })
}

test "a slow check holds up no solver, outlasts --wait, and goes by what's needed at its end" {
  with_running(["a", "b"], _ => {
    send("a", "b", "slow")
    securing = start_securing("--wait 5s")
    save("a", "early")
    write_file("bridge/checkpoints/a.1", "other")
    set_disk_fault(:stalled("bridge/messages/a.b.1.1"))
    save("b", "state")
    expect securing.wait_for_exit(10s) is none

    send("b", "a", "one")
    expect next("a", "b") == "one"
    for name in ["b", "a"] { save(name, "late") }
    is_sound = each(true, false)
    if not is_sound { write_file("bridge/checkpoints/a.2", "other") }
    set_disk_fault(:ok)

    stderr = "together: \"bridge/checkpoints/a.2\" is damaged: it doesn't match its checksum\n"
    expect outcome_of(securing)
      == if is_sound { secured } else { CommandResult { exit_code: 1, stderr } }
  })
}
