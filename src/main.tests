// The tests in scenes/ run the real main on this simulated machine. Each file there has one
// subject, and scenes/helpers/ has what they share.
import exec { Script }
import io
import random
import server/scenarios {
  CommandResult, HostProcess, check_concurrent, checkpoint, main_host, power_loss, read_file,
  read_file_bytes, remove_file, run_command, set_disk_fault, start_command, wait, write_file,
}
import ./model { Model }
import ./scenes/helpers/commands {
  at_risk, expect_damaged, expect_refusal, expect_restart, from, kill_command, next, offer,
  outcome_of, peek, save, secured, send, start_securing, start_solver, status,
}
import ./scenes/helpers/files { contents_in, files_of, stored }
import ./scenes/helpers/groups {
  names, save_on_unsaved, with_bridge, with_message_waiting, with_running, write_old_group,
}
import ./scenes/helpers/steps { at_each_step, at_each_step_of_start }

with scenarios

// The solvers' programs only pass time, and a test runs their commands for them.
pub fn with_machine(scene: fn()) {
  scenarios.run(main, autostart: false, () => {
    Exec.register("idle", Script { steps: [:sleep(24h)] })
    Exec.register("brief", Script { steps: [:sleep(10s)] })
    Exec.register("broken", Script { steps: [:sleep(10s)], code: 9 })
    Exec.register("stubborn", Script { steps: [:sleep(24h)], ignores_signals: true })
    scene()
  })
}

test "a damaged ledger is reported" {
  with_bridge(() => {
    write_file("bridge/ledger.json", "[")
    expect_refusal("status bridge", 1, "is damaged")
  })
}

test "a damaged ledger is reported even if it still parses" {
  with_bridge(() => {
    saved = read_file("bridge/ledger.json") else panic("the group has a ledger")
    write_file("bridge/ledger.json", saved.replace(`"sent":[0,0,0]`, `"sent":[0,0,4]`))
    expect_refusal("recover bridge", 1, "its checksum is wrong")
  })
}

// Runs real commands beside the model of src/model.tests. Each file holds a stamp of its own.
type Rehearsal {
  model: Model,
  supervisors: List<HostProcess>,
  attempts: List<Int> = [1, 1, 1],
  stamps: Size = 0,
}

fn Rehearsal.send(edit self, solver: Size, peer: Size) {
  @stamps += 1
  send(names[solver], names[peer], "{@stamps}", @attempts[solver])
  @model.diaries[solver].push(:sent(peer, @stamps))
}

fn Rehearsal.receive(edit self, solver: Size, peer: Size) {
  arrival = next(names[solver], names[peer], @attempts[solver])
  if @model.next_news(solver, peer) is some(:got(_, stamp)) {
    expect arrival == "{stamp}"
    @model.diaries[solver].push(:got(peer, stamp))
  } else {
    expect arrival == "exit 3"
  }
}

fn Rehearsal.peek(edit self, solver: Size, peer: Size) {
  command = "receive {names[peer]} --peek --wait 0s"
  outcome = run_command(from(names[solver], command, @attempts[solver]))
  if @model.next_news(solver, peer) is some(:got(_, stamp)) {
    expect outcome == CommandResult { stdout: "{stamp}" }
    @model.diaries[solver].push(:peeked(peer, stamp))
  } else {
    expect outcome == CommandResult { exit_code: 3 }
  }
}

fn Rehearsal.save(edit self, solver: Size) {
  @stamps += 1
  save(names[solver], "{@stamps}", @attempts[solver])
  @model.diaries[solver].push(:saved(@stamps))
  @expect_only_needed_files()
}

// Restarts the supervisors of solvers that have crashed. Those that have to go back with them have
// to be restarted by their own, and nobody else may be.
fn Rehearsal.restart(edit self, crashed: [Size]) {
  for solver in crashed { @supervisors[solver] = start_solver(names[solver]) }
  wait(2s)
  for solver, kept in @model.most_kept(crashed) {
    if crashed.has(solver) or kept < @model.diaries[solver].size {
      @model.diaries[solver].truncate(kept)
      @attempts[solver] += 1
      saved: Text? = if @model.diaries[solver].last() is some(:saved(stamp)) {
        "{stamp}"
      } else {
        none
      }

      expect read_file("bridge/attempts/{names[solver]}.{@attempts[solver]}/checkpoint") == saved
    }

    expect status().contains("{names[solver]}: in attempt {@attempts[solver]};")
  }

  @expect_only_needed_files()
}

// The checkpoints that some solver's crash would lead back to, and the messages that it would leave
// owed.
fn Rehearsal.needed_stamps(self) -> (Set<Text>, Set<Text>) {
  var checkpoints = Set<Text>(), messages = Set<Text>()
  for kept in @model.outcomes() + [@model.most_kept([])] {
    for solver, diary in @model.diaries {
      for entry in diary[..kept[solver]] {
        :sent(peer, stamp) = entry else continue
        if not @model.diaries[peer][..kept[peer]].has(:got(solver, stamp)) {
          messages.add("{stamp}")
        }
      }
    }
  }

  for crashed, kept in @model.outcomes() {
    for solver, diary in @model.diaries {
      if solver != crashed and kept[solver] == diary.size { continue }
      if diary[..kept[solver]].last() is some(:saved(stamp)) { checkpoints.add("{stamp}") }
    }
  }

  (checkpoints, messages)
}

fn Rehearsal.expect_only_needed_files(self) {
  (checkpoints, messages) = @needed_stamps()
  expect contents_in("checkpoints").sorted() == checkpoints.keys().sorted()
  expect contents_in("messages").sorted() == messages.keys().sorted()
  expect contents_in("checksums").size == checkpoints.size + messages.size
}

test "the files, deliveries and restarts agree with the model" (seed: u64) {
  set_time_limit(120s)
  with_bridge(() => {
    var rng = random.new(seed)
    var group = Rehearsal { model: Model(3), supervisors: names.map(name => start_solver(name)) }
    since = checkpoint()
    for _ in 0..40 {
      (solver, peer) = (Size(rng.below(3)), Size(rng.below(3)))
      match rng.below(20) {
        0..=5 => group.send(solver, peer)
        6..=13 => {
          if rng.below(2) == 0 { group.peek(Size(rng.below(3)), solver) }
          group.receive(solver, peer)
        }
        14..=17 => group.save(solver)
        18 => {
          kill_command(group.supervisors[solver])
          group.restart([solver])
        }
        else => {
          power_loss()
          group.restart([0, 1, 2])
        }
      }
    }

    usual = [" starts attempt ", " goes back to ", " again", " is being stopped"]
    expect since.log_lines().filter(text => not usual.any(words => text.contains(words))) == []
  })
}

test "a damaged checkpoint starts no attempt, until it's put back" {
  with_bridge(() => {
    deck = start_solver("deck")
    save("deck", "load-1250")
    sound = stored("checkpoints/deck.1")
    write_file("bridge/checkpoints/deck.1", sound.first_bytes(each(sound.size - 2, 0)))
    kill_command(deck)

    expect_damaged("run bridge deck -- brief", "checkpoints/deck.1")
    expect Exec.calls.size == 1
    expect status().starts_with("deck: waiting at checkpoint 1; checkpoints kept: 1\n")

    write_file("bridge/checkpoints/deck.1", sound)
    expect start_solver("deck").stderr() == "together: deck starts attempt 2 from checkpoint 1\n"
    expect stored("attempts/deck.2/checkpoint") == "load-1250"
  })
}

test "a damaged message is neither printed nor counted, until it's put back" {
  with_bridge(() => {
    _ = start_solver("deck")
    for text in ["load-1250", "load-7250"] { send("deck", "deck", text) }
    write_file("empty", "")
    expect run_command(from("deck", "send deck empty")) == CommandResult {}

    first = "messages/deck.deck.1.1"
    sound = stored(first)
    write_file("bridge/{first}", each(stored("messages/deck.deck.2.1"), sound.replace("5", "6")))
    expect_damaged(from("deck", "receive deck"), first)

    write_file("bridge/{first}", sound)
    for text in ["load-1250", "load-7250", "", "exit 3"] { expect next("deck", "deck") == text }
  })
}

test "a group from before checksums carries on, and its new files are checked" {
  with_machine(() => {
    write_old_group()
    a = start_solver("a")
    expect a.stderr() == "together: a starts attempt 2 from checkpoint 1\n"
    expect stored("attempts/a.2/checkpoint") == "state"
    send("a", "a", "new", 2)
    expect next("a", "a", 2) == "old"

    write_file("bridge/messages/a.a.2.2", each("now", "old", ""))
    expect_damaged(from("a", "receive a", 2), "messages/a.a.2.2")

    save("a", "later", 2)
    write_file("bridge/checkpoints/a.2", "state")
    kill_command(a)
    expect_damaged("run bridge a -- idle", "checkpoints/a.2")
  })
}

type Damage = flip(at: Size, bit: Bit) | cut(Size) | grow(List<u8>) | overwrite

type Bit = Int where 0 <= it < 8

// The result may be the same as `sound`. `other` is what another stored file holds.
fn Damage.done_to(self, sound: [u8], other: [u8]) -> List<u8> {
  var bytes = copy sound
  match self {
    :flip(at, bit) => if not bytes.is_empty() { bytes[at % sound.size] ^= u8(1 << bit) }
    :cut(size) => bytes.truncate(size % (sound.size + 1))
    :grow(more) => bytes.extend(more)
    :overwrite => bytes = copy other
  }

  bytes
}

test "whatever becomes of a stored file, a solver gets the right bytes or an error" (
  right: List<u8>,
  other: List<u8>,
  damage: Damage,
) {
  with_bridge(() => {
    deck = start_solver("deck")
    write_file("right", right)
    write_file("other", other)
    for command in ["send deck right", "send deck other", "save right"] {
      expect run_command(from("deck", command)) == CommandResult {}
    }

    (message, checkpoint_file) = ("messages/deck.deck.1.1", "checkpoints/deck.1")
    neighbor = read_file_bytes("bridge/messages/deck.deck.2.1") else panic("it's owed")
    is_sound = damage.done_to(right, other) == right
    for file in [message, checkpoint_file] {
      sound = read_file_bytes("bridge/{file}") else panic("it's needed")
      write_file("bridge/{file}", damage.done_to(sound, neighbor))
    }

    if is_sound {
      receiving = start_command(from("deck", "receive deck"))
      expect receiving.wait_for_exit(1s) == 0 and receiving.stdout_bytes() == right
      kill_command(deck)
      _ = start_solver("deck")
      expect read_file_bytes("bridge/attempts/deck.2/checkpoint") == right
    } else {
      expect_damaged(from("deck", "receive deck"), message)
      kill_command(deck)
      expect_damaged("run bridge deck -- brief", checkpoint_file)
    }
  })
}

// Changes a file where it lies, so that a command which has it open sees that too.
fn scribble_on(file: Path) {
  main_host().run_function(() => io.open_to_write(file).write_at(0, "X") catch e { panic("{e}") })
}

test "a message that's damaged at any step of its receive is never passed off as sound" {
  with_bridge(() => {
    _ = start_solver("deck")
    send("deck", "deck", "load")
    receiving =
      at_each_step(from("deck", "receive deck"), _ => scribble_on("bridge/messages/deck.deck.1.1"))
    expect (receiving.exit_code() == 0 and receiving.stdout() == "load")
      or (receiving.exit_code() == 1 and receiving.stderr().contains("is damaged"))
  })
}

test "a checkpoint that's damaged at any step of a start is never handed to the solver" {
  with_bridge(() => {
    deck = start_solver("deck")
    save("deck", "loaded")
    kill_command(deck)
    expect run_command("recover bridge").exit_code == 0

    running = at_each_step_of_start("deck", () => scribble_on("bridge/checkpoints/deck.1"))
    if Exec.calls.size == 1 {
      expect running.wait_for_exit(1s) == 1 and running.stderr().contains("is damaged")
    } else {
      expect stored("attempts/deck.2/checkpoint") == "loaded"
    }
  })
}

test "a checkpoint that a recovery abandons while it's being checked raises no false alarm" {
  set_time_limit(120s)
  with_bridge(() => {
    (deck, cable) = (start_solver("deck"), start_solver("cable"))
    save("cable", "taut")
    send("deck", "cable", "load")
    expect next("cable", "deck") == "load"
    save("cable", "loaded")
    kill_command(cable)
    expect run_command("recover bridge").exit_code == 0

    running = at_each_step_of_start("cable", () => {
      kill_command(deck)
      _ = start_command("recover bridge").wait_for_exit(1s)
    })

    expect running.wait_for_exit(2s) is none
    point = if deck.exit_code() is none { 2 } else { 1 }
    expect running.stderr().ends_with("from checkpoint {point}\n")
  })
}

test "a message that a recovery abandons while it's being checked raises no false alarm" {
  with_bridge(() => {
    deck = start_solver("deck")
    send("deck", "deck", "load")
    kill_command(deck)
    since = checkpoint()
    check_concurrent(from("deck", "receive deck"), "recover bridge", reads: ["status bridge"])
    expect not since.log_lines().any(text => text.contains("deck.deck.1.1"))
  })
}

test "a receive that asks for a save leaves a damaged message until it's asked again" {
  with_running(["a", "b"], _ => {
    save_on_unsaved("b", "b")
    write_file("bridge/messages/a.b.1.1", "a2")
    expect offer("b", "a") == "exit 6"
    save("b", "state")
    expect_damaged(from("b", "receive a --or-save"), "messages/a.b.1.1")
  })
}

test "the help lists --peek" {
  with_machine(() => expect run_command("receive --help").stdout.contains("--peek"))
}

test "a peek prints none of a damaged message, until it's put back" {
  with_running(["a", "b"], _ => {
    send("a", "b", "one")
    write_file("bridge/messages/a.b.1.1", "onf")
    expect_damaged(from("b", "receive a --peek"), "messages/a.b.1.1")
    expect not status().contains("abandoned")
    write_file("bridge/messages/a.b.1.1", "one")
    expect peek("b", "a") == "one" and next("b", "a") == "one"
  })
}

test "secure names each damaged or missing file, and secures the group once they're put back" {
  with_running(["a", "b"], solvers => {
    send("a", "b", "one")
    for name in ["a", "b"] { save(name, "{name}-state") }
    for supervisor in solvers { kill_command(supervisor) }
    write_file("bridge/messages/a.b.1.1", "onf")
    remove_file("bridge/checkpoints/b.1")

    outcome = run_command("secure bridge")
    expect outcome.exit_code == 1 and outcome.stdout == ""
    expect outcome.stderr.contains("together: \"bridge/checkpoints/b.1\": no such file or folder\n")
    expect outcome.stderr.contains("together: \"bridge/messages/a.b.1.1\" is damaged")

    write_file("bridge/messages/a.b.1.1", "one")
    write_file("bridge/checkpoints/b.1", "b-state")
    expect run_command("secure bridge") == secured
    for name in ["a", "b"] { expect_restart(start_solver(name), "checkpoint 1") }
    expect next("b", "a", 2) == "one"
  })
}

test "a damaged checkpoint doesn't matter to secure once a later one has replaced it" {
  with_running(["a"], _ => {
    save("a", "early")
    write_file("bridge/checkpoints/a.1", "other")
    securing = start_securing()
    save("a", "late")
    expect outcome_of(securing) == secured
  })
}

// The first `busy` solvers send, receive and save at random.
fn Rehearsal.trade(edit self, edit rng: random.Rng, busy: Int) {
  for _ in 0..12 {
    (solver, peer) = (Size(rng.below(busy)), Size(rng.below(3)))
    match rng.below(5) {
      0..=1 => @send(solver, peer)
      2..=3 => @receive(solver, peer)
      else => @save(solver)
    }
  }
}

// Damages some of the stored files, and returns those with the stamps that they held.
fn damage_files(edit rng: random.Rng) -> Map<Text, Text> {
  var damaged = Map<Text, Text>()
  for file, contents in files_of("bridge") {
    is_stored = file.starts_with("checkpoints/") or file.starts_with("messages/")
    if not is_stored or rng.below(4) > 0 { continue }
    damaged[file] = contents.utf8_lossy()
    match rng.below(3) {
      0 => remove_file("bridge/{file}")
      1 => write_file("bridge/{file}", "")
      else => write_file("bridge/{file}", "other")
    }
  }

  damaged
}

// Wind saves last, so the others may by then need older checkpoints, and messages that they took.
test "secure names just the damaged files that the model needs, and sends nobody back" (seed: u64) {
  set_time_limit(120s)
  with_bridge(() => {
    var rng = random.new(seed)
    var group = Rehearsal { model: Model(3), supervisors: names.map(name => start_solver(name)) }
    group.trade(edit rng, 3)
    securing = start_securing()
    for solver in 0..2 { group.save(solver) }
    group.trade(edit rng, 2)

    var damaged = damage_files(edit rng)
    save("wind", "0")
    group.model.diaries[2].push(:saved(0))
    (checkpoints, messages) = group.needed_stamps()
    damaged.retain((_, stamp) => checkpoints.has(stamp) or messages.has(stamp))

    outcome = outcome_of(securing)
    named = outcome.stderr.lines().map(text => copy (text.split('"').get(1) else text))
    expect named.sorted() == damaged.map((file, _) => "bridge/{file}").sorted()
    expect (outcome.exit_code, outcome.stdout[..])
      == if damaged.is_empty() { (0, "secured\n") } else { (1, "") }
    expect names.all(name => status().contains("{name}: in attempt 1;"))
  })
}

test "secure asks of a file from before checksums only that it's there" {
  with_machine(() => {
    write_old_group()
    file = each("bridge/checkpoints/a.1", "bridge/messages/a.a.1.1")
    write_file(file, "other")
    expect run_command("secure bridge") == secured
    remove_file(file)
    expect_refusal("secure bridge", 1, "{file}\": no such file")
  })
}

test "files that stop being needed at any step of secure raise no false alarm" {
  set_time_limit(120s)
  with_message_waiting("idle", deck => {
    kill_command(deck)
    expect run_command("recover bridge").exit_code == 0
    securing = at_each_step("secure bridge --wait 0s", most: 180, _ => {
      _ = start_command("run bridge deck -- idle").wait_for_exit(1s)
      for command in ["receive deck", "save load"] {
        _ = start_command(from("deck", command, 2)).wait_for_exit(1s)
      }
    })

    expect outcome_of(securing) == secured or outcome_of(securing) == at_risk("deck")
  })
}

test "a slow check holds up no solver, outlasts --wait, and goes by what's needed at its end" {
  with_running(["a", "b"], _ => {
    send("a", "b", "slow")
    securing = start_securing("--wait 5s")
    save("a", "early")
    write_file("bridge/checkpoints/a.1", "other")
    set_disk_fault(:stalled("bridge/messages/a.b.1.1"))
    save("b", "state")
    expect securing.wait_for_exit(10s) is none

    send("b", "a", "one")
    expect next("a", "b") == "one"
    for name in ["b", "a"] { save(name, "late") }
    is_sound = each(true, false)
    if not is_sound { write_file("bridge/checkpoints/a.2", "other") }
    set_disk_fault(:ok)

    stderr = "together: \"bridge/checkpoints/a.2\" is damaged: it doesn't match its checksum\n"
    expect outcome_of(securing)
      == if is_sound { secured } else { CommandResult { exit_code: 1, stderr } }
  })
}
