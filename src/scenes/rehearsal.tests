// Compares the whole program with the model of src/model.tests.
import random
import server/scenarios {
  CommandResult, HostProcess, checkpoint, power_loss, read_file, remove_file, run_command, wait,
  write_file,
}
import /src/model { Model }
import ./helpers/commands {
  from, kill_command, next, outcome_of, save, send, start_securing, start_solver, status,
}
import ./helpers/files { contents_in, files_of }
import ./helpers/groups { names, with_bridge }

with scenarios

// Runs real commands beside the model of src/model.tests. Each file holds a stamp of its own.
type Rehearsal {
  model: Model,
  supervisors: List<HostProcess>,
  attempts: List<Int> = [1, 1, 1],
  stamps: Size = 0,
}

fn Rehearsal.send(edit self, solver: Size, peer: Size) {
  @stamps += 1
  send(names[solver], names[peer], "{@stamps}", @attempts[solver])
  @model.diaries[solver].push(:sent(peer, @stamps))
}

fn Rehearsal.receive(edit self, solver: Size, peer: Size) {
  arrival = next(names[solver], names[peer], @attempts[solver])
  if @model.next_news(solver, peer) is some(:got(_, stamp)) {
    expect arrival == "{stamp}"
    @model.diaries[solver].push(:got(peer, stamp))
  } else {
    expect arrival == "exit 3"
  }
}

fn Rehearsal.peek(edit self, solver: Size, peer: Size) {
  command = "receive {names[peer]} --peek --wait 0s"
  outcome = run_command(from(names[solver], command, @attempts[solver]))
  if @model.next_news(solver, peer) is some(:got(_, stamp)) {
    expect outcome == CommandResult { stdout: "{stamp}" }
    @model.diaries[solver].push(:peeked(peer, stamp))
  } else {
    expect outcome == CommandResult { exit_code: 3 }
  }
}

fn Rehearsal.save(edit self, solver: Size) {
  @stamps += 1
  save(names[solver], "{@stamps}", @attempts[solver])
  @model.diaries[solver].push(:saved(@stamps))
  @expect_only_needed_files()
}

// Restarts the supervisors of solvers that have crashed. Those that have to go back with them have
// to be restarted by their own, and nobody else may be.
fn Rehearsal.restart(edit self, crashed: [Size]) {
  for solver in crashed { @supervisors[solver] = start_solver(names[solver]) }
  wait(2s)
  for solver, kept in @model.most_kept(crashed) {
    if crashed.has(solver) or kept < @model.diaries[solver].size {
      @model.diaries[solver].truncate(kept)
      @attempts[solver] += 1
      saved: Text? = if @model.diaries[solver].last() is some(:saved(stamp)) {
        "{stamp}"
      } else {
        none
      }

      expect read_file("bridge/attempts/{names[solver]}.{@attempts[solver]}/checkpoint") == saved
    }

    expect status().contains("{names[solver]}: in attempt {@attempts[solver]};")
  }

  @expect_only_needed_files()
}

// The checkpoints that some solver's crash would lead back to, and the messages that it would leave
// owed.
fn Rehearsal.needed_stamps(self) -> (Set<Text>, Set<Text>) {
  var checkpoints = Set<Text>(), messages = Set<Text>()
  for kept in @model.outcomes() + [@model.most_kept([])] {
    for solver, diary in @model.diaries {
      for entry in diary[..kept[solver]] {
        :sent(peer, stamp) = entry else continue
        if not @model.diaries[peer][..kept[peer]].has(:got(solver, stamp)) {
          messages.add("{stamp}")
        }
      }
    }
  }

  for crashed, kept in @model.outcomes() {
    for solver, diary in @model.diaries {
      if solver != crashed and kept[solver] == diary.size { continue }
      if diary[..kept[solver]].last() is some(:saved(stamp)) { checkpoints.add("{stamp}") }
    }
  }

  (checkpoints, messages)
}

fn Rehearsal.expect_only_needed_files(self) {
  (checkpoints, messages) = @needed_stamps()
  expect contents_in("checkpoints").sorted() == checkpoints.keys().sorted()
  expect contents_in("messages").sorted() == messages.keys().sorted()
  expect contents_in("checksums").size == checkpoints.size + messages.size
}

// The first `busy` solvers send, receive and save at random.
fn Rehearsal.trade(edit self, edit rng: random.Rng, busy: Int) {
  for _ in 0..12 {
    (solver, peer) = (Size(rng.below(busy)), Size(rng.below(3)))
    match rng.below(5) {
      0..=1 => @send(solver, peer)
      2..=3 => @receive(solver, peer)
      else => @save(solver)
    }
  }
}

// Damages some of the stored files, and returns those with the stamps that they held.
fn damage_files(edit rng: random.Rng) -> Map<Text, Text> {
  var damaged = Map<Text, Text>()
  for file, contents in files_of("bridge") {
    is_stored = file.starts_with("checkpoints/") or file.starts_with("messages/")
    if not is_stored or rng.below(4) > 0 { continue }
    damaged[file] = contents.utf8_lossy()
    match rng.below(3) {
      0 => remove_file("bridge/{file}")
      1 => write_file("bridge/{file}", "")
      else => write_file("bridge/{file}", "other")
    }
  }

  damaged
}

test "the files, deliveries and restarts agree with the model" (seed: u64) {
  set_time_limit(120s)
  with_bridge(() => {
    var rng = random.new(seed)
    var group = Rehearsal { model: Model(3), supervisors: names.map(name => start_solver(name)) }
    since = checkpoint()
    for _ in 0..40 {
      (solver, peer) = (Size(rng.below(3)), Size(rng.below(3)))
      match rng.below(20) {
        0..=5 => group.send(solver, peer)
        6..=13 => {
          if rng.below(2) == 0 { group.peek(Size(rng.below(3)), solver) }
          group.receive(solver, peer)
        }
        14..=17 => group.save(solver)
        18 => {
          kill_command(group.supervisors[solver])
          group.restart([solver])
        }
        else => {
          power_loss()
          group.restart([0, 1, 2])
        }
      }
    }

    usual = [" starts attempt ", " goes back to ", " again", " is being stopped"]
    expect since.log_lines().filter(text => not usual.any(words => text.contains(words))) == []
  })
}

// Wind saves last, so the others may by then need older checkpoints, and messages that they took.
test "secure names just the damaged files that the model needs, and sends nobody back" (seed: u64) {
  set_time_limit(120s)
  with_bridge(() => {
    var rng = random.new(seed)
    var group = Rehearsal { model: Model(3), supervisors: names.map(name => start_solver(name)) }
    group.trade(edit rng, 3)
    securing = start_securing()
    for solver in 0..2 { group.save(solver) }
    group.trade(edit rng, 2)

    var damaged = damage_files(edit rng)
    save("wind", "0")
    group.model.diaries[2].push(:saved(0))
    (checkpoints, messages) = group.needed_stamps()
    damaged.retain((_, stamp) => checkpoints.has(stamp) or messages.has(stamp))

    outcome = outcome_of(securing)
    named = outcome.stderr.lines().map(text => copy (text.split('"').get(1) else text))
    expect named.sorted() == damaged.map((file, _) => "bridge/{file}").sorted()
    expect (outcome.exit_code, outcome.stdout[..])
      == if damaged.is_empty() { (0, "secured\n") } else { (1, "") }
    expect names.all(name => status().contains("{name}: in attempt 1;"))
  })
}
