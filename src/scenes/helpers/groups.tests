// Groups for a test to begin with.
import io
import server/scenarios {
  CommandResult, HostProcess, main_host, power_loss, read_file, run_command, write_file,
}
import /src/main { with_machine }
import ./commands { next, offer, save, send, start_solver }

with scenarios

// Makes a group of these solvers in the folder bridge.
pub fn with_group(solvers: [Str], scene: fn()) {
  with_machine(() => {
    expect run_command("init bridge {solvers.join(" ")}") == CommandResult {}
    scene()
  })
}

pub const names: [Str] = ["deck", "cable", "wind"]

pub fn with_bridge(scene: fn()) { with_group(names, scene) }

// Makes a group, and starts all of its solvers. Any that's called brief finishes after 10 s.
pub fn with_running(solvers: [Str], scene: fn(List<HostProcess>)) {
  with_group(solvers, () => {
    scene(solvers.map(name => start_solver(name, if name == "brief" { "brief" } else { "idle" })))
  })
}

// Deck has sent itself `load`, and then saved `sent`.
pub fn with_message_waiting(program: Str, scene: fn(HostProcess)) {
  with_bridge(() => {
    deck = start_solver("deck", program)
    send("deck", "deck", "load")
    save("deck", "sent")
    scene(deck)
  })
}

// Cable's second checkpoint has a message from wind, and one that deck hasn't saved.
pub fn entangle() -> List<HostProcess> {
  solvers = ["deck", "cable", "wind"].map(name => start_solver(name))
  send("wind", "cable", "gust")
  for name in ["deck", "cable", "wind"] { save(name, "{name}-1") }
  send("deck", "cable", "load")
  expect next("cable", "wind") == "gust" and next("cable", "deck") == "load"
  save("cable", "cable-2")
  solvers
}

// What `state_after_power_cut` returns if nothing has counted since `entangle`.
pub const rolled_back = "deck-1 cable-1 wind-1, gust, exit 3"

// Cuts the power, starts every solver again, and returns their checkpoints and cable's messages.
pub fn state_after_power_cut() -> Text {
  power_loss()
  checkpoints = ["deck", "cable", "wind"].map(name => {
    _ = start_solver(name)
    read_file("bridge/attempts/{name}.2/checkpoint") else "none"
  })

  "{checkpoints.join(" ")}, {next("cable", "wind", 2)}, {next("cable", "deck", 2)}"
}

// Solver a saves with a message that `peer` hasn't saved, and then sends `next_peer` a1.
pub fn save_on_unsaved(peer: Str, next_peer: Str) {
  send(peer, "a", "{peer}1")
  expect offer("a", peer) == "{peer}1"
  save("a", "state")
  send("a", next_peer, "a1")
}

// The program left this before it kept checksums. The solver had sent itself a message, and saved.
pub fn write_old_group() {
  solvers = `"solvers":[{"name":"a","checkpoints_saved":1,"attempts":[[0]]}]`
  timelines = `"timelines":[[{"mark":{"checkpoint":1},"sent":[1],"received":[0]}]]`
  write_file(
    "bridge/ledger.json",
    `{"crc32":4197815583,"ledger":{` + "{solvers},{timelines}" + `}}`,
  )
  write_file("bridge/.together", "a group of solvers")
  for lock in ["recovery.lock", "alive/a"] { write_file("bridge/{lock}", "") }
  write_file("bridge/checkpoints/a.1", "state")
  write_file("bridge/messages/a.a.1.1", "old")
  main_host().run_function(() => io.make_folders("bridge/attempts") catch e { panic("{e}") })
}
