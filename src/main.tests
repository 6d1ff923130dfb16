// These tests run the real main on a simulated machine.
import server/scenarios {
  CommandResult, check_all_or_nothing, check_concurrent, read_file, run_command, write_file,
}

with scenarios

fn with_machine(scene: fn()) { scenarios.run(main, autostart: false, scene) }

fn with_bridge(scene: fn()) {
  with_machine(() => {
    expect run_command("init bridge deck cable wind") == CommandResult {}
    scene()
  })
}

fn status() -> Text { run_command("status bridge").stdout }

fn expect_refusal(command: Str, exit_code: Int, message: Str) {
  outcome = run_command(command)
  expect outcome.exit_code == exit_code and outcome.stdout == ""
  expect outcome.stderr.contains(message)
}

test "a group is made only in a new or empty folder, and with good names" {
  with_bridge(() => {
    expect status().starts_with("deck: waiting at the beginning; checkpoints kept: none\n")
    expect_refusal("init bridge deck", 1, "already has a group")
    write_file("project/checkpoints/mine", "")
    expect_refusal("init project deck", 1, "empty")
    expect_refusal("init new deck deck", 2, "has a name twice")
    expect_refusal("init new ../deck", 2, "letters, digits")
    expect_refusal("status new", 1, "has no group")
  })
}

test "a damaged ledger is reported" {
  with_bridge(() => {
    write_file("bridge/ledger.json", "[")
    expect_refusal("status bridge", 1, "is damaged")
  })
}

test "a group is made whole or not at all" {
  with_machine(() => check_all_or_nothing("init bridge deck cable", reads: ["status bridge"]))
}

test "of two groups made in one folder at once, one wins" {
  with_machine(() => check_concurrent("init bridge deck", "init bridge wind", reads: [
    "status bridge",
  ]))
}
