// Interrupting a command at each of its steps, which are its file operations.
import sim
import server/scenarios { HostProcess, becomes_true, start_command }

with scenarios

// Does `meanwhile` just before one of the file operations that any process makes during `work`. The
// test runs once for each of them, and fails if there are `most` or more.
pub fn at_each_step_during<T: Owned>(most: Int, work: fn() -> T, meanwhile: fn()) -> T {
  operation = each(1..=most)
  (outcome, reached) = sim.pause_at_file_operation(operation, 1m, work, _ => meanwhile())
  if operation == most { expect reached is none }  // So none was left out.
  outcome
}

// Runs a command to its end, and does `meanwhile` at each step. The steps of the supervisors that
// it wakes count toward `most` too.
pub fn at_each_step(command: Str, meanwhile: fn(HostProcess), most: Int = 120) -> HostProcess {
  process = start_command(command)
  exit_code = at_each_step_during(most, () => process.wait_for_exit(2m), () => meanwhile(process))
  expect exit_code is not none
  process
}

// Runs a solver, and does `meanwhile` at each step that leads up to its start.
pub fn at_each_step_of_start(name: Str, meanwhile: fn()) -> HostProcess {
  process = start_command("run bridge {name} -- idle")
  _ = at_each_step_during(250, () => becomes_true(1m, () => process.stderr() != ""), meanwhile)
  process
}
