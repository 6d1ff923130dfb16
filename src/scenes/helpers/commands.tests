// Running commands, and checking what they answer.
import server/scenarios {
  CommandResult, HostProcess, becomes_true, run_command, start_command, write_file,
}

with scenarios

pub fn outcome_of(process: HostProcess) -> CommandResult {
  exit_code = process.wait_for_exit(1s) else panic("the command is still waiting")
  CommandResult { exit_code, stdout: process.stdout(), stderr: process.stderr() }
}

pub fn kill_command(process: HostProcess) {
  process.signal(:kill)
  expect process.wait_for_exit(1s) is not none
}

pub fn expect_refusal(command: Str, exit_code: Int, message: Str) {
  outcome = run_command(command)
  expect outcome.exit_code == exit_code and outcome.stdout == ""
  expect outcome.stderr.contains(message)
}

pub fn expect_damaged(command: Str, file: Str) { expect_refusal(command, 1, "{file}\" is damaged") }

pub fn status() -> Text { run_command("status bridge").stdout }

// Returns the solver's `run`, once that has started an attempt.
pub fn start_solver(name: Str, program: Str = "idle") -> HostProcess {
  process = start_command("run bridge {name} -- {program}")
  expect becomes_true(5s, () => process.stderr().contains("starts attempt"))
  process
}

pub fn expect_restart(supervisor: HostProcess, place: Str, attempt: Int = 2, limit: Duration = 1s) {
  news = "starts attempt {attempt} from {place}\n"
  expect becomes_true(limit, () => supervisor.stderr().ends_with(news))
}

// A command line as one of the solver's attempts would run it.
pub fn from(solver: Str, command: Str, attempt: Int = 1) -> Text {
  id = Exec.start_settings[0].env.first_where(variable => variable.name == "TOGETHER_GROUP_ID")
    else panic("a supervisor tells its solver which group it's in")
  group = "TOGETHER_GROUP=bridge TOGETHER_GROUP_ID={id.value}"
  "{group} TOGETHER_SOLVER={solver} TOGETHER_ATTEMPT={attempt} {command}"
}

pub fn send(sender: Str, receiver: Str, text: Str, attempt: Int = 1) {
  write_file(text, text)
  expect run_command(from(sender, "send {receiver} {text}", attempt)) == CommandResult {}
}

pub fn save(solver: Str, text: Str, attempt: Int = 1) {
  write_file(text, text)
  expect run_command(from(solver, "save {text}", attempt)) == CommandResult {}
}

pub fn save_until_accepted(solver: Str, text: Str) {
  write_file(text, text)
  loop {
    outcome = run_command(from(solver, "save {text}"))
    if outcome == CommandResult {} { return }
    expect outcome.exit_code == 1 and outcome.stderr.starts_with("together: nothing was saved")
  }
}

// Returns the next message, or the exit code if there's none.
pub fn next(receiver: Str, sender: Str, attempt: Int = 1, options: Str = "") -> Text {
  outcome = run_command(from(receiver, "receive {sender} --wait 0s {options}", attempt))
  if outcome.exit_code == 6 { expect outcome.stderr == "" }
  if outcome.exit_code == 0 { outcome.stdout } else { "{outcome.stdout}exit {outcome.exit_code}" }
}

// Like `next`, but offers to save.
pub fn offer(receiver: Str, sender: Str, attempt: Int = 1) -> Text {
  next(receiver, sender, attempt, "--or-save")
}

// Like `next`, but leaves the message owed.
pub fn peek(receiver: Str, sender: Str, attempt: Int = 1, options: Str = "") -> Text {
  next(receiver, sender, attempt, "--peek {options}")
}

// Returns once the request has been made.
pub fn start_securing(options: Str = "") -> HostProcess {
  securing = start_command("secure bridge {options}")
  expect securing.wait_for_exit(1s) is none
  securing
}

pub const secured = CommandResult { stdout: "secured\n" }

pub fn at_risk(solvers: Str) -> CommandResult {
  stderr = "together: work from before the request is still at risk: {solvers}\n"
  CommandResult { exit_code: 3, stderr }
}
