// The command line.
import cli
import exec
import io
import settings
import sockets
import system { unquoted_line }
import ./environment
import ./group { CannotRestart, Group, ReceiveRequest }
import ./ledger { AttemptIsOver, Intent, Name }
import ./report
import ./supervisor

// Restarts solvers that trade files from the latest checkpoints that fit together.
type Request =
  | init(group: cli.File, solvers: Names)  // make a group's folder
  | run(Run)  // run a solver, and start it again whenever it has to go back
  | recover(group: cli.File)  // recover from any crash now, and show the status
  | status(group: cli.File)  // show where each solver is, and what a crash would cost
  | secure(group: cli.File, Secure)  // ask the solvers to save, and wait until their work is safe
  | send(receiver: Name, file: cli.File)  // in a solver: send a copy of the file
  | receive(sender: Name, Receive)  // in a solver: print the sender's next message
  | save(file: cli.File)  // in a solver: keep a copy of the file as a checkpoint

Request is cli.Cli

data Run {
  group: cli.File,
  solver: Name,
  program: cli.Setting,
  arguments: List<Text>,
  restarts: Size = 3,  // how many of its own crashes to restart the solver after
}

Run is cli.Cli {
  group as "GROUP", solver as "SOLVER", program as "PROGRAM", arguments as "ARGUMENT"
}

data Receive {
  wait: Duration?,  // give up after this long
  or_save: Bool,    // exit with 6 if the solver should save, and then ask again
  peek: Bool,       // leave the message owed, so that the next receive prints it again
}

data Secure {
  wait: Duration?,  // give up after this long
}

type Names = List<Name> where it.size > 0, Set.of(it).size == it.size, "has a name twice"

// Exit codes that a solver can act on.
const no_message: u8 = 3
const sender_has_finished: u8 = 4
const attempt_is_over: u8 = 5
const save_first: u8 = 6

fn receive(sender: Name, options: Receive) -> u8 {
  (group, attempt) = environment.caller()
  intent: Intent = if options.peek { :peek } else { :consume }
  request = ReceiveRequest { attempt, sender: group.find(sender), intent, or_save: options.or_save }
  match group.receive(request, options.wait else forever, piece => io.write_stdout(piece)) {
    :message => 0
    :end_of_messages => sender_has_finished
    :nothing => no_message
    :save_first => save_first
  }
}

fn secure(group: Group, options: Secure) -> u8 {
  match group.secure(options.wait else forever) {
    :secured => {
      Console.print("secured")
      0
    }
    :lost(solvers) => complain(1, "work from before the request was lost", group, solvers)
    :at_risk(solvers) =>
      complain(3, "work from before the request is still at risk", group, solvers)
  }
}

fn complain(exit_code: u8, problem: LogLine, group: Group, solvers: [Size]) -> u8 {
  ledger = group.read()
  names = solvers.map(solver => ledger.name(solver)).join(", ")
  io.report(exit_code, "together: {problem}: {unquoted_line(names)}")
}

fn print_status(group: Group) {
  (ledger, crashed) = group.inspect()
  for text in report.status_lines(ledger, crashed) { Console.print(text) }
}

fn supervise(run: Run) {
  group = Group.open(run.group.path())
  command = exec.any_program(run.program.setting(), run.arguments)

  // A signal stops the solver. To the others that's a crash, which they see from its lock.
  (_, signal) = sockets.until_signal([:int, :term, :hup], supervisor.shutdown_limit, () => {
    supervisor.run(group, run.solver, command, run.restarts)
  })

  if signal is some(received) { Signals.exit_with_signal(received) }
}

fn carry_out(request: Request) -> u8 {
  match request {
    :init(folder, names) => Group.create(folder.path(), names)
    :run(run) => supervise(run)
    :recover(folder) => {
      group = Group.open(folder.path())
      group.recover([])
      print_status(group)
    }
    :status(folder) => print_status(Group.open(folder.path()))
    :secure(folder, options) => return secure(Group.open(folder.path()), options)
    :send(receiver, file) => {
      (group, attempt) = environment.caller()
      group.send(attempt, group.find(receiver), file.path())
    }
    :receive(sender, options) => return receive(sender, options)
    :save(file) => {
      (group, attempt) = environment.caller()
      group.save(attempt, file.path())
    }
  }

  0
}

fn main() -> u8 {
  request = cli.read<Request>("together") catch e { return cli.report(e) }
  carry_out(request) catch e {
    match e {
      AttemptIsOver(_) => io.report(attempt_is_over, "together: this attempt is over")
      settings.Invalid(invalid) => io.report(2, "together: {invalid}")
      CannotRestart(unsound) => {
        for problem in unsound.problems { Log.line("together: {unquoted_line(problem)}") }
        1
      }
      else => io.report(1, "together: {e}")
    }
  }
}
