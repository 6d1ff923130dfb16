// The command line.
import cli
import exec
import io
import sockets
import ./group { Group }
import ./ledger { Name }
import ./report
import ./supervisor

// Restarts solvers that trade files from the latest checkpoints that fit together.
type Request =
  | init(group: cli.File, solvers: Names)  // make a group's folder
  | run(Run)  // run a solver, and start it again whenever it has to go back
  | recover(group: cli.File)  // recover from any crash now, and show the status
  | status(group: cli.File)  // show where each solver is, and what a crash would cost

Request is cli.Cli

data Run {
  group: cli.File,
  solver: Name,
  program: cli.Setting,
  arguments: List<Text>,
  restarts: Size = 3,  // how many of its own crashes to restart the solver after
}

Run is cli.Cli {
  group as "GROUP", solver as "SOLVER", program as "PROGRAM", arguments as "ARGUMENT"
}

type Names = List<Name> where it.size > 0, Set.of(it).size == it.size, "has a name twice"

fn print_status(group: Group) {
  (ledger, crashed) = group.inspect()
  for text in report.status_lines(ledger, crashed) { Console.print(text) }
}

fn supervise(run: Run) {
  group = Group { top: run.group.path() }
  command = exec.any_program(run.program.setting(), run.arguments)

  // A signal stops the solver. To the others that's a crash, which they see from its lock.
  (_, signal) = sockets.until_signal([:int, :term, :hup], supervisor.grace * 2, () => {
    supervisor.run(group, run.solver, command, run.restarts)
  })

  if signal is some(received) { Signals.exit_with_signal(received) }
}

fn carry_out(request: Request) -> u8 {
  match request {
    :init(folder, names) => Group { top: folder.path() }.create(names)
    :run(run) => supervise(run)
    :recover(folder) => {
      group = Group { top: folder.path() }
      group.recover([])
      print_status(group)
    }
    :status(folder) => print_status(Group { top: folder.path() })
  }

  0
}

fn main() -> u8 {
  request = cli.read<Request>("together") catch e { return cli.report(e) }
  carry_out(request) catch e { io.report(1, "together: {e}") }
}
