// The command line.
import cli
import io
import ./group { Group }
import ./ledger { Name }
import ./report

// Restarts solvers that trade files from the latest checkpoints that fit together.
type Request =
  | init(group: cli.File, solvers: Names)  // make a group's folder
  | status(group: cli.File)                // show where each solver is, and what a crash would cost

Request is cli.Cli

type Names = List<Name> where it.size > 0, Set.of(it).size == it.size, "has a name twice"

fn print_lines(lines: [Text]) {
  for text in lines { Console.print(text) }
}

fn carry_out(request: Request) -> u8 {
  match request {
    :init(folder, names) => Group { top: folder.path() }.create(names)
    :status(folder) => print_lines(report.status_lines(Group { top: folder.path() }.read()))
  }

  0
}

fn main() -> u8 {
  request = cli.read<Request>("together") catch e { return cli.report(e) }
  carry_out(request) catch e { io.report(1, "together: {e}") }
}
