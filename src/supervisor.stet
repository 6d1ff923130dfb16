// Runs one solver's program, an attempt at a time.
import error
import exec
import io
import system { unquoted_line }
import tasks
import ./environment
import ./group { Group, Launch }
import ./ledger { AttemptIsOver }
import ./report

// How long a solver has to clean up, between SIGTERM and SIGKILL.
pub const grace = 5s

type Supervisor { group: read Group, name: Str, command: read Command, alive: io.Lock }
type Outcome = finished | crashed | stopped

// Returns when the solver has finished, or this task is canceled.
pub fn run(group: Group, name: Str, command: Command, restarts: Size) {
  solver = group.find(name)
  supervisor = Supervisor { group, name, command, alive: group.hold_alive_lock(name) }

  // If the ledger still has this solver running, the lock just taken hides that crash from others.
  group.recover([solver])

  var crashes = 0
  while not tasks.is_canceled() and not group.read().has_finished(solver) {
    outcome = supervisor.run_attempt(group.start(solver)) catch AttemptIsOver(_) { :stopped }
    if outcome is :crashed { crashes += 1 }
    if crashes > restarts {
      fail error.other("{unquoted_line(name)} has used up its restarts")
    }
  }
}

fn Supervisor.say(self, news: Str) { Log.line("together: {@name} {unquoted_line(news)}") }

fn Supervisor.run_attempt(self, launch: Launch) -> Outcome {
  attempt = launch.attempt
  child = @group.unless_over(attempt, () => @start_program(launch))
  @say("starts attempt {attempt.number} from {report.place(launch.from)}")

  ending = exec.wait_for_end(child)

  // A program that was signaled along with this one may exit with 0 before its work is done.
  match if tasks.is_canceled() { :timed_out } else { ending } {
    :timed_out => {
      _ = exec.stop(child, :term, grace)
      return :stopped
    }
    :exited(0) => {
      @group.finish(attempt)
      return :finished
    }
    :exited(code) => @say("exited with {code}")
    :killed(signal) => @say("was killed by signal {signal}")
    :gone => panic("nothing else waits for the child")
  }

  @group.report_crash(attempt)
  :crashed
}

fn Supervisor.start_program(self, launch: Launch) -> exec.Child {
  alive = match Exec.from_file(@alive.file, 0) {
    :ok(descriptor) => descriptor
    :failed(reason) => fail error.other("can't pass {unquoted_line(@name)} its lock: {reason}")
  }

  options = exec.Start {
    output: :inherit,
    error: :inherit,
    env: environment.for_solver(@group, @name, launch),
    // Everything that the solver starts ends with it, even if this process is killed. The tree
    // holds the lock until then, so two attempts never share the solver's working files.
    group: :tree(0s),
    extra_fds: [alive.id()],
  }

  match exec.start(@command, options) {
    :started(child) => child
    :not_runnable =>
      fail error.other("can't start {unquoted_line(@name)}: its file isn't a program")
    :failed(reason) => fail error.other("can't start {unquoted_line(@name)}: {reason}")
  }
}
