// Runs one solver's program, an attempt at a time.
import error
import exec
import io
import system { unquoted_line }
import tasks
import ./environment
import ./group { Group, Launch }
import ./ledger { Attempt, AttemptIsOver }
import ./report

// How long a solver has to clean up, between SIGTERM and SIGKILL.
pub const grace = 5s

// How long whatever a solver leaves running has to end by itself, as a writer of its output would.
const leftovers_limit = 5s

// How often a write that found no room is tried again.
const retry_interval = 500ms

type Supervisor { group: read Group, name: Str, command: read Command, alive: io.File }
type Outcome = finished | crashed | stopped

// Returns when the solver has finished for good, or this task is canceled.
pub fn run(group: Group, name: Str, command: Command, restarts: Size) {
  solver = group.find(name)
  supervisor = Supervisor { group, name, command, alive: group.hold_alive_lock(name) }

  // If the ledger still has this solver running, the lock just taken hides that crash from others.
  group.recover([solver])

  var crashes = 0
  while not tasks.is_canceled() and supervisor.needs_attempt(solver) {
    launch = (group.start(solver) catch AttemptIsOver(_) { none }) else continue
    if supervisor.run_attempt(launch) is :crashed { crashes += 1 }
    if crashes > restarts {
      fail error.other("{unquoted_line(name)} has used up its restarts")
    }
  }
}

fn Supervisor.say(self, news: Str) { Log.line("together: {@name} {unquoted_line(news)}") }

// Tries `work` until there's room for what it writes, or this task is canceled.
inline fn Supervisor.when_there_is_room<E>(self, work: fn() fails E | io.Error) {
  var has_warned = false
  loop {
    work() catch io.Error(problem) {
      if problem.reason is not :full | :too_large { fail problem }
      if not has_warned { @say("is waiting for room to finish: {problem}") }
      has_warned = true
      if tasks.sleep(retry_interval) is not :woke { fail problem }
      continue
    }

    return
  }
}

// A solver that has finished may have used others' unsaved work. So this waits until it's known
// whether that solver has to go back.
fn Supervisor.needs_attempt(self, solver: Size) -> Bool {
  // Unless the wait is canceled, this lets go only of a solver that's done, and durably so.
  claim if succeeds and not result {
    last Group.wait_until returned seen and match seen {
      some(ledger) => ledger.is_done(solver) and Group.recover returned _
      none => true
    }
  }

  if not @group.read().has_finished(solver) { return true }
  ledger = @group.wait_until(forever, now => not now.has_finished(solver) or now.is_done(solver))
    else return false
  if not ledger.has_finished(solver) { return true }

  // What was read may not be on the disk yet, and this writes it there.
  @when_there_is_room(() => @group.recover([]))
  @say("is done")
  false
}

// Returns how the solver's program ended. If this task is canceled, it stops it, and returns none.
fn Supervisor.wait_or_stop(self, child: exec.Child) -> exec.StopResult? {
  ending = exec.wait_for_end(child)
  if ending is not :timed_out { return ending }

  // The last of these starts first, so the signal goes out even if the print then blocks.
  _ = tasks.all(() => @say("is being stopped"), () => exec.stop(child, :term, grace))
  none
}

// Returns how the solver's program ended, or none if it was stopped.
fn Supervisor.run_program(self, launch: Launch) -> exec.StopResult? {
  // Dropping a child kills it. So however this ends, the program has ended by itself, or has had
  // SIGTERM and its time.
  claim after Supervisor.start_program returned _ {
    exec.wait_for_end returned :exited(_) | :killed(_) | :gone
      or exec.stop(sign: :term, grace: 5s) returned _
  }

  attempt = launch.attempt
  _folder = @group.unless_over(attempt, () => @group.hold_folder(attempt))
  child = @group.unless_over(attempt, () => @start_program(launch))
  @say("starts attempt {attempt.number} from {report.place(launch.from)}")

  // The stop is inside the race, since its other side may be in a recovery that can't be cut short.
  (ending, failure) = tasks.race(
    () => @wait_or_stop(child),
    () => {
      _ = @group.wait_until(forever, ledger => not ledger.is_current(attempt)) catch e {
        return if tasks.is_canceled() { none } else { some(error.other("{e}")) }
      }

      none
    },
  )

  if failure is some(reason) { fail reason }

  // A program that was signaled along with this one may exit with 0 before its work is done.
  if tasks.is_canceled() { none } else { ending }
}

fn Supervisor.run_attempt(self, launch: Launch) -> Outcome {
  outcome = @run_to_end(launch) catch AttemptIsOver(_) { :stopped }
  if outcome is not :stopped or tasks.is_canceled() { return outcome }

  // An attempt that was rolled back for losing a message has had a crash of its own.
  ledger = @group.read()
  lost = ledger.loss_in(launch.attempt) else return :stopped
  @say(report.loss(ledger, lost))
  :crashed
}

fn Supervisor.run_to_end(self, launch: Launch) -> Outcome {
  attempt = launch.attempt
  ending = @run_program(launch) else return :stopped
  match ending {
    :exited(0) => {
      // This process still holds the solver's lock, so until then the attempt is running.
      @when_there_is_room(() => @group.finish(attempt)) catch e {
        if not tasks.is_canceled() { fail e }
        @say("is being stopped")
        return :stopped
      }

      @say("has finished, unless another's crash sends it back")
      return :finished
    }
    :exited(code) => @say("exited with {code}")
    :killed(signal) => @say("was killed by signal {signal}")
    :gone | :timed_out => panic("the child has ended, and nothing else waits for it")
  }

  @group.report_crash(attempt)
  :crashed
}

fn Supervisor.start_program(self, launch: Launch) -> exec.Child {
  alive = match Exec.from_file(@alive.handle, 0) {
    :ok(descriptor) => descriptor
    :failed(reason) => fail error.other("can't pass {unquoted_line(@name)} its lock: {reason}")
  }

  options = exec.Start {
    output: :inherit,
    error: :inherit,
    env: environment.for_solver(@group, @name, launch),
    // The child ends only once everything that the solver started has, and if this process is
    // killed they all go at once. The tree holds the lock until then, so two attempts never share
    // the solver's working files.
    group: :tree(leftovers_limit),
    extra_fds: [alive.id()],
  }

  match exec.start(@command, options) {
    :started(child) => child
    :not_runnable =>
      fail error.other("can't start {unquoted_line(@name)}: its file isn't a program")
    :failed(reason) => fail error.other("can't start {unquoted_line(@name)}: {reason}")
  }
}
