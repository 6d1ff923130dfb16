// Runs one solver's program, an attempt at a time.
import error
import exec
import io
import system { unquoted_line }
import tasks
import ./environment
import ./group { Group, Launch }
import ./ledger { Attempt, AttemptIsOver }
import ./report

// How long a solver has to clean up, between SIGTERM and SIGKILL.
const grace = 5s

// How long a supervisor has to end after a signal, before that kills it and its solver at once. It
// has to outlast the solver's grace, with time to spare for killing the solver and seeing it go.
pub const shutdown_limit = grace * 2

// How long whatever a solver leaves running has to end by itself, as a writer of its output would.
const leftovers_limit = 5s

// How often a write that found no room is tried again.
const retry_interval = 500ms

type Supervisor { group: read Group, name: Str, command: read Command, alive: io.File }

// How an attempt ended.
type Outcome =
  | finished
  | crashed
  | lost_message
  | sent_back  // Another solver's crash rolled it back.
  | signaled   // The supervisor was told to stop.

// What became of a solver that had finished.
type Fate = done | sent_back | signaled

// Main cancels the supervisor's task when a signal comes. Inside a race, a cancel may also mean
// that the other side has won.
fn is_signaled() -> Bool { tasks.is_canceled() }

// Returns when the solver is done, or after a signal.
pub fn run(group: Group, name: Str, command: Command, restarts: Size) {
  claim if succeeds {
    last Supervisor.see_finish_through returned :done | :signaled
      or last Supervisor.run_attempt returned :signaled
      or last is_signaled returned true
  }

  solver = group.find(name)
  supervisor = Supervisor { group, name, command, alive: group.hold_alive_lock(name) }

  // If the ledger still has this solver running, the lock just taken hides that crash from others.
  group.recover([solver])

  var crashes = 0
  while not is_signaled() {
    if group.read().has_finished(solver) {
      match supervisor.see_finish_through(solver) {
        :done | :signaled => return
        :sent_back => {}
      }
    }

    launch = (group.start(solver) catch AttemptIsOver(_) { none }) else continue
    match supervisor.run_attempt(launch) {
      :crashed | :lost_message => crashes += 1
      :finished | :sent_back => {}
      :signaled => return
    }

    if crashes > restarts {
      fail error.other("{unquoted_line(name)} has used up its restarts")
    }
  }
}

// A solver that has finished may have used others' unsaved work. This waits until it's done or has
// to go back. If it's done, this makes sure that the disk says so, and reports it.
fn Supervisor.see_finish_through(self, solver: Size) -> Fate {
  // Unless a signal ends the wait, this lets go only of a solver that's done, and durably so.
  claim if succeeds and result is not :sent_back {
    last Group.wait_until returned seen and match seen {
      some(ledger) => ledger.is_done(solver) and Group.recover returned _
      none => result is :signaled
    }
  }

  ledger = @group.wait_until(forever, now => not now.has_finished(solver) or now.is_done(solver))
    else return :signaled
  if not ledger.has_finished(solver) { return :sent_back }

  // What was read may not be on the disk yet, and this writes it there.
  @when_there_is_room(() => @group.recover([]))
  @say("is done")
  :done
}

// Runs the solver's program, and puts its finish or its crash in the ledger.
fn Supervisor.run_attempt(self, launch: Launch) -> Outcome {
  attempt = launch.attempt
  {
    ending = @watch_program(launch) else return :signaled
    match ending {
      :exited(0) => @record_finish(attempt)
      :exited(code) => @record_crash(attempt, "exited with {code}")
      :killed(signal) => @record_crash(attempt, "was killed by signal {signal}")
      :gone | :timed_out => panic("the child has ended, and nothing else waits for it")
    }
  } catch AttemptIsOver(_) {
    @explain_rollback(attempt)
  }
}

// This process still holds the solver's lock, so the attempt is running until the finish counts.
fn Supervisor.record_finish(self, attempt: Attempt) -> Outcome {
  @when_there_is_room(() => @group.finish(attempt)) catch e {
    if not is_signaled() { fail e }
    @say("is being stopped")
    return :signaled
  }

  @say("has finished, unless another's crash sends it back")
  :finished
}

fn Supervisor.record_crash(self, attempt: Attempt, news: Str) -> Outcome {
  @say(news)
  @group.report_crash(attempt)
  :crashed
}

// Any process may have done the recovery, so only the ledger knows whose fault it was.
fn Supervisor.explain_rollback(self, attempt: Attempt) -> Outcome {
  if is_signaled() { return :signaled }  // A canceled task can't read it.
  ledger = @group.read()
  lost = ledger.loss_in(attempt) else return :sent_back
  @say(report.loss(ledger, lost))
  :lost_message
}

// Starts the solver's program, and returns how it ended by itself. If it has to stop the program,
// it returns none for a signal, and fails with AttemptIsOver for a rollback.
fn Supervisor.watch_program(self, launch: Launch) -> exec.StopResult? {
  // Dropping a child kills it. So however this ends, the program has ended by itself, or has had
  // SIGTERM and its time.
  claim after Supervisor.start_program returned _ {
    exec.wait_for_end returned :exited(_) | :killed(_) | :gone
      or exec.stop(sign: :term, grace: 5s) returned _
  }

  attempt = launch.attempt
  _folder = @group.unless_over(attempt, () => @group.hold_folder(attempt))
  child = @group.unless_over(attempt, () => @start_program(launch))
  @say("starts attempt {attempt.number} from {report.place(launch.from)}")

  // The stop is inside the race, since its other side may be in a recovery that can't be cut short.
  (ending, failure) = tasks.race(() => @wait_or_stop(child), () => @wait_for_rollback(attempt))
  if failure is some(reason) { fail reason }

  // A program that was signaled along with this one may exit with 0 before its work is done.
  if is_signaled() { return none }
  if ending is none { fail AttemptIsOver {} }
  ending
}

// Returns how the solver's program ended. If this task is canceled, it stops it, and returns none.
fn Supervisor.wait_or_stop(self, child: exec.Child) -> exec.StopResult? {
  ending = exec.wait_for_end(child)
  if ending is not :timed_out { return ending }

  // The last of these starts first, so the signal goes out even if the print then blocks.
  _ = tasks.all(() => @say("is being stopped"), () => exec.stop(child, :term, grace))
  none
}

// A side of a race can't fail, so this returns any error, to be raised once the solver has stopped.
// The errors are of several types, and only their text is needed. One that comes of losing the race
// is dropped.
fn Supervisor.wait_for_rollback(self, attempt: Attempt) -> error.Error? {
  _ = @group.wait_until(forever, ledger => not ledger.is_current(attempt)) catch e {
    if not tasks.is_canceled() { return error.other("{e}") }
  }

  none
}

fn Supervisor.start_program(self, launch: Launch) -> exec.Child {
  alive = match Exec.from_file(@alive.handle, 0) {
    :ok(descriptor) => descriptor
    :failed(reason) => fail error.other("can't pass {unquoted_line(@name)} its lock: {reason}")
  }

  options = exec.Start {
    output: :inherit,
    error: :inherit,
    env: environment.for_solver(@group, @name, launch),
    // The child ends only once everything that the solver started has, and if this process is
    // killed they all go at once. The tree holds the lock until then, so two attempts never share
    // the solver's working files.
    group: :tree(leftovers_limit),
    extra_fds: [alive.id()],
  }

  match exec.start(@command, options) {
    :started(child) => child
    :not_runnable =>
      fail error.other("can't start {unquoted_line(@name)}: its file isn't a program")
    :failed(reason) => fail error.other("can't start {unquoted_line(@name)}: {reason}")
  }
}

// Tries `work` until there's room for what it writes, or a signal comes.
inline fn Supervisor.when_there_is_room<E>(self, work: fn() fails E | io.Error) {
  var has_warned = false
  loop {
    work() catch io.Error(problem) {
      if problem.reason is not :full | :too_large { fail problem }
      if not has_warned { @say("is waiting for room to finish: {problem}") }
      has_warned = true
      if tasks.sleep(retry_interval) is not :woke { fail problem }
      continue
    }

    return
  }
}

fn Supervisor.say(self, news: Str) { Log.line("together: {@name} {unquoted_line(news)}") }
