// The ledger and its plans, in words.
import ./ledger { Cause, Ledger, Plan, Receipt, Span }
import ./line { Mark }

pub fn place(mark: Mark) -> Text {
  match mark {
    :beginning => "the beginning"
    :checkpoint(number) => "checkpoint {number}"
    :unsaved => "its unsaved work"
    :end => "its end"
  }
}

fn reason(ledger: Ledger, cause: Cause) -> Text {
  match cause {
    :crashed => "crashed"
    :used_message(sender, number) => "used {ledger.name(sender)}'s abandoned message {number}"
    :saw_end(sender) => "saw {ledger.name(sender)} finish"
  }
}

fn messages(ledger: Ledger, span: Span) -> Text {
  numbers = if span.first == span.last {
    "message {span.first}"
  } else {
    "messages {span.first} to {span.last}"
  }

  "{ledger.name(span.sender)}'s {numbers}"
}

pub fn loss(ledger: Ledger, lost: Receipt) -> Text {
  message = "{ledger.name(lost.sender)}'s message {lost.number}"
  "lost {message}: its receive ended before printing all of it"
}

pub fn plan_lines(ledger: Ledger, plan: Plan) -> List<Text> {
  rollbacks = plan.rollbacks.map(rollback => {
    name = ledger.name(rollback.solver)
    reasons = rollback.causes.map(cause => reason(ledger, cause)).join(", and ")
    "{name} goes back to {place(rollback.to)}: it {reasons}"
  })

  replays =
    plan.replays.map(span => "{ledger.name(span.receiver)} gets {messages(ledger, span)} again")
  rollbacks + replays
}

fn solver_line(ledger: Ledger, solver: Size) -> Text {
  state: Text = match ledger.position(solver).mark {
    :unsaved => "in attempt {ledger.solvers[solver].attempts.size}"
    :end => "finished"
    :beginning | :checkpoint(_) => "waiting at {place(ledger.position(solver).mark)}"
  }

  numbers = ledger.checkpoints(solver).map(number => "{number}")
  kept: Text = if numbers.is_empty() { "none" } else { numbers.join(", ") }
  "{ledger.name(solver)}: {state}; checkpoints kept: {kept}"
}

fn forecast(ledger: Ledger, heading: Str, crashed: [Size]) -> List<Text> {
  var lines: List<Text> = [heading]
  for text in plan_lines(ledger, ledger.plan(crashed)) { lines.push("  {text}") }
  lines
}

pub fn status_lines(ledger: Ledger, crashed: [Size]) -> List<Text> {
  var lines = List.filled_by(ledger.solvers.size, solver => solver_line(ledger, solver))
  for solver in 0..ledger.solvers.size {
    if crashed.has(solver) or not ledger.is_asked(ledger.latest_attempt(solver)) { continue }
    lines.push("{ledger.name(solver)} is asked to save")
  }

  is_done = ledger.which_are_done()
  for span in ledger.owed() {
    fate = if is_done[span.receiver] { "never read" } else { "is owed" }
    lines.push("{ledger.name(span.receiver)} {fate} {messages(ledger, span)}")
  }

  if not crashed.is_empty() {
    return lines + forecast(ledger, "a recovery is due:", crashed)
  }

  for solver in 0..ledger.solvers.size {
    if not ledger.is_running(solver) { continue }
    lines += forecast(ledger, "if {ledger.name(solver)} crashes now:", [solver])
  }

  lines
}
