// Forgetting what can never be needed.
//
// When several solvers crash, each solver goes back as far as the worst of those crashes would
// have sent it alone. Later messages and checkpoints don't add another way to reach an old point.
// So only the points on one line for each solver matter, and a solver keeps no more checkpoints
// than there are solvers, even while a chain of rollbacks could reach the beginning.
part of ledger

// `lines` has the restart line for each solver's crash, and then the one for no crash.
spec fn has_each_crash(timelines: [Timeline], lines: [Line]) -> Bool {
  lines.size == timelines.size + 1
    and every crashed in 0..lines.size { is_restart_line(timelines, lines[crashed], [crashed]) }
}

fn Ledger.possible_lines(self) -> List<Line> {
  claim has_each_crash(@timelines, result)

  // No solver has the last of these numbers.
  List.filled_by(@timelines.size + 1, crashed => @restart_line([crashed]))
}

// Which of the first `count` solvers' crashes sends this solver furthest back.
spec fn worst_crash(lines: [Line], crashed: [Size], solver: Int, count: Int) -> Int {
  require 0 <= count < lines.size, every points in lines { 0 <= solver < points.size }
  claim result == lines.size - 1 or (0 <= result < count and crashed.has(result))
  claim every other in 0..count {
    if crashed.has(other) { lines[result][solver] <= lines[other][solver] }
  }

  if count == 0 { return lines.size - 1 }
  worst = worst_crash(lines, crashed, solver, count - 1)
  is_worse = crashed.has(count - 1) and lines[count - 1][solver] < lines[worst][solver]
  if is_worse { count - 1 } else { worst }
}

proof fn single_crashes_suffice(
  timelines: [Timeline],
  lines: [Line],
  crashed: [Size],
  restart: Line,
) {
  require has_each_crash(timelines, lines)
  require every solver in 0..timelines.size { has_marks_in_order(timelines[solver]) }
  require is_restart_line(timelines, restart, crashed)
  claim every solver in 0..timelines.size { is_on_any(lines, solver, restart[solver]) }

  // That one crash sends nobody else further back than all of them do.
  claim every solver in 0..timelines.size {
    any points in lines {
      line.is_within(restart, points) and points[solver] == restart[solver]
    }
  }

  count = timelines.size
  worst =
    range_list(0, count).map(solver => lines[worst_crash(lines, crashed, solver, count)][solver])
  prove line.fits(timelines, worst)
  prove survives(timelines, worst, crashed)
  prove line.is_within(worst, restart)
  prove line.is_within(restart, worst)
}

spec fn is_on_any(lines: [Line], solver: Int, at: Int) -> Bool {
  any points in lines { points.get(solver) == at }
}

// The points of one solver that are on any of the lines.
fn Ledger.points_on(self, lines: [Line], solver: Size) -> Timeline {
  proved require has_each_crash(@timelines, lines), solver < @timelines.size
  claim line.counts_rise(result, @timelines.size) and has_marks_in_order(result)
  claim result[result.size - 1] == @position(solver)
  claim every points in lines { result.has(@timelines[solver][points[solver]]) }
  claim any points in lines { result[0] == @timelines[solver][points[solver]] }

  timeline = @timelines[solver]
  indexes = List.filled_by(timeline.size, at => Size(at))
  kept = indexes.filter(at => lines.any(points => points[solver] == at))
  prove every points in lines {
    indexes[points[solver]] == points[solver] and kept.has(points[solver])
  }

  prove every later in 0..kept.size {
    every earlier in 0..later { kept[earlier] < kept[later] }
  }

  spec present = @timelines.map(points => Size(points.size - 1))
  prove line.fits(@timelines, present) and survives(@timelines, present, [@timelines.size])
  prove lines[@timelines.size][solver] == timeline.size - 1
  prove kept[0] <= lines[solver][solver]
  kept.map(at => timeline[at])
}

pub fn Ledger.clear_unneeded(edit self) {
  spec before = (old self).timelines
  claim identical(@solvers, old @solvers)
  claim every solver in 0..before.size { @position(solver) == (old self).position(solver) }

  // Whichever solvers crash now, the point that each would have gone back to is still there.
  claim every crashed: List<Size>, restart: Line {
    if is_restart_line(before, restart, crashed) {
      every solver in 0..before.size { @timelines[solver].has(before[solver][restart[solver]]) }
    }
  }

  lines = @possible_lines()
  prove every crashed: List<Size>, restart: Line {
    if is_restart_line(before, restart, crashed) {
      every solver in 0..before.size { is_on_any(lines, solver, restart[solver]) }
    }
  } by {
    single_crashes_suffice(before, lines, crashed, restart)
  }

  @timelines = List.filled_by(@timelines.size, solver => @points_on(lines, solver))
}

// The messages that are owed now, or would be after some crash.
pub fn Ledger.needed_messages(self) -> Set<Message> {
  // Whichever solvers crash now, every message that would then be owed is kept.
  claim every crashed: List<Size>, restart: Line, message: Message {
    if is_restart_line(@timelines, restart, crashed) and @is_owed(message, restart) {
      result.has(message)
    }
  }

  // No other is.
  claim every message in result {
    any crashed: Size, restart: Line {
      is_restart_line(@timelines, restart, [crashed]) and @is_owed(message, restart)
    }
  }

  lines = @possible_lines()
  prove every crashed: List<Size>, restart: Line, message: Message {
    if is_restart_line(@timelines, restart, crashed) and @is_owed(message, restart) {
      any points in lines { @is_owed(message, points) }
    }
  } by {
    single_crashes_suffice(@timelines, lines, crashed, restart)
  }

  @messages_owed_on(lines)
}

// The message stands, and at these points it has been sent and not received.
spec fn Ledger.is_owed(self, message: Message, points: [Size]) -> Bool {
  (sender, receiver) = (message.sender, message.receiver)
  line.is_line(@timelines, points)
    and @stands(message)
    and @timelines[receiver][points[receiver]].received[sender] < message.number
    and message.number <= @timelines[sender][points[sender]].messages_to(receiver)
}

fn Ledger.messages_owed_on(self, lines: [Line]) -> Set<Message> {
  proved require every points in lines { line.is_line(@timelines, points) }
  claim every message: Message {
    result.has(message) == any points in lines { @is_owed(message, points) }
  }

  var spans = Set<Span>()
  for at, points in lines {
    invariant every span: Span {
      spans.has(span) == any done in 0..at { is_backlog(@timelines, lines[done], span) }
    }

    spans.extend(@owed_on(points))
  }

  prove every points in lines {
    every message: Message {
      if @is_owed(message, points) {
        (sender, receiver) = (message.sender, message.receiver)
        first = @timelines[receiver][points[receiver]].received[sender] + 1
        last = @timelines[sender][points[sender]].messages_to(receiver)
        is_backlog(@timelines, points, Span { sender, receiver, first, last })
      }
    }
  }

  @messages_in(spans)
}

spec fn Span.covers(self, message: Message) -> Bool {
  message.sender == @sender and message.receiver == @receiver and @first <= message.number <= @last
}

fn Ledger.messages_in(self, spans: Set<Span>) -> Set<Message> {
  claim every message: Message {
    result.has(message) == (@stands(message) and any span in spans { span.covers(message) })
  }

  var messages = Set<Message>()
  for span in spans {
    invariant every message: Message {
      is_done = any other in spans { not _rest.has(other) and other.covers(message) }
      messages.has(message) == (@stands(message) and is_done)
    }

    spec before = messages
    for number in span.first..span.last + 1 {
      invariant every message: Message {
        is_added = @stands(message) and span.covers(message) and message.number < number
        messages.has(message) == (before.has(message) or is_added)
      }

      messages.add(@message(span.sender, span.receiver, number))
    }
  }

  messages
}
