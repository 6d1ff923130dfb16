// Forgetting what can never be needed.
//
// When several solvers crash, each solver goes back as far as the worst of those crashes would
// have sent it alone. Later messages and checkpoints don't add another way to reach an old point.
// So only the points on one line for each solver matter, and a solver keeps no more checkpoints
// than there are solvers, even while a chain of rollbacks could reach the beginning.
part of ledger

// `lines` has the restart line for each solver's crash, and then the one for no crash.
spec fn has_each_crash(timelines: [Timeline], lines: [Line]) -> Bool {
  lines.size == timelines.size + 1
    and every crashed in 0..lines.size { is_restart_line(timelines, lines[crashed], [crashed]) }
}

fn Ledger.possible_lines(self) -> List<Line> {
  claim has_each_crash(@timelines, result)

  // No solver has the last of these numbers.
  List.filled_by(@timelines.size + 1, crashed => @restart_line([crashed]))
}

spec fn is_on_any(lines: [Line], solver: Int, at: Int) -> Bool {
  any points in lines { points.get(solver) == at }
}

// `kept` has the index in `whole` of each point of `fewer`, and they're in the same order.
spec fn is_selection(fewer: [Point], whole: [Point], kept: [Size]) -> Bool {
  fewer.size == kept.size and every at in 0..kept.size {
    kept[at] < whole.size
      and fewer[at] == whole[kept[at]]
      and every earlier in 0..at { kept[earlier] < kept[at] }
  }
}

spec fn has_same_points(these: [Timeline], here: [Size], those: [Timeline], there: [Size]) -> Bool {
  these.size == those.size
    and line.is_line(these, here)
    and line.is_line(those, there)
    and every solver in 0..these.size {
      these[solver][here[solver]] == those[solver][there[solver]]
    }
}

// Each set of crashes leads to the same points in `fewer` as it does in `whole`.
spec fn has_same_restarts(fewer: [Timeline], whole: [Timeline]) -> Bool {
  every crashed: List<Size>, restart: Line {
    if is_restart_line(whole, restart, crashed) {
      any same: Line {
        is_restart_line(fewer, same, crashed) and has_same_points(fewer, same, whole, restart)
      }
    }
  }
}

// The indexes of one solver's points that are on any of the lines.
fn Ledger.indexes_on(self, lines: [Line], solver: Size) -> List<Size> {
  proved require has_each_crash(@timelines, lines), solver < @timelines.size
  claim every points in lines { result.has(points[solver]) }
  claim every at in result { is_on_any(lines, solver, at) }
  claim every later in 0..result.size {
    every earlier in 0..later { result[earlier] < result[later] }
  }

  indexes = List.filled_by(@timelines[solver].size, at => Size(at))
  prove every points in lines { indexes[points[solver]] == points[solver] }
  indexes.filter(at => lines.any(points => points[solver] == at))
}

// The points of one solver that are on any of the lines.
fn Ledger.points_on(self, lines: [Line], solver: Size) -> Timeline {
  proved require has_each_crash(@timelines, lines), solver < @timelines.size
  claim line.counts_rise(result, @timelines.size) and has_marks_in_order(result)
  claim result[result.size - 1] == @position(solver)
  claim every points in lines { result.has(@timelines[solver][points[solver]]) }
  claim any points in lines { result[0] == @timelines[solver][points[solver]] }
  claim is_selection(result, @timelines[solver], @indexes_on(lines, solver))

  timeline = @timelines[solver]
  kept = @indexes_on(lines, solver)
  spec present = @timelines.map(points => Size(points.size - 1))
  prove line.fits(@timelines, present) and survives(@timelines, present, [@timelines.size])
  prove lines[@timelines.size][solver] == timeline.size - 1
  prove kept[0] <= lines[solver][solver]
  kept.map(at => timeline[at])
}

pub fn Ledger.clear_unneeded(edit self) {
  spec before = (old self).timelines
  claim identical(@solvers, old @solvers)
  claim every solver in 0..before.size { @position(solver) == (old self).position(solver) }

  // Whichever solvers crash now, the point that each would have gone back to is still there.
  claim every crashed: List<Size>, restart: Line {
    if is_restart_line(before, restart, crashed) {
      every solver in 0..before.size { @timelines[solver].has(before[solver][restart[solver]]) }
    }
  }

  // And that's where each still goes.
  claim has_same_restarts(@timelines, before)
  claim every message: Message { @may_owe(message) == (old self).may_owe(message) }

  lines = @possible_lines()
  spec kept = range_list(0, before.size).map(solver => @indexes_on(lines, solver))
  spec worst = @restart_line(@everyone())
  spec everyone = @everyone()
  @timelines = List.filled_by(@timelines.size, solver => @points_on(lines, solver))
  proof oldest_kept_fit(before, @timelines, lines, kept)
  proof clearing_keeps_restarts(before, @timelines, lines, kept)
  proof same_restarts_settle_alike(before, @timelines, everyone, worst)
  proof same_restarts_need_alike(old self, self)
  proof clearing_spoils_nothing(old self, self, lines, kept)
  proof clearing_keeps_secured(old self, self, everyone, worst)
}

// The messages that are owed now, or would be after some crash, to a solver that isn't done.
pub fn Ledger.needed_messages(self) -> Set<Message> {
  // Whichever solvers crash now, every message that would then be owed is kept, unless its receiver
  // is done.
  claim every crashed: List<Size>, restart: Line, message: Message {
    if is_restart_line(@timelines, restart, crashed) and @is_owed(message, restart) {
      result.has(message) or is_settled(@timelines, message.receiver)
    }
  }

  // So a solver that those crashes would leave running, or waiting to, can have all that it's owed.
  claim every crashed: List<Size>, restart: Line, message: Message {
    if is_restart_line(@timelines, restart, crashed) and @is_owed(message, restart) {
      result.has(message) or @timelines[message.receiver][restart[message.receiver]].mark is :end
    }
  }

  // No other is.
  claim every message in result {
    any crashed: Size, restart: Line {
      is_restart_line(@timelines, restart, [crashed]) and @is_owed(message, restart)
    }
  }

  // None is kept that nobody can ever read.
  claim every message in result { not is_settled(@timelines, message.receiver) }

  lines = @possible_lines()
  prove every crashed: List<Size>, restart: Line, message: Message {
    if is_restart_line(@timelines, restart, crashed) and @is_owed(message, restart) {
      any points in lines { @is_owed(message, points) }
    }
  } by {
    single_crashes_suffice(@timelines, lines, crashed, restart)
  }

  @messages_owed_on(lines)
}

// The message stands, and at these points it has been sent and not taken.
spec fn Ledger.is_owed(self, message: Message, points: [Size]) -> Bool {
  (sender, receiver) = (message.sender, message.receiver)
  line.is_line(@timelines, points)
    and @stands(message)
    and @timelines[receiver][points[receiver]].taken_from(sender) < message.number
    and message.number <= @timelines[sender][points[sender]].messages_to(receiver)
}

fn Ledger.messages_owed_on(self, lines: [Line]) -> Set<Message> {
  proved require every points in lines { line.is_line(@timelines, points) }
  claim every message: Message {
    result.has(message)
      == (not is_settled(@timelines, message.receiver)
        and any points in lines { @is_owed(message, points) })
  }

  var spans = Set<Span>()
  for at, points in lines {
    invariant every span: Span {
      spans.has(span) == any done in 0..at { is_backlog(@timelines, lines[done], span) }
    }

    spans.extend(@owed_on(points))
  }

  prove every points in lines {
    every message: Message {
      if @is_owed(message, points) {
        (sender, receiver) = (message.sender, message.receiver)
        first = @timelines[receiver][points[receiver]].taken_from(sender) + 1
        last = @timelines[sender][points[sender]].messages_to(receiver)
        is_backlog(@timelines, points, Span { sender, receiver, first, last })
      }
    }
  }

  is_done = @which_are_done()
  spans.retain(span => not is_done[span.receiver])
  @messages_in(spans)
}

spec fn Span.covers(self, message: Message) -> Bool {
  message.sender == @sender and message.receiver == @receiver and @first <= message.number <= @last
}

fn Ledger.messages_in(self, spans: Set<Span>) -> Set<Message> {
  claim every message: Message {
    result.has(message) == (@stands(message) and any span in spans { span.covers(message) })
  }

  var messages = Set<Message>()
  for span in spans {
    invariant every message: Message {
      is_done = any other in spans { not _rest.has(other) and other.covers(message) }
      messages.has(message) == (@stands(message) and is_done)
    }

    spec before = messages
    for number in span.first..span.last + 1 {
      invariant every message: Message {
        is_added = @stands(message) and span.covers(message) and message.number < number
        messages.has(message) == (before.has(message) or is_added)
      }

      messages.add(@message(span.sender, span.receiver, number))
    }
  }

  messages
}
