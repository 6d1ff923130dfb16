// The proofs behind clearing.stet: it's enough to look at each solver's crash alone, and the points
// that are kept lead every set of crashes to the same restart.
part of ledger

// Which of the first `count` solvers' crashes sends this solver furthest back.
spec fn worst_crash(lines: [Line], crashed: [Size], solver: Int, count: Int) -> Int {
  require 0 <= count < lines.size, every points in lines { 0 <= solver < points.size }
  claim result == lines.size - 1 or (0 <= result < count and crashed.has(result))
  claim every other in 0..count {
    if crashed.has(other) { lines[result][solver] <= lines[other][solver] }
  }

  if count == 0 { return lines.size - 1 }
  worst = worst_crash(lines, crashed, solver, count - 1)
  is_worse = crashed.has(count - 1) and lines[count - 1][solver] < lines[worst][solver]
  if is_worse { count - 1 } else { worst }
}

proof fn single_crashes_suffice(
  timelines: [Timeline],
  lines: [Line],
  crashed: [Size],
  restart: Line,
) {
  require has_each_crash(timelines, lines), lines.size <= Size.max_items()
  require every solver in 0..timelines.size { has_marks_in_order(timelines[solver]) }
  require is_restart_line(timelines, restart, crashed)
  claim every solver in 0..timelines.size { is_on_any(lines, solver, restart[solver]) }

  // That one crash sends nobody else further back than all of them do.
  claim every solver in 0..timelines.size {
    any points in lines {
      line.is_within(restart, points) and points[solver] == restart[solver]
    }
  }

  count = timelines.size
  worst =
    range_list(0, count).map(solver => lines[worst_crash(lines, crashed, solver, count)][solver])
  prove line.fits(timelines, worst)
  prove survives(timelines, worst, crashed)
  prove line.is_within(worst, restart)
  prove line.is_within(restart, worst)
}

// Forgetting points that a recovery wouldn't choose doesn't change its choice.
proof fn selection_keeps_restart(
  whole: [Timeline],
  fewer: [Timeline],
  kept: [List<Size>],
  crashed: [Size],
  restart: Line,
) {
  require is_restart_line(whole, restart, crashed), line.is_well_formed(fewer)
  require fewer.size == whole.size and kept.size == whole.size
  require every solver in 0..whole.size {
    is_selection(fewer[solver], whole[solver], kept[solver]) and kept[solver].has(restart[solver])
  }

  require whole.size <= Size.max_items(), every indexes in kept { indexes.size <= Size.max_items() }
  claim any same: Line {
    is_restart_line(fewer, same, crashed) and has_same_points(fewer, same, whole, restart)
  }

  same = range_list(0, whole.size).map(solver => Size(kept[solver].find(restart[solver]) else 0))
  prove has_same_points(fewer, same, whole, restart)
  prove every other: Line {
    if line.fits(fewer, other) and survives(fewer, other, crashed) { line.is_within(other, same) }
  } by {
    widened = range_list(0, whole.size).map(solver => kept[solver][other[solver]])
    prove has_same_points(fewer, other, whole, widened)
    prove line.fits(whole, widened) and survives(whole, widened, crashed)

    // Any choice among the fewer points was open before, and was no better.
    prove line.is_within(widened, restart)
  }
}

// `fewer` has just the points of `whole` that are on the line of some solver's crash.
spec fn is_cleared(
  whole: [Timeline],
  fewer: [Timeline],
  lines: [Line],
  kept: [List<Size>],
) -> Bool {
  has_each_crash(whole, lines)
    and line.is_well_formed(fewer)
    and fewer.size == whole.size
    and kept.size == whole.size
    and every solver in 0..whole.size {
      is_selection(fewer[solver], whole[solver], kept[solver])
        and (every points in lines { kept[solver].has(points[solver]) })
        and every at in kept[solver] { is_on_any(lines, solver, at) }
    }
}

proof fn oldest_kept_fit(whole: [Timeline], fewer: [Timeline], lines: [Line], kept: [List<Size>]) {
  require is_cleared(whole, fewer, lines, kept)
  claim line.oldest_fit(fewer)

  // A sender's oldest point is on some line, and there it fits a point that the receiver keeps.
  prove every receiver in 0..whole.size {
    every sender in 0..whole.size {
      fewer[receiver][0].received[sender] <= fewer[sender][0].sent[receiver]
    }
  } by {
    prove is_on_any(lines, sender, kept[sender][0])
  }
}

proof fn clearing_keeps_restarts(
  whole: [Timeline],
  fewer: [Timeline],
  lines: [Line],
  kept: [List<Size>],
) {
  require is_cleared(whole, fewer, lines, kept)
  require every solver in 0..whole.size { has_marks_in_order(whole[solver]) }
  require lines.size <= Size.max_items(), every indexes in kept { indexes.size <= Size.max_items() }
  claim has_same_restarts(fewer, whole)

  prove every crashed: List<Size>, restart: Line {
    if is_restart_line(whole, restart, crashed) {
      any same: Line {
        is_restart_line(fewer, same, crashed) and has_same_points(fewer, same, whole, restart)
      }
    }
  } by {
    single_crashes_suffice(whole, lines, crashed, restart)
    selection_keeps_restart(whole, fewer, kept, crashed, restart)
  }
}

// An end that outlasts everyone's crash is one that needs nobody's unsaved work.
proof fn worst_crash_settles(timelines: [Timeline], everyone: [Size], worst: Line) {
  require is_restart_line(timelines, worst, everyone)
  require every solver in 0..timelines.size {
    everyone.has(solver) and has_marks_in_order(timelines[solver])
  }

  claim every solver in 0..timelines.size {
    is_settled(timelines, solver) == (timelines[solver][worst[solver]].mark is :end)
  }
}

proof fn same_restarts_settle_alike(
  whole: [Timeline],
  fewer: [Timeline],
  everyone: List<Size>,
  worst: Line,
) {
  require has_same_restarts(fewer, whole), is_restart_line(whole, worst, everyone)
  require every solver in 0..whole.size {
    everyone.has(solver) and has_marks_in_order(whole[solver])
  }

  claim every solver in 0..whole.size {
    if is_settled(whole, solver) { is_settled(fewer, solver) }
  }

  worst_crash_settles(whole, everyone, worst)
  prove every same: Line {
    if is_restart_line(fewer, same, everyone) and has_same_points(fewer, same, whole, worst) {
      every solver in 0..whole.size {
        if is_settled(whole, solver) { is_end_saved(fewer, same, solver) }
      }
    }
  }
}
