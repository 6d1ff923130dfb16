// The longer arguments behind the ledger's claims.
part of ledger

// Which of the first `count` solvers' crashes sends this solver furthest back.
spec fn worst_crash(lines: [Line], crashed: [Size], solver: Int, count: Int) -> Int {
  require 0 <= count < lines.size, every points in lines { 0 <= solver < points.size }
  claim result == lines.size - 1 or (0 <= result < count and crashed.has(result))
  claim every other in 0..count {
    if crashed.has(other) { lines[result][solver] <= lines[other][solver] }
  }

  if count == 0 { return lines.size - 1 }
  worst = worst_crash(lines, crashed, solver, count - 1)
  is_worse = crashed.has(count - 1) and lines[count - 1][solver] < lines[worst][solver]
  if is_worse { count - 1 } else { worst }
}

proof fn single_crashes_suffice(
  timelines: [Timeline],
  lines: [Line],
  crashed: [Size],
  restart: Line,
) {
  require has_each_crash(timelines, lines), lines.size <= Size.max_items()
  require every solver in 0..timelines.size { has_marks_in_order(timelines[solver]) }
  require is_restart_line(timelines, restart, crashed)
  claim every solver in 0..timelines.size { is_on_any(lines, solver, restart[solver]) }

  // That one crash sends nobody else further back than all of them do.
  claim every solver in 0..timelines.size {
    any points in lines {
      line.is_within(restart, points) and points[solver] == restart[solver]
    }
  }

  count = timelines.size
  worst =
    range_list(0, count).map(solver => lines[worst_crash(lines, crashed, solver, count)][solver])
  prove line.fits(timelines, worst)
  prove survives(timelines, worst, crashed)
  prove line.is_within(worst, restart)
  prove line.is_within(restart, worst)
}

// Forgetting points that a recovery wouldn't choose doesn't change its choice.
proof fn selection_keeps_restart(
  whole: [Timeline],
  fewer: [Timeline],
  kept: [List<Size>],
  crashed: [Size],
  restart: Line,
) {
  require is_restart_line(whole, restart, crashed), line.is_well_formed(fewer)
  require fewer.size == whole.size and kept.size == whole.size
  require every solver in 0..whole.size {
    is_selection(fewer[solver], whole[solver], kept[solver]) and kept[solver].has(restart[solver])
  }

  require whole.size <= Size.max_items(), every indexes in kept { indexes.size <= Size.max_items() }
  claim any same: Line {
    is_restart_line(fewer, same, crashed) and has_same_points(fewer, same, whole, restart)
  }

  same = range_list(0, whole.size).map(solver => Size(kept[solver].find(restart[solver]) else 0))
  prove every solver in 0..whole.size { kept[solver][same[solver]] == restart[solver] }
  prove has_same_points(fewer, same, whole, restart)
  prove line.fits(fewer, same) and survives(fewer, same, crashed)
  prove every other: Line {
    if line.fits(fewer, other) and survives(fewer, other, crashed) { line.is_within(other, same) }
  } by {
    widened = range_list(0, whole.size).map(solver => kept[solver][other[solver]])
    prove has_same_points(fewer, other, whole, widened)
    prove line.fits(whole, widened) and survives(whole, widened, crashed)
    prove line.is_within(widened, restart)
  }

  prove is_restart_line(fewer, same, crashed)
}
