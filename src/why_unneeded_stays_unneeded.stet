// Why clearing needn't look ahead: whatever happens next, a crash can only lead back to an old
// point that some crash leads to already, and only replay an old message that one would already.
part of ledger

// Some set of crashes would leave the solver at this point.
spec fn may_return_to(timelines: [Timeline], solver: Int, point: Point) -> Bool {
  any crashed: List<Size>, restart: Line {
    is_restart_line(timelines, restart, crashed)
      and 0 <= solver < restart.size
      and timelines[solver][restart[solver]] == point
  }
}

// Some set of crashes, which may be empty, would leave this message owed.
spec fn Ledger.may_owe(self, message: Message) -> Bool {
  any crashed: List<Size>, restart: Line {
    is_restart_line(@timelines, restart, crashed) and @is_owed(message, restart)
  }
}

// No saved point or message that `was` had, and had no need of, is needed now.
spec fn Ledger.needs_nothing_more(self, was: Ledger) -> Bool {
  (every solver, timeline in was.timelines {
    every point in timeline {
      if point.mark is not :unsaved and may_return_to(@timelines, solver, point) {
        may_return_to(was.timelines, solver, point)
      }
    }
  })
    and every message: Message {
      if was.stands(message) and @may_owe(message) { was.may_owe(message) }
    }
}

// The solver has kept its saved points, and its counts have only risen from where it was.
spec fn has_carried_on(later: [Point], earlier: [Point], solvers: Int) -> Bool {
  now = earlier.size - 1
  line.is_complete(earlier, solvers)
    and line.is_complete(later, solvers)
    and later.size >= earlier.size
    and (every at in 0..earlier.size {
      if earlier[at].mark is not :unsaved { later[at] == earlier[at] }
    })
    and every at in now..later.size {
      every peer in 0..solvers {
        earlier[now].sent[peer] <= later[at].sent[peer]
          and earlier[now].received[peer] <= later[at].received[peer]
          and earlier[now].taken_from(peer) <= later[at].taken_from(peer)
      }
    }
}

// A later restart line, cut off at the present, is where the solvers that it sends back past the
// present would take everyone by crashing now.
proof fn later_restart_is_one_now(
  now: [Timeline],
  later: [Timeline],
  crashed: [Size],
  restart: Line,
) {
  require latest_fit(now), later.size == now.size, now.size <= Size.max_items()
  require every solver in 0..now.size {
    has_marks_in_order(now[solver]) and has_carried_on(later[solver], now[solver], now.size)
  }

  require is_restart_line(later, restart, crashed)
  claim any gone_back: List<Size>, cut: Line {
    is_restart_line(now, cut, gone_back)
      and every solver in 0..now.size { cut[solver] == min(restart[solver], now[solver].size - 1) }
  }

  solvers = range_list(0, now.size).map(solver => Size(solver))
  gone_back = solvers.filter(solver => restart[solver] < now[solver].size - 1)
  cut = solvers.map(solver => Size(min(restart[solver], now[solver].size - 1)))
  prove every solver in 0..now.size {
    solvers[solver] == solver and gone_back.has(solver) == (restart[solver] < now[solver].size - 1)
  }

  prove every solver in 0..now.size { cut[solver] == min(restart[solver], now[solver].size - 1) }
  prove line.fits(now, cut)
  prove every other: Line {
    if line.fits(now, other) and survives(now, other, gone_back) { line.is_within(other, cut) }
  } by {
    // A better choice for those solvers now would have been a better one later too.
    better = solvers.map(solver => if gone_back.has(solver) {
      max(other[solver], restart[solver])
    } else {
      restart[solver]
    })

    prove every solver in 0..now.size {
      better[solver] == restart[solver]
        or (gone_back.has(solver)
          and better[solver] == other[solver]
          and better[solver] > restart[solver]
          and later[solver][better[solver]] == now[solver][other[solver]])
    }

    prove every receiver in 0..now.size {
      every sender in 0..now.size {
        now[sender][other[sender]].sent[receiver] <= later[sender][better[sender]].sent[receiver]
      }
    }

    prove line.fits(later, better)
    prove survives(later, better, crashed)

    // But nothing beats the restart line, so there's no such choice.
    prove line.is_within(better, restart)
  }
}

proof fn carrying_on_needs_nothing_more(was: Ledger, now: Ledger) {
  require now.timelines.size == was.timelines.size
  require every solver, timeline in was.timelines {
    has_carried_on(now.timelines[solver], timeline, was.timelines.size)
      and every at in timeline.size - 1..now.timelines[solver].size {
        point = now.timelines[solver][at]
        point.mark is :unsaved or not timeline.has(point) or point == was.position(solver)
      }
  }

  claim now.needs_nothing_more(was)

  prove every crashed: List<Size>, restart: Line {
    if is_restart_line(now.timelines, restart, crashed) {
      every solver, timeline in was.timelines {
        point = now.timelines[solver][restart[solver]]
        if point.mark is not :unsaved and timeline.has(point) {
          may_return_to(was.timelines, solver, point)
        }
      }
    }
  } by {
    later_restart_is_one_now(was.timelines, now.timelines, crashed, restart)
  }

  prove every crashed: List<Size>, restart: Line, message: Message {
    if is_restart_line(now.timelines, restart, crashed)
        and was.stands(message)
        and now.is_owed(message, restart) {
      was.may_owe(message)
    }
  } by {
    later_restart_is_one_now(was.timelines, now.timelines, crashed, restart)
  }
}

// Crashes after a recovery lead to where they'd have led if they had come with the first.
proof fn recovering_needs_nothing_more(was: Ledger, now: Ledger, crashed: [Size], restart: Line) {
  require is_restart_line(was.timelines, restart, crashed), now.timelines.size == restart.size
  require every solver in 0..restart.size {
    now.timelines[solver] == was.timelines[solver][..restart[solver] + 1]
  }

  claim now.needs_nothing_more(was)

  prove every more: List<Size>, second: Line {
    if is_restart_line(now.timelines, second, more) {
      any both: List<Size> { is_restart_line(was.timelines, second, both) }
    }
  } by {
    both = was.everyone().filter(solver => crashed.has(solver) or more.has(solver))
    prove every solver in 0..restart.size {
      both.has(solver) == (crashed.has(solver) or more.has(solver))
    }

    prove line.fits(was.timelines, second) and survives(was.timelines, second, both)
    prove every other: Line {
      if line.fits(was.timelines, other) and survives(was.timelines, other, both) {
        line.is_within(other, second)
      }
    } by {
      prove survives(was.timelines, other, crashed) and line.is_within(other, restart)
      prove line.fits(now.timelines, other) and survives(now.timelines, other, more)
    }
  }
}

proof fn same_restarts_need_alike(was: Ledger, now: Ledger) {
  require has_same_restarts(now.timelines, was.timelines), now.has_same_messages(was)
  claim now.needs_nothing_more(was)
  claim every message: Message { now.may_owe(message) == was.may_owe(message) }

  prove every crashed: List<Size>, restart: Line {
    if is_restart_line(now.timelines, restart, crashed) {
      any before: Line {
        is_restart_line(was.timelines, before, crashed)
          and has_same_points(now.timelines, restart, was.timelines, before)
      }
    }
  } by {
    before = was.restart_line(crashed)
    prove every same: Line {
      if is_restart_line(now.timelines, same, crashed) {
        line.is_within(same, restart) and line.is_within(restart, same)
      }
    }

    prove has_same_points(now.timelines, restart, was.timelines, before)
  }
}
