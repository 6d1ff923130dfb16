// The search for the latest points that fit together.
//
// Solvers are numbered from 0. Each has a timeline: the points that it could carry on from, oldest
// first. A line picks one point from each timeline, by its index.

// What a solver could carry on from.
pub type Mark =
  | beginning
  | checkpoint(Size)
  | unsaved  // The memory of a running solver, which a crash loses.
  | end

// The checkpoint's number, or 0 for the beginning.
pub fn Mark.number(self) -> Size? {
  match self {
    :beginning => 0
    :checkpoint(number) => number
    :unsaved | :end => none
  }
}

pub fn Mark.is_before(self, checkpoint: Size) -> Bool {
  @number() is some(number) and number < checkpoint
}

// How many messages a solver had sent to each of the others, and received from each.
//
// A message is *received* from its first peek, since the solver may act on what it has read, and a
// recovery goes by that. It's *taken* only by a receive that isn't a peek, and is owed until then.
pub data Point {
  mark: Mark,
  sent: List<Size>,
  received: List<Size>,
  // The senders whose last message in `received` hasn't been taken.
  peeked: List<Size> = [],
}

// How many of a peer's messages the solver had taken.
pub fn Point.taken_from(self, peer: Size) -> Int {
  if @peeked.has(peer) { @received[peer] - 1 } else { @received[peer] }
}

// How many message files the solver had sent to a peer. Its end is counted as sent, but has no
// file.
pub fn Point.messages_to(self, peer: Size) -> Int {
  if @mark is :end { @sent[peer] - 1 } else { @sent[peer] }
}

pub type Timeline = List<Point>
pub type Line = List<Size>

// Every point has its counts for every solver.
pub spec fn is_complete(timeline: [Point], solvers: Int) -> Bool {
  timeline.size > 0 and every at in 0..timeline.size {
    timeline[at].sent.size == solvers and timeline[at].received.size == solvers
  }
}

pub spec fn counts_rise(timeline: [Point], solvers: Int) -> Bool {
  is_complete(timeline, solvers) and every later in 0..timeline.size {
    every earlier in 0..later {
      every peer in 0..solvers {
        timeline[earlier].sent[peer] <= timeline[later].sent[peer]
          and timeline[earlier].received[peer] <= timeline[later].received[peer]
      }
    }
  }
}

pub spec fn is_well_formed(timelines: [Timeline]) -> Bool {
  every solver in 0..timelines.size { counts_rise(timelines[solver], timelines.size) }
}

pub spec fn is_line(timelines: [Timeline], line: [Size]) -> Bool {
  line.size == timelines.size
    and every solver in 0..line.size { 0 <= line[solver] < timelines[solver].size }
}

// Nobody on the line has received a message that its sender hasn't sent.
pub spec fn fits(timelines: [Timeline], line: [Size]) -> Bool {
  is_well_formed(timelines) and is_line(timelines, line) and every receiver in 0..line.size {
    every sender in 0..line.size {
      timelines[receiver][line[receiver]].received[sender]
        <= timelines[sender][line[sender]].sent[receiver]
    }
  }
}

// No solver is further on in `line` than it is in `limit`.
pub spec fn is_within(line: [Size], limit: [Size]) -> Bool {
  line.size == limit.size and every solver in 0..line.size { line[solver] <= limit[solver] }
}

// Finds a solver that has received a message which its sender hasn't sent.
fn find_orphan(timelines: [Timeline], line: [Size]) -> Size? {
  proved require is_well_formed(timelines), is_line(timelines, line)
  claim if result is none { fits(timelines, line) }
  claim if result is some(orphan) {
    orphan < line.size and any sender in 0..line.size {
      timelines[orphan][line[orphan]].received[sender]
        > timelines[sender][line[sender]].sent[orphan]
    }
  }

  for receiver in 0..line.size {
    for sender in 0..line.size {
      received = timelines[receiver][line[receiver]].received[sender]
      if received > timelines[sender][line[sender]].sent[receiver] { return receiver }
    }
  }

  none
}

// The oldest points fit together, so a search always has somewhere to stop.
pub spec fn oldest_fit(timelines: [Timeline]) -> Bool {
  is_well_formed(timelines) and every receiver in 0..timelines.size {
    every sender in 0..timelines.size {
      timelines[receiver][0].received[sender] <= timelines[sender][0].sent[receiver]
    }
  }
}

// Works backward from `limit` to the latest line that fits.
pub fn latest_fitting(timelines: [Timeline], limit: [Size]) -> Line {
  proved require oldest_fit(timelines), is_line(timelines, limit)
  claim terminates
  claim never panics
  claim fits(timelines, result) and is_within(result, limit)

  // No other line that fits would spare any solver any work.
  claim every other: Line {
    if fits(timelines, other) and is_within(other, limit) { is_within(other, result) }
  }

  var line = copy limit
  loop {
    // A point is given up only if no line that fits could use it, since its sender can only go
    // further back, to where it has sent even less.
    invariant every other: Line {
      if fits(timelines, other) and is_within(other, limit) { is_within(other, line) }
    }

    decreases line.sum()

    orphan = find_orphan(timelines, line) else return line
    line[orphan] -= 1
  }
}
