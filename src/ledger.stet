// Everything that a group knows: who its solvers are, where each could carry on from, and how many
// messages it had sent and received there. A file counts only if the ledger names it.
import json { Json }
import ./line { Line, Mark, Point, Timeline }

part recovery
part clearing
part why_unneeded_stays_unneeded
part why_clearing_keeps_restarts
part losses
part secure_rules
part spoiling
part unchecked

// Two names and two numbers have to fit in one file's name, with dots between them.
pub type Name = Text where is_name(it), "has to be 1 to 100 letters, digits, - or _"

fn is_name(text: Str) -> Bool {
  1 <= text.size <= 100 and text.bytes.all(c => c.is_letter() or c.is_digit() or c is '-' | '_')
}

pub data Solver {
  name: Name,
  checkpoints_saved: Size,
  // For each attempt, how many messages the solver had sent to each peer when it began.
  attempts: List<List<Size>>,
  // The number of the checkpoint that each attempt began from, or 0 for the beginning. Attempts
  // from before the program recorded this are left out.
  resumed_from: List<Size> = [],
}

// One run of a solver's program, from its start until it finishes, crashes or is rolled back.
// A solver's attempts are numbered from 1.
pub data Attempt { solver: Size, number: Size }

// Messages are numbered from 1 for each sender and receiver. A number is used again after a
// rollback, so it's the sender's attempt that tells the new message from the abandoned one.
pub data Message { sender: Size, receiver: Size, number: Size, attempt: Size }

pub type Delivery = message(Message) | end_of_messages

// Whether a receive uses up its message, or leaves it owed.
pub type Intent = consume | peek

// The attempt has finished, crashed or been rolled back, so nothing that it does counts any more.
pub data AttemptIsOver {}

pub type Ledger {
  pub readonly solvers: List<Solver>,
  pub readonly timelines: List<Timeline>,
  // This is none until the group keeps checksums, and empty if it always has.
  unchecked: List<Unchecked>? = none,
  losses: List<Receipt> = [],
  // The attempts that were asked to save, and haven't. Some may have ended since.
  asked: List<Attempt> = [],
}
  // allow(slow-guard): the rule is about each pair of solvers, and so is the saved data.
  claim @solvers.size == @timelines.size and line.oldest_fit(@timelines)
  // allow(slow-guard): as above.
  claim latest_fit(@timelines)
  claim every solver in 0..@timelines.size { has_marks_in_order(@timelines[solver]) }
  claim every solver in @solvers {
    every sent in solver.attempts { sent.size == @solvers.size }
  }

  claim every solver, timeline in @timelines {
    has_numbers_up_to(timeline, @solvers[solver].checkpoints_saved)
  }

  claim every timeline in @timelines { has_numbers_in_order(timeline) }
  claim every attempt in @asked {
    attempt.solver < @solvers.size and attempt.number <= @solvers[attempt.solver].attempts.size
  }

  claim every timeline in @timelines { has_end_counted(timeline) }
  claim every timeline in @timelines {
    every point in timeline { has_peeks_counted(point) }
  }

  claim every solver, timeline in @timelines {
    has_attempts_recorded(timeline[timeline.size - 1], @solvers[solver].attempts)
  }

  // Once an attempt is over, no message of its own ever comes to stand, or to stand again.
  claim every method {
    every message: Message {
      if @stands(message) and not (old self).stands(message) {
        (old self).is_current(Attempt { solver: message.sender, number: message.attempt })
      }
    }
  }

  // Only a recovery takes a message back, and only `send` adds one.
  claim every method except [send, recover] { @has_same_messages(old self) }

  // A checkpoint or a message that no crash needs now never comes to be needed.
  claim every method { @needs_nothing_more(old self) }

  // A solver that's done stays done, whatever happens next, so its supervisor can go.
  claim every method {
    every solver in 0..@solvers.size {
      if is_settled(old @timelines, solver) { is_settled(@timelines, solver) }
    }
  }

  // Only a receive can spoil a checkpoint.
  claim every method except [receive] { @spoils_nothing(old self) }

  // An attempt stays asked until it saves or ends, and no other comes to be asked.
  claim every method except [ask_to_save, save] {
    every solver in 0..@solvers.size {
      every number: Size {
        attempt = Attempt { solver, number }
        @is_asked(attempt) == ((old self).is_asked(attempt) and @is_current(attempt))
      }
    }
  }

  // Work counts as lost just from when its solver is sent back past it, whatever happens later.
  claim every method { @remembers_losses(old self) }

  // Work that's secured stays secured.
  claim every method { @keeps_secured(old self) }

  // The record of attempts only grows, so what was abandoned stays abandoned.
  claim every method {
    @solvers.size == (old self).solvers.size and every solver, was in (old self).solvers {
      @solvers[solver].attempts.first_items(was.attempts.size) == was.attempts
    }
  }

pub Ledger is Json { is_saved = true }

// No solver remembers receiving a message that its sender hasn't sent.
spec fn latest_fit(timelines: [Timeline]) -> Bool {
  line.is_well_formed(timelines) and every receiver in 0..timelines.size {
    every sender in 0..timelines.size {
      timelines[receiver][timelines[receiver].size - 1].received[sender]
        <= timelines[sender][timelines[sender].size - 1].sent[receiver]
    }
  }
}

// A running solver always has a saved point to go back to, and nothing comes after its end.
spec fn has_marks_in_order(timeline: [Point]) -> Bool {
  timeline.size > 0
    and timeline[0].mark is not :unsaved
    and every at in 0..timeline.size - 1 { timeline[at].mark is :beginning | :checkpoint(_) }
}

// No checkpoint has a number that's still to be given out.
spec fn has_numbers_up_to(timeline: [Point], highest: Size) -> Bool {
  every point in timeline {
    if point.mark is :checkpoint(number) { number <= highest }
  }
}

spec fn has_numbers_in_order(timeline: [Point]) -> Bool {
  every later in 0..timeline.size {
    every earlier in 0..later {
      if timeline[later].mark.number() is some(number) { timeline[earlier].mark.is_before(number) }
    }
  }
}

// A solver's end counts as more than it had sent at any point before.
spec fn has_end_counted(timeline: [Point]) -> Bool {
  end = timeline.last() else return true
  if end.mark is :end {
    every at in 0..timeline.size - 1 { is_below(timeline[at].sent, end.sent) }
  }
}

spec fn is_below(counts: [Size], limits: [Size]) -> Bool {
  counts.size == limits.size and every peer in 0..counts.size { counts[peer] < limits[peer] }
}

spec fn has_peeks_counted(point: Point) -> Bool {
  every sender in point.peeked { sender < point.received.size and point.received[sender] > 0 }
}

// Nothing was sent before the first attempt, and a running solver's is the last in the record.
spec fn has_attempts_recorded(position: Point, attempts: [List<Size>]) -> Bool {
  if attempts.is_empty() {
    return position.mark is not :unsaved and every count in position.sent { count == 0 }
  }

  began = attempts[attempts.size - 1]
  (every count in attempts[0] { count == 0 })
    and if position.mark is :unsaved {
      began.size == position.sent.size
        and every peer in 0..began.size { began[peer] <= position.sent[peer] }
    }
}

pub fn Ledger.new(names: [Name]) -> Ledger {
  nothing = List.filled(names.size, Size(0))
  timeline: Timeline = [Point { mark: :beginning, sent: nothing, received: nothing }]
  Ledger {
    solvers: names.map(name => Solver { name, checkpoints_saved: 0, attempts: [] }),
    timelines: List.filled(names.size, timeline),
    unchecked: some([]),
  }
}

pub fn Ledger.find(self, name: Str) -> Size? { @solvers.find_where(solver => solver.name == name) }
pub fn Ledger.name(self, solver: Size) -> Str { @solvers[solver].name }

// Where the solver is now.
pub fn Ledger.position(self, solver: Size) -> read Point {
  @timelines[solver][@timelines[solver].size - 1]
}

// The numbers of the checkpoints that a solver still has.
pub fn Ledger.checkpoints(self, solver: Size) -> List<Size> {
  require solver < @solvers.size
  claim every number: Size {
    result.has(number) == any point in @timelines[solver] { point.mark == :checkpoint(number) }
  }

  @timelines[solver].filter_map(point => if point.mark is :checkpoint(number) {
    number
  } else {
    none
  })
}

pub fn Ledger.is_running(self, solver: Size) -> Bool { @position(solver).mark is :unsaved }
pub fn Ledger.has_finished(self, solver: Size) -> Bool { @position(solver).mark is :end }

pub fn Ledger.is_current(self, attempt: Attempt) -> Bool {
  require attempt.solver < @solvers.size

  // An attempt doesn't count once its solver is at a saved point or its end, or has started again.
  claim if @position(attempt.solver).mark is not :unsaved { not result }
  claim if attempt.number < @solvers[attempt.solver].attempts.size { not result }

  // Until then it does, and no attempt counts before it has started.
  claim if @position(attempt.solver).mark is :unsaved {
    result == (attempt.number == @solvers[attempt.solver].attempts.size)
  }

  @is_running(attempt.solver) and attempt.number == @solvers[attempt.solver].attempts.size
}

pub fn Ledger.latest_attempt(self, solver: Size) -> Attempt {
  Attempt { solver, number: @solvers[solver].attempts.size }
}

// All of a solver's points but the one where it is now.
spec fn Ledger.past(self, solver: Size) -> [Point] {
  @timelines[solver][..@timelines[solver].size - 1]
}

// Every other solver has the points that it had in `was`.
spec fn Ledger.has_moved_only(self, was: Ledger, solver: Size) -> Bool {
  @timelines.size == was.timelines.size and every other in 0..@timelines.size {
    if other != solver { @timelines[other] == was.timelines[other] }
  }
}

// The count for this peer has changed to `count`, and the others are as they were.
spec fn has_one_change(counts: [Size], was: [Size], peer: Size, count: Int) -> Bool {
  counts.size == was.size and every other in 0..counts.size {
    counts[other] == if other == peer { count } else { Int(was[other]) }
  }
}

// Begins a new attempt from the point where the solver is waiting.
pub fn Ledger.start(edit self, solver: Size) -> Attempt {
  require solver < @solvers.size, not @is_running(solver), not @has_finished(solver)
  claim result.solver == solver and @is_current(result)
  claim @solvers[solver].attempts == (old self).solvers[solver].attempts + [@position(solver).sent]
  claim @position(solver) == Point { ..(old self).position(solver), mark: :unsaved }
  claim result.number == (old self).solvers[solver].attempts.size + 1
  claim @has_moved_only(old self, solver) and @past(solver) == (old self).timelines[solver]
  claim every other, was in old @solvers {
    @solvers[other]
      == if other == solver {
        Solver {
          ..was,
          attempts: @solvers[other].attempts,
          resumed_from: @solvers[other].resumed_from,
        }
      } else {
        was
      }
  }

  claim any number: Size {
    (old self).position(solver).mark.number() == number
      and @solvers[solver].resumed_from == (old self).solvers[solver].resumed_from + [number]
  }

  from = @position(solver).mark.number() else panic("the solver is waiting at a saved point")
  point = Point { ..@position(solver), mark: :unsaved }
  @solvers[solver].attempts.push(point.sent)
  @solvers[solver].resumed_from.push(from)
  @timelines[solver].push(point)
  proof carrying_on_needs_nothing_more(old self, self)
  proof new_point_spoils_nothing(old self, self, solver)
  @latest_attempt(solver)
}

pub fn Ledger.send(edit self, attempt: Attempt, receiver: Size) -> Message {
  require attempt.solver < @solvers.size, receiver < @solvers.size
  claim succeeds == (old self).is_current(attempt)
  claim if fails { identical(self, old self) }
  claim if succeeds {
    result.sender == attempt.solver
      and result.receiver == receiver
      and result.attempt == attempt.number
      and result.number == (old self).position(attempt.solver).sent[receiver] + 1
      and result.number == @position(attempt.solver).sent[receiver]
      and result.number == @position(attempt.solver).messages_to(receiver)
  }

  // The message is a new one, and every other stands as it did.
  claim if succeeds {
    not (old self).stands(result) and every message: Message {
      @stands(message) == (message == result or (old self).stands(message))
    }
  }

  // That one count is all that changes.
  spec was = (old self).position(attempt.solver)
  claim identical(@solvers, old @solvers) and @has_moved_only(old self, attempt.solver)
  claim @past(attempt.solver) == (old self).past(attempt.solver)
  claim @position(attempt.solver) == Point { ..was, sent: @position(attempt.solver).sent }
  claim if succeeds {
    has_one_change(@position(attempt.solver).sent, was.sent, receiver, result.number)
  }

  if not @is_current(attempt) { fail AttemptIsOver {} }
  sender = attempt.solver
  number = @position(sender).sent[receiver] + 1
  now = @timelines[sender].size - 1
  @timelines[sender][now].sent[receiver] = number
  proof carrying_on_needs_nothing_more(old self, self)
  Message { sender, receiver, number, attempt: attempt.number }
}

// Returns the message of this number that still stands. Each attempt replaces whatever the earlier
// ones sent after the point where it began.
fn Ledger.message(self, sender: Size, receiver: Size, number: Size) -> Message {
  require sender < @solvers.size, receiver < @solvers.size
  require 1 <= number <= @position(sender).messages_to(receiver)
  claim never panics
  claim result.sender == sender and result.receiver == receiver and result.number == number

  // No other attempt's message of this number stands.
  claim every attempt: Size {
    @stands(Message { sender, receiver, number, attempt }) == (attempt == result.attempt)
  }

  attempts = @solvers[sender].attempts
  index = attempts.find_last_where(sent => sent[receiver] < number)
    else panic("a solver's first attempt begins with nothing sent")
  Message { sender, receiver, number, attempt: index + 1 }
}

// Whether the sender has gone back, now or at any time since, to before it sent this message.
spec fn Ledger.is_abandoned(self, message: Message) -> Bool {
  attempts = @solvers[message.sender].attempts
  @position(message.sender).sent[message.receiver] < message.number
    or any later in message.attempt..attempts.size {
      attempts[later][message.receiver] < message.number
    }
}

// The message was sent by the attempt that it names, which began before it and had sent it by the
// time that it ended, and the sender hasn't gone back on it since.
spec fn Ledger.stands(self, message: Message) -> Bool {
  if message.sender >= @solvers.size or message.receiver >= @solvers.size { return false }
  attempts = @solvers[message.sender].attempts
  1 <= message.attempt <= attempts.size
    and attempts[message.attempt - 1][message.receiver] < message.number
    and message.number <= @position(message.sender).messages_to(message.receiver)
    and not @is_abandoned(message)
}

spec fn Ledger.has_same_messages(self, was: Ledger) -> Bool {
  every message: Message { @stands(message) == was.stands(message) }
}

// The message stands, and its receiver hasn't used it up.
spec fn Ledger.is_waiting(self, message: Message) -> Bool {
  @stands(message) and @position(message.receiver).taken_from(message.sender) < message.number
}

pub spec fn Ledger.has_same_owed(self, was: Ledger) -> Bool {
  every message: Message { @is_waiting(message) == was.is_waiting(message) }
}

// What the receiver would get if it asked now, or none if it would have to wait.
pub fn Ledger.next_delivery(self, sender: Size, receiver: Size) -> Delivery? {
  number = @position(receiver).taken_from(sender) + 1
  if number <= @position(sender).messages_to(receiver) {
    :message(@message(sender, receiver, number))
  } else if @has_finished(sender) {
    :end_of_messages
  } else {
    none
  }
}

pub fn Ledger.receive(
  edit self,
  attempt: Attempt,
  sender: Size,
  intent: Intent = :consume,
) -> Delivery? {
  require attempt.solver < @solvers.size, sender < @solvers.size
  spec had = (old self).position(attempt.solver).taken_from(sender)
  spec is_owed = had < (old self).position(sender).messages_to(attempt.solver)
  claim succeeds == (old self).is_current(attempt)
  claim if fails or result is none { identical(self, old self) }
  claim if succeeds { (result is some(:message(_))) == is_owed }
  claim if succeeds and result is some(:message(message)) {
    message.sender == sender
      and message.receiver == attempt.solver
      and message.number == had + 1
      and message.number == @position(attempt.solver).received[sender]
      and (old self).stands(message)
  }

  // A sender's end is reported once it has finished and nothing more is owed, and not before.
  claim if succeeds {
    (result is some(:end_of_messages)) == ((old self).has_finished(sender) and not is_owed)
  }

  // Seeing the end counts for more than all of the sender's messages, so it can be taken back.
  claim if succeeds and result is some(:end_of_messages) {
    @position(attempt.solver).received[sender] == @position(sender).messages_to(attempt.solver) + 1
  }

  // A message is used up just if it's delivered without a peek.
  claim if succeeds and is_owed {
    @position(attempt.solver).taken_from(sender) == if intent is :peek { had } else { had + 1 }
  }

  // A peek changes nothing that's owed, and the next receive gets the same delivery.
  claim if intent is :peek { @has_same_owed(old self) }
  claim if succeeds and intent is :peek { @next_delivery(sender, attempt.solver) == result }

  // The counts for this sender are all that change.
  spec was = (old self).position(attempt.solver)
  claim identical(@solvers, old @solvers) and @has_moved_only(old self, attempt.solver)
  claim @past(attempt.solver) == (old self).past(attempt.solver)
  claim @position(attempt.solver) == Point {
    ..was,
    received: @position(attempt.solver).received,
    peeked: @position(attempt.solver).peeked,
  }

  claim every other in 0..@solvers.size {
    if other != sender {
      @position(attempt.solver).received[other] == was.received[other]
        and @position(attempt.solver).taken_from(other) == was.taken_from(other)
    }
  }

  if not @is_current(attempt) { fail AttemptIsOver {} }
  receiver = attempt.solver
  delivery = try @next_delivery(sender, receiver)
  received = match delivery {
    :message(message) => message.number
    :end_of_messages => @position(sender).sent[receiver]
  }

  now = @timelines[receiver].size - 1
  edit position = @timelines[receiver][now]
  position.received[sender] = received
  if intent is :peek and delivery is :message(_) {
    position.peeked.push_unique(sender)
  } else {
    position.peeked.retain(other => other != sender)
  }

  proof carrying_on_needs_nothing_more(old self, self)
  delivery
}

// Records a checkpoint where the solver is now, and returns its number, which is never used again.
pub fn Ledger.save(edit self, attempt: Attempt) -> Size {
  require attempt.solver < @solvers.size
  claim succeeds == (old self).is_current(attempt)
  claim if fails { identical(self, old self) }

  // The checkpoint has the solver's present counts, and no other point or count changes.
  spec was = (old self).position(attempt.solver)
  claim @has_moved_only(old self, attempt.solver) and @position(attempt.solver) == was
  claim if succeeds {
    @past(attempt.solver)
      == (old self).past(attempt.solver) + [Point { ..was, mark: :checkpoint(result) }]
  }

  // Its number is new, so its file can't replace another checkpoint's.
  claim if succeeds {
    result == (old @solvers)[attempt.solver].checkpoints_saved + 1
      and result == @solvers[attempt.solver].checkpoints_saved
      and every point in (old @timelines)[attempt.solver] { point.mark != :checkpoint(result) }
  }

  claim every other, record in old @solvers {
    @solvers[other]
      == if other == attempt.solver {
        Solver { ..record, checkpoints_saved: @solvers[other].checkpoints_saved }
      } else {
        record
      }
  }

  // It answers this attempt's request to save, and nobody else's.
  claim every other in 0..@solvers.size {
    every number: Size {
      any_attempt = Attempt { solver: other, number }
      @is_asked(any_attempt) == ((old self).is_asked(any_attempt) and any_attempt != attempt)
    }
  }

  if not @is_current(attempt) { fail AttemptIsOver {} }
  solver = attempt.solver
  number = @solvers[solver].checkpoints_saved + 1
  checkpoint = Point { ..@position(solver), mark: :checkpoint(number) }
  now = @timelines[solver].size - 1
  @timelines[solver].insert(now, checkpoint)
  @solvers[solver].checkpoints_saved = number
  @asked.retain(other => other != attempt)
  proof carrying_on_needs_nothing_more(old self, self)
  proof new_point_spoils_nothing(old self, self, solver)
  number
}

// A solver that has finished may still be rolled back, and then send more. So its end counts as
// one last message to each peer, and a peer that has seen the end goes back with it.
pub fn Ledger.finish(edit self, attempt: Attempt) {
  require attempt.solver < @solvers.size
  claim succeeds == (old self).is_current(attempt)
  claim if succeeds { @has_finished(attempt.solver) } else { identical(self, old self) }

  // Finishing neither loses a message nor makes one up.
  claim every peer in 0..@solvers.size {
    @position(attempt.solver).messages_to(peer)
      == (old self).position(attempt.solver).messages_to(peer)
  }

  claim identical(@solvers, old @solvers) and @has_moved_only(old self, attempt.solver)
  claim @past(attempt.solver) == (old self).past(attempt.solver)
  claim @position(attempt.solver).received == (old self).position(attempt.solver).received
  claim @position(attempt.solver).peeked == (old self).position(attempt.solver).peeked

  if not @is_current(attempt) { fail AttemptIsOver {} }
  position = @position(attempt.solver)
  end = Point { ..position, mark: :end, sent: position.sent.map(count => Size(count + 1)) }
  now = @timelines[attempt.solver].size - 1
  @timelines[attempt.solver][now] = end
  proof carrying_on_needs_nothing_more(old self, self)
}
