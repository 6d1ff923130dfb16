// Compares the ledger with a model that has no counts and no search. The model keeps a diary for
// each solver, gives everything that's sent a stamp of its own, and tries every way to go back.
import random
import ./ledger { Attempt, AttemptIsOver, Goal, Intent, Ledger, Message, Name, Verdict }
import ./line { Mark }

pub type Entry =
  | sent(peer: Size, stamp: Int)
  | got(peer: Size, stamp: Int)
  | peeked(peer: Size, stamp: Int)
  | saved(Size)
  | asked  // This stands for all that the solver had computed when it was asked to save.
  | ended(stamp: Int)
  | saw_end(peer: Size, stamp: Int)

// A request to secure the group. `work` is how long each diary was, and `lost` has the solvers
// whose diaries have since been cut shorter than that.
type Request {
  goals: List<Goal>,
  work: List<Size>,
  lost: Set<Size> = Set(),
  was_secured: Bool = false,
}

pub type Model {
  pub diaries: List<List<Entry>>,
  running: Map<Size, Attempt> = Map(),
  past_attempts: List<Attempt> = [],
  done: Set<Size> = Set(),
  stamps: Int = 0,
  message_files: Map<Message, Int> = Map(),  // Each holds a stamp.
  cleared_files: Set<Message> = Set(),
  has_ignored_advice: Bool = false,
  requests: List<Request> = [],
}

pub fn Model.new(solvers: Size) -> Model { Model { diaries: List.filled(solvers, List<Entry>()) } }

// How much of its diary a solver could keep.
fn Model.choices(self, solver: Size, crashed: [Size]) -> List<Size> {
  var choices: List<Size> = [0]
  for at, entry in @diaries[solver] {
    if entry is :saved(_) | :ended(_) { choices.push(at + 1) }
  }

  if not crashed.has(solver) { choices.push(@diaries[solver].size) }
  choices
}

// `kept` may be for just the first few solvers, and then the others aren't looked at.
fn Model.is_consistent(self, kept: [Size]) -> Bool {
  every solver, size in kept {
    @diaries[solver][..size].all(entry => match entry {
      :got(peer, stamp) | :peeked(peer, stamp) if peer < kept.size =>
        @diaries[peer][..kept[peer]].has(:sent(solver, stamp))
      :saw_end(peer, stamp) if peer < kept.size => @diaries[peer][..kept[peer]].has(:ended(stamp))
      else => true
    })
  }
}

// The most that each solver keeps in any consistent choice.
pub fn Model.most_kept(self, crashed: [Size]) -> List<Size> {
  var ways: List<List<Size>> = [[]]
  for solver in 0..@diaries.size {
    choices = @choices(solver, crashed)
    ways = ways.flat_map(way => choices.map(size => way + [size]))
    ways.retain(way => @is_consistent(way))
  }

  List.filled_by(@diaries.size, solver => {
    ways.map(way => way[solver]).max() else panic("everyone can go back to the beginning")
  })
}

// What each solver would keep after each one's crash.
pub fn Model.outcomes(self) -> List<List<Size>> {
  List.filled_by(@diaries.size, crashed => @most_kept([crashed]))
}

fn Model.stop(edit self, solver: Size) {
  if @running.swap_remove(solver) is some(attempt) { @past_attempts.push(attempt) }
}

fn Model.crash(edit self, crashed: [Size]) {
  kept = @most_kept(crashed)
  expect @is_consistent(kept)
  for solver in 0..@diaries.size {
    if crashed.has(solver) or kept[solver] < @diaries[solver].size { @stop(solver) }
    @diaries[solver].truncate(kept[solver])
    for edit request in @requests {
      if kept[solver] < request.work[solver] { request.lost.add(solver) }
    }
  }
}

fn Model.mark(self, solver: Size) -> Mark {
  if @running.has(solver) { return :unsaved }
  match @diaries[solver].last() else return :beginning {
    :saved(number) => :checkpoint(number)
    :ended(_) => :end
    else => panic("a solver that isn't running is at a saved point")
  }
}

// What a solver should write in its diary when it next asks a peer for a message.
pub fn Model.next_news(self, solver: Size, peer: Size) -> Entry? {
  for entry in @diaries[peer] {
    if entry is :sent(to, stamp) and to == solver and not @diaries[solver].has(:got(peer, stamp)) {
      return :got(peer, stamp)
    }

    if entry is :ended(stamp) { return :saw_end(peer, stamp) }
  }

  none
}

// Whether some running solver's crash would cost that solver more, once this one had its next news.
pub fn Model.would_spoil(self, solver: Size, peer: Size) -> Bool {
  var after = copy self
  after.diaries[solver].push(@next_news(solver, peer) else return false)
  any other in 0..@diaries.size {
    @diaries[other].last() is not some(:ended(_))
      and after.most_kept([other])[other] < @most_kept([other])[other]
  }
}

// How much of its diary a solver had written when it last saved. After a rollback, that's the
// checkpoint that it resumed from.
fn Model.last_saved(self, solver: Size) -> Int {
  @diaries[solver].find_last_where(entry => entry is :saved(_)).map(at => at + 1) else 0
}

fn Model.ask(edit self, edit real: Ledger) {
  for solver, _ in @running { @diaries[solver].push(:asked) }
  @requests.push(Request { goals: real.ask_to_save(), work: @diaries.map(diary => diary.size) })
}

// A rollback cuts a diary off at a save, so a later attempt isn't asked.
fn Model.is_asked(self, solver: Size) -> Bool {
  @running.has(solver) and @diaries[solver][@last_saved(solver)..].has(:asked)
}

fn Model.compare_verdicts(edit self, real: Ledger) {
  if @requests.is_empty() { return }
  everyone = List.filled_by(@diaries.size, solver => Size(solver))
  worst = @most_kept(everyone)
  for edit request in @requests {
    at_risk = everyone.filter(solver => worst[solver] < request.work[solver])
    expected: Verdict = if not request.lost.is_empty() {
      :lost(request.lost.keys().sorted())
    } else if not at_risk.is_empty() {
      :at_risk(at_risk)
    } else {
      :secured
    }

    expect real.verdict(request.goals) == expected
    if request.was_secured { expect expected is :secured }
    request.was_secured = expected is :secured
  }
}

type GroupSize = Size where 1 <= it <= 6
type Who = Size where it < 6  // In a smaller group, these wrap round.
type Action = send(Who) | receive(Who, Intent) | receive_or_save(Who, Intent) | save | finish
type Step = act(Who, Action) | crash(List<Who>) | clear | secure

fn Model.act(edit self, edit real: Ledger, solver: Size, action: Action) {
  if @mark(solver) is :end { return }
  if not @running.has(solver) { @running[solver] = real.start(solver) }
  attempt = @running[solver]
  @stamps += 1
  match action {
    :send(who) => {
      peer = who % @diaries.size
      message = real.send(attempt, peer)
      expect not @message_files.has(message)
      @message_files[message] = @stamps
      @diaries[solver].push(:sent(peer, @stamps))
    }
    :receive(who, intent) => {
      peer = who % @diaries.size
      news = @next_news(solver, peer)
      would_spoil = real.would_spoil(attempt, peer)
      expect would_spoil == @would_spoil(solver, peer)
      if would_spoil { @has_ignored_advice = true }
      match real.receive(attempt, peer, intent) {
        some(:message(message)) => {
          expect news == :got(peer, @message_files[message])
          expect not @cleared_files.has(message)
        }
        some(:end_of_messages) => expect news is some(:saw_end(_, _))
        none => expect news is none
      }

      match news {
        some(:got(_, stamp)) if intent is :peek => @diaries[solver].push(:peeked(peer, stamp))
        some(entry) => @diaries[solver].push(entry)
        none => {}
      }
    }
    :receive_or_save(who, intent) => {
      peer = who % @diaries.size
      should_save = real.should_save(attempt, peer)
      expect should_save == (@is_asked(solver) or @would_spoil(solver, peer))
      if should_save {
        @act(edit real, solver, :save)
        expect not real.should_save(attempt, peer)
      }

      @act(edit real, solver, :receive(who, intent))
    }
    :save => @diaries[solver].push(:saved(real.save(attempt)))
    :finish => {
      real.finish(attempt)
      @diaries[solver].push(:ended(@stamps))
      @stop(solver)
    }
  }
}

// Clears the real ledger and the message files. The diaries forget nothing, so a later step finds
// out if too much went.
fn Model.clear(edit self, edit real: Ledger) {
  real.clear_unneeded()
  needed = real.needed_messages()
  for message, _ in @message_files {
    if not needed.has(message) { @cleared_files.add(message) }
  }

  outcomes = @outcomes()
  for message, stamp in @message_files {
    (sender, receiver) = (message.sender, message.receiver)
    may_be_owed = (outcomes + [@most_kept([])]).any(kept => {
      @diaries[sender][..kept[sender]].has(:sent(receiver, stamp))
        and not @diaries[receiver][..kept[receiver]].has(:got(sender, stamp))
    })

    is_done = outcomes.all(kept => @diaries[receiver][..kept[receiver]].last() is some(:ended(_)))
    expect needed.has(message) == (may_be_owed and not is_done)
  }

  for solver, timeline in real.timelines {
    for point in timeline {
      :checkpoint(number) = point.mark else continue
      at = @diaries[solver].find(:saved(number)) else panic("an abandoned checkpoint was kept")
      expect outcomes.any(kept => kept[solver] == at + 1)
    }
  }
}

fn compare(size: GroupSize, steps: [Step]) {
  var model = Model(size), real = Ledger.new(List.filled_by(size, solver => Name("s{solver}")))
  for step in steps {
    match step {
      :act(solver, action) => model.act(edit real, solver % size, action)
      :clear => model.clear(edit real)
      :secure => model.ask(edit real)
      :crash(solvers) => {
        crashed = solvers.map(solver => Size(solver % size))
        real.recover(crashed)
        model.crash(crashed)
      }
    }

    for solver in 0..size {
      expect real.position(solver).mark == model.mark(solver)
      if real.is_done(solver) { model.done.add(solver) }
      if model.done.has(solver) { expect model.mark(solver) is :end }
      expect real.is_asked(real.latest_attempt(solver)) == model.is_asked(solver)
    }

    model.compare_verdicts(real)
    for solver, _ in model.running {
      if model.has_ignored_advice { break }
      expect model.most_kept([solver])[solver] == model.last_saved(solver)
    }

    for attempt in model.past_attempts { expect real.save(attempt) fails AttemptIsOver {} }
  }
}

test "the ledger agrees with the model" (steps: List<Step>) { compare(3, steps) }

test "the ledger agrees with the model in a group of any size" (
  size: GroupSize,
  steps: List<Step>,
) {
  compare(size, steps)
}

// Generated steps crash and finish too often for a rollback to spread far.
fn long_run(size: GroupSize, seed: u64) -> List<Step> {
  var rng = random.new(seed)
  List.filled_by(120, _ => {
    (solver, peer) = (Who(rng.below(size)), Who(rng.below(size)))
    match rng.below(100) {
      0..=29 => Step.act(solver, :send(peer))
      30..=71 => :act(solver, :receive(peer, :consume))
      72..=79 => :clear
      80..=94 => :act(solver, :save)
      95 => :act(solver, :finish)
      else => :crash([solver, peer])
    }
  })
}

test "the ledger agrees with the model in long runs with few crashes" (seed: u64) {
  compare(3, long_run(3, seed))
}

test "the ledger agrees with the model in long runs of any size of group" (
  size: GroupSize,
  seed: u64,
) {
  compare(size, long_run(size, seed))
}

fn with_offers(steps: [Step]) -> List<Step> {
  steps.map(step => match step {
    :act(solver, :receive(peer, intent)) => Step.act(solver, :receive_or_save(peer, intent))
    else => step
  })
}

test "solvers that all offer to save never go back past their own last checkpoints" (
  size: GroupSize,
  seed: u64,
) {
  compare(size, with_offers(long_run(size, seed)))
}

test "requests to secure the group are judged as the model judges them" (
  size: GroupSize,
  seed: u64,
) {
  var rng = random.new(seed), steps = long_run(size, seed)
  for _ in 0..6 { steps.insert(rng.below(steps.size), :secure) }
  compare(size, steps)
}

test "the ledger agrees with the model in long runs where half the receives are peeks" (
  size: GroupSize,
  seed: u64,
  all_offer: Bool,
) {
  var rng = random.new(seed), steps = long_run(size, seed)
  for edit step in steps {
    :act(solver, :receive(peer, _)) = step else continue
    if rng.below(2) == 0 { step = :act(solver, :receive(peer, :peek)) }
  }

  steps.insert(rng.below(steps.size), :secure)
  compare(size, if all_offer { with_offers(steps) } else { steps })
}
