// The flat code that scripts are compiled to, and that the scheduler runs.

part compiler

import ./feeds { Draft, Feeds }
import ./kernel { Count, CounterId, Mode, SequencerId, TaskId, Threshold }
import ./script { Base, BatchSize, Batches, Goal, ScriptError, Step }

// The number of a place where a run keeps a ticket, or a count of rounds or of items. Each starts
// at 0.
pub type Register = u32

// Nothing writes to this one.
const zero_register: Register = 0

// A goal, with the register that its base comes from.
pub data BoundGoal { goal: Goal, register: Register }

// Returns none if the count doesn't fit in an Int.
pub fn BoundGoal.threshold(self, registers: [Count]) -> Threshold? {
  base = i128(registers[@register]) + Int(@goal.base == :round)
  Threshold { counter: @goal.counter, count: try Int.of(base * @goal.scale + @goal.offset) }
}

// A wait's goals are `Code.goals[first..end]`. A stream loop's wait has one, its batch's last item.
pub data WaitOp { mode: Mode, first: u32, end: u32, stream: StreamId? = none }

pub type CleanupId = index of Code.cleanups

// Outside every block, there's nothing to do but exit.
const no_cleanup = CleanupId(0)

// The end of a `repeat` whose body begins at `start`. Its register counts the finished rounds.
pub data LoopOp { times: Count, start: u32, rounds: Register }

pub type StreamId = index of Code.streams

// A stream loop, whose ops are `Code.ops[start..end]`. It's in no other loop, so it only runs once.
pub data StreamLoop {
  size: BatchSize,
  start: u32,
  end: u32,
  rounds: Register,
  missing: Register,  // How many items the batch lacks, which is 0 until the stream ends.
}

pub type Op =
  | advance(CounterId, Count)
  | release(CounterId)
  | take_ticket(SequencerId, Register)
  | wait(WaitOp)
  | end_round(LoopOp)
  | forward(CounterId, StreamId)
  | end_batch(StreamId)
  | end_cleanup(CleanupId)  // A task that has failed goes on to this one, of the block around it.
  | exit

// The tasks whose scripts advance a counter, and its value if they all run to their ends. Like the
// counter itself, `total` can't pass the largest Int. It's none if a stream loop's body advances
// the counter.
pub data Supply { producers: List<TaskId> = [], total: Count? = 0 }

// A sequencer that shares out a stream has no other use, or a batch would go to nobody.
pub type SequencerUse = unused | plain_tickets | shares_out(Batches)

// An `exit` for `no_cleanup`, and then every task's script, end to end. Each ends with `exit`.
pub type Code {
  pub readonly ops: List<Op> = [:exit],
  pub readonly goals: List<BoundGoal> = [],
  pub readonly streams: List<StreamLoop> = [],
  pub readonly cleanups: List<u32> = [0],  // The op at which each begins.
  pub readonly register_count: u32 = 1,
  pub readonly starts: SideTable<TaskId, u32> = SideTable.new(),
  pub readonly supplies: SideTable<CounterId, Supply> = SideTable.new(),
  pub readonly sequencers: SideTable<SequencerId, SequencerUse> = SideTable.new(),
  feeds: Feeds = Feeds(),
  // The innermost cleanup of each wait that's in a block, by its op. As a field of WaitOp, this
  // would make every op larger, even in a plan with no block.
  wait_cleanups: Map<u32, CleanupId> = Map(),
}

pub fn Code.new() -> Code { Code {} }

pub fn Code.add_counter(edit self) -> CounterId {
  @supplies.push(Supply {})
  @feeds.add_counter()
  CounterId(@supplies.items.size - 1)
}

pub fn Code.add_sequencer(edit self) -> SequencerId {
  @sequencers.push(:unused)
  SequencerId(@sequencers.items.size - 1)
}

// The op that a task goes on from, if the wait at `op` fails.
pub fn Code.after_failure(self, op: u32) -> u32 {
  @cleanups[@wait_cleanups.get(op) else no_cleanup]
}

// The whole script is checked first, so one that's refused leaves nothing behind.
pub fn Code.add_task(edit self, script: [Step]) -> TaskId fails ScriptError {
  new_feeds = if script.any(step => step is :block(_, _)) {
    @check_script(script, outline: unblocked(script))
  } else {
    @check_script(script, outline: script)
  }

  @feeds.accept(new_feeds)
  task = TaskId(@starts.items.size)
  @starts.push(u32(@ops.size))
  var scope = Scope { task }
  @compile(script, edit scope)
  @ops.push(:exit)
  task
}

// Returns the feeds that the script would add.
fn Code.check_script(self, script: [Step], outline: [Step]) -> Draft fails ScriptError {
  var tickets = Tickets { shares: @shares_in(outline) }
  @check(script, edit tickets, :top)
  if outline.any(step => step is :release(_)) { check_releases(outline) }
  @check_feeds(outline)
}

// Writes out each block that's in no loop, as its body followed by its cleanup. That brings the
// releases and the stream loops to the top, where the checks of a whole script look for them.
fn unblocked(script: [Step]) -> List<Step> {
  var outline = List<Step>()
  add_unblocked(script, edit outline)
  outline
}

fn add_unblocked(steps: [Step], edit outline: List<Step>) {
  for step in steps {
    if step is :block(body, cleanup) {
      add_unblocked(body, edit outline)
      add_unblocked(cleanup, edit outline)
    } else {
      outline.push(step)
    }
  }
}

// The outermost loop that a step is in.
type Nesting = top | in_repeat | in_stream

// The sequencers that a script is sure to have taken from so far, and what any of its stream loops
// share out.
type Tickets { taken: Set<SequencerId> = Set(), shares: Map<SequencerId, Batches> }

// Keeps the first `held` sequencers, and forgets those that were only taken from since.
fn Tickets.forget_after(edit self, held: Size) {
  for i in reverse held..@taken.size { @taken.swap_remove(@taken.key_at(i)) }
}

// It fails if a sequencer already has another use in the plan, or in an earlier stream loop.
fn Code.shares_in(self, script: [Step]) -> Map<SequencerId, Batches> fails ScriptError {
  var shares = Map<SequencerId, Batches>()
  for step in script {
    :stream(batches, _) = step else continue
    sequencer = batches.shared_by else continue
    use = @use_of(sequencer)
    is_free = use == :unused or use == :shares_out(batches)
    if not is_free or shares.get_or_insert(sequencer, batches) != batches {
      fail :sequencer_misused(sequencer)
    }
  }

  shares
}

fn Code.use_of(self, sequencer: SequencerId) -> SequencerUse fails ScriptError {
  @sequencers.get(sequencer) else fail :unknown_sequencer(sequencer)
}

fn Code.check(self, steps: [Step], edit tickets: Tickets, nesting: Nesting) fails ScriptError {
  for step in steps {
    match step {
      :advance(counter, _) => @check_counter(counter)
      :release(counter) => {
        @check_counter(counter)
        if nesting is not :top { fail :release_in_loop(counter) }
      }
      :take_ticket(sequencer) => {
        if @use_of(sequencer) is :shares_out(_) or tickets.shares.has(sequencer) {
          fail :sequencer_misused(sequencer)
        }

        tickets.taken.add(sequencer)
      }
      :wait_any([]) => fail :no_choices
      :wait_all(goals) | :wait_any(goals) => for goal in goals {
        @check_counter(goal.counter)
        if goal.base is :round and nesting is :top { fail :round_outside_repeat }
        if goal.base is :ticket(source) and not tickets.taken.has(source) {
          fail :ticket_not_taken(source)
        }
      }
      :repeat(times, body) => {
        held = tickets.taken.size
        @check(body, edit tickets, if nesting is :top { :in_repeat } else { nesting })
        if times == 0 { tickets.forget_after(held) }
      }
      :stream(batches, body) => {
        @check_counter(batches.counter)
        if nesting is not :top { fail :stream_in_loop(batches.counter) }
        if batches.shared_by is some(sequencer) { tickets.taken.add(sequencer) }

        // A shared loop takes its own ticket even if there's no batch, but the body may never run.
        held = tickets.taken.size
        @check(body, edit tickets, :in_stream)
        tickets.forget_after(held)
      }
      :forward(counter) => {
        @check_counter(counter)
        if nesting is not :in_stream { fail :forward_outside_stream(counter) }
      }
      :block(body, cleanup) => {
        @check(body, edit tickets, nesting)
        check_cleanup(cleanup)
        @check(cleanup, edit tickets, nesting)
      }
    }
  }
}

fn check_cleanup(cleanup: [Step]) fails ScriptError {
  for step in cleanup {
    match step {
      :advance(_, _) | :forward(_) | :release(_) => {}
      :wait_all(_) | :wait_any(_) => fail :wait_in_cleanup
      :take_ticket(_) => fail :ticket_in_cleanup
      :repeat(_, _) | :stream(_, _) => fail :loop_in_cleanup
      :block(_, _) => fail :block_in_cleanup
    }
  }
}

fn Code.check_counter(self, counter: CounterId) fails ScriptError {
  if @supplies.get(counter) is none { fail :unknown_counter(counter) }
}

// Each release has to come once, and after all of its counter's advances. None is inside a loop.
fn check_releases(script: [Step]) fails ScriptError {
  var advanced = Set<CounterId>(), released = Set<CounterId>()
  for step in script {
    if step is :release(counter) {
      if not advanced.has(counter) { fail :release_before_advance(counter) }
      if not released.add(counter) { fail :released_twice(counter) }
    }

    for counter in outputs_of(step) {
      if released.has(counter) { fail :advance_after_release(counter) }
      advanced.add(counter)
    }
  }
}

fn Code.check_feeds(self, script: [Step]) -> Draft fails ScriptError {
  var draft = Draft()
  for step in script {
    :stream(batches, _) = step else continue
    if not draft.add_loop(@feeds, batches.counter, outputs_of(step)) {
      fail :feeds_itself(batches.counter)
    }
  }

  draft
}

// The counters that a step advances, even in a loop that never runs.
fn outputs_of(step: Step) -> List<CounterId> {
  var outputs = List<CounterId>()
  add_outputs(step, edit outputs)
  outputs
}

fn add_outputs(step: Step, edit outputs: List<CounterId>) {
  match step {
    :advance(counter, _) | :forward(counter) => outputs.push(counter)
    :repeat(_, body) | :stream(_, body) => for inner in body { add_outputs(inner, edit outputs) }
    :block(body, cleanup) => {
      for inner in body { add_outputs(inner, edit outputs) }
      for inner in cleanup { add_outputs(inner, edit outputs) }
    }
    :release(_) | :take_ticket(_) | :wait_all(_) | :wait_any(_) => {}
  }
}
