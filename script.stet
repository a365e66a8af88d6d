// What a scripted task can do, and the flat code that scripts are compiled to.

import ./feeds { Draft, Feeds }
import ./kernel { Count, CounterId, Mode, SequencerId, TaskId, Threshold }

pub type Step =
  | advance(CounterId, Count)
  | release(CounterId)
  | take_ticket(SequencerId)
  | wait_all(List<Goal>)
  | wait_any(List<Goal>)
  | repeat(Count, List<Step>)
  | stream(Batches, List<Step>)
  | forward(CounterId)
  | block(List<Step>, List<Step>)  // A body, and a cleanup that runs even if a wait in it fails.

pub type BatchSize = Int where it >= 1

// What a stream loop reads. Batch k, from 0, has the items from `k * size + 1` to `(k + 1) * size`.
// With a sequencer, each round's k is a ticket. Without one, the task takes every batch in order.
pub data Batches { counter: CounterId, size: BatchSize, shared_by: SequencerId? = none }

// A count that a script waits for. It's `base * scale + offset`, worked out as the wait begins.
pub data Goal { counter: CounterId, base: Base, scale: Int, offset: Int }

// `round` counts the task's passes of the nearest loop, from 1. Counters never start again, so nor
// does an inner loop's round when an outer loop goes around.
// `ticket` is the latest one that the task took from that sequencer.
pub type Base = zero | round | ticket(SequencerId)

pub type ScriptError =
  | unknown_counter(CounterId)
  | unknown_sequencer(SequencerId)
  | no_choices
  | round_outside_repeat
  | ticket_not_taken(SequencerId)
  | release_in_loop(CounterId)
  | released_twice(CounterId)
  | release_before_advance(CounterId)
  | advance_after_release(CounterId)
  | stream_in_loop(CounterId)
  | forward_outside_stream(CounterId)
  | feeds_itself(CounterId)
  | sequencer_misused(SequencerId)
  | wait_in_cleanup
  | ticket_in_cleanup
  | loop_in_cleanup
  | block_in_cleanup

ScriptError is Shown {
  fn text(self) -> Text {
    match self {
      :unknown_counter(counter) => "the plan has no counter {Int(counter)}"
      :unknown_sequencer(sequencer) => "the plan has no sequencer {Int(sequencer)}"
      :no_choices => "a wait_any has no goals, so it could never be met"
      :round_outside_repeat => "a goal uses the round, but isn't inside a repeat"
      :ticket_not_taken(sequencer) =>
        "a goal uses a ticket from sequencer {Int(sequencer)} before one is taken"
      :release_in_loop(counter) => "counter {Int(counter)} is released inside a loop"
      :released_twice(counter) => "counter {Int(counter)} is released twice"
      :release_before_advance(counter) =>
        "counter {Int(counter)} is released, but no earlier step advances it"
      :advance_after_release(counter) => "counter {Int(counter)} is advanced after it's released"
      :stream_in_loop(counter) =>
        "the stream loop that reads counter {Int(counter)} is inside another loop"
      :forward_outside_stream(counter) =>
        "a forward to counter {Int(counter)} isn't inside a stream loop"
      :feeds_itself(counter) => "the stream of counter {Int(counter)} would feed itself"
      :sequencer_misused(sequencer) => "sequencer {Int(sequencer)} would share out a stream, and also be used for another counter, "
        + "another batch size or a plain ticket"
      :wait_in_cleanup => "a block's cleanup waits"
      :ticket_in_cleanup => "a block's cleanup takes a ticket"
      :loop_in_cleanup => "a block's cleanup has a loop"
      :block_in_cleanup => "a block's cleanup has another block"
    }
  }
}

// The number of a place where a run keeps a ticket, or a count of rounds or of items. Each starts
// at 0.
pub type Register = u32

// Nothing writes to this one.
const zero_register: Register = 0

// A goal, with the register that its base comes from.
pub data BoundGoal { goal: Goal, register: Register }

// Returns none if the count doesn't fit in an Int.
pub fn BoundGoal.threshold(self, registers: [Count]) -> Threshold? {
  base = i128(registers[@register]) + Int(@goal.base == :round)
  Threshold { counter: @goal.counter, count: try Int.of(base * @goal.scale + @goal.offset) }
}

// A wait's goals are `Code.goals[first..end]`. A stream loop's wait has one, its batch's last item.
pub data WaitOp { mode: Mode, first: u32, end: u32, stream: StreamId? = none }

pub type CleanupId = index of Code.cleanups

// Outside every block, there's nothing to do but exit.
const no_cleanup = CleanupId(0)

// The end of a `repeat` whose body begins at `start`. Its register counts the finished rounds.
pub data LoopOp { times: Count, start: u32, rounds: Register }

pub type StreamId = index of Code.streams

// A stream loop, whose ops are `Code.ops[start..end]`. It's in no other loop, so it only runs once.
pub data StreamLoop {
  size: BatchSize,
  start: u32,
  end: u32,
  rounds: Register,
  missing: Register,  // How many items the batch lacks, which is 0 until the stream ends.
}

pub type Op =
  | advance(CounterId, Count)
  | release(CounterId)
  | take_ticket(SequencerId, Register)
  | wait(WaitOp)
  | end_round(LoopOp)
  | forward(CounterId, StreamId)
  | end_batch(StreamId)
  | end_cleanup(CleanupId)  // A task that has failed goes on to this one, of the block around it.
  | exit

// The tasks whose scripts advance a counter, and its value if they all run to their ends. Like the
// counter itself, `total` can't pass the largest Int. It's none if a stream loop's body advances
// the counter.
pub data Supply { producers: List<TaskId> = [], total: Count? = 0 }

// A sequencer that shares out a stream has no other use, or a batch would go to nobody.
pub type SequencerUse = unused | plain_tickets | shares_out(Batches)

// An `exit` for `no_cleanup`, and then every task's script, end to end. Each ends with `exit`.
pub type Code {
  pub readonly ops: List<Op> = [:exit],
  pub readonly goals: List<BoundGoal> = [],
  pub readonly streams: List<StreamLoop> = [],
  pub readonly cleanups: List<u32> = [0],  // The op at which each begins.
  pub readonly register_count: u32 = 1,
  pub readonly starts: SideTable<TaskId, u32> = SideTable.new(),
  pub readonly supplies: SideTable<CounterId, Supply> = SideTable.new(),
  pub readonly sequencers: SideTable<SequencerId, SequencerUse> = SideTable.new(),
  feeds: Feeds = Feeds(),
  // The innermost cleanup of each wait that's in a block, by its op. As a field of WaitOp, this
  // would make every op larger, even in a plan with no block.
  wait_cleanups: Map<u32, CleanupId> = Map(),
}

pub fn Code.new() -> Code { Code {} }

pub fn Code.add_counter(edit self) -> CounterId {
  @supplies.push(Supply {})
  @feeds.add_counter()
  CounterId(@supplies.items.size - 1)
}

pub fn Code.add_sequencer(edit self) -> SequencerId {
  @sequencers.push(:unused)
  SequencerId(@sequencers.items.size - 1)
}

// The op that a task goes on from, if the wait at `op` fails.
pub fn Code.after_failure(self, op: u32) -> u32 {
  @cleanups[@wait_cleanups.get(op) else no_cleanup]
}

// The whole script is checked first, so one that's refused leaves nothing behind.
pub fn Code.add_task(edit self, script: [Step]) -> TaskId fails ScriptError {
  new_feeds = if script.any(step => step is :block(_, _)) {
    @check_script(script, outline: unblocked(script))
  } else {
    @check_script(script, outline: script)
  }

  @feeds.accept(new_feeds)
  task = TaskId(@starts.items.size)
  @starts.push(u32(@ops.size))
  var scope = Scope { task }
  @compile(script, edit scope)
  @ops.push(:exit)
  task
}

// Returns the feeds that the script would add.
fn Code.check_script(self, script: [Step], outline: [Step]) -> Draft fails ScriptError {
  var tickets = Tickets { shares: @shares_in(outline) }
  @check(script, edit tickets, :top)
  if outline.any(step => step is :release(_)) { check_releases(outline) }
  @check_feeds(outline)
}

// Writes out each block that's in no loop, as its body followed by its cleanup. That brings the
// releases and the stream loops to the top, where the checks of a whole script look for them.
fn unblocked(script: [Step]) -> List<Step> {
  var outline = List<Step>()
  add_unblocked(script, edit outline)
  outline
}

fn add_unblocked(steps: [Step], edit outline: List<Step>) {
  for step in steps {
    if step is :block(body, cleanup) {
      add_unblocked(body, edit outline)
      add_unblocked(cleanup, edit outline)
    } else {
      outline.push(step)
    }
  }
}

// The outermost loop that a step is in.
type Nesting = top | in_repeat | in_stream

// The sequencers that a script is sure to have taken from so far, and what any of its stream loops
// share out.
type Tickets { taken: Set<SequencerId> = Set(), shares: Map<SequencerId, Batches> }

// Keeps the first `held` sequencers, and forgets those that were only taken from since.
fn Tickets.forget_after(edit self, held: Size) {
  for i in reverse held..@taken.size { @taken.swap_remove(@taken.key_at(i)) }
}

// It fails if a sequencer already has another use in the plan, or in an earlier stream loop.
fn Code.shares_in(self, script: [Step]) -> Map<SequencerId, Batches> fails ScriptError {
  var shares = Map<SequencerId, Batches>()
  for step in script {
    :stream(batches, _) = step else continue
    sequencer = batches.shared_by else continue
    use = @use_of(sequencer)
    is_free = use == :unused or use == :shares_out(batches)
    if not is_free or shares.get_or_insert(sequencer, batches) != batches {
      fail :sequencer_misused(sequencer)
    }
  }

  shares
}

fn Code.use_of(self, sequencer: SequencerId) -> SequencerUse fails ScriptError {
  @sequencers.get(sequencer) else fail :unknown_sequencer(sequencer)
}

fn Code.check(self, steps: [Step], edit tickets: Tickets, nesting: Nesting) fails ScriptError {
  for step in steps {
    match step {
      :advance(counter, _) => @check_counter(counter)
      :release(counter) => {
        @check_counter(counter)
        if nesting is not :top { fail :release_in_loop(counter) }
      }
      :take_ticket(sequencer) => {
        if @use_of(sequencer) is :shares_out(_) or tickets.shares.has(sequencer) {
          fail :sequencer_misused(sequencer)
        }

        tickets.taken.add(sequencer)
      }
      :wait_any([]) => fail :no_choices
      :wait_all(goals) | :wait_any(goals) => for goal in goals {
        @check_counter(goal.counter)
        if goal.base is :round and nesting is :top { fail :round_outside_repeat }
        if goal.base is :ticket(source) and not tickets.taken.has(source) {
          fail :ticket_not_taken(source)
        }
      }
      :repeat(times, body) => {
        held = tickets.taken.size
        @check(body, edit tickets, if nesting is :top { :in_repeat } else { nesting })
        if times == 0 { tickets.forget_after(held) }
      }
      :stream(batches, body) => {
        @check_counter(batches.counter)
        if nesting is not :top { fail :stream_in_loop(batches.counter) }
        if batches.shared_by is some(sequencer) { tickets.taken.add(sequencer) }

        // A shared loop takes its own ticket even if there's no batch, but the body may never run.
        held = tickets.taken.size
        @check(body, edit tickets, :in_stream)
        tickets.forget_after(held)
      }
      :forward(counter) => {
        @check_counter(counter)
        if nesting is not :in_stream { fail :forward_outside_stream(counter) }
      }
      :block(body, cleanup) => {
        @check(body, edit tickets, nesting)
        check_cleanup(cleanup)
        @check(cleanup, edit tickets, nesting)
      }
    }
  }
}

fn check_cleanup(cleanup: [Step]) fails ScriptError {
  for step in cleanup {
    match step {
      :advance(_, _) | :forward(_) | :release(_) => {}
      :wait_all(_) | :wait_any(_) => fail :wait_in_cleanup
      :take_ticket(_) => fail :ticket_in_cleanup
      :repeat(_, _) | :stream(_, _) => fail :loop_in_cleanup
      :block(_, _) => fail :block_in_cleanup
    }
  }
}

fn Code.check_counter(self, counter: CounterId) fails ScriptError {
  if @supplies.get(counter) is none { fail :unknown_counter(counter) }
}

// Each release has to come once, and after all of its counter's advances. None is inside a loop.
fn check_releases(script: [Step]) fails ScriptError {
  var advanced = Set<CounterId>(), released = Set<CounterId>()
  for step in script {
    if step is :release(counter) {
      if not advanced.has(counter) { fail :release_before_advance(counter) }
      if not released.add(counter) { fail :released_twice(counter) }
    }

    for counter in step.outputs() {
      if released.has(counter) { fail :advance_after_release(counter) }
      advanced.add(counter)
    }
  }
}

fn Code.check_feeds(self, script: [Step]) -> Draft fails ScriptError {
  var draft = Draft()
  for step in script {
    :stream(batches, _) = step else continue
    if not draft.add_loop(@feeds, batches.counter, step.outputs()) {
      fail :feeds_itself(batches.counter)
    }
  }

  draft
}

// The counters that a step advances, even in a loop that never runs.
fn Step.outputs(self) -> List<CounterId> {
  var outputs = List<CounterId>()
  @add_outputs(edit outputs)
  outputs
}

fn Step.add_outputs(self, edit outputs: List<CounterId>) {
  match self {
    :advance(counter, _) | :forward(counter) => outputs.push(counter)
    :repeat(_, body) | :stream(_, body) => for step in body { step.add_outputs(edit outputs) }
    :block(body, cleanup) => {
      for step in body { step.add_outputs(edit outputs) }
      for step in cleanup { step.add_outputs(edit outputs) }
    }
    :release(_) | :take_ticket(_) | :wait_all(_) | :wait_any(_) => {}
  }
}

// What a step can refer to.
type Scope {
  task: TaskId,
  rounds: Register? = none,
  stream: StreamId? = none,
  cleanup: CleanupId = no_cleanup,
  passes: Count = 1,  // How many times the repeats around the step run it, up to the largest Int.
  tickets: Map<SequencerId, Register> = Map(),
}

fn Scope.register_of(self, base: Base) -> Register? {
  match base {
    :zero => zero_register
    :round => @rounds
    :ticket(sequencer) => @tickets.get(sequencer)
  }
}

fn Code.compile(edit self, steps: [Step], edit scope: Scope) {
  for step in steps {
    match step {
      :advance(counter, amount) => {
        @supplies[counter].add(
          scope.task,
          if scope.stream is none { amount.saturating_mul(scope.passes) } else { none },
        )
        @ops.push(:advance(counter, amount))
      }
      :release(counter) => @ops.push(:release(counter))
      :take_ticket(sequencer) => {
        @sequencers[sequencer] = :plain_tickets
        @compile_ticket(sequencer, edit scope)
      }
      :wait_all(goals) => @ops.push(:wait(@compile_wait(:all_of, goals, scope)))
      :wait_any(goals) => @ops.push(:wait(@compile_wait(:any_of, goals, scope)))
      :repeat(times, body) => @compile_repeat(times, body, edit scope)
      :stream(batches, body) => @compile_stream(batches, body, edit scope)
      :forward(counter) => {
        @supplies[counter].add(scope.task, none)
        @ops.push(:forward(counter, scope.stream else panic("the script was checked")))
      }
      // An `end_cleanup` would keep a `repeat` with nothing to do from being left out.
      :block(body, []) => @compile(body, edit scope)
      :block(body, cleanup) => {
        @compile_block_body(body, edit scope)
        @compile(cleanup, edit scope)
        @ops.push(:end_cleanup(scope.cleanup))
      }
    }
  }
}

// The amount is none if it depends on the length of a stream.
fn Supply.add(edit self, task: TaskId, amount: Count?) {
  if @producers.last() != task { @producers.push(task) }
  @total = if @total is some(total) and amount is some(more) {
    total.saturating_add(more)
  } else {
    none
  }
}

fn Code.compile_ticket(edit self, sequencer: SequencerId, edit scope: Scope) {
  register = scope.tickets.get_or_insert_by(sequencer, () => @add_register())
  @ops.push(:take_ticket(sequencer, register))
}

fn Code.compile_wait(edit self, mode: Mode, goals: [Goal], scope: Scope) -> WaitOp {
  first = u32(@goals.size)
  for goal in goals {
    register = scope.register_of(goal.base) else panic("the script was checked")
    @goals.push(BoundGoal { goal, register })
  }

  // A wait in a `repeat` of 0 is left out, and a later one may take its place.
  if scope.cleanup != no_cleanup and scope.passes > 0 {
    @wait_cleanups[u32(@ops.size)] = scope.cleanup
  }

  WaitOp { mode, first, end: u32(@goals.size) }
}

fn Code.compile_repeat(edit self, times: Count, body: [Step], edit scope: Scope) {
  start = u32(@ops.size)
  rounds = @add_register()
  outer_rounds = replace(edit scope.rounds, rounds)
  outer_passes = replace(edit scope.passes, scope.passes.saturating_mul(times))
  @compile(body, edit scope)
  scope.rounds = outer_rounds
  scope.passes = outer_passes

  // A body that never runs was still compiled, since its advances make the task a producer.
  if times == 0 { @ops.truncate(start) }
  if @ops.size > start { @ops.push(:end_round(LoopOp { times, start, rounds })) }
}

fn Code.compile_stream(edit self, batches: Batches, body: [Step], edit scope: Scope) {
  stream = StreamId(@streams.size)
  start = u32(@ops.size)
  rounds = @add_register()
  scope.rounds = rounds
  scope.stream = stream

  if batches.shared_by is some(sequencer) {
    @sequencers[sequencer] = :shares_out(batches)
    @compile_ticket(sequencer, edit scope)
  }

  @ops.push(:wait(WaitOp { ..@compile_wait(:all_of, [batches.last_item()], scope), stream }))
  @compile(body, edit scope)
  @ops.push(:end_batch(stream))

  scope.rounds = none
  scope.stream = none
  missing = @add_register()
  @streams.push(StreamLoop { size: batches.size, start, end: u32(@ops.size), rounds, missing })
}

// Compiles the body of a block whose cleanup will come next. Its waits refer to that cleanup before
// it's known where that begins.
fn Code.compile_block_body(edit self, body: [Step], edit scope: Scope) {
  cleanup = CleanupId(@cleanups.size)
  @cleanups.push(0)
  outer = replace(edit scope.cleanup, cleanup)
  @compile(body, edit scope)
  scope.cleanup = outer
  @cleanups[cleanup] = u32(@ops.size)
}

// Tickets count from 0, and rounds from 1.
fn Batches.last_item(self) -> Goal {
  match @shared_by {
    some(sequencer) => Goal {
      counter: @counter,
      base: :ticket(sequencer),
      scale: @size,
      offset: @size,
    }
    none => Goal { counter: @counter, base: :round, scale: @size, offset: 0 }
  }
}

fn Code.add_register(edit self) -> Register {
  @register_count += 1
  @register_count - 1
}
