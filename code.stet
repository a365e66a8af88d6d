// The flat code that scripts are compiled to, and that the scheduler runs.

part compiler

import ./kernel { Count, CounterId, Mode, SequencerId, TaskId, Threshold }
import ./script { Base, BatchSize, Batches, Goal, Step }

// The number of a place where a run keeps a ticket, or a count of rounds or of items. Each starts
// at 0.
pub type Register = u32

// Nothing writes to this one.
const zero_register: Register = 0

// A goal, with the register that its base comes from.
pub data BoundGoal { goal: Goal, register: Register }

// Returns none if the count doesn't fit in an Int.
pub fn BoundGoal.threshold(self, registers: [Count]) -> Threshold? {
  // A loop's register counts the rounds that are finished, so the current round is one more.
  base = i128(registers[@register]) + Int(@goal.base == :round)
  Threshold { counter: @goal.counter, count: try Int.of(base * @goal.scale + @goal.offset) }
}

// A wait's goals are `Code.goals[first..end]`. A stream loop's wait has one, its batch's last item.
pub data WaitOp { mode: Mode, first: u32, end: u32, stream: StreamId? = none }

pub type CleanupId = index of Code.cleanups

// Outside every block, there's nothing to do but exit.
const no_cleanup = CleanupId(0)

// The end of a `repeat` whose body begins at `start`. Its register counts the finished rounds.
pub data RepeatOp { times: Count, start: u32, rounds: Register }

pub type StreamId = index of Code.streams

// A stream loop, whose ops are `Code.ops[start..end]`. It's in no other loop, so it only runs once.
pub data StreamLoop {
  size: BatchSize,
  start: u32,
  end: u32,
  rounds: Register,
  missing: Register,  // How many items the batch lacks, which is 0 until the stream ends.
}

pub type Op =
  | advance(CounterId, Count)
  | release(CounterId)
  | take_ticket(SequencerId, Register)
  | wait(WaitOp)
  | end_repeat(RepeatOp)
  | forward(CounterId, StreamId)
  | end_batch(StreamId)
  | end_cleanup(CleanupId)  // A task that has failed goes on to this one, of the block around it.
  | exit

// The tasks whose scripts advance a counter, and its value if they all run to their ends. Like the
// counter itself, `total` can't pass the largest Int. It's none if a stream loop's body advances
// the counter.
pub data Supply { producers: List<TaskId> = [], total: Count? = 0 }

// A sequencer that shares out a stream has no other use, or a batch would go to nobody.
pub type SequencerUse = unused | plain_tickets | shares_out(Batches)

// An `exit` for `no_cleanup`, and then every task's script, end to end. Each ends with `exit`.
pub type Code {
  pub readonly ops: List<Op> = [:exit],
  pub readonly goals: List<BoundGoal> = [],
  pub readonly streams: List<StreamLoop> = [],
  pub readonly cleanups: List<u32> = [0],  // The op at which each begins.
  pub readonly register_count: u32 = 1,
  pub readonly starts: SideTable<TaskId, u32> = SideTable.new(),
  pub readonly supplies: SideTable<CounterId, Supply> = SideTable.new(),
  pub readonly sequencers: SideTable<SequencerId, SequencerUse> = SideTable.new(),
  // The innermost cleanup of each wait that's in a block, by its op. As a field of WaitOp, this
  // would make every op larger, even in a plan with no block.
  wait_cleanups: Map<u32, CleanupId> = Map(),
}

pub fn Code.new() -> Code { Code {} }

pub fn Code.add_counter(edit self) -> CounterId {
  @supplies.push(Supply {})
  CounterId(@supplies.items.size - 1)
}

pub fn Code.add_sequencer(edit self) -> SequencerId {
  @sequencers.push(:unused)
  SequencerId(@sequencers.items.size - 1)
}

// The op that a task goes on from, if the wait at `op` fails.
pub fn Code.after_failure(self, op: u32) -> u32 {
  @cleanups[@wait_cleanups.get(op) else no_cleanup]
}
