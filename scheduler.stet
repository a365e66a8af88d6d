// Runs compiled scripts on a kernel, in turns, until no task can run.

import ./code { BoundGoal, CleanupId, Code, LoopOp, Register, StreamLoop, WaitOp }
import ./kernel { Count, CounterId, Kernel, SequencerId, TaskId, Threshold }
import ./report { Action, Event, Outcome }

pub type TurnLength = Int where it >= 1

pub data Options {
  // How many steps a task takes before the next one has a turn, unless it blocks or exits first.
  steps_per_turn: TurnLength = 1,

  // Without a schedule, a run's memory doesn't grow with its length.
  keeps_schedule: Bool = true,
}

// A task's script took a counter, or a goal for it, outside the range of an Int.
pub data Overflow { task: TaskId, counter: CounterId }

Overflow is Shown {
  fn text(self) -> Text {
    "task {Int(@task)} needs a count of counter {Int(@counter)} that doesn't fit in an Int"
  }
}

// How far a task has got, and the op of its failed wait, if it has one.
type Progress { next_op: u32, failed_op: u32? = none }

fn Progress.has_failed(self) -> Bool { @failed_op is not none }

pub type Scheduler {
  options: Options,
  pub readonly kernel: Kernel,
  progress: SideTable<TaskId, Progress>,
  registers: List<Count>,
  ready: Deque<TaskId>,
  schedule: List<Event> = [],
  // Whether each closed stream ended cleanly, so that its readers needn't each ask all its
  // producers.
  is_clean: Map<CounterId, Bool> = Map(),
  // The releases that cleanups made for tasks that had already failed.
  late_releases: Set<(TaskId, CounterId)> = Set(),
  // The latest wait's, which are kept here to reuse their memory.
  thresholds: List<Threshold> = [],
}

// Returns the scheduler as the run left it.
pub fn run(code: Code, options: Options) -> Scheduler fails Overflow {
  var scheduler = Scheduler(code, options)
  while scheduler.ready.pop_front() is some(task) { scheduler.give_turn(code, task) }
  scheduler
}

fn Scheduler.new(code: Code, options: Options) -> Scheduler {
  var kernel = Kernel()
  tasks = code.starts.items.map(_ => kernel.add_task())
  for supply in code.supplies.items { _ = kernel.add_counter(supply.producers) }
  for _ in code.sequencers.items { _ = kernel.add_sequencer() }
  progress =
    SideTable<TaskId, Progress>.filled_by(code.starts.items, start => Progress { next_op: start })
  registers = List<Count>.filled(code.register_count, 0)
  Scheduler { options, kernel, progress, registers, ready: Deque.of(tasks) }
}

// Steps and the ends of rounds share one loop, since an inner one would be set up for every step.
fn Scheduler.give_turn(edit self, code: Code, task: TaskId) fails Overflow {
  var steps_left: Int = @options.steps_per_turn
  while steps_left > 0 {
    op = code.ops[@progress[task].next_op]
    @progress[task].next_op += 1
    match op {
      :advance(counter, amount) => @advance(task, counter, amount)
      :release(counter) => @release(code, task, counter)
      :take_ticket(sequencer, register) => @take_ticket(task, sequencer, register)
      :wait(wait) => @wait(code, task, wait)
      :end_round(repeat) => @end_round(task, repeat)
      :forward(counter, stream) => @advance(task, counter, @batch_items(code.streams[stream]))
      :end_batch(stream) => @end_batch(task, code.streams[stream])
      :end_cleanup(outer) => @end_cleanup(code, task, outer)
      :exit => @exit(code, task)
    }

    // Going around a loop doesn't count as a step, and nor does leaving a block.
    if op is :end_round(_) | :end_batch(_) | :end_cleanup(_) { continue }
    if @kernel.status(task) is not :running { return }
    steps_left -= 1
  }

  @ready.push_back(task)
}

fn Scheduler.end_round(edit self, task: TaskId, repeat: LoopOp) {
  @registers[repeat.rounds] += 1
  if @registers[repeat.rounds] % repeat.times != 0 { @progress[task].next_op = repeat.start }
}

fn Scheduler.batch_items(self, stream: StreamLoop) -> Count {
  stream.size - @registers[stream.missing]
}

// A batch that's partly filled is the last.
fn Scheduler.end_batch(edit self, task: TaskId, stream: StreamLoop) {
  @registers[stream.rounds] += 1
  if @registers[stream.missing] == 0 { @progress[task].next_op = stream.start }
}

fn Scheduler.end_cleanup(edit self, code: Code, task: TaskId, outer: CleanupId) {
  if @progress[task].has_failed() { @progress[task].next_op = code.cleanups[outer] }
}

fn Scheduler.advance(edit self, task: TaskId, counter: CounterId, amount: Count) fails Overflow {
  woken = @kernel.advance(task, counter, amount) catch refusal {
    if refusal is :overflow(_) { fail Overflow { task, counter } }
    panic("a ready task is running, and produces what its script advances")
  }

  @record(task, :advanced(counter, @kernel.value(counter)))
  for waiter in woken {
    @record(waiter, :woke)
    @ready.push_back(waiter)
  }
}

fn Scheduler.take_ticket(edit self, task: TaskId, sequencer: SequencerId, register: Register) {
  ticket = @kernel.take_ticket(sequencer)
  @registers[register] = ticket
  @record(task, :took_ticket(sequencer, ticket))
}

fn Scheduler.wait(edit self, code: Code, task: TaskId, wait: WaitOp) fails Overflow {
  @thresholds.clear()
  for bound in code.goals[wait.first..wait.end] {
    threshold = bound.threshold(@registers) else fail Overflow { task, counter: bound.goal.counter }
    @thresholds.push(threshold)
  }

  verdict = @kernel.wait(task, wait.mode, @thresholds) catch _ { panic("a ready task is running") }
  if verdict == :failed {
    if @come_to_clean_end(code, task) { return }
    @fail_wait(code, task)
  }

  // `record` tests this too, but only after the thresholds have been copied.
  if @options.keeps_schedule { @record(task, :waited(wait.mode, @thresholds, verdict)) }
}

fn Scheduler.release(edit self, code: Code, task: TaskId, counter: CounterId) {
  failed = @kernel.release(task, counter) catch _ {
    panic("a script releases a counter once, and only if it advances it")
  }

  if @progress[task].has_failed() { @late_releases.add((task, counter)) }
  @record(task, :released(counter))
  @resume_failed(code, failed)
}

fn Scheduler.exit(edit self, code: Code, task: TaskId) {
  failed = @kernel.exit(task) catch _ { panic("a ready task is running") }
  @record(task, :exited)
  @resume_failed(code, failed)
}

fn Scheduler.resume_failed(edit self, code: Code, waiters: [TaskId]) {
  for waiter in waiters {
    @ready.push_back(waiter)
    if @come_to_clean_end(code, waiter) { continue }
    @record(waiter, :wait_failed)
    @fail_wait(code, waiter)
  }
}

// The task's latest step was a wait, which has failed. It goes to its innermost cleanup, or exits.
fn Scheduler.fail_wait(edit self, code: Code, task: TaskId) {
  op = @progress[task].next_op - 1
  @progress[task] = Progress { next_op: code.after_failure(op), failed_op: op }
}

// The kernel has failed a task's wait. If that was for a batch of a stream that ended cleanly, this
// has the task go on with the items that are left for it, and returns true.
fn Scheduler.come_to_clean_end(edit self, code: Code, task: TaskId) -> Bool {
  wait = @last_wait(code, task)
  id = wait.stream else return false
  last_item = @recall(code.goals[wait.first])
  counter = last_item.counter
  if not @has_ended_cleanly(counter) { return false }

  // A batch may lie wholly past the end, and then it lacks all of its items.
  stream = code.streams[id]
  @registers[stream.missing] = min(last_item.count - @kernel.value(counter), stream.size)
  items = @batch_items(stream)
  if items == 0 { @progress[task].next_op = stream.end }
  @record(task, :reached_end(counter, items))
  true
}

// The counter has closed, so the answer can't change: each producer has released it or exited.
fn Scheduler.has_ended_cleanly(edit self, counter: CounterId) -> Bool {
  if @is_clean.get(counter) is some(known) { return known }
  producers = @kernel.producers(counter)
  is_clean = producers.size > 0 and producers.all(task => @breach(task, counter) is none)
  @is_clean[counter] = is_clean
  is_clean
}

fn Scheduler.record(edit self, task: TaskId, take action: Action) {
  if @options.keeps_schedule { @schedule.push(Event { task, action }) }
}

pub fn Scheduler.into_schedule(take self) -> List<Event> { take @schedule }

pub fn Scheduler.outcome(self, task: TaskId) -> Outcome {
  match @kernel.status(task) {
    :exited => if @progress[task].has_failed() { :failed } else { :finished }
    :waiting(_) => :stuck
    :running => panic("a run goes on while any task is running")
  }
}

// The wait that a task is in, or that has failed.
pub fn Scheduler.last_wait(self, code: Code, task: TaskId) -> WaitOp {
  op = @progress[task].failed_op else (@progress[task].next_op - 1)
  :wait(wait) = code.ops[op] else panic("the task failed at a wait, or its latest step was one")
  wait
}

// A threshold of the wait that a task is in, or that has failed. The task has run nothing but
// cleanups since the wait began, so its registers are as they were then.
pub fn Scheduler.recall(self, goal: BoundGoal) -> Threshold {
  goal.threshold(@registers) else panic("it fitted when the wait began")
}

// A producer breaks a counter's stream by failing before it has released the counter.
pub type Breach = failed | failed_then_released

// Returns none if the producer hasn't failed, or released the counter first.
pub fn Scheduler.breach(self, producer: TaskId, counter: CounterId) -> Breach? {
  if not @progress[producer].has_failed() { return none }
  if not @kernel.has_released(producer, counter) { return :failed }
  if @late_releases.has((producer, counter)) { :failed_then_released } else { none }
}
