// Runs compiled scripts on a kernel, in turns, until no task can run.

import ./code { BoundGoal, CleanupId, Code, Register, RepeatOp, StreamLoop, WaitOp }
import ./kernel { Count, CounterId, Kernel, Mode, SequencerId, TaskId, Threshold, Verdict }
import ./report { Action, Event, Outcome }

pub type TurnLength = Int where it >= 1

pub data Options {
  // How many steps a task takes before the next one has a turn, unless it blocks or exits first.
  steps_per_turn: TurnLength = 1,

  // Without a schedule, a run's memory doesn't grow with its length.
  keeps_schedule: Bool = true,
}

// A task's script took a counter, or a goal for it, outside the range of an Int.
pub data Overflow { task: TaskId, counter: CounterId }

Overflow is Shown {
  fn text(self) -> Text {
    "task {Int(@task)} needs a count of counter {Int(@counter)} that doesn't fit in an Int"
  }
}

// How far a task has got, and the op of its failed wait, if it has one.
type Progress { next_op: u32, failed_op: u32? = none }

fn Progress.has_failed(self) -> Bool { @failed_op is not none }

// The op of the wait that a task has failed at, or else of the one that was its latest step.
fn Progress.wait_op(self) -> u32 { @failed_op else (@next_op - 1) }

pub type Scheduler {
  options: Options,
  pub readonly kernel: Kernel,
  progress: SideTable<TaskId, Progress>,
  registers: List<Count>,
  ready: Deque<TaskId>,
  schedule: List<Event> = [],
  // Whether each closed stream ended cleanly, so that its readers needn't each ask all its
  // producers.
  is_clean: Map<CounterId, Bool> = Map(),
  // The releases that cleanups made for tasks that had already failed.
  late_releases: Set<(TaskId, CounterId)> = Set(),
  // The latest wait's, which are kept here to reuse their memory.
  thresholds: List<Threshold> = [],
}

// Returns the scheduler as the run left it.
pub fn run(code: Code, options: Options) -> Scheduler fails Overflow {
  var scheduler = Scheduler(code, options)
  while scheduler.ready.pop_front() is some(task) { scheduler.give_turn(code, task) }
  scheduler
}

fn Scheduler.new(code: Code, options: Options) -> Scheduler {
  var kernel = Kernel()
  tasks = code.starts.items.map(_ => kernel.add_task())
  for supply in code.supplies.items { _ = kernel.add_counter(supply.producers) }
  for _ in code.sequencers.items { _ = kernel.add_sequencer() }
  progress =
    SideTable<TaskId, Progress>.filled_by(code.starts.items, start => Progress { next_op: start })
  registers = List<Count>.filled(code.register_count, 0)
  Scheduler { options, kernel, progress, registers, ready: Deque.of(tasks) }
}

// Steps and the ends of rounds share one loop, since an inner one would be set up for every step.
fn Scheduler.give_turn(edit self, code: Code, task: TaskId) fails Overflow {
  var steps_left: Int = @options.steps_per_turn
  while steps_left > 0 {
    op = code.ops[@progress[task].next_op]
    @progress[task].next_op += 1
    match op {
      :advance(counter, amount) => @advance(task, counter, amount)
      :release(counter) => @release(code, task, counter)
      :take_ticket(sequencer, register) => @take_ticket(task, sequencer, register)
      :wait(wait) => @wait(code, task, wait)
      :forward(counter, stream) => @advance(task, counter, @batch_items(code.streams[stream]))
      :exit => @exit(code, task)

      // Going around a loop doesn't count as a step, and nor does leaving a block.
      :end_repeat(repeat) => {
        @end_repeat(task, repeat)
        continue
      }
      :end_batch(stream) => {
        @end_batch(task, code.streams[stream])
        continue
      }
      :end_cleanup(outer) => {
        @end_cleanup(code, task, outer)
        continue
      }
    }

    if @kernel.status(task) is not :running { return }
    steps_left -= 1
  }

  @ready.push_back(task)
}

// The register isn't reset when a `repeat` is entered again, since its round carries on. So the
// loop is over whenever the register comes to a multiple of `times`.
fn Scheduler.end_repeat(edit self, task: TaskId, repeat: RepeatOp) {
  @registers[repeat.rounds] += 1
  if @registers[repeat.rounds] % repeat.times != 0 { @progress[task].next_op = repeat.start }
}

fn Scheduler.batch_items(self, stream: StreamLoop) -> Count {
  stream.size - @registers[stream.missing]
}

// A batch that's partly filled is the last.
fn Scheduler.end_batch(edit self, task: TaskId, stream: StreamLoop) {
  @registers[stream.rounds] += 1
  if @registers[stream.missing] == 0 { @progress[task].next_op = stream.start }
}

fn Scheduler.end_cleanup(edit self, code: Code, task: TaskId, outer: CleanupId) {
  if @progress[task].has_failed() { @progress[task].next_op = code.cleanups[outer] }
}

fn Scheduler.advance(edit self, task: TaskId, counter: CounterId, amount: Count) fails Overflow {
  woken = @kernel.advance(task, counter, amount) catch refusal {
    if refusal is :overflow(_) { fail Overflow { task, counter } }
    panic("a ready task is running, and produces what its script advances")
  }

  @record(task, :advanced(counter, @kernel.value(counter)))
  for waiter in woken {
    @record(waiter, :woke)
    @ready.push_back(waiter)
  }
}

fn Scheduler.take_ticket(edit self, task: TaskId, sequencer: SequencerId, register: Register) {
  ticket = @kernel.take_ticket(sequencer)
  @registers[register] = ticket
  @record(task, :took_ticket(sequencer, ticket))
}

fn Scheduler.wait(edit self, code: Code, task: TaskId, wait: WaitOp) fails Overflow {
  @thresholds.clear()
  for bound in code.goals[wait.first..wait.end] {
    threshold = bound.threshold(@registers) else fail Overflow { task, counter: bound.goal.counter }
    @thresholds.push(threshold)
  }

  verdict = @kernel.wait(task, wait.mode, @thresholds) catch _ { panic("a ready task is running") }
  if verdict == :failed { return @settle_failed_wait(code, task, had_blocked: false) }
  @record_wait(task, wait.mode, verdict)
}

fn Scheduler.release(edit self, code: Code, task: TaskId, counter: CounterId) {
  failed = @kernel.release(task, counter) catch _ {
    panic("a script releases a counter once, and only if it advances it")
  }

  if @progress[task].has_failed() { @late_releases.add((task, counter)) }
  @record(task, :released(counter))
  @resume_failed(code, failed)
}

fn Scheduler.exit(edit self, code: Code, task: TaskId) {
  failed = @kernel.exit(task) catch _ { panic("a ready task is running") }
  @record(task, :exited)
  @resume_failed(code, failed)
}

fn Scheduler.resume_failed(edit self, code: Code, waiters: [TaskId]) {
  for waiter in waiters {
    @ready.push_back(waiter)
    @settle_failed_wait(code, waiter, had_blocked: true)
  }
}

// The kernel has failed a task's wait. Unless that was for a batch of a stream that ended cleanly,
// the task fails, and goes to its innermost cleanup or exits.
fn Scheduler.settle_failed_wait(edit self, code: Code, task: TaskId, had_blocked: Bool) {
  wait = @last_wait(code, task)
  if wait.stream is some(stream) {
    last_item = @recall(code.goals[wait.first])
    if @has_ended_cleanly(last_item.counter) {
      return @reach_end(task, code.streams[stream], last_item)
    }
  }

  if had_blocked { @record(task, :wait_failed) } else { @record_wait(task, wait.mode, :failed) }
  failed_op = @progress[task].wait_op()
  @progress[task] = Progress { next_op: code.after_failure(failed_op), failed_op }
}

// Has a task go on with the items that are left of its batch. One that lies wholly past the end of
// its stream lacks all of them.
fn Scheduler.reach_end(edit self, task: TaskId, stream: StreamLoop, last_item: Threshold) {
  @registers[stream.missing] = min(last_item.count - @kernel.value(last_item.counter), stream.size)
  items = @batch_items(stream)
  if items == 0 { @progress[task].next_op = stream.end }
  @record(task, :reached_end(last_item.counter, items))
}

// The counter has closed, so the answer can't change: each producer has released it or exited.
fn Scheduler.has_ended_cleanly(edit self, counter: CounterId) -> Bool {
  if @is_clean.get(counter) is some(known) { return known }
  producers = @kernel.producers(counter)
  is_clean = producers.size > 0 and producers.all(task => @breach(task, counter) is none)
  @is_clean[counter] = is_clean
  is_clean
}

fn Scheduler.record(edit self, task: TaskId, take action: Action) {
  if @options.keeps_schedule { @schedule.push(Event { task, action }) }
}

fn Scheduler.record_wait(edit self, task: TaskId, mode: Mode, verdict: Verdict) {
  // `record` tests this too, but only after the thresholds have been copied.
  if @options.keeps_schedule { @record(task, :waited(mode, @thresholds, verdict)) }
}

pub fn Scheduler.into_schedule(take self) -> List<Event> { take @schedule }

pub fn Scheduler.outcome(self, task: TaskId) -> Outcome {
  match @kernel.status(task) {
    :exited => if @progress[task].has_failed() { :failed } else { :finished }
    :waiting(_) => :stuck
    :running => panic("a run goes on while any task is running")
  }
}

// The wait that a task is in, or that has failed.
pub fn Scheduler.last_wait(self, code: Code, task: TaskId) -> WaitOp {
  :wait(wait) =
    code.ops[@progress[task].wait_op()] else panic("the task is at a wait, or failed at one")
  wait
}

// A threshold of the wait that a task is in, or that has failed. The task has run nothing but
// cleanups since the wait began, so its registers are as they were then.
pub fn Scheduler.recall(self, goal: BoundGoal) -> Threshold {
  goal.threshold(@registers) else panic("it fitted when the wait began")
}

// A producer breaks a counter's stream by failing before it has released the counter.
pub type Breach = failed | failed_then_released

// Returns none if the producer hasn't failed, or released the counter first.
pub fn Scheduler.breach(self, producer: TaskId, counter: CounterId) -> Breach? {
  if not @progress[producer].has_failed() { return none }
  if not @kernel.has_released(producer, counter) { return :failed }
  if @late_releases.has((producer, counter)) { :failed_then_released } else { none }
}
