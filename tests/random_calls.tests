// Makes the same random calls on a kernel and on the model, including calls that must be refused.
import random { Rng }
import ../diagnosis
import ../kernel { CounterId, Kernel, Mode, Refusal, TaskId, Threshold }
import ./model { Model, Wait }

data Pair { kernel: Kernel = Kernel(), model: Model = Model {}, task_count: Int = 0, rng: Rng }

fn Pair.some_task(edit self) -> TaskId { TaskId(@rng.below(@task_count)) }

fn Pair.some_counter(edit self) -> CounterId { CounterId(@rng.below(@model.values.size)) }

fn Pair.add_task(edit self) {
  expect @kernel.add_task() == TaskId(@task_count)
  @task_count += 1
}

fn Pair.add_counter(edit self) {
  size = 1 + @rng.below(3)
  producers = List.filled_by(size, _ => @some_task())
  expect @kernel.add_counter(producers) == CounterId(@model.values.size)
  @model.add_counter(producers)
}

fn Pair.add_producer(edit self, task: TaskId, counter: CounterId) {
  if @model.live_producers(counter).is_empty() {
    expect @kernel.add_producer(task, counter) fails :closed(_)
  } else if @model.released.has((task, counter)) {
    expect @kernel.add_producer(task, counter) fails :released(_, _)
  } else {
    @kernel.add_producer(task, counter)
    @model.producers[Int(counter)].push(task)
  }
}

// The counts are close to the counters' values, so that many waits block and later end.
fn Pair.wait(edit self, task: TaskId) {
  size = @rng.below(4)
  thresholds = List.filled_by(size, _ => {
    counter = @some_counter()
    Threshold { counter, count: @model.values[Int(counter)] + @rng.below(6) - 1 }
  })

  mode = Mode.all[@rng.below(2)]
  if @model.status(task) is :running {
    expect @kernel.wait(task, mode, thresholds) == @model.wait(Wait { task, mode, thresholds })
  } else {
    expect @kernel.wait(task, mode, thresholds) fails :not_running(_)
  }
}

// Why a task may neither advance a counter nor release it.
fn Pair.refusal(self, task: TaskId, counter: CounterId) -> Refusal? {
  if @model.status(task) is not :running { return :not_running(task) }
  if not @model.producers[Int(counter)].has(task) { return :not_a_producer(task, counter) }
  if @model.released.has((task, counter)) { :released(task, counter) } else { none }
}

fn Pair.advance(edit self, task: TaskId, counter: CounterId) {
  amount = @rng.below(4)
  if @refusal(task, counter) is some(expected) {
    expect @kernel.advance(task, counter, amount) fails refusal and refusal == expected
  } else {
    expect @kernel.advance(task, counter, amount) == @model.advance(counter, amount)
  }
}

// No order is promised among the waits that one release or exit fails.
fn Pair.release(edit self, task: TaskId, counter: CounterId) {
  if @refusal(task, counter) is some(expected) {
    expect @kernel.release(task, counter) fails refusal and refusal == expected
  } else {
    expect @kernel.release(task, counter).sorted() == @model.release(task, counter).sorted()
  }
}

fn Pair.exit(edit self, task: TaskId) {
  if @model.status(task) is :exited {
    expect @kernel.exit(task) fails :not_running(_)
  } else {
    expect @kernel.exit(task).sorted() == @model.exit(task).sorted()
  }
}

fn Pair.make_a_call(edit self) {
  task = @some_task()
  counter = @some_counter()
  match @rng.below(27) {
    0 => @add_task()
    1 => @add_counter()
    2 | 3 => @add_producer(task, counter)
    4 | 5 => @exit(task)
    6..=14 => @wait(task)
    15..=18 => @advance(task, counter)
    19 | 20 => @release(task, counter)
    21 => @release(@model.producers[Int(counter)][0], counter)
    else => @advance(@model.producers[Int(counter)][0], counter)
  }
}

fn Pair.expect_same_state(self) {
  for i in 0..@task_count {
    task = TaskId(i)
    expect @kernel.status(task) == @model.status(task)
    expect @kernel.awaited(task) == @model.awaited(task)
  }

  for i, value in @model.values {
    counter = CounterId(i)
    expect @kernel.value(counter) == value
    expect @kernel.is_closed(counter) == @model.live_producers(counter).is_empty()
    expect diagnosis.stall(@kernel, counter) == @model.stall(counter)
  }
}

test "the kernel wakes and fails the same tasks as the model" (seed: u64) {
  var pair = Pair { rng: random.new(seed) }
  for _ in 0..2 + pair.rng.below(12) { pair.add_task() }
  for _ in 0..3 { pair.add_counter() }
  for _ in 0..80 {
    pair.make_a_call()
    pair.expect_same_state()
  }
}
