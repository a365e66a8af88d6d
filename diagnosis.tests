import random
import ./kernel { Mode }
import ./tests/model { Model, Wait }

// Tasks and counters by number. Each task waits for its counters, or runs if it has none.
data Tangle { producers: List<List<Int>>, waits: List<(Mode, List<Int>)> }

// No two counts are the same, so one can't be mistaken for another.
fn Tangle.wait_of(self, task: Int) -> Wait {
  (mode, counters) = @waits[task]
  thresholds = List.filled_by(counters.size, i => Threshold {
    counter: CounterId(counters[i]),
    count: 10 * (task + 1) + i,
  })

  Wait { task: TaskId(task), mode, thresholds }
}

fn Tangle.kernel(self) -> Kernel {
  var kernel = Kernel()
  tasks = @waits.map(_ => kernel.add_task())
  for numbers in @producers { _ = kernel.add_counter(numbers.map(n => tasks[n])) }
  for i in 0..@waits.size {
    wait = @wait_of(i)
    _ = kernel.wait(wait.task, wait.mode, wait.thresholds)
  }

  kernel
}

fn Tangle.model(self) -> Model {
  var model = Model {}
  for numbers in @producers { model.add_counter(numbers.map(n => TaskId(n))) }
  for i in 0..@waits.size { _ = model.wait(@wait_of(i)) }
  model
}

fn Tangle.groups(self) -> List<List<Int>> {
  circular_waits(@kernel()).map(found => found.tasks.map(task => Int(task)))
}

test "two circles are named apart, without the task that waits behind them" {
  tangle = Tangle {
    producers: [[1], [2], [3]],
    waits: [(:all_of, [0, 2]), (:all_of, [1]), (:any_of, [0]), (:all_of, [2])],
  }

  expect tangle.groups() == [[1, 2], [3]]
}

test "a running producer is a way out for any_of, but not for all_of" {
  mode = each(Mode.all)
  tangle = Tangle { producers: [[0], [1], [2]], waits: [(mode, [1, 2]), (mode, [0]), (mode, [])] }
  if mode == :any_of { expect tangle.groups() == [] } else { expect tangle.groups() == [[0, 1]] }
}

test "the queue for a lock isn't blamed when its holder is stuck elsewhere" {
  tangle = Tangle {
    producers: [[0, 1, 2], [3]],
    waits: [(:all_of, [0]), (:all_of, [0]), (:all_of, [1]), (:all_of, [1])],
  }

  expect tangle.groups() == [[3]]
}

// Task 2 has a way out. Only without it does task 1's choice of task 0 lead out of its group.
test "a group that splits is looked at again" {
  tangle = Tangle {
    producers: [[0], [1], [2], [3]],
    waits: [(:all_of, [0, 2]), (:any_of, [0, 1]), (:any_of, [1, 3]), (:all_of, [])],
  }

  expect tangle.groups() == [[0]]
}

test "a stall says what became of the producers" {
  var kernel = Tangle {
    producers: [[], [0], [0, 1], [1, 2]],
    waits: [(:all_of, []), (:all_of, [3]), (:all_of, [])],
  }.kernel()

  _ = kernel.exit(TaskId(0))
  expect stall(kernel, CounterId(0)) == :no_producer
  expect stall(kernel, CounterId(1)) == :producers_exited([TaskId(0)])
  expect stall(kernel, CounterId(2)) == :producers_waiting([TaskId(1)])
  expect stall(kernel, CounterId(3)) is none
}

test "a task that has released a counter no longer holds it up" {
  var kernel = Kernel()
  [a, b, c] = List.filled_by(3, _ => kernel.add_task()) else panic("there are three")
  x = kernel.add_counter([a, c])
  y = kernel.add_counter([c])
  _ = kernel.release(a, x)
  _ = kernel.wait(b, :all_of, [Threshold { counter: x, count: 1 }])
  _ = kernel.wait(c, :all_of, [Threshold { counter: x, count: 1 }])
  expect stall(kernel, x) == :producers_waiting([c])
  expect circular_waits(kernel).map(found => found.tasks) == [[c]]
  _ = kernel.wait(a, :all_of, [Threshold { counter: y, count: 1 }])
  expect circular_waits(kernel).map(found => found.tasks) == [[c]]

  _ = kernel.exit(c)
  expect stall(kernel, y) == :producers_exited([c])
  expect stall(kernel, x) == :producers_done([
    FormerProducer { task: a, has_released: true },
    FormerProducer { task: c, has_released: false },
  ])
}

test "ending one task of a circular wait fails the other's wait, and lets it go on" {
  var kernel = Kernel()
  a = kernel.add_task()
  b = kernel.add_task()
  x = kernel.add_counter([a])
  y = kernel.add_counter([b])
  first_x = Threshold { counter: x, count: 1 }
  _ = kernel.wait(a, :all_of, [Threshold { counter: y, count: 1 }])
  _ = kernel.wait(b, :all_of, [first_x])
  expect circular_waits(kernel).map(found => found.tasks) == [[a, b]]
  expect not kernel.is_out_of_reach(first_x)

  expect kernel.exit(a) == [b] and kernel.status(b) == :running
  expect circular_waits(kernel) == [] and kernel.is_out_of_reach(first_x)
  expect kernel.is_producer(a, x) and not kernel.has_released(a, x)
  expect kernel.advance(b, y) == [] and kernel.value(y) == 1
}

fn some_numbers(edit rng: random.Rng, size: Int, below: Int) -> List<Int> {
  List.filled_by(size, _ => rng.below(below))
}

fn random_tangle(edit rng: random.Rng) -> Tangle {
  tasks = 2 + rng.below(5)
  counters = 1 + rng.below(7)
  producers = List.filled_by(counters, _ => {
    size = [1, 1, 2][rng.below(3)]
    some_numbers(edit rng, size, below: tasks)
  })

  waits = List.filled_by(tasks, _ => {
    size = [0, 1, 1, 2, 2, 2, 3][rng.below(7)]
    (Mode.all[rng.below(2)], some_numbers(edit rng, size, below: counters))
  })

  Tangle { producers, waits }
}

test "the groups are those of the definition, and each cycle is real" (seed: u64) {
  var rng = random.new(seed)
  for _ in 0..10 {
    tangle = random_tangle(edit rng)
    tangle.model().expect_circular_waits(circular_waits(tangle.kernel()))
  }
}

// A pocket is only searched for if it's small beside the whole graph. A running task that produces
// many counters makes the graph larger, and changes no group.
test "the groups are the same when there's room to search for pockets" (seed: u64) {
  var rng = random.new(seed)
  for _ in 0..30 {
    var tangle = random_tangle(edit rng)
    tangle.producers.grow_by(rng.below(200), [tangle.waits.size])
    tangle.waits.push((:all_of, []))
    tangle.model().expect_circular_waits(circular_waits(tangle.kernel()))
  }
}
