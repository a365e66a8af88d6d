import random
import ./kernel { Mode }

// Tasks and counters by number. Each task waits for its counters to reach 1, or runs if it has
// none.
data Tangle { producers: List<List<Int>>, waits: List<(Mode, List<Int>)> }

fn Tangle.kernel(self) -> Kernel {
  var kernel = Kernel()
  tasks = @waits.map(_ => kernel.add_task())
  counters = @producers.map(numbers => kernel.add_counter(numbers.map(n => tasks[n])))
  for i, (mode, numbers) in @waits {
    _ = kernel.wait(tasks[i], mode, numbers.map(n => Threshold { counter: counters[n], count: 1 }))
  }

  kernel
}

fn Tangle.groups(self) -> List<List<Int>> {
  circular_waits(@kernel()).map(found => found.tasks.map(task => Int(task)))
}

test "two circles are named apart, without the task that waits behind them" {
  tangle = Tangle {
    producers: [[1], [2], [3]],
    waits: [(:all_of, [0, 2]), (:all_of, [1]), (:any_of, [0]), (:all_of, [2])],
  }

  expect tangle.groups() == [[1, 2], [3]]
}

test "a running producer is a way out for any_of, but not for all_of" {
  mode = each(Mode.all)
  tangle = Tangle { producers: [[0], [1], [2]], waits: [(mode, [1, 2]), (mode, [0]), (mode, [])] }
  if mode == :any_of { expect tangle.groups() == [] } else { expect tangle.groups() == [[0, 1]] }
}

test "the queue for a lock isn't blamed when its holder is stuck elsewhere" {
  tangle = Tangle {
    producers: [[0, 1, 2], [3]],
    waits: [(:all_of, [0]), (:all_of, [0]), (:all_of, [1]), (:all_of, [1])],
  }

  expect tangle.groups() == [[3]]
}

// Task 2 has a way out. Only without it does task 1's choice of task 0 lead out of its group.
test "a group that splits is looked at again" {
  tangle = Tangle {
    producers: [[0], [1], [2], [3]],
    waits: [(:all_of, [0, 2]), (:any_of, [0, 1]), (:any_of, [1, 3]), (:all_of, [])],
  }

  expect tangle.groups() == [[0]]
}

test "a stall says what became of the producers" {
  var kernel = Tangle {
    producers: [[], [0], [0, 1], [1, 2]],
    waits: [(:all_of, []), (:all_of, [3]), (:all_of, [])],
  }.kernel()

  _ = kernel.exit(TaskId(0))
  expect stall(kernel, CounterId(0)) == :no_producer
  expect stall(kernel, CounterId(1)) == :producers_exited([TaskId(0)])
  expect stall(kernel, CounterId(2)) == :producers_waiting([TaskId(1)])
  expect stall(kernel, CounterId(3)) is none
}

// The plain version tries the definition of a circular wait on every set of tasks.
fn Tangle.groups_plainly(self) -> List<List<Int>> {
  everyone = List.filled_by(@waits.size, task => task)
  sets =
    List.filled_by(1 << @waits.size, bits => everyone.filter(task => ((bits >> task) & 1) == 1))
  circular = sets.filter(set => set.size > 0 and set.all(task => @is_held_by_all(task, set)))
  circular
    .filter(set => not circular.any(other => other != set and set.all(task => other.has(task))))
    .sorted()
}

fn Tangle.is_held_by_all(self, task: Int, set: [Int]) -> Bool {
  var reached = @holders(task, set)
  for _ in set {
    for next in reached.flat_map(other => @holders(other, set)) { reached.push_unique(next) }
  }

  set.all(other => reached.has(other))
}

// Who in the set would a task still be waiting for, if all the other tasks did all that they could?
fn Tangle.holders(self, task: Int, set: [Int]) -> List<Int> {
  (mode, counters) = @waits[task]
  unmet = counters.filter(counter => @producers[counter].all(producer => set.has(producer)))
  if mode == :any_of and unmet.size < counters.size { return [] }
  unmet.flat_map(counter => @producers[counter])
}

fn some_numbers(edit rng: random.Rng, size: Int, below: Int) -> List<Int> {
  List.filled_by(size, _ => rng.below(below))
}

fn random_tangle(edit rng: random.Rng) -> Tangle {
  tasks = 2 + rng.below(5)
  counters = 1 + rng.below(7)
  producers = List.filled_by(counters, _ => {
    size = [1, 1, 2][rng.below(3)]
    some_numbers(edit rng, size, below: tasks)
  })

  waits = List.filled_by(tasks, _ => {
    size = [0, 1, 1, 2, 2, 2, 3][rng.below(7)]
    (Mode.all[rng.below(2)], some_numbers(edit rng, size, below: counters))
  })

  Tangle { producers, waits }
}

test "the groups are those of the definition, and each cycle is real" (seed: u64) {
  var rng = random.new(seed)
  for _ in 0..10 {
    tangle = random_tangle(edit rng)
    expect tangle.groups() == tangle.groups_plainly()

    for found in circular_waits(tangle.kernel()) {
      expect found.cycle.size > 0
      for i, need in found.cycle {
        counter = Int(need.threshold.counter)
        next = found.cycle[(i + 1) % found.cycle.size].task
        expect found.tasks.has(need.task) and tangle.waits[Int(need.task)].1.has(counter)
        expect tangle.producers[counter].has(Int(next))
      }
    }
  }
}
