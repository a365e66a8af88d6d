// How the search for circular waits grows with the tasks that are waiting.
import eventcount { Plan, Step, at }
import ../../diagnosis
import ../../kernel { Kernel, Mode, TaskId, Threshold }
import ./measure { expect_modest_growth, large, steps_of }

// Every worker has the same mistake, and waits for its own result before it has made it. It also
// waits for a neighbor, so each circle only stands apart once the one beside it has.
test "a row of workers that each wait for themselves is reported promptly" {
  expect_modest_growth(size => {
    var plan = Plan()
    borders = List.filled_by(size, _ => plan.add_counter("border"))
    idle = plan.add_counter("idle")
    plan.add_task("feeder", [:wait_all([at(idle, 1)]), :advance(idle, 1), :advance(borders[0], 1)])
    for i, border in borders {
      own = plan.add_counter("result")
      var script: List<Step> = [:wait_all([at(own, 1), at(border, 1)]), :advance(own, 1)]
      for neighbor in [i - 1, i + 1] {
        if borders.get(neighbor) is some(counter) { script.push(:advance(counter, 1)) }
      }

      plan.add_task("worker", script)
    }

    steps_of(() => { expect plan.run().circular_waits.size == size + 1 })
  })
}

// A row of like workers, each of which waits for two counters. `sources` has each counter's
// producers, by how far along the row they are. Past either end is a task that's running.
// Supervisors wait for all the counters, and also produce each worker's second one.
data Row { mode: Mode, sources: [List<Int>; 2], is_supervised: Bool }

fn Row.kernel(self, size: Int) -> Kernel {
  var kernel = Kernel(), all_inputs = List<Threshold>()
  outsider = kernel.add_task()
  first = kernel.add_task()
  workers = List.filled_by(size, _ => kernel.add_task())

  // The search meets one of these before a worker, and one after.
  supervisors: List<TaskId> = if @is_supervised { [first, kernel.add_task()] } else { [] }
  for i, worker in workers {
    inputs = @sources.map(offsets => Threshold {
      counter: kernel.add_counter(offsets.map(offset => workers.get(i + offset) else outsider)),
      count: 1,
    })

    for supervisor in supervisors { kernel.add_producer(supervisor, inputs[1].counter) }
    all_inputs.extend(inputs)
    _ = kernel.wait(worker, @mode, inputs)
  }

  for supervisor in supervisors { _ = kernel.wait(supervisor, :all_of, all_inputs) }
  kernel
}

fn Row.steps_per_worker(self, size: Int) -> Int {
  kernel = @kernel(size)
  steps_of(() => { _ = diagnosis.circular_waits(kernel) }) / size
}

const neighborhoods: List<List<Int>> = [[-1], [0], [1], [-1, 0], [-1, 1], [0, 1], [-1, 0, 1]]

// A worker's share may grow with the square root of the row's size, which is four times here.
test "no row of like workers takes quadratic time to search for circular waits" {
  row = Row {
    mode: each(Mode.all),
    sources: [each(neighborhoods), each(neighborhoods)],
    is_supervised: each(false, true),
  }

  expect row.steps_per_worker(800) <= 5 * row.steps_per_worker(50)
}

// Each task waits for two counters from the next. If an outsider also produces one of them, every
// task is searched from, but there's no pocket to find.
fn steps_for_ring(has_outsider: Bool) -> Int {
  var kernel = Kernel()
  outsider = kernel.add_task()
  ring = List.filled_by(large, _ => kernel.add_task())
  for i, task in ring {
    next = ring[(i + 1) % large]
    other = if has_outsider { outsider } else { next }
    counters = [kernel.add_counter([next]), kernel.add_counter([next, other])]
    _ = kernel.wait(task, :all_of, counters.map(counter => Threshold { counter, count: 1 }))
  }

  steps_of(() => {
    expect diagnosis.circular_waits(kernel).map(each => each.tasks) == [ring]
  })
}

test "fruitless searches for pockets cost no more than a pass or two" {
  expect steps_for_ring(has_outsider: true) <= 3 * steps_for_ring(has_outsider: false)
}
