// How a kernel's calls grow with its tasks and counters.
import ../../kernel { CounterId, Kernel, Mode, TaskId, Threshold }
import ./measure { Picks, expect_modest_growth, steps_of }

test "a task can take over many counters, newest first" {
  expect_modest_growth(size => {
    var kernel = Kernel()
    first = kernel.add_task()
    relief = kernel.add_task()
    counters = List.filled_by(size, _ => kernel.add_counter([first]))
    steps_of(() => for counter in reverse counters { kernel.add_producer(relief, counter) })
  })
}

type Call = add_counter | add_producer | wait(Mode) | advance | release | exit

// One kind of call, made as many times as there are tasks.
data Sweep { call: Call, tasks: Picks, counters: Picks, counts: Picks }

// Returns the steps that the calls took, whether or not they were refused.
fn Sweep.run(self, edit kernel: Kernel, size: Int) -> Int {
  tasks = @tasks.numbers(size)
  counters = @counters.numbers(size)
  counts = @counts.numbers(size)
  steps_of(() => {
    for i in 0..size {
      threshold = Threshold { counter: CounterId(counters[i]), count: 1 + counts[i] }
      @call.make(edit kernel, TaskId(tasks[i]), threshold) catch _ { continue }
    }
  })
}

fn Call.make(self, edit kernel: Kernel, task: TaskId, threshold: Threshold) {
  match self {
    :add_counter => _ = kernel.add_counter([task])
    :add_producer => kernel.add_producer(task, threshold.counter)
    :wait(mode) => _ = kernel.wait(task, mode, [threshold])
    :advance => _ = kernel.advance(task, threshold.counter)
    :release => _ = kernel.release(task, threshold.counter)
    :exit => _ = kernel.exit(task)
  }
}

test "no call gets slow as a kernel grows, in any order" (earlier: [Sweep; 2], timed: Sweep) {
  expect_modest_growth(size => {
    var kernel = Kernel()
    for _ in 0..size { _ = kernel.add_counter([kernel.add_task()]) }
    for sweep in earlier { _ = sweep.run(edit kernel, size) }
    timed.run(edit kernel, size)
  })
}
