// Checks that a kernel's memory follows the waits that it holds now, and not all that it ever held.
import tasks
import ../kernel { Kernel, Mode, Threshold }

test "workers can meet at a new counter in phase after phase" {
  tasks.isolated(limits: tasks.Limits { memory: 1 << 20 }, () => {
    var kernel = Kernel()
    leader = kernel.add_task()
    workers = List.filled_by(500, _ => kernel.add_task())
    for _ in 0..500 {
      start = Threshold { counter: kernel.add_counter([leader]), count: 1 }
      for worker in workers { _ = kernel.wait(worker, :all_of, [start]) }
      expect kernel.advance(leader, start.counter) == workers
    }
  })
}

// Every way that a threshold can leave its queue.
type Departure = met | met_elsewhere | failed | failed_elsewhere | waiter_exited

// Crowds a new counter's queue, and then empties it of all but a few stragglers.
fn crowd_and_leave(edit kernel: Kernel, departure: Departure, stragglers: Int) {
  maker = kernel.add_task()
  other_maker = kernel.add_task()
  crowded = kernel.add_counter([maker])
  other = kernel.add_counter([other_maker])
  for _ in 0..stragglers {
    _ = kernel.wait(kernel.add_task(), :all_of, [Threshold { counter: crowded, count: 2 }])
  }

  waiter = kernel.add_task()
  var thresholds = List.filled(1000, Threshold { counter: crowded, count: 1 })
  thresholds.push(Threshold { counter: other, count: 1 })
  mode: Mode = if departure is :met | :met_elsewhere { :any_of } else { :all_of }
  expect kernel.wait(waiter, mode, thresholds) == :blocked
  _ = match departure {
    :met => kernel.advance(maker, crowded)
    :met_elsewhere => kernel.advance(other_maker, other)
    :failed => kernel.exit(maker)
    :failed_elsewhere => kernel.exit(other_maker)
    :waiter_exited => kernel.exit(waiter)
  }

  expect kernel.status(waiter) is not :waiting(_)
}

test "a queue gives back the memory of a crowd, however it leaves" {
  departure = each(Departure.all)
  stragglers = each(0, 1, 10)
  tasks.isolated(limits: tasks.Limits { memory: 1 << 20 }, () => {
    var kernel = Kernel()
    for _ in 0..100 { crowd_and_leave(edit kernel, departure, stragglers) }
  })
}
