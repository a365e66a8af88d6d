// Checks that a kernel's memory follows the waits that it holds now, and not all that it ever held.
import tasks
import ../kernel { Kernel, Threshold }

test "workers can meet at a new counter in phase after phase" {
  tasks.isolated(limits: tasks.Limits { memory: 1 << 20 }, () => {
    var kernel = Kernel()
    leader = kernel.add_task()
    workers = List.filled_by(500, _ => kernel.add_task())
    for _ in 0..500 {
      start = Threshold { counter: kernel.add_counter([leader]), count: 1 }
      for worker in workers { _ = kernel.wait(worker, :all_of, [start]) }
      expect kernel.advance(leader, start.counter) == workers
    }
  })
}
