import random

// A plain version: one list in order of arrival, which is searched from the start.
data Waiter { task: TaskId, threshold: Threshold }

fn pop_plainly(edit waiters: List<Waiter>, counter: CounterId, limit: Int) -> TaskId? {
  due = waiters.filter(each => each.threshold.counter == counter and each.threshold.count <= limit)
  lowest = try due.map(each => each.threshold.count).min()
  at = try waiters.find_where(each => each.threshold == Threshold { counter, count: lowest })
  waiters.remove(at).task
}

fn queues_with(tasks: Int, counters: Int) -> WaitQueues {
  var queues = WaitQueues()
  for _ in 0..tasks { queues.add_task() }
  for _ in 0..counters { queues.add_counter() }
  queues
}

// Most steps add an entry, so that the heaps grow several levels deep.
test "the queues agree with a plain list" (seed: u64) {
  var queues = queues_with(60, 2), waiters = List<Waiter>(), rng = random.new(seed)
  for _ in 0..300 {
    task = TaskId(rng.below(60))
    counter = CounterId(rng.below(2))
    count = rng.below(40)
    match rng.below(8) {
      0 => expect queues.pop_up_to(counter, count) == pop_plainly(edit waiters, counter, count)
      1 => {
        own = waiters.filter(each => each.task == task)
        expect queues.queued_for(task) == own.map(each => each.threshold)
        queues.withdraw(task)
        waiters.retain(each => each.task != task)
      }
      else => {
        queues.enqueue(task, Threshold { counter, count })
        waiters.push(Waiter { task, threshold: Threshold { counter, count } })
      }
    }
  }

  for counter in [CounterId(0), CounterId(1)] {
    while pop_plainly(edit waiters, counter, 40) is some(task) {
      expect queues.pop_up_to(counter, 40) == task
    }

    expect queues.pop_up_to(counter, 40) is none
  }
}

test "a steady turnover of waits needs no more memory" {
  var queues = queues_with(1, 2)
  task = TaskId(0)
  for count in 1..=1000 {
    queues.enqueue(task, Threshold { counter: CounterId(0), count })
    queues.enqueue(task, Threshold { counter: CounterId(1), count })
    expect queues.pop_up_to(CounterId(0), count) == task
    queues.withdraw(task)
  }

  expect queues.links.size == 2 and queues.queues.items.all(queue => queue.heap.is_empty())
}
