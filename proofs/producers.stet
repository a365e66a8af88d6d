// How the kernel's records of producers agree with each other.
part of kernel

// A task's products and a counter's producers list the same pairs, once each.
spec fn are_enlisted(tasks: [Task], counters: [Counter]) -> Bool {
  (every i, task in tasks {
    every product: CounterId {
      if task.products.has(product) {
        Int(product) < counters.size and any id in counters[Int(product)].producers { Int(id) == i }
      }
    }
  })
    and every i, counter in counters {
      has_no_repeats(counter.producers) and every id in counter.producers {
        Int(id) < tasks.size
          and any product: CounterId { Int(product) == i and tasks[Int(id)].products.has(product) }
      }
    }
}

// Each counter's `live_producers` is the number of its producers that haven't exited.
spec fn are_counted(tasks: [Task], counters: [Counter]) -> Bool {
  every counter in counters {
    counter.live_producers == counter.live.size() and every id: TaskId {
      counter.live.has(id) == (counter.producers.has(id) and is_live(tasks, id))
    }
  }
}

// The same, while a task is exiting, and is still counted by the counters in `rest`.
spec fn are_counted_but_for(
  tasks: [Task],
  counters: [Counter],
  exiting: TaskId,
  rest: [CounterId],
) -> Bool {
  every i, counter in counters {
    counter.live_producers == counter.live.size() and every id: TaskId {
      counter.live.has(id)
        == if id == exiting {
          any product in rest { Int(product) == i }
        } else {
          counter.producers.has(id) and is_live(tasks, id)
        }
    }
  }
}

spec fn is_live(tasks: [Task], id: TaskId) -> Bool {
  Int(id) < tasks.size and tasks[Int(id)].status is not :exited
}
