// How the kernel's records of producers agree with each other.
part of kernel

// A task's products and a counter's producers list the same pairs, once each.
spec fn are_enlisted(tasks: [Task], counters: [Counter]) -> Bool {
  (every i, task in tasks {
    every product: CounterId {
      if task.products.has(product) {
        Int(product) < counters.size and any id in counters[Int(product)].producers { Int(id) == i }
      }
    }
  })
    and every i, counter in counters {
      has_no_repeats(counter.producers) and every id in counter.producers {
        Int(id) < tasks.size
          and any product: CounterId { Int(product) == i and tasks[Int(id)].products.has(product) }
      }
    }
}

// Only a counter's producer has released it.
spec fn are_of_products(releases: Releases, tasks: [Task]) -> Bool {
  every id: TaskId {
    every product: CounterId {
      if releases.has((id, product)) {
        Int(id) < tasks.size and tasks[Int(id)].products.has(product)
      }
    }
  }
}

// Each counter's `live_producers` is the number of its producers that haven't released it or
// exited.
spec fn are_counted(tasks: [Task], counters: [Counter], releases: Releases) -> Bool {
  every i, counter in counters {
    counter.live_producers == counter.live.size() and every id: TaskId {
      counter.live.has(id)
        == (counter.producers.has(id) and is_live(tasks, id) and not has_let_go(releases, id, i))
    }
  }
}

// The same, while a task is exiting, and is still counted by those of `rest` that it hasn't
// released.
spec fn are_counted_but_for(
  tasks: [Task],
  counters: [Counter],
  releases: Releases,
  exiting: TaskId,
  rest: [CounterId],
) -> Bool {
  every i, counter in counters {
    counter.live_producers == counter.live.size() and every id: TaskId {
      counter.live.has(id)
        == (not has_let_go(releases, id, i)
          and if id == exiting {
            any product in rest { Int(product) == i }
          } else {
            counter.producers.has(id) and is_live(tasks, id)
          })
    }
  }
}

spec fn has_let_go(releases: Releases, id: TaskId, counter: Int) -> Bool {
  any product: CounterId { Int(product) == counter and releases.has((id, product)) }
}

spec fn is_live(tasks: [Task], id: TaskId) -> Bool {
  Int(id) < tasks.size and tasks[Int(id)].status is not :exited
}
