// How the queues' requests agree with the tasks' waits and with the counters.
part of kernel

// Only a waiting task has requests, and `queued` counts those that are left.
spec fn are_tallied(tasks: [Task], requests: [List<Request>]) -> Bool {
  requests.size == tasks.size and every i, task in tasks {
    if task.status is :waiting(_) {
      task.queued > 0 and task.queued == requests[i].count(request => request.is_queued)
    } else {
      requests[i].size == 0
    }
  }
}

spec fn are_queued(tasks: [Task], counters: [Counter], requests: [List<Request>]) -> Bool {
  requests.size == tasks.size and every i, task in tasks {
    if task.status is :waiting(mode) {
      is_queued_for(task.asked, counters, requests[i]) and every threshold in task.asked {
        Int(threshold.counter) < counters.size and not decides(counters, mode, threshold)
      }
    }
  }
}

// The thresholds that are in a queue are just those that are undecided.
spec fn is_queued_for(asked: [Threshold], counters: [Counter], own: [Request]) -> Bool {
  (every request in own {
    asked.has(request.threshold) and request.is_queued == is_undecided(counters, request.threshold)
  })
    and every threshold in asked {
      if is_undecided(counters, threshold) {
        any request in own { request.threshold == threshold }
      }
    }
}

// This one threshold would be enough to end the wait.
spec fn decides(counters: [Counter], mode: Mode, threshold: Threshold) -> Bool {
  match mode {
    :all_of => has_ended_short(counters, threshold)
    :any_of => has_reached(counters, threshold)
  }
}

// No wait names the counter, so none has taken it to be closed.
spec fn is_unasked(tasks: [Task], counter: CounterId) -> Bool {
  every task in tasks {
    if task.status is :waiting(_) {
      every threshold in task.asked { threshold.counter != counter }
    }
  }
}

// What `drain` is asked to take out of the queues.
spec data Sweep { counter: CounterId, limit: Int, decisive_for: Mode }

spec fn Sweep.takes(self, request: Request) -> Bool { request.is_due(@counter, @limit) }

spec fn Sweep.ends(self, task: Task, own: [Request]) -> Bool {
  task.status is :waiting(mode)
    and if mode == @decisive_for {
      any request in own { @takes(request) }
    } else {
      every request in own { not request.is_queued or @takes(request) }
    }
}

// Some of the requests that are due may have been popped, but none that would have ended the wait.
spec fn Sweep.has_thinned(self, task: Task, before: [Request], after: [Request]) -> Bool {
  after.size == before.size and every rank, request in before {
    after[rank].threshold == request.threshold
      and (after[rank].is_queued == request.is_queued
        or (@takes(request) and task.status != :waiting(@decisive_for)))
  }
}

// The woken tasks are ones whose waits the sweep ends, and the others still have their requests.
spec fn Sweep.has_begun(
  self,
  tasks: [Task],
  before: [List<Request>],
  after: [List<Request>],
  woken: [TaskId],
) -> Bool {
  before.size == tasks.size and after.size == tasks.size and every i, task in tasks {
    if is_among(i, woken) {
      @ends(task, before[i])
    } else {
      @has_thinned(task, before[i], after[i])
    }
  }
}

spec fn Sweep.is_over(self, requests: [List<Request>]) -> Bool {
  every own in requests {
    every request in own { not @takes(request) }
  }
}
