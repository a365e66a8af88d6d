// How the queues' requests agree with the tasks' waits and with the counters.
part of kernel

// Only a waiting task has requests, and `queued` counts those that are left.
spec fn are_tallied(tasks: [Task], requests: [List<Request>]) -> Bool {
  requests.size == tasks.size and every i, task in tasks {
    if task.status is :waiting(_) {
      task.queued > 0 and task.queued == requests[i].count(request => request.is_queued)
    } else {
      requests[i].size == 0
    }
  }
}

spec fn are_queued(tasks: [Task], counters: [Counter], requests: [List<Request>]) -> Bool {
  requests.size == tasks.size and every i, task in tasks {
    if task.status is :waiting(mode) { is_blocked(mode, task.asked, counters, requests[i]) }
  }
}

spec fn is_blocked(mode: Mode, asked: [Threshold], counters: [Counter], own: [Request]) -> Bool {
  is_queued_for(asked, counters, own) and every threshold in asked {
    Int(threshold.counter) < counters.size and not decides(counters, mode, threshold)
  }
}

// The thresholds that are in a queue are just those that are undecided.
spec fn is_queued_for(asked: [Threshold], counters: [Counter], own: [Request]) -> Bool {
  (every request in own {
    asked.has(request.threshold) and request.is_queued == is_undecided(counters, request.threshold)
  })
    and every threshold in asked {
      if is_undecided(counters, threshold) {
        any request in own { request.threshold == threshold }
      }
    }
}

// This one threshold would be enough to end the wait.
spec fn decides(counters: [Counter], mode: Mode, threshold: Threshold) -> Bool {
  match mode {
    :all_of => has_ended_short(counters, threshold)
    :any_of => has_reached(counters, threshold)
  }
}

// No wait names the counter, so none has taken it to be closed.
spec fn is_unasked(tasks: [Task], counter: CounterId) -> Bool {
  every task in tasks {
    if task.status is :waiting(_) {
      every threshold in task.asked { threshold.counter != counter }
    }
  }
}

// What `drain` is asked to take out of the queues.
spec data Sweep { counter: CounterId, limit: Int, decisive_for: Mode }

spec fn Sweep.takes(self, request: Request) -> Bool { request.is_due(@counter, @limit) }

spec fn Sweep.ends(self, task: Task, own: [Request]) -> Bool {
  task.status is :waiting(mode)
    and if mode == @decisive_for {
      any request in own { @takes(request) }
    } else {
      every request in own { not request.is_queued or @takes(request) }
    }
}

// Some of the requests that are due may have been popped, but none that would have ended the wait.
spec fn Sweep.has_thinned(self, task: Task, before: [Request], after: [Request]) -> Bool {
  after.size == before.size and every rank, request in before {
    after[rank].threshold == request.threshold
      and (after[rank].is_queued == request.is_queued
        or (@takes(request) and task.status != :waiting(@decisive_for)))
  }
}

// The woken tasks are ones whose waits the sweep ends, and the others still have their requests.
spec fn Sweep.has_begun(
  self,
  tasks: [Task],
  before: [List<Request>],
  after: [List<Request>],
  woken: [TaskId],
) -> Bool {
  before.size == tasks.size and after.size == tasks.size and every i, task in tasks {
    if is_among(i, woken) {
      @ends(task, before[i])
    } else {
      @has_thinned(task, before[i], after[i])
    }
  }
}

// The change that calls for this sweep: its counter has risen to the limit, or has closed.
spec fn Sweep.follows(self, before: [Counter], after: [Counter]) -> Bool {
  after.size == before.size and Int(@counter) < before.size and every i, was in before {
    now = after[i]
    if i != Int(@counter) {
      now == was
    } else if @decisive_for is :any_of {
      was.live_producers > 0
        and now.live_producers > 0
        and was.value <= now.value
        and now.value == @limit
    } else {
      was.live_producers > 0
        and now.live_producers == 0
        and now.value == was.value
        and @limit == Int.max_value()
    }
  }
}

// A rise settles the waits that it satisfies, and a closing those that it leaves hopeless.
spec fn Sweep.settles(self, task: Task, counters: [Counter]) -> Bool {
  task.status is :waiting(mode) and match @decisive_for {
    :any_of => is_satisfied(counters, mode, task.asked)
    :all_of => is_hopeless(counters, mode, task.asked)
  }
}

proof fn ends_what_it_settles(
  sweep: Sweep,
  task: Task,
  own: [Request],
  before: [Counter],
  after: [Counter],
) {
  require sweep.follows(before, after)
  require task.status is :waiting(mode) and is_blocked(mode, task.asked, before, own)
  claim sweep.ends(task, own) == sweep.settles(task, after)
}

proof fn stays_blocked(
  sweep: Sweep,
  task: Task,
  own: [Request],
  left: [Request],
  before: [Counter],
  after: [Counter],
) {
  require sweep.follows(before, after)
  require task.status is :waiting(mode) and is_blocked(mode, task.asked, before, own)
  require sweep.has_thinned(task, own, left), every request in left { not sweep.takes(request) }
  require left.count(request => request.is_queued) > 0
  claim not sweep.ends(task, own)
  claim task.status is :waiting(mode) and is_blocked(mode, task.asked, after, left)
}

proof fn no_repeats_join(first: [TaskId], second: [TaskId]) {
  require has_no_repeats(first), has_no_repeats(second)
  require every id in second { not is_among(Int(id), first) }
  claim has_no_repeats(first + second)
  claim every i: Int {
    is_among(i, first + second) == (is_among(i, first) or is_among(i, second))
  }
}
