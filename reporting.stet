// Builds the report of a run that has ended.

import ./code { Code }
import ./diagnosis
import ./kernel { Count, CounterId, TaskId }
import ./report { Names, Report, Shortfall, Unreached }
import ./scheduler { Scheduler }

pub fn report_on(take scheduler: Scheduler, code: Code, names: Names) -> Report {
  kernel = scheduler.kernel
  outcomes = List.filled_by(kernel.task_count(), i => scheduler.outcome(TaskId(i)))
  values: List<Count> = List.filled_by(kernel.counter_count(), i => kernel.value(CounterId(i)))
  Report {
    names,
    outcomes: SideTable { items: outcomes },
    values: SideTable { items: values },
    shortfalls: shortfalls(scheduler, code),
    circular_waits: diagnosis.circular_waits(kernel),
    schedule: scheduler.into_schedule(),
  }
}

fn shortfalls(scheduler: Scheduler, code: Code) -> List<Shortfall> {
  kernel = scheduler.kernel
  var found = unreached_by_counter(scheduler, code).map((counter, unreached) => Shortfall {
    counter,
    cause: diagnosis.stall(kernel, counter) else panic("no task is running after a run"),
    scripted_total: code.supplies[counter].total,
    unreached,
    failed_then_released: kernel.producers(counter)
      .filter(task => scheduler.breach(task, counter) == :failed_then_released),
  })

  found.sort_by_int(shortfall => Int(shortfall.counter))
  found
}

// The counts that were never met, of the waits that tasks failed at or are stuck in.
fn unreached_by_counter(scheduler: Scheduler, code: Code) -> Map<CounterId, List<Unreached>> {
  var by_counter = Map<CounterId, List<Unreached>>()
  for i in 0..scheduler.kernel.task_count() {
    task = TaskId(i)
    if scheduler.outcome(task) is :finished { continue }
    wait = scheduler.last_wait(code, task)
    for goal in code.goals[wait.first..wait.end] {
      threshold = scheduler.recall(goal)
      if scheduler.kernel.is_met(threshold) { continue }
      by_counter.get_or_insert(threshold.counter, [])
        .push(Unreached { task, count: threshold.count, is_batch: wait.stream is not none })
    }
  }

  by_counter
}
