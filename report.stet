// What happened in a run of a plan.

import ./diagnosis { CircularWait, FormerProducer, Stall }
import ./kernel { Count, CounterId, Mode, SequencerId, TaskId, Threshold, Verdict }

pub data Event { task: TaskId, action: Action }

pub type Action =
  | advanced(CounterId, Count)  // The count is the counter's new value.
  | released(CounterId)
  | took_ticket(SequencerId, Count)
  | waited(Mode, List<Threshold>, Verdict)
  | woke         // The latest advance in the schedule completed the task's wait.
  | wait_failed  // The latest exit or release in the schedule put the task's wait out of reach.
  // A stream ended cleanly, and this many items of the task's batch are there. It stands in place
  // of the wait's failure.
  | reached_end(CounterId, Count)
  | exited

// A task has `failed` if it exited because a wait failed, and is `stuck` if it's still waiting.
pub type Outcome = finished | failed | stuck

// A counter that never reached what some failed or stuck tasks were waiting for, and why.
pub data Shortfall {
  counter: CounterId,
  cause: Stall,

  // What the counter would reach if every script ran to its end. No schedule reaches a higher
  // count. It's none if a stream loop's body advances the counter.
  scripted_total: Count?,
  unreached: List<Unreached>,

  // The producers that had already failed when they released the counter, in a cleanup.
  failed_then_released: List<TaskId> = [],
}

// With `is_batch`, this was a stream loop's wait for a batch, so a clean end would have done too.
pub data Unreached { task: TaskId, count: Int, is_batch: Bool = false }

pub data Names {
  tasks: SideTable<TaskId, Text> = SideTable.new(),
  counters: SideTable<CounterId, Text> = SideTable.new(),
  sequencers: SideTable<SequencerId, Text> = SideTable.new(),
}

pub data Report {
  names: Names,
  schedule: List<Event>,
  outcomes: SideTable<TaskId, Outcome>,
  values: SideTable<CounterId, Count>,
  shortfalls: List<Shortfall>,  // In the order that their counters were added.
  circular_waits: List<CircularWait>,
}

pub fn Report.all_finished(self) -> Bool { @outcomes.items.all(outcome => outcome == :finished) }

// The schedule, with a line for each event.
pub fn Report.schedule_text(self) -> Text {
  @schedule.map(event => "{@names.tasks[event.task]} {@action_text(event.action)}").join("\n")
}

fn Report.action_text(self, action: Action) -> Text {
  match action {
    :advanced(counter, value) => "advances {@names.counters[counter]} to {value}"
    :released(counter) => "releases {@names.counters[counter]}"
    :took_ticket(sequencer, ticket) => "takes ticket {ticket} from {@names.sequencers[sequencer]}"
    :waited(mode, thresholds, verdict) => "{verb(verdict)} {@condition_text(mode, thresholds)}"
    :woke => "wakes"
    :wait_failed => "fails"
    :reached_end(counter, items) =>
      "reaches the end of {@names.counters[counter]}, with {items.with_noun("item", "items")} left"
    :exited => "exits"
  }
}

table verb(verdict: Verdict) -> Str {
  :met     => "already has"
  :failed  => "fails to get"
  :blocked => "waits for"
}

fn Report.condition_text(self, mode: Mode, thresholds: [Threshold]) -> Text {
  if thresholds.is_empty() { return "all of nothing" }
  thresholds.map(each => @threshold_text(each)).join(match mode {
    :all_of => " and "
    :any_of => " or "
  })
}

fn Report.threshold_text(self, threshold: Threshold) -> Text {
  "{@names.counters[threshold.counter]} >= {threshold.count}"
}

// Explains each count that couldn't be reached, and names each circular wait. It's empty if every
// task finished.
pub fn Report.explanation(self) -> Text {
  lines = @shortfalls.flat_map(each => @shortfall_lines(each))
    + @circular_waits.flat_map(each => @circular_wait_lines(each))
  lines.join("\n")
}

fn Report.shortfall_lines(self, shortfall: Shortfall) -> List<Text> {
  counter = shortfall.counter
  var lines: List<Text> = [
    "{@names.counters[counter]} stopped at {@values[counter]}, because {@cause_text(shortfall)}",
  ]
  for wanted in shortfall.unreached {
    var line = "  {@task_with_outcome(wanted.task)} needed {wanted.count}"
    if wanted.is_batch {
      line.add(", or a clean end")
    } else if shortfall.scripted_total is some(total)
        and wanted.count > total
        and shortfall.cause is not :no_producer {
      line.add(", but the scripts only add up to {total}")
    }

    lines.push(line)
  }

  lines
}

fn Report.cause_text(self, shortfall: Shortfall) -> Text {
  match shortfall.cause {
    :no_producer => "no task advances it"
    :producers_exited(tasks) =>
      "its producers have all exited: {tasks.map(task => @task_with_outcome(task)).join(", ")}"
    :producers_done(former) =>
      "its producers are done with it: {@former_producer_list(former, shortfall)}"
    :producers_waiting(tasks) => "its remaining producers are stuck: {@task_list(tasks)}"
  }
}

fn Report.former_producer_list(self, former: [FormerProducer], shortfall: Shortfall) -> Text {
  failed_then_released = Set.of(shortfall.failed_then_released)
  texts = former.map(producer => {
    if not producer.has_released { return @task_with_outcome(producer.task) }
    name = @names.tasks[producer.task]
    if failed_then_released.has(producer.task) {
      "{name} (failed, then released)"
    } else {
      "{name} (released)"
    }
  })

  texts.join(", ")
}

fn Report.circular_wait_lines(self, circle: CircularWait) -> List<Text> {
  var lines: List<Text> = ["circular wait: {@task_list(circle.tasks)}"]
  for i, need in circle.cycle {
    next = @names.tasks[circle.cycle[(i + 1) % circle.cycle.size].task]
    lines.push(
      "  {@names.tasks[need.task]} waits for {@threshold_text(need.threshold)} from {next}"
    )
  }

  lines
}

fn Report.task_list(self, tasks: [TaskId]) -> Text {
  tasks.map(task => @names.tasks[task]).join(", ")
}

fn Report.task_with_outcome(self, task: TaskId) -> Text {
  "{@names.tasks[task]} ({@outcomes[task].name})"
}
