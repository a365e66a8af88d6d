// What happened in a run of a plan.

import ./kernel { Count, CounterId, Mode, SequencerId, TaskId, Threshold, Verdict }

pub data Event { task: TaskId, action: Action }

pub type Action =
  | advanced(CounterId, Count)  // The count is the counter's new value.
  | took_ticket(SequencerId, Count)
  | waited(Mode, List<Threshold>, Verdict)
  | woke         // The latest advance in the schedule completed the task's wait.
  | wait_failed  // The latest exit in the schedule put the task's wait out of reach.
  | exited

// A task has `failed` if it exited because a wait failed, and is `stuck` if it's still waiting.
pub type Outcome = finished | failed | stuck

pub data Names {
  tasks: SideTable<TaskId, Text> = SideTable.new(),
  counters: SideTable<CounterId, Text> = SideTable.new(),
  sequencers: SideTable<SequencerId, Text> = SideTable.new(),
}

pub data Report {
  names: Names,
  schedule: List<Event>,
  outcomes: SideTable<TaskId, Outcome>,
  values: SideTable<CounterId, Count>,
}

pub fn Report.all_finished(self) -> Bool { @outcomes.items.all(outcome => outcome == :finished) }

// The schedule, with a line for each event.
pub fn Report.schedule_text(self) -> Text {
  @schedule.map(event => "{@names.tasks[event.task]} {@action_text(event.action)}").join("\n")
}

fn Report.action_text(self, action: Action) -> Text {
  match action {
    :advanced(counter, value) => "advances {@names.counters[counter]} to {value}"
    :took_ticket(sequencer, ticket) => "takes ticket {ticket} from {@names.sequencers[sequencer]}"
    :waited(mode, thresholds, verdict) => "{verb(verdict)} {@condition_text(mode, thresholds)}"
    :woke => "wakes"
    :wait_failed => "fails"
    :exited => "exits"
  }
}

table verb(verdict: Verdict) -> Str {
  :met     => "already has"
  :failed  => "fails to get"
  :blocked => "waits for"
}

fn Report.condition_text(self, mode: Mode, thresholds: [Threshold]) -> Text {
  if thresholds.is_empty() { return "all of nothing" }
  thresholds.map(each => @threshold_text(each)).join(match mode {
    :all_of => " and "
    :any_of => " or "
  })
}

fn Report.threshold_text(self, threshold: Threshold) -> Text {
  "{@names.counters[threshold.counter]} >= {threshold.count}"
}
