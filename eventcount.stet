// Runs scripted tasks whose only synchronization is rising counters and numbered tickets, and
// returns their schedule, with an explanation of every count that couldn't be reached.
//
// To drive the tasks from a scheduler of your own, use the modules kernel and diagnosis instead.

pub module

import ./checks { check_script }
import ./code { Code }
import ./feeds { Feeds }
import ./kernel
import ./report
import ./reporting { report_on }
import ./scheduler
import ./script

pub type TurnLength = scheduler.TurnLength

pub type TaskId = kernel.TaskId
pub type CounterId = kernel.CounterId
pub type SequencerId = kernel.SequencerId
pub type Threshold = kernel.Threshold

pub type Step = script.Step
pub type Batches = script.Batches
pub type BatchSize = script.BatchSize
pub type Goal = script.Goal
pub type Base = script.Base
pub type ScriptError = script.ScriptError

pub type Options = scheduler.Options
pub type Overflow = scheduler.Overflow

pub type Report = report.Report
pub type Names = report.Names
pub type Event = report.Event
pub type Action = report.Action
pub type Outcome = report.Outcome
pub type Shortfall = report.Shortfall
pub type Unreached = report.Unreached

// Tasks, their scripts and what they share. The names are only used in a report's text.
pub type Plan { code: Code, feeds: Feeds, names: Names }

pub fn Plan.new() -> Plan { Plan { code: Code(), feeds: Feeds(), names: Names {} } }

// Adds a counter at 0. Its producers are the tasks whose scripts advance it or forward to it.
pub fn Plan.add_counter(edit self, name: Str) -> CounterId {
  @names.counters.push(name)
  @feeds.add_counter()
  @code.add_counter()
}

// Adds a sequencer, whose first ticket is 0.
pub fn Plan.add_sequencer(edit self, name: Str) -> SequencerId {
  @names.sequencers.push(name)
  @code.add_sequencer()
}

// Adds a task, which exits at the end of its script. If one of its waits fails, it only runs the
// cleanups of the blocks that it's in, and exits. A script that's refused leaves the plan as it
// was.
pub fn Plan.add_task(edit self, name: Str, steps: [Step]) -> ignorable TaskId fails ScriptError {
  claim if fails { identical(self, old self) }

  changes = check_script(steps, @code, @feeds)
  @feeds.accept(changes)
  @names.tasks.push(name)
  @code.add_task(steps)
}

// Gives the tasks turns, starting in the order that they were added, until none can run. A task
// that's woken goes to the back of the line.
pub fn Plan.run(self, options: Options = Options {}) -> Report fails Overflow {
  report_on(scheduler.run(@code, options), @code, @names)
}

// The goal that a counter is at least `count`.
pub fn at(counter: CounterId, count: Int) -> Goal {
  Goal { counter, base: :zero, scale: 1, offset: count }
}

// The goal that a counter is at least `round * scale + offset`, inside a loop. A stage that
// takes ten items at a time has a scale of 10, and one that may run two ahead has an offset of -2.
pub fn at_round(counter: CounterId, offset: Int = 0, scale: Int = 1) -> Goal {
  Goal { counter, base: :round, scale, offset }
}

// The goal that a counter is at least `ticket * scale + offset`, for the latest ticket that the
// task took from a sequencer.
pub fn at_ticket(
  counter: CounterId,
  sequencer: SequencerId,
  offset: Int = 0,
  scale: Int = 1,
) -> Goal {
  Goal { counter, base: :ticket(sequencer), scale, offset }
}

// What a stream loop reads: a counter's items, `size` at a time. Tasks that name the same sequencer
// share the batches between them, and a task that names none takes them all.
pub fn batches(counter: CounterId, size: BatchSize, shared_by: SequencerId? = none) -> Batches {
  Batches { counter, size, shared_by }
}
