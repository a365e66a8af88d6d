# eventcount
A kernel for staged pipelines, in which one task often only has to wait until another has finished item fifty. Its only synchronization is *eventcounts*, which are counters that only rise, and *sequencers*, which hand out consecutive tickets. Tasks wait for any or all of several thresholds. A run returns its schedule, explains every count that couldn't be reached, and names the circular waits.

It's a Stet package that uses no threads, clock or files, so the same plan always gives the same run. To add it to a program, where DIR is this folder:

    stet add DIR local/eventcount

## Scripted tasks
```stet
import local/eventcount { Plan, at, at_round }

fn main() {
  var plan = Plan()
  parsed = plan.add_counter("parsed")
  stored = plan.add_counter("stored")
  plan.add_task("parse", [:repeat(49, [:advance(parsed, 1)])])
  plan.add_task("store", [:repeat(50, [:wait_all([at_round(parsed)]), :advance(stored, 1)])])
  plan.add_task("index", [:wait_all([at(stored, 50)])])
  Console.print(plan.run().explanation())
}
```
```text
parsed stopped at 49, because its producers have all exited: parse (finished)
  store (failed) needed 50, but the scripts only add up to 49
stored stopped at 49, because its producers have all exited: store (failed)
  index (failed) needed 50
```

| Step | What it does |
|-|-|
| `:advance(counter, amount)` | Raises a counter. A task that has this step is one of the counter's *producers* until it exits. |
| `:take_ticket(sequencer)` | Takes the next ticket, counting from 0. |
| `:wait_all(goals)`, `:wait_any(goals)` | Waits for all of the goals, or for one. If exited producers leave that impossible, the wait fails and the task exits. |
| `:repeat(times, steps)` | Loops. Its *round* counts from 1, and an inner loop's carries on when the outer one goes around. |

A goal is `at(counter, count)`, `at_round(counter)` or `at_ticket(counter, sequencer)`. The last two also take an `offset` and a `scale`.

| To say | Write |
|-|-|
| Stay at most eight items ahead | `:wait_all([at_round(taken, offset: -8)])` |
| Take items ten at a time | `:wait_all([at_round(made, scale: 10)])` |
| Take turns, first come first served | `:take_ticket(door), :wait_all([at_ticket(left, door)]), …, :advance(left, 1)` |

Tasks take turns of one step each, and `Options` can make turns longer or leave out the schedule. A `Report` has the `schedule`, each task's entry in `outcomes`, each counter's in `values`, the `shortfalls` and the `circular_waits`. `schedule_text()` and `explanation()` put those in words.

demo/main.stet runs a pipeline that finishes, one that starves and one that deadlocks:

    stet build demo/main.stet -o tmp/demo && tmp/demo

## With a scheduler of your own
The scripts run on a `Kernel`, which you can also drive yourself. `advance` returns the tasks that it woke, and `exit` returns those whose waits it failed. The module `diagnosis` can be asked at any time.
```stet
import local/eventcount/diagnosis
import local/eventcount/kernel { Kernel, Threshold }

test "the consumer gets item fifty, but never item sixty" {
  var kernel = Kernel()
  producer = kernel.add_task()
  consumer = kernel.add_task()
  items = kernel.add_counter(producers: [producer])

  expect kernel.wait(consumer, :all_of, [Threshold { counter: items, count: 50 }]) == :blocked
  expect kernel.advance(producer, items, 49) == []
  expect kernel.advance(producer, items, 1) == [consumer]

  expect kernel.wait(consumer, :all_of, [Threshold { counter: items, count: 60 }]) == :blocked
  expect kernel.exit(producer) == [consumer]
  expect diagnosis.stall(kernel, items) == :producers_exited([producer])
  expect diagnosis.circular_waits(kernel) == []
}
```
Use an id only with the kernel or the plan that gave it out. Ids aren't reused, so a kernel keeps a small record of each task that has exited, and of each counter that has closed.

## Speed
Each counter keeps its waiters in a heap, so each threshold takes logarithmic time to add, meet or withdraw, and an advance that meets none takes constant time. A queue gives back its memory as it empties.

`diagnosis` starts afresh at each call, so ask it when work has stalled, and not after every step. `stall` looks at all of a counter's producers, and `circular_waits` at the whole kernel, including the tasks that have exited. That usually takes linear time, and at worst n√n. A hundred thousand circles, all tied to one supervisor, take about four seconds.

In test/scale.stet, eight stages pass on a million items in about half a second, or 30 ns a step. A million tasks take about a second to build and run, whether they queue for one lock, fail in a chain or wait in one great circle.

## What's proved
These are proved of the `Kernel`, whatever calls were made on it before:
- An advance wakes exactly the waiting tasks whose conditions it completes, once each. It changes no other task's status or wait, and no other counter.
- A counter is closed exactly when all of its producers have exited, and its producers are just the tasks that were named for it.
- An exit fails exactly the blocked waits that closed counters now rule out, once each. A threshold that was met stays met, so it never fails a wait. Every other task keeps its status and its wait.
- A new wait is met at once exactly when its counters have already reached what it asks for, even if they're closed. It fails at once exactly when closed counters rule it out.
- No task is ever left waiting for what has already happened, or for what closed counters rule out. `awaited` has just the thresholds of its wait that are still undecided.
- No counter ever falls, and one that's closed stays closed, at the same value.
- A sequencer's tickets are consecutive from 0 and never repeat, whatever other calls come between them.
- An advance is accepted exactly when its task is a running producer and the new value fits in an Int. A refused call changes nothing. Nor does a script that a `Plan` refuses.
- Each counter's queue gives up its lowest count first, and among equal counts the earliest to arrive. It loses no threshold and invents none.
- `diagnosis.stall` is none exactly when one of the counter's producers is running. Otherwise it says truly that there are none, that they've all exited, or which of them are waiting.
- `advance` and `exit` always end and never panic, given one of the kernel's own tasks and enough memory.

The other calls are only proved for when they return. Their lookups are checked at run time, so they may panic at an id that's out of range, or past 2^32 tasks, counters or queued thresholds. Nothing can tell that an id which is in range came from another kernel.

Nothing is proved of a run of a `Plan`, or of finding circular waits. These are only tested, by examples and by comparing random runs with plain versions:
- The order of the list that an advance returns, the order of `awaited`, and which reason a refusal gives.
- A schedule follows its scripts, with the right producers and goals, and a failed wait ends its task.
- A run without a schedule has the same report in every other way.
- Each task that fails or is stuck gets the right explanation.
- The circular waits are the same as those found by trying every set of tasks, and each cycle is made of real waits, with their counts.
- The words of a schedule and of an explanation, and the task and the counter that an error names. These have only examples.
- An advance doesn't search the waiters that it leaves alone, even when there are a million.
- The rest of what's said above about speed and memory.
