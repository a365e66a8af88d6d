# eventcount
This Stet package is for staged pipelines, in which one task often only has to wait until another has finished item fifty. You describe each task as a short script, and the package runs them all. It returns their schedule, explains every count that couldn't be reached, and names the tasks that wait on each other in a circle.

The tasks' only synchronization is *eventcounts*, which are counters that only rise, and *sequencers*, which hand out consecutive tickets. The package uses no threads, clock or files, so the same plan always gives the same run.

## A first example
In an empty folder, create a program and add this package to it. DIR stands for the folder that this page is in.

    stet new . tool empty
    stet add DIR local/eventcount

Replace src/main.stet with this plan of three stages, whose first stage stops one item short.
```stet
import local/eventcount { Plan, at, at_round }

fn main() {
  var plan = Plan()
  parsed = plan.add_counter("parsed")
  stored = plan.add_counter("stored")
  plan.add_task("parse", [:repeat(49, [:advance(parsed, 1)])])
  plan.add_task("store", [:repeat(50, [:wait_all([at_round(parsed)]), :advance(stored, 1)])])
  plan.add_task("index", [:wait_all([at(stored, 50)])])
  Console.print(plan.run().explanation())
}
```
Then run it.

    stet run src/main.stet

It prints why the other two stages failed.
```text
parsed stopped at 49, because its producers have all exited: parse (finished)
  store (failed) needed 50, but the scripts only add up to 49
stored stopped at 49, because its producers have all exited: store (failed)
  index (failed) needed 50
```

A longer demo runs a pipeline that finishes, one that starves and one that deadlocks. To see it, run `stet run demo/main.stet` in this package's folder.

## Scripts
A `Plan` holds counters, sequencers and tasks. Each task has a script, which is a list of these steps, and exits when it comes to the end.

| Step | What it does |
|-|-|
| `:advance(counter, amount)` | Raises a counter. A task whose script advances a counter, or forwards to it, is one of its *producers* until it releases the counter or exits. |
| `:release(counter)` | Gives up a counter and carries on. Once every producer has released it or exited, a counter *closes*, and waits beyond its final value fail. |
| `:take_ticket(sequencer)` | Takes the next ticket, counting from 0. |
| `:wait_all(goals)`, `:wait_any(goals)` | Waits for all of the goals, or for one. If closed counters leave that impossible, the wait fails, and the task runs the cleanups of any blocks that it's in and exits. |
| `:repeat(times, steps)` | Loops. Its *round* counts from 1, and an inner loop's carries on when the outer one goes around. |
| `:stream(batches, steps)` | Runs its body on each batch of a counter's items, until they end. See [Streams](#streams). |
| `:forward(counter)` | Anywhere in a stream loop's body, advances a counter by the number of items in the current batch. |
| `:block(body, cleanup)` | Runs its body and then its cleanup, even if a wait in the body fails. See [Blocks](#blocks). |

A goal is `at(counter, count)`, `at_round(counter)` or `at_ticket(counter, sequencer)`. The last two also take an `offset` and a `scale`. `at_ticket` means the latest ticket that the task took from that sequencer.

| To say | Write |
|-|-|
| Stay at most eight items ahead | `:wait_all([at_round(taken, offset: -8)])` |
| Take items ten at a time | `:wait_all([at_round(made, scale: 10)])` |
| Take turns, first come first served | `:take_ticket(door), :wait_all([at_ticket(left, door)]), …, :advance(left, 1)` |

`Plan.run` gives the tasks turns of one step each, and `Options` can make turns longer or leave out the schedule. A `Report` has the `schedule`, each task's entry in `outcomes`, each counter's in `values`, the `shortfalls` and the `circular_waits`. `schedule_text()` and `explanation()` put those in words.

## Streams
A stage needn't know how many items will come. Here two workers share 48 items in batches of 5, and one of them gets the last 3.
```stet
import local/eventcount { Plan, at, batches }

test "every item is packed" {
  var plan = Plan()
  made = plan.add_counter("made")
  packed = plan.add_counter("packed")
  input = batches(made, 5, shared_by: plan.add_sequencer("next"))
  plan.add_task("source", [:advance(made, 48), :release(made), :wait_all([at(packed, 48)])])
  for name in ["ann", "bob"] { plan.add_task(name, [:stream(input, [:forward(packed)])]) }
  expect plan.run().all_finished()
}
```
Batch k, counting from 0, is the items from k × size + 1 to (k + 1) × size. With `batches(counter, size)`, a task takes every batch in order. With `shared_by`, it takes a ticket each round, and that's its k. Each round waits for its batch's last item, and then runs the body, whose goals can use the round and the ticket. After a shared loop, a goal can use the last ticket that the task took from its sequencer, even if that ticket had no batch.

A stream *ends cleanly* if its counter closes, it has producers, and none of them failed before releasing it. A task then runs the body on the items that are left for it, if there are any, and goes on with its script. The schedule says so, as in `bob reaches the end of made, with 3 items left`. Any other closed stream is *broken*. Its full batches are still handled, but the wait for any other batch fails its task.

An explanation shows a producer that failed before it released a counter as `(failed, then released)`, and the shortfall lists it in `failed_then_released`. One that released first is `(released)`, whatever it did later. A counter that's still open is explained by its stuck producers alone, even if another has failed. A task that failed or is stuck at the wait for a batch is shown as, say, `needed 10, or a clean end`, and its `Unreached` has `is_batch`.

An explanation doesn't say what the scripts add up to on that line, or for a counter that a stream loop's body advances. Such a counter's `scripted_total` is none.

## Blocks
A block says what a task does on the way out, either way. Here bob fails during his turn, and still passes it on.
```stet
import local/eventcount { Plan, at, at_ticket }

test "cy gets a turn" {
  var plan = Plan()
  door = plan.add_sequencer("door")
  left = plan.add_counter("left")
  gate = plan.add_counter("gate")
  for (name, needed) in [("ann", 0), ("bob", 1), ("cy", 0)] {
    plan.add_task(name, [
      :take_ticket(door),
      :wait_all([at_ticket(left, door)]),
      :block([:wait_all([at(gate, needed)])], [:advance(left, 1)]),
    ])
  }

  expect plan.run().outcomes.items == [:finished, :failed, :finished]
}
```
If a wait fails anywhere in a body, the task skips the rest, runs the cleanup of each block that it's in, innermost first, and exits. Its outcome is still `failed`, and its wait is explained. A task that's stuck in a body doesn't run the cleanup, and nor does one that never came to the block. A release in a cleanup can't make a stream end cleanly once its task has failed.

A body may hold any steps, and a cleanup only advances, forwards and releases. Either may be empty.

Each step of a cleanup is one step of a turn, but entering or leaving a block isn't. A block isn't a loop, and has no round of its own. For who produces a counter and what the scripts add up to, it counts as its body followed by its cleanup.

## Scripts that are refused
`add_task` fails with a `ScriptError` if a script does any of these things, and leaves the plan as it was. Here a forward counts as an advance, and a block counts as its body followed by its cleanup.

| The error | What the script does |
|-|-|
| `unknown_counter` | It names a counter that the plan doesn't have. |
| `unknown_sequencer` | It takes a ticket from, or shares a stream by, a sequencer that the plan doesn't have. |
| `no_choices` | It has a `wait_any` of no goals, which could never be met. |
| `round_outside_repeat` | It has a goal that uses the round, but is in neither a `repeat` nor a stream loop. |
| `ticket_not_taken` | It has a goal that uses a ticket which the task isn't sure to have taken by then. A ticket that's taken in a stream loop's body, or in a `repeat` of 0, doesn't count after that loop, since the body may never run. |
| `release_in_loop` | It releases a counter inside a loop. |
| `released_twice` | It releases a counter twice. |
| `release_before_advance` | It releases a counter that none of its earlier steps advances. |
| `advance_after_release` | It advances a counter that it has released. |
| `stream_in_loop` | It has a stream loop inside any other loop. |
| `forward_outside_stream` | It has a forward outside a stream loop. |
| `feeds_itself` | It would have a stream feed itself, directly or through the plan's other stream loops. One counter *feeds* another if a stream loop reads the first, and its body advances the second. |
| `sequencer_misused` | It would have one sequencer share out a stream, and also serve another counter, another batch size or a plain ticket. |
| `wait_in_cleanup` | It waits in a block's cleanup. |
| `ticket_in_cleanup` | It takes a ticket in a cleanup. |
| `loop_in_cleanup` | It has a `repeat` or a stream loop in a cleanup. |
| `block_in_cleanup` | It has another block in a cleanup. |

## With a scheduler of your own
The scripts run on a `Kernel`, which you can also drive yourself. `advance` returns the tasks that it woke, and `release` and `exit` return those whose waits they failed. The module `diagnosis` can be asked at any time.
```stet
import local/eventcount/diagnosis
import local/eventcount/kernel { Kernel, Threshold }

test "the consumer gets item fifty, but never item sixty" {
  var kernel = Kernel()
  producer = kernel.add_task()
  consumer = kernel.add_task()
  items = kernel.add_counter(producers: [producer])

  expect kernel.wait(consumer, :all_of, [Threshold { counter: items, count: 50 }]) == :blocked
  expect kernel.advance(producer, items, 49) == []
  expect kernel.advance(producer, items, 1) == [consumer]

  expect kernel.wait(consumer, :all_of, [Threshold { counter: items, count: 60 }]) == :blocked
  expect kernel.exit(producer) == [consumer]
  expect diagnosis.stall(kernel, items) == :producers_exited([producer])
  expect diagnosis.circular_waits(kernel) == []
}
```
A counter's producers are the tasks that you name for it, each until it releases the counter or exits. `producers` and `is_producer` include those that have done either.

Use an id only with the kernel or the plan that gave it out. Ids aren't reused, so a kernel keeps a small record of each task that has exited, of each release, and of each counter that has closed.

## Speed
**Running a plan.** Each threshold takes logarithmic time to add, meet or withdraw, and an advance that meets none takes constant time. A counter gives back its waiters' memory as they leave. Eight stages pass on a million items in about half a second, or 30 ns a step. A million tasks take about a second to build and run, whether they queue for one lock, fail in a chain, wait in one great circle, share a stream, pass one along or each fail in a block.

**Adding stream loops.** Stages can be added in any order. If a plan's stream loops have m outputs in all, adding them usually takes about m log m steps, and at worst m√m log m. That leaves out scripts that are refused, each of which may take as long as going over the whole plan. Five stages of 250 workers that each send to all of the next are added in about a tenth of a second, in any order, and so are 20,000 stages with bypasses. A chain of a million stream loops takes under a second in order or in reverse, and about seven if both its loops and its counters are shuffled.

**Diagnosing a stall.** `diagnosis` starts afresh at each call, so ask it when work has stalled, and not after every step. `stall` looks at all of a counter's producers, and `circular_waits` at the whole kernel, including the tasks that have exited. That usually takes linear time, and at worst n√n. A hundred thousand circles, all tied to one supervisor, take about four seconds.

To time large plans on your own machine, build test/scale.stet or test/adding.stet with `stet build` and run it.

## What's proved
The proofs are about the `Kernel`, and hold whatever calls were made on it before. Of a `Plan`, it's only proved that a refused script changes nothing.

A wait is *ruled out* if closed counters make it impossible to meet. These are proved:
- An advance wakes exactly the waiting tasks whose conditions it completes, once each. It changes no other task's status or wait, and no other counter.
- A counter is closed exactly when all of its producers have released it or exited, and its producers are just the tasks that were named for it.
- No counter ever falls, and one that's closed stays closed, at the same value. So a threshold that was met stays met.
- An exit or a release fails exactly the waits that are now ruled out, once each. Every other task keeps its status and its wait.
- A new wait is met at once exactly when its counters have already reached what it asks for, even if they're closed. It fails at once exactly when it's ruled out.
- No task is ever left in a wait that's met or ruled out. `awaited` lists just the thresholds of its wait that are unmet and whose counters are still open.
- A sequencer's tickets are consecutive from 0 and never repeat, whatever other calls come between them.
- A task may advance or release a counter exactly when it's running, is one of that counter's producers, and hasn't released it. An advance's new value also has to fit in an Int.
- A release changes no other counter, and can't be taken back, even by `add_producer`.
- A refused call changes nothing.
- `diagnosis.stall` is none exactly when one of the counter's producers is running and hasn't released it. Otherwise the reason that it gives is true, and names the right tasks.
- `advance`, `release` and `exit` always end and never panic, given one of the kernel's own tasks and enough memory.

The other calls are only proved for when they return. They may panic at an id that's out of range, or past 2^32 tasks, counters or queued thresholds. No call can tell that an id which is in range came from another kernel.

## What's only tested
Running a `Plan`, choosing which scripts to refuse and finding circular waits aren't proved. The following are tested by examples, and most also by comparing random runs with slow, plain versions.

- **The kernel's orders and refusals.** Tests check the order of `awaited`, which reason a refused call gives, and the order in which an advance lists the tasks that it woke. That last order is proved only of the queue underneath, which gives up its lowest count first, and among equal counts the earliest to arrive.
- **Runs.** A schedule follows its scripts, with the right producers, goals and tickets, and a goal only ever uses a ticket that its own task took. Every run ends. A run without a schedule has the same report in every other way.
- **Streams.** Each item of a stream is in exactly one batch of a task that reads alone, or of the tasks that share it. A broken stream never passes for one that ended cleanly.
- **Blocks.** After a failed wait, a task runs nothing but cleanups, and exits. A task that has exited ran a block's cleanup exactly once for each time that it entered the block.
- **Refused scripts.** A script is refused just when this page says. Which reason it gets, and the counter or the sequencer that the error names, have only examples.
- **Explanations.** Each task that fails or is stuck gets the right explanation, which shows each producer that broke its stream as failed. The circular waits are the same as those found by trying every set of tasks, and each cycle is made of real waits, with their counts.
- **Words.** The words of a schedule, an explanation and an error, and the task and the counter that an `Overflow` names, have only examples, apart from how producers and needed counts are shown.
- **Speed and memory.** An advance doesn't search the waiters that it leaves alone, even when there are a million. Tests also check how work and memory grow, but the worst cases above come from the algorithms' analysis.

To check all of this, run `stet prove --thorough` and then `stet test --thorough --scripts` in this package's folder.
