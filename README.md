# eventcount
A kernel for staged pipelines, in which one task often only has to wait until another has finished item fifty. Its only synchronization is *eventcounts*, which are counters that only rise, and *sequencers*, which hand out consecutive tickets. Tasks wait for any or all of several thresholds, or read a counter as a stream until it ends. A run returns its schedule, explains every count that couldn't be reached, and names the circular waits.

It's a Stet package that uses no threads, clock or files, so the same plan always gives the same run. To add it to a program, where DIR is this folder:

    stet add DIR local/eventcount

## Scripted tasks
```stet
import local/eventcount { Plan, at, at_round }

fn main() {
  var plan = Plan()
  parsed = plan.add_counter("parsed")
  stored = plan.add_counter("stored")
  plan.add_task("parse", [:repeat(49, [:advance(parsed, 1)])])
  plan.add_task("store", [:repeat(50, [:wait_all([at_round(parsed)]), :advance(stored, 1)])])
  plan.add_task("index", [:wait_all([at(stored, 50)])])
  Console.print(plan.run().explanation())
}
```
```text
parsed stopped at 49, because its producers have all exited: parse (finished)
  store (failed) needed 50, but the scripts only add up to 49
stored stopped at 49, because its producers have all exited: store (failed)
  index (failed) needed 50
```

| Step | What it does |
|-|-|
| `:advance(counter, amount)` | Raises a counter. A task that has this step is one of the counter's *producers* until it releases the counter or exits. |
| `:release(counter)` | Gives up a counter and carries on. Once every producer has released it or exited, a counter *closes*, and waits beyond its final value fail. |
| `:take_ticket(sequencer)` | Takes the next ticket, counting from 0. |
| `:wait_all(goals)`, `:wait_any(goals)` | Waits for all of the goals, or for one. If closed counters leave that impossible, the wait fails, and the task runs the cleanups of any blocks that it's in and exits. |
| `:repeat(times, steps)` | Loops. Its *round* counts from 1, and an inner loop's carries on when the outer one goes around. |
| `:stream(batches, steps)` | Runs its body on each batch of a counter's items, until they end. See [Streams](#streams). |
| `:forward(counter)` | Anywhere in a stream loop's body, advances a counter by the number of items in the current batch. |
| `:block(body, cleanup)` | Runs its body and then its cleanup, even if a wait in the body fails. See [Blocks](#blocks). |

A goal is `at(counter, count)`, `at_round(counter)` or `at_ticket(counter, sequencer)`. The last two also take an `offset` and a `scale`. `at_ticket` means the latest ticket that the task took, so a script is refused unless it's sure to have one by then.

| To say | Write |
|-|-|
| Stay at most eight items ahead | `:wait_all([at_round(taken, offset: -8)])` |
| Take items ten at a time | `:wait_all([at_round(made, scale: 10)])` |
| Take turns, first come first served | `:take_ticket(door), :wait_all([at_ticket(left, door)]), …, :advance(left, 1)` |

Tasks take turns of one step each, and `Options` can make turns longer or leave out the schedule. A `Report` has the `schedule`, each task's entry in `outcomes`, each counter's in `values`, the `shortfalls` and the `circular_waits`. `schedule_text()` and `explanation()` put those in words.

demo/main.stet runs a pipeline that finishes, one that starves and one that deadlocks:

    stet build demo/main.stet -o tmp/demo && tmp/demo

## Streams
A stage needn't know how many items will come. Here two workers share 48 items in batches of 5, and one of them gets the last 3.
```stet
import local/eventcount { Plan, at, batches }

test "every item is packed" {
  var plan = Plan()
  made = plan.add_counter("made")
  packed = plan.add_counter("packed")
  input = batches(made, 5, shared_by: plan.add_sequencer("next"))
  plan.add_task("source", [:advance(made, 48), :release(made), :wait_all([at(packed, 48)])])
  for name in ["ann", "bob"] { plan.add_task(name, [:stream(input, [:forward(packed)])]) }
  expect plan.run().all_finished()
}
```
Batch k, counting from 0, is the items from k × size + 1 to (k + 1) × size. With `batches(counter, size)`, a task takes every batch in order. With `shared_by`, it takes a ticket each round, and that's its k. Each round waits for its batch's last item, and then runs the body, whose goals can use the round and the ticket. After a shared loop, a goal can use the last ticket that the task took from its sequencer, even if that ticket had no batch.

A stream *ends cleanly* if its counter closes, it has producers, and none of them failed before releasing it. A task then runs the body on the items that are left for it, if there are any, and goes on with its script. The schedule says so, as in `bob reaches the end of made, with 3 items left`. Any other closed stream is *broken*. Its full batches are still handled, but the wait for any other batch fails its task.

An explanation shows a producer that failed before it released a counter as `(failed, then released)`, and the shortfall lists it in `failed_then_released`. One that released first is `(released)`, whatever it did later. A counter that's still open is explained by its stuck producers alone, even if another has failed. A task that failed or is stuck at the wait for a batch is shown as, say, `needed 10, or a clean end`, and its `Unreached` has `is_batch`.

An explanation doesn't say what the scripts add up to on that line, or for a counter that a stream loop's body advances. Such a counter's `scripted_total` is none.

`add_task` refuses these scripts, where a forward counts as an advance:

| The script | Its `ScriptError` |
|-|-|
| Releases a counter inside a loop, or twice | `release_in_loop`, `released_twice` |
| Releases a counter with no earlier step that advances it, or with a later one | `release_before_advance`, `advance_after_release` |
| Has a stream loop inside any loop, or a forward outside a stream loop | `stream_in_loop`, `forward_outside_stream` |
| Has a goal after a stream loop, whose ticket is only taken in that loop's body, which may never run | `ticket_not_taken` |
| Would have a stream feed itself, directly or through the plan's other stream loops | `feeds_itself` |
| Would have one sequencer share out a stream, and also serve another counter, another batch size or a plain ticket | `sequencer_misused` |

## Blocks
A block says what a task does on the way out, either way. Here bob fails during his turn, and still passes it on.
```stet
import local/eventcount { Plan, at, at_ticket }

test "cy gets a turn" {
  var plan = Plan()
  door = plan.add_sequencer("door")
  left = plan.add_counter("left")
  gate = plan.add_counter("gate")
  for (name, needed) in [("ann", 0), ("bob", 1), ("cy", 0)] {
    plan.add_task(name, [
      :take_ticket(door),
      :wait_all([at_ticket(left, door)]),
      :block([:wait_all([at(gate, needed)])], [:advance(left, 1)]),
    ])
  }

  expect plan.run().outcomes.items == [:finished, :failed, :finished]
}
```
If a wait fails anywhere in a body, the task skips the rest, runs the cleanup of each block that it's in, innermost first, and exits. Its outcome is still `failed`, and its wait is explained. A task that's stuck in a body doesn't run the cleanup, and nor does one that never came to the block. A release in a cleanup can't make a stream end cleanly once its task has failed.

A body may hold any steps, and a cleanup only advances, forwards and releases. Either may be empty. `add_task` refuses anything else in a cleanup, with `wait_in_cleanup`, `ticket_in_cleanup`, `loop_in_cleanup` or `block_in_cleanup`.

Each step of a cleanup is one step of a turn, but entering or leaving a block isn't. A block isn't a loop, and has no round of its own. For who produces a counter, what the scripts add up to and the other refusals, it counts as its body followed by its cleanup.

## With a scheduler of your own
The scripts run on a `Kernel`, which you can also drive yourself. `advance` returns the tasks that it woke, and `release` and `exit` return those whose waits they failed. The module `diagnosis` can be asked at any time.
```stet
import local/eventcount/diagnosis
import local/eventcount/kernel { Kernel, Threshold }

test "the consumer gets item fifty, but never item sixty" {
  var kernel = Kernel()
  producer = kernel.add_task()
  consumer = kernel.add_task()
  items = kernel.add_counter(producers: [producer])

  expect kernel.wait(consumer, :all_of, [Threshold { counter: items, count: 50 }]) == :blocked
  expect kernel.advance(producer, items, 49) == []
  expect kernel.advance(producer, items, 1) == [consumer]

  expect kernel.wait(consumer, :all_of, [Threshold { counter: items, count: 60 }]) == :blocked
  expect kernel.exit(producer) == [consumer]
  expect diagnosis.stall(kernel, items) == :producers_exited([producer])
  expect diagnosis.circular_waits(kernel) == []
}
```
A counter's producers are the tasks that you name for it, each until it releases the counter or exits. `producers` and `is_producer` include those that have done either.

Use an id only with the kernel or the plan that gave it out. Ids aren't reused, so a kernel keeps a small record of each task that has exited, of each release, and of each counter that has closed.

## Speed
Each counter keeps its waiters in a heap, so each threshold takes logarithmic time to add, meet or withdraw, and an advance that meets none takes constant time. A queue gives back its memory as it empties.

`diagnosis` starts afresh at each call, so ask it when work has stalled, and not after every step. `stall` looks at all of a counter's producers, and `circular_waits` at the whole kernel, including the tasks that have exited. That usually takes linear time, and at worst n√n. A hundred thousand circles, all tied to one supervisor, take about four seconds.

To see whether a stream would feed itself, a plan keeps its counters in an order where each comes before all that it feeds. A stream loop that fits that order needs no search. For any other, `add_task` only searches the counters that lie between its input and its outputs, and mends the order. So stages needn't be sorted first. If a plan's stream loops have m outputs in all, adding them usually takes about m log m steps, and at worst m√m log m. That leaves out scripts that are refused. Their searches aren't kept, so each may take as long as going over the whole plan.

In test/adding.stet, five stages of 250 workers that each send to all of the next, 20,000 stages with bypasses or with a monitored log, and 300 layers of 30 stages are each added in about a tenth of a second or less, in order, in reverse or shuffled. A chain of a million stream loops takes under a second in order or in reverse, and about seven if both its loops and its counters are shuffled.

In test/scale.stet, eight stages pass on a million items in about half a second, or 30 ns a step. A million tasks take about a second to build and run, whether they queue for one lock, fail in a chain or wait in one great circle, and so do a million that share a stream, pass one along or each fail in a block.

## What's proved
The proofs are about the `Kernel`, and hold whatever calls were made on it before. Of a `Plan`, it's only proved that a refused script changes nothing.

A wait is *ruled out* if closed counters make it impossible to meet. These are proved:
- An advance wakes exactly the waiting tasks whose conditions it completes, once each. It changes no other task's status or wait, and no other counter.
- A counter is closed exactly when all of its producers have released it or exited, and its producers are just the tasks that were named for it.
- No counter ever falls, and one that's closed stays closed, at the same value. So a threshold that was met stays met.
- An exit or a release fails exactly the waits that are now ruled out, once each. Every other task keeps its status and its wait.
- A new wait is met at once exactly when its counters have already reached what it asks for, even if they're closed. It fails at once exactly when it's ruled out.
- No task is ever left in a wait that's met or ruled out. `awaited` lists just the thresholds of its wait that are unmet and whose counters are still open.
- A sequencer's tickets are consecutive from 0 and never repeat, whatever other calls come between them.
- A task may advance or release a counter exactly when it's running, is one of that counter's producers, and hasn't released it. An advance's new value also has to fit in an Int.
- A release changes no other counter, and can't be taken back, even by `add_producer`.
- A refused call changes nothing.
- `diagnosis.stall` is none exactly when one of the counter's producers is running and hasn't released it. Otherwise the reason that it gives is true, and names the right tasks.
- `advance`, `release` and `exit` always end and never panic, given one of the kernel's own tasks and enough memory.

The other calls are only proved for when they return. They may panic at an id that's out of range, or past 2^32 tasks, counters or queued thresholds. No call can tell that an id which is in range came from another kernel.

Running a `Plan`, choosing which scripts to refuse and finding circular waits aren't proved. These are only tested, by examples and by comparing random runs with plain versions:
- The order in which an advance lists the tasks that it woke. It's proved only of the queue underneath, which gives up its lowest count first, and among equal counts the earliest to arrive.
- The order of `awaited`, and which reason a refusal gives.
- A schedule follows its scripts, with the right producers, goals and tickets.
- A goal only ever uses a ticket that its own task took.
- After a failed wait, a task runs nothing but cleanups, and exits.
- A task that has exited ran a block's cleanup exactly once for each time that it entered the block.
- Each item of a stream is in exactly one batch of a task that reads alone, or of the tasks that share it.
- A broken stream never passes for one that ended cleanly.
- A script is refused for its tickets, releases, streams and blocks just when this page says, and every run ends.
- A run without a schedule has the same report in every other way.
- Each task that fails or is stuck gets the right explanation, which shows each producer that broke its stream as failed.
- The circular waits are the same as those found by trying every set of tasks, and each cycle is made of real waits, with their counts.
- The words of a schedule and of an explanation, and the task and the counter that an error names. These have only examples, apart from how producers and needed counts are shown.
- An advance doesn't search the waiters that it leaves alone, even when there are a million.
- The rest of what's said above about speed and memory.
