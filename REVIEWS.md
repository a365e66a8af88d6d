# Reviews

## 2027-01-08, of 206d83c
One bug was found.

### Bug: after an empty stream, a task passes for the holder of ticket 0
```stet
var plan = Plan()
made = plan.add_counter("made")
left = plan.add_counter("left")
work = plan.add_counter("work")
door = plan.add_sequencer("door")
turn: List<Step> = [:wait_all([at_ticket(left, door)]), :advance(work, 1), :advance(left, 1)]
plan.add_task("source", [:advance(made, 0)])
plan.add_task("ann", [Step.take_ticket(door)] + turn)
plan.add_task("bob", [Step.stream(batches(made, 1), [:take_ticket(door)])] + turn)
Console.print(plan.run().schedule_text())
```
**The right answer.** The stream has no items, so bob never takes a ticket, and must not get a turn on ann's. `at_ticket` means the latest ticket that the task took, and SPEC.md says that tickets are never repeated. Either his script is refused, or the run says that he has no ticket. With `:repeat(0, [:take_ticket(door)])` in place of the stream loop, it's refused with `ticket_not_taken`.

**What it did.** The script is accepted, and bob's goal uses ticket 0, which is ann's. Both are in their turns at once, and `left` reaches 2 though only one ticket was taken. All three tasks finish, and the explanation is empty.
```text
source advances made to 0
ann takes ticket 0 from door
bob waits for made >= 1
source exits
bob reaches the end of made, with 0 items left
ann already has left >= 0
bob already has left >= 0
ann advances work to 1
bob advances work to 2
ann advances left to 1
bob advances left to 2
ann exits
bob exits
```
If the source makes one item, they take turns properly.

### For the owner to decide
README.md or NOTES.md names each of these, so none counts as a bug.
- **An explanation can hide why a stream broke.** A source advances `made` by 7 and fails in a block whose cleanup releases `made`. A reader in batches of 5 then fails, and loses the last two items. The explanation says that the source is "(released)", and that the reader "needed 10, but the scripts only add up to 7". That points at the batch size, yet the same 7 items end cleanly if the source doesn't fail. Should it say that the source failed first?
- **A huge batch can lose the whole report.** With a batch size of `Int.max_value()`, to mean "all that there is", one reader gets its 7 items. Two who share the stream make the run fail with an `Overflow`.
- **Bypasses are slow to add.** Adding one around each stage of a finished pipeline took 5 s for 10,000 stages, where README.md says about two, and 87 s for 40,000. Running that plan took 0.04 s.
- **So is finding many circles under supervisors.** A row of 100,000 under two supervisors took 7 s, and one of 400,000 took 74 s.
- **Another kernel's id is taken for one's own.** `advance` with another kernel's first counter raised this kernel's first, with no warning.

### What was tried, and was right
All of it went through a separate program that imports the package.
- 100,000 random plans with blocks, streams, releases and tickets, against a new model in Python. Which scripts are refused, the schedules, the outcomes, the shortfalls' text and the members of each circular wait all agreed. So did 1,500 tangles of 10 to 80 tasks.
- Counts, repeats and turns of the largest Int, an empty plan, empty waits, unknown ids, ties and repeated thresholds, and ending a waiting task by hand.
- Fifteen shapes of plan at 40,000 to 80,000 wide or long, such as fans, trees, shuffled pipelines, wide waits and mass releases. All but two took under a second to build and to run: the bypasses above, and the same stages shuffled, which took 9 s.
- Blocks and repeats nested 200,000 deep. A million deep panics, as NOTES.md says.
- The four examples in README.md.

## 2027-01-08, a second review, of 3fb07e8
One new bug was found, which is about speed. No new wrong answer was.

### Bug: a pipeline of five wide stages takes minutes to add, if they're out of order
Each stage has 250 workers, and each worker sends an item to every worker of the next stage. The middle stage is added last.
```stet
var plan = Plan()
inbox = List.filled_by(6, _ => List.filled_by(250, _ => plan.add_counter("inbox")))
plan.add_task("source", inbox[0].map(c => Step.advance(c, 1)))
for stage in [0, 1, 3, 4, 2] {
  outputs = inbox[stage + 1].map(c => Step.advance(c, 1))
  for own in inbox[stage] { plan.add_task("worker", [:stream(batches(own, 250), outputs)]) }
}
Console.print("{plan.run().values[inbox[5][0]]}")
```
**The right answer.** It prints 250 within a second or so. There are only 1,251 tasks, and README.md says that `add_task` is "quick for a pipeline in any order". It makes an exception for linking "two parts that are already long", like the bypasses above, but here each part has just two stages.

**What it did.** It printed 250 after 109 s. Half the width took 7 s, so doubling the width costs about 15 times as much. With the workers added in a shuffled order, it took 38 s. With the stages in order, or in reverse, adding them took 0.13 s. The run itself took about 0.05 s in every order.

### The first review's bug is still there, and doesn't need an empty stream
`source` advances `made` by 1. `ann` and `bob` share `made` in batches of 1, and each body takes a ticket from `door`. After the loop, each waits for `at_ticket(left, door)`, and advances `work` and `left`. Only ann gets a batch and a ticket, but the schedule has `bob already has left >= 0`, `left` reaches 2, and the explanation is empty. So it can happen to any worker of a shared stream who gets no batch.

### For the owner to decide
README.md or NOTES.md names each of these, so none counts as a bug.
- **A shared log is slow to add, too.** If many monitors read one counter, each with an output of its own, and each stage of a long pipeline then forwards to that counter, adding 10,000 of each took 9 s, and 40,000 took 149 s. The run took 0.08 s.
- **After a shared stream loop, the last ticket may be one that had no batch.** Two workers share 7 items in batches of 4, and write them in order by waiting for `written` >= ticket × 4. If each repeats that wait after its loop, ann needs 8, by a ticket that's past the end, and is left in a circular wait by herself. Should that script be refused?
- **A step that can never run can break a stream.** A task fails, and its only advance of `made` is in a `repeat` of 0. The real source makes all 7 items and finishes, but a reader in batches of 5 fails, and loses the last two.

### What was tried, and was right
The first review's random runs were of plans, so this one looked most at kernels driven by hand, and at memory. All of it went through separate programs that import the package.
- 6,000 random kernels of up to about 350 tasks, with two million calls, against a new model in Python. The calls included late producers, releases, ending waiting tasks, and wrecking a copy. Verdicts, the order of wakes and of `awaited`, and each refusal's reason and words all agreed.
- `stall` and `circular_waits` at 54,000 points in those runs, with other tasks still running. The groups agreed, and each of 24,000 cycles was made of real waits.
- Eleven more shapes of plan at a million tasks or steps, with their schedules and explanations put in words. They included barriers, dining philosophers, random tangles, a cleanup of a million releases, and a broken stream with a million readers. None took over about 5 s, or 1.4 GB.
- A hundred million items through a shared stream with blocks and no schedule, which stayed within 13 MB.
- A negative amount or repeat, and a batch or a turn of 0, which all stop at the caller's own line. An overflow in a cleanup, catching each failure from outside, and odd names.
- The demo, and test/scale.stet, whose times were within about twice README.md's.
