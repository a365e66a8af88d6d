# Reviews

## 2027-01-08, of 206d83c
One bug was found.

### Bug: after an empty stream, a task passes for the holder of ticket 0
```stet
var plan = Plan()
made = plan.add_counter("made")
left = plan.add_counter("left")
work = plan.add_counter("work")
door = plan.add_sequencer("door")
turn: List<Step> = [:wait_all([at_ticket(left, door)]), :advance(work, 1), :advance(left, 1)]
plan.add_task("source", [:advance(made, 0)])
plan.add_task("ann", [Step.take_ticket(door)] + turn)
plan.add_task("bob", [Step.stream(batches(made, 1), [:take_ticket(door)])] + turn)
Console.print(plan.run().schedule_text())
```
**The right answer.** The stream has no items, so bob never takes a ticket, and must not get a turn on ann's. `at_ticket` means the latest ticket that the task took, and SPEC.md says that tickets are never repeated. Either his script is refused, or the run says that he has no ticket. With `:repeat(0, [:take_ticket(door)])` in place of the stream loop, it's refused with `ticket_not_taken`.

**What it did.** The script is accepted, and bob's goal uses ticket 0, which is ann's. Both are in their turns at once, and `left` reaches 2 though only one ticket was taken. All three tasks finish, and the explanation is empty.
```text
source advances made to 0
ann takes ticket 0 from door
bob waits for made >= 1
source exits
bob reaches the end of made, with 0 items left
ann already has left >= 0
bob already has left >= 0
ann advances work to 1
bob advances work to 2
ann advances left to 1
bob advances left to 2
ann exits
bob exits
```
If the source makes one item, they take turns properly.

### For the owner to decide
README.md or NOTES.md names each of these, so none counts as a bug.
- **An explanation can hide why a stream broke.** A source advances `made` by 7 and fails in a block whose cleanup releases `made`. A reader in batches of 5 then fails, and loses the last two items. The explanation says that the source is "(released)", and that the reader "needed 10, but the scripts only add up to 7". That points at the batch size, yet the same 7 items end cleanly if the source doesn't fail. Should it say that the source failed first?
- **A huge batch can lose the whole report.** With a batch size of `Int.max_value()`, to mean "all that there is", one reader gets its 7 items. Two who share the stream make the run fail with an `Overflow`.
- **Bypasses are slow to add.** Adding one around each stage of a finished pipeline took 5 s for 10,000 stages, where README.md says about two, and 87 s for 40,000. Running that plan took 0.04 s.
- **So is finding many circles under supervisors.** A row of 100,000 under two supervisors took 7 s, and one of 400,000 took 74 s.
- **Another kernel's id is taken for one's own.** `advance` with another kernel's first counter raised this kernel's first, with no warning.

### What was tried, and was right
All of it went through a separate program that imports the package.
- 100,000 random plans with blocks, streams, releases and tickets, against a new model in Python. Which scripts are refused, the schedules, the outcomes, the shortfalls' text and the members of each circular wait all agreed. So did 1,500 tangles of 10 to 80 tasks.
- Counts, repeats and turns of the largest Int, an empty plan, empty waits, unknown ids, ties and repeated thresholds, and ending a waiting task by hand.
- Fifteen shapes of plan at 40,000 to 80,000 wide or long, such as fans, trees, shuffled pipelines, wide waits and mass releases. All but two took under a second to build and to run: the bypasses above, and the same stages shuffled, which took 9 s.
- Blocks and repeats nested 200,000 deep. A million deep panics, as NOTES.md says.
- The four examples in README.md.
