# Notes

## Open questions
SPEC.md leaves these open. Each has the answer that was chosen.
- **Who is a counter's producer?** In a plan, every task whose script has a step that advances it, until that task exits. In a kernel that's driven by hand, the tasks that the caller names.
- **What does a scripted task do when its wait fails?** It exits, so the failure travels down the pipeline. A task that's driven by hand just runs again, and its caller decides.
- **Does a circular wait fail its tasks?** No. They stay waiting, and the circle is named.
- **Is a circle named if its only way out is through a task that's stuck elsewhere?** No. Only the circle that holds up that task is, since breaking it may free the rest. The tasks of both are explained.
- **Which counts are "every count that can't be reached"?** Those of the last wait of each failed or stuck task that are unmet when the run ends. The other goals of a `wait_any` that succeeded get no explanation, and nor do waits that a task never came to.
- **What if a script's count doesn't fit in an Int?** The run fails with an `Overflow` and has no report, even if the goal is one choice of a `wait_any` that's already met.

## Rules that always hold
1. An advance wakes exactly the tasks whose conditions it completes, once each.
2. Tickets are consecutive, and never repeated.
3. A counter never falls, and once its last producer has exited, it never moves again.
4. When a counter's last producer exits, waits beyond its final value fail, while waits that it had already satisfied still succeed.
5. No task fails or is left waiting without an explanation, and tasks are only called a circular wait if they really do hold each other up.
6. Waiters that an advance doesn't affect aren't searched.
7. A counter doesn't keep the memory of waiters that have left it.

## Other rules
- A task can be in a circular wait by itself, if it's the last live producer of what it waits for.
- No order is promised among the waits that one exit fails, but the same calls always give the same order.
- `exit` may end a task that's waiting, which is how a caller breaks a circular wait.
- A report names the circular waits that are left when the run ends, and not one that a failed wait broke earlier.
- An `advance` inside a `repeat` of 0 still makes its task a producer.
- Loops are compiled by recursion, so `add_task` panics if they're nested some hundreds of thousands deep.
- Names are only labels, and needn't be unique.
