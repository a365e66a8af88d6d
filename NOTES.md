# Notes

## Open questions
There are none.

## Rules that always hold
1. An advance wakes exactly the tasks whose conditions it completes, once each.
2. Tickets are consecutive, and never repeated.
3. A counter never falls. It closes once every producer has released it or exited, and never moves again.
4. When a counter closes, waits beyond its final value fail, while waits that it had already satisfied still succeed.
5. No task fails or is left waiting without an explanation, and tasks are only called a circular wait if they really do hold each other up.
6. Waiters that an advance doesn't affect aren't searched.
7. A counter doesn't keep the memory of waiters that have left it.
8. A task that has released a counter never advances, releases, produces or holds up that counter again.
9. When a task that reads a stream alone, or all who share a sequencer, have left their loops, each item of the stream was in exactly one of their batches.
10. A broken stream never passes for one that ended cleanly. A stream ends cleanly if its counter closes, it has producers, and none of them failed before releasing it.
11. Every run ends.
12. A task that has exited ran a block's cleanup exactly once for each time that it entered the block.
13. After a failed wait, a task runs nothing but cleanups.
14. A goal only ever uses a ticket that its own task took.
15. When a task fails on a broken stream, the explanation shows each producer that broke it as failed.
16. In whatever order tasks are added, a script that would have a stream feed itself is refused and changes nothing, and no other is refused for that reason.

## Other rules
The owner has accepted these nine:
- In a plan, a counter's producers are the tasks whose scripts have a step that advances it, each until it releases the counter or exits. In a kernel that's driven by hand, they're the tasks that the caller names, on the same terms.
- A scripted task whose wait fails runs the cleanups of the blocks that it's in, and exits, so the failure travels down the pipeline. Coming to the clean end of a stream isn't a failure. A task that's driven by hand just runs again, and its caller decides.
- A circular wait doesn't fail its tasks. They stay waiting, and the circle is named.
- A circle isn't named if its only way out is through a task that's stuck elsewhere. Only the circle that holds up that task is, since breaking it may free the rest. The tasks of both are explained.
- "Every count that can't be reached" means those of the last wait of each failed or stuck task that are unmet when the run ends. The other goals of a `wait_any` that succeeded get no explanation, and nor do waits that a task never came to.
- If a script's count doesn't fit in an Int, the run fails with an `Overflow` and has no report, even if the goal is one choice of a `wait_any` that's already met.
- A step inside a `repeat` of 0 still counts as written. An advance or a forward there makes its task a producer, and any step there can get a script refused. So can an advance by 0.
- A batch's last item is a count like any other, so if it doesn't fit in an Int, the run fails with an `Overflow`, even if the stream would have ended before it.
- After a shared stream loop, a goal can still use the last ticket that shared out the stream, even if that ticket had no batch.

Waits and plans:
- A task can be in a circular wait by itself, if it's the last live producer of what it waits for.
- No order is promised among the waits that one exit or release fails, but the same calls always give the same order.
- `exit` may end a task that's waiting, which is how a caller breaks a circular wait.
- A report names the circular waits that are left when the run ends, and not one that a failed wait broke earlier.
- Loops and blocks are compiled by recursion, so `add_task` panics if they're nested some hundreds of thousands deep.
- Names are only labels, and needn't be unique.

Releases and streams:
- A release and a forward are one step each. Leaving a stream loop isn't a step.
- `Kernel.producers` and `is_producer` still include a task that has released the counter, as they do one that has exited.
- A counter that's still open is only explained by its stuck producers, even if another has already failed.
- In the schedule, a task's coming to a clean end stands in place of the failure of its wait.
- Inside a `repeat` in a stream loop's body, the round is that `repeat`'s.
- Each stream loop without a sequencer starts at the first batch, even if its task has read that counter before.

Blocks:
- A task has failed from the moment that its wait does. So by rule 10, a release in a cleanup that it then runs closes the counter as usual, but leaves the stream broken.
- The wait for a batch of a broken stream is a failed wait like any other. It runs the cleanups of the blocks around its loop, and not of those in the loop's body.
- A failed task is still a producer while it runs its cleanups. If they meet a goal of the `wait_all` that failed, that goal gets no explanation.
