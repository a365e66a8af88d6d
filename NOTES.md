# Notes

## Rules that always hold
1. An advance wakes exactly the tasks whose conditions it completes, once each. It doesn't search the waiters that it doesn't affect, and a counter doesn't keep the memory of waiters that have left it.
2. Tickets are consecutive and never repeated, and a goal only ever uses a ticket that its own task took.
3. A counter never falls. A task that has released it never advances, releases, produces or holds it up again. Once every producer has released it or exited, it closes and never moves again. Waits beyond its final value then fail, while waits that it had already satisfied still succeed.
4. No task fails or is left waiting without an explanation, and tasks are only called a circular wait if they really do hold each other up.
5. When a task that reads a stream alone, or all who share a sequencer, have left their loops, each item of the stream was in exactly one of their batches.
6. A stream ends cleanly only if its counter closes, it has producers, and none of them failed before releasing it. A broken stream never passes for one that ended cleanly, and when a task fails on one, the explanation shows each producer that broke it as failed.
7. After a failed wait, a task runs nothing but cleanups. Once it has exited, whether or not it failed, it has run a block's cleanup exactly once for each time that it entered the block.
8. Every run ends. In whatever order tasks are added, a script that would have a stream feed itself is refused and changes nothing, and no other is refused for that reason.

## Other rules
Scripts:
- Names are only labels, and needn't be unique.
- A step counts as written, even if it's inside a `repeat` of 0 or advances by 0. An advance or a forward like that makes its task a producer, and any such step can get a script refused.
- Each stream loop without a sequencer starts at the first batch, even if its task has read that counter before.
- Inside a `repeat` in a stream loop's body, the round is that `repeat`'s.
- A release and a forward are one step of a turn each. Leaving a stream loop isn't a step.
- If a count doesn't fit in an Int, the run fails with an `Overflow` and has no report. That goes for one choice of a `wait_any` that's already met, and for a batch's last item even if the stream would have ended before it.
- Loops and blocks are compiled by recursion, so `add_task` panics if they're nested some hundreds of thousands deep.

Failed waits:
- No order is promised among the waits that one exit or release fails, but the same calls always give the same order.
- The wait for a batch of a broken stream is a failed wait like any other. It runs the cleanups of the blocks around its loop, and not of those in the loop's body. Coming to a clean end isn't a failure, and stands in place of one in the schedule.
- A task has failed from the moment that its wait does, but is still a producer while it runs its cleanups. A release there closes the counter as usual. If they meet a goal of the `wait_all` that failed, that goal gets no explanation.
- "Every count that can't be reached" means those of the last wait of each failed or stuck task that are unmet when the run ends. The other goals of a `wait_any` that succeeded get no explanation, and nor do waits that a task never came to.

Circular waits:
- A circular wait doesn't fail its tasks, which stay waiting. A report names the circles that are left when the run ends, and not one that a failed wait broke earlier.
- A task can be in a circular wait by itself, if it's the last live producer of what it waits for.
- A circle isn't named if its only way out is through a task that's stuck elsewhere. Only the circle that holds up that task is, since breaking it may free the rest. The tasks of both are explained.

A kernel that's driven by hand:
- A task whose wait fails just runs again, and its caller decides what it does next.
- `exit` may end a task that's waiting, which is how a caller breaks a circular wait.
