// What a scripted task can do, and why a script may be refused.

import ./kernel { Count, CounterId, SequencerId }

pub type Step =
  | advance(CounterId, Count)
  | release(CounterId)
  | take_ticket(SequencerId)
  | wait_all(List<Goal>)
  | wait_any(List<Goal>)
  | repeat(Count, List<Step>)
  | stream(Batches, List<Step>)
  | forward(CounterId)
  | block(List<Step>, List<Step>)  // A body, and a cleanup that runs even if a wait in it fails.

pub type BatchSize = Int where it >= 1

// What a stream loop reads. Batch k, from 0, has the items from `k * size + 1` to `(k + 1) * size`.
// With a sequencer, each round's k is a ticket. Without one, the task takes every batch in order.
pub data Batches { counter: CounterId, size: BatchSize, shared_by: SequencerId? = none }

// A count that a script waits for. It's `base * scale + offset`, worked out as the wait begins.
pub data Goal { counter: CounterId, base: Base, scale: Int, offset: Int }

// `round` counts the task's passes of the nearest loop, from 1. Counters never start again, so nor
// does an inner loop's round when an outer loop goes around.
// `ticket` is the latest one that the task took from that sequencer.
pub type Base = zero | round | ticket(SequencerId)

pub type ScriptError =
  | unknown_counter(CounterId)
  | unknown_sequencer(SequencerId)
  | no_choices
  | round_outside_repeat
  | ticket_not_taken(SequencerId)
  | release_in_loop(CounterId)
  | released_twice(CounterId)
  | release_before_advance(CounterId)
  | advance_after_release(CounterId)
  | stream_in_loop(CounterId)
  | forward_outside_stream(CounterId)
  | feeds_itself(CounterId)
  | sequencer_misused(SequencerId)
  | wait_in_cleanup
  | ticket_in_cleanup
  | loop_in_cleanup
  | block_in_cleanup

ScriptError is Shown {
  fn text(self) -> Text {
    match self {
      :unknown_counter(counter) => "the plan has no counter {Int(counter)}"
      :unknown_sequencer(sequencer) => "the plan has no sequencer {Int(sequencer)}"
      :no_choices => "a wait_any has no goals, so it could never be met"
      :round_outside_repeat => "a goal uses the round, but isn't inside a repeat"
      :ticket_not_taken(sequencer) =>
        "a goal uses a ticket from sequencer {Int(sequencer)} before one is taken"
      :release_in_loop(counter) => "counter {Int(counter)} is released inside a loop"
      :released_twice(counter) => "counter {Int(counter)} is released twice"
      :release_before_advance(counter) =>
        "counter {Int(counter)} is released, but no earlier step advances it"
      :advance_after_release(counter) => "counter {Int(counter)} is advanced after it's released"
      :stream_in_loop(counter) =>
        "the stream loop that reads counter {Int(counter)} is inside another loop"
      :forward_outside_stream(counter) =>
        "a forward to counter {Int(counter)} isn't inside a stream loop"
      :feeds_itself(counter) => "the stream of counter {Int(counter)} would feed itself"
      :sequencer_misused(sequencer) => "sequencer {Int(sequencer)} would share out a stream, and also be used for another counter, "
        + "another batch size or a plain ticket"
      :wait_in_cleanup => "a block's cleanup waits"
      :ticket_in_cleanup => "a block's cleanup takes a ticket"
      :loop_in_cleanup => "a block's cleanup has a loop"
      :block_in_cleanup => "a block's cleanup has another block"
    }
  }
}
