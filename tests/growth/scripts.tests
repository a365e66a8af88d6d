// How adding and running scripts grow with their steps.
import eventcount { CounterId, Plan, SequencerId, Step, at, at_ticket, batches }
import ../helpers { doomed, gated_plan }
import ./measure { expect_modest_growth, steps_of }

test "a script can hold many tickets and skip many loops" {
  expect_modest_growth(size => {
    var plan = Plan(), script = List<Step>()
    made = plan.add_counter("made")
    for _ in 0..size {
      script.push(:take_ticket(plan.add_sequencer("door")))
      script.push(:repeat(0, [:advance(made, 1)]))
    }

    steps_of(() => { plan.add_task("visitor", script) })
  })
}

type Kind = advance | take_ticket | wait_all | wait_any

// A step that may be inside a `repeat`. Its waits are met at once, so that the whole script runs.
data Piece { kind: Kind, times: Times? }

type Times = Int where 0 <= it <= 2

fn Piece.step(self, counter: CounterId, sequencer: SequencerId) -> Step {
  step: Step = match @kind {
    :advance => :advance(counter, 1)
    :take_ticket => :take_ticket(sequencer)
    :wait_all => :wait_all([at_ticket(counter, sequencer, scale: 0)])
    :wait_any => :wait_any([at(counter, 1), at(counter, 0)])
  }

  if @times is some(times) { :repeat(times, [step]) } else { step }
}

// Each verse of the script has a counter and a sequencer of its own.
test "no step gets slow to add or run as its script grows" (verse: [Piece; 2]) {
  expect_modest_growth(size => {
    var plan = Plan(), script = List<Step>()
    for _ in 0..size {
      counter = plan.add_counter("made")
      sequencer = plan.add_sequencer("door")
      script.push(:take_ticket(sequencer))
      for piece in verse { script.push(piece.step(counter, sequencer)) }
    }

    steps_of(() => {
      plan.add_task("singer", script)
      expect plan.run().all_finished()
    })
  })
}

test "blocks don't get slow to add or to leave as they're nested deeper" {
  expect_modest_growth(size => {
    var plan = gated_plan(), nest = doomed()
    for _ in 0..size {
      counter = plan.add_counter("cleaned")
      nest = :block([nest], [:advance(counter, 1), :release(counter)])
    }

    steps_of(() => {
      plan.add_task("nester", [nest])
      expect plan.run().values.items.sum() == size
    })
  })
}

test "a stream can have many producers and many readers" {
  expect_modest_growth(size => {
    var plan = Plan()
    made = plan.add_counter("made")
    done = plan.add_counter("done")
    input = batches(made, 3, shared_by: plan.add_sequencer("next"))
    steps_of(() => {
      for _ in 0..size {
        plan.add_task("source", [:advance(made, 1), :release(made)])
        plan.add_task("worker", [:stream(input, [:forward(done)])])
      }

      expect plan.run().values[done] == size
    })
  })
}
