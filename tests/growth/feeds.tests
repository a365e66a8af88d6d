// How adding stream loops grows with the feeds between their counters.
import eventcount { Plan, Step, batches }
import random
import ./measure { Order, Picks, expect_modest_growth, steps_of }

test "a long pipeline of streams can be added in any order, as one task or as many" {
  picks = each(Picks.all)
  is_one_task = each(true, false)
  expect_modest_growth(size => {
    var plan = Plan()
    counters = List.filled_by(size + 1, _ => plan.add_counter("stream"))
    stages = picks.numbers(size)
      .map(i => Step.stream(batches(counters[i], 1), [:forward(counters[i + 1])]))
    steps_of(
      () => for script in stages.chunks(if is_one_task { size } else { 1 }) {
        plan.add_task("stage", script)
      }
    )
  })
}

// A stream loop, by the numbers of the counters that it reads and advances.
data Stage { input: Int, outputs: List<Int> }

// Adds the counters in one order, and returns the steps that it then takes to add the stages.
fn steps_to_add(stages: [Stage], counter_order: Order) -> Int {
  var plan = Plan()
  highest = stages.flat_map(stage => stage.outputs).max() else 0
  counters = List.filled_by(highest + 1, _ => plan.add_counter("stream"))
  numbered = counter_order.numbers(counters.size).map(i => counters[i])
  loops = stages.map(
    stage => Step.stream(
      batches(numbered[stage.input], 1),
      stage.outputs.map(i => Step.forward(numbered[i])),
    )
  )
  steps_of(() => for step in loops { plan.add_task("stage", [step]) })
}

fn picked(stages: [Stage], picks: Picks) -> List<Stage> {
  picks.numbers(stages.size).map(i => stages[i])
}

// Each of these has a few feeds for each unit of its size.
type Shape = wide_rows | bypasses | monitored_log | layers

fn Shape.stages(self, size: Int) -> List<Stage> {
  match self {
    :wide_rows => {
      width = size.isqrt() / 2
      [0, 1, 3, 4, 2].flat_map(row => List.filled_by(width, i => Stage {
        input: row * width + i,
        outputs: List.filled_by(width, j => (row + 1) * width + j),
      }))
    }
    :bypasses =>
      [1, 2].flat_map(hop => List.filled_by(size, i => Stage { input: i, outputs: [i + hop] }))
    :monitored_log => {
      log = size + 1
      List.filled_by(size, i => Stage { input: log, outputs: [log + 1 + i] })
        + List.filled_by(size, i => Stage { input: i, outputs: [i + 1, log] })
    }
    :layers => {
      var rng = random.new(1)
      List.filled_by(size, i => Stage {
        input: i,
        outputs: List.filled_by(3, _ => (i / 10 + 1) * 10 + rng.below(10)),
      })
    }
  }
}

test "wide rows, bypasses, a monitored log and layers can each be added in any order" {
  shape = each(Shape.all)
  picks = each(Picks.rising, Picks.falling, Picks.shuffled)
  counter_order = each(Order.all)
  expect_modest_growth(size => steps_to_add(picked(shape.stages(size), picks), counter_order))
}

// Where some loops' feeds go, in a row of counters. All go up the row, so none closes a circle.
type Reach = next | next_but_one | nearby | anywhere | to_middle | from_middle | mirrored | wide

fn Reach.stages(self, size: Int) -> List<Stage> {
  var rng = random.new(2)
  middle = size / 2
  width = size.isqrt()
  List
    .filled_by(size, i => Stage {
      input: if self == :from_middle { middle } else { i },
      outputs: match self {
        :next => [i + 1]
        :next_but_one => [i + 2]
        :nearby => List.filled_by(2, _ => i + 1 + rng.below(20))
        :anywhere => [i + 1 + rng.below(size - i)]
        :to_middle if i < middle => [middle]
        :from_middle if i > middle => [i]
        :mirrored if i < middle => [size - i]
        :wide if middle - width <= i < middle + width => List.filled_by(width, j => i + width + j)
        else => []
      },
    })
    .filter(stage => stage.outputs.size > 0)
}

data Layout { bands: [(Reach, Picks); 3], is_mixed: Bool, counter_order: Order }

test "no layout of stream loops gets slow to add, in any order" (layout: Layout) {
  expect_modest_growth(size => {
    var stages = layout.bands.flat_map(((reach, picks)) => picked(reach.stages(size), picks))
    if layout.is_mixed { stages = picked(stages, :shuffled) }
    steps_to_add(stages, layout.counter_order)
  })
}
