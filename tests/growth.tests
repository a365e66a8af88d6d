// Checks that work grows about as fast as the input does. It counts the test runner's steps and not
// time, so a slow or busy machine gets the same result.
import eventcount { Plan, SequencerId, Step, at, at_ticket, batches }
import random
import runtime
import ../diagnosis
import ../kernel { CounterId, Kernel, Mode, TaskId, Threshold }
import ./helpers { doomed, gated_plan }

const small = 250
const large = 4000

fn steps_of<E>(work: fn() fails E) -> Int fails E {
  before = steps_so_far()
  work()
  steps_so_far() - before
}

fn steps_so_far() -> Int {
  runtime.read(:test_steps) else panic("a test counts its steps")
}

// Each item may cost three times as much in the large input, which leaves room for a logarithm.
// Quadratic work would cost sixteen times as much.
fn expect_modest_growth<E>(steps_at: fn(Int) -> Int fails E) fails E {
  expect steps_at(large) / large <= 3 * steps_at(small) / small
}

test "a task can take over many counters, newest first" {
  expect_modest_growth(size => {
    var kernel = Kernel()
    first = kernel.add_task()
    relief = kernel.add_task()
    counters = List.filled_by(size, _ => kernel.add_counter([first]))
    steps_of(() => for counter in reverse counters { kernel.add_producer(relief, counter) })
  })
}

// Which task, counter or count each call of a sweep uses.
type Order = same | rising | falling | shuffled

fn Order.numbers(self, size: Int) -> List<Int> {
  var numbers = List.filled_by(size, i => if self == :same { 0 } else { i }), rng = random.new(1)
  if self == :falling { numbers.reverse() }
  if self == :shuffled { rng.shuffle(edit numbers) }
  numbers
}

type Call = add_counter | add_producer | wait(Mode) | advance | release | exit

// One kind of call, made as many times as there are tasks.
data Sweep { call: Call, tasks: Order, counters: Order, counts: Order }

// Returns the steps that the calls took, whether or not they were refused.
fn Sweep.run(self, edit kernel: Kernel, size: Int) -> Int {
  tasks = @tasks.numbers(size)
  counters = @counters.numbers(size)
  counts = @counts.numbers(size)
  steps_of(() => {
    for i in 0..size {
      threshold = Threshold { counter: CounterId(counters[i]), count: 1 + counts[i] }
      @call.make(edit kernel, TaskId(tasks[i]), threshold) catch _ { continue }
    }
  })
}

fn Call.make(self, edit kernel: Kernel, task: TaskId, threshold: Threshold) {
  match self {
    :add_counter => _ = kernel.add_counter([task])
    :add_producer => kernel.add_producer(task, threshold.counter)
    :wait(mode) => _ = kernel.wait(task, mode, [threshold])
    :advance => _ = kernel.advance(task, threshold.counter)
    :release => _ = kernel.release(task, threshold.counter)
    :exit => _ = kernel.exit(task)
  }
}

test "no call gets slow as a kernel grows, in any order" (earlier: [Sweep; 2], timed: Sweep) {
  expect_modest_growth(size => {
    var kernel = Kernel()
    for _ in 0..size { _ = kernel.add_counter([kernel.add_task()]) }
    for sweep in earlier { _ = sweep.run(edit kernel, size) }
    timed.run(edit kernel, size)
  })
}

test "a script can hold many tickets and skip many loops" {
  expect_modest_growth(size => {
    var plan = Plan(), script = List<Step>()
    made = plan.add_counter("made")
    for _ in 0..size {
      script.push(:take_ticket(plan.add_sequencer("door")))
      script.push(:repeat(0, [:advance(made, 1)]))
    }

    steps_of(() => { plan.add_task("visitor", script) })
  })
}

type Kind = advance | take_ticket | wait_all | wait_any

// A step that may be inside a `repeat`. Its waits are met at once, so that the whole script runs.
data Piece { kind: Kind, times: Times? }

type Times = Int where 0 <= it <= 2

fn Piece.step(self, counter: CounterId, sequencer: SequencerId) -> Step {
  step: Step = match @kind {
    :advance => :advance(counter, 1)
    :take_ticket => :take_ticket(sequencer)
    :wait_all => :wait_all([at_ticket(counter, sequencer, scale: 0)])
    :wait_any => :wait_any([at(counter, 1), at(counter, 0)])
  }

  if @times is some(times) { :repeat(times, [step]) } else { step }
}

// Each verse of the script has a counter and a sequencer of its own.
test "no step gets slow to add or run as its script grows" (verse: [Piece; 2]) {
  expect_modest_growth(size => {
    var plan = Plan(), script = List<Step>()
    for _ in 0..size {
      counter = plan.add_counter("made")
      sequencer = plan.add_sequencer("door")
      script.push(:take_ticket(sequencer))
      for piece in verse { script.push(piece.step(counter, sequencer)) }
    }

    steps_of(() => {
      plan.add_task("singer", script)
      expect plan.run().all_finished()
    })
  })
}

test "blocks don't get slow to add or to leave as they're nested deeper" {
  expect_modest_growth(size => {
    var plan = gated_plan(), nest = doomed()
    for _ in 0..size {
      counter = plan.add_counter("cleaned")
      nest = :block([nest], [:advance(counter, 1), :release(counter)])
    }

    steps_of(() => {
      plan.add_task("nester", [nest])
      expect plan.run().values.items.sum() == size
    })
  })
}

test "a long pipeline of streams can be added in any order, as one task or as many" {
  order = each(Order.all)
  is_one_task = each(true, false)
  expect_modest_growth(size => {
    var plan = Plan()
    counters = List.filled_by(size + 1, _ => plan.add_counter("stream"))
    stages = order.numbers(size)
      .map(i => Step.stream(batches(counters[i], 1), [:forward(counters[i + 1])]))
    steps_of(
      () => for script in stages.chunks(if is_one_task { size } else { 1 }) {
        plan.add_task("stage", script)
      }
    )
  })
}

// A stream loop, by the numbers of the counters that it reads and advances.
data Stage { input: Int, outputs: List<Int> }

// Adds the counters in one order, and returns the steps that it then takes to add the stages.
fn steps_to_add(stages: [Stage], counter_order: Order) -> Int {
  var plan = Plan()
  highest = stages.flat_map(stage => stage.outputs).max() else 0
  counters = List.filled_by(highest + 1, _ => plan.add_counter("stream"))
  numbered = counter_order.numbers(counters.size).map(i => counters[i])
  loops = stages.map(
    stage => Step.stream(
      batches(numbered[stage.input], 1),
      stage.outputs.map(i => Step.forward(numbered[i])),
    )
  )
  steps_of(() => for step in loops { plan.add_task("stage", [step]) })
}

fn Order.arranged(self, stages: [Stage]) -> List<Stage> {
  @numbers(stages.size).map(i => stages[i])
}

// Each of these has a few feeds for each unit of its size.
type Shape = wide_rows | bypasses | monitored_log | layers

fn Shape.stages(self, size: Int) -> List<Stage> {
  match self {
    :wide_rows => {
      width = size.isqrt() / 2
      [0, 1, 3, 4, 2].flat_map(row => List.filled_by(width, i => Stage {
        input: row * width + i,
        outputs: List.filled_by(width, j => (row + 1) * width + j),
      }))
    }
    :bypasses =>
      [1, 2].flat_map(hop => List.filled_by(size, i => Stage { input: i, outputs: [i + hop] }))
    :monitored_log => {
      log = size + 1
      List.filled_by(size, i => Stage { input: log, outputs: [log + 1 + i] })
        + List.filled_by(size, i => Stage { input: i, outputs: [i + 1, log] })
    }
    :layers => {
      var rng = random.new(1)
      List.filled_by(size, i => Stage {
        input: i,
        outputs: List.filled_by(3, _ => (i / 10 + 1) * 10 + rng.below(10)),
      })
    }
  }
}

test "wide rows, bypasses, a monitored log and layers can each be added in any order" {
  shape = each(Shape.all)
  order = each(Order.rising, Order.falling, Order.shuffled)
  counter_order = each(Order.rising, Order.falling, Order.shuffled)
  expect_modest_growth(size => steps_to_add(order.arranged(shape.stages(size)), counter_order))
}

// Where some loops' feeds go, in a row of counters. All go up the row, so none closes a circle.
type Reach = next | next_but_one | nearby | anywhere | to_middle | from_middle | mirrored | wide

fn Reach.stages(self, size: Int) -> List<Stage> {
  var rng = random.new(2)
  middle = size / 2
  width = size.isqrt()
  List
    .filled_by(size, i => Stage {
      input: if self == :from_middle { middle } else { i },
      outputs: match self {
        :next => [i + 1]
        :next_but_one => [i + 2]
        :nearby => List.filled_by(2, _ => i + 1 + rng.below(20))
        :anywhere => [i + 1 + rng.below(size - i)]
        :to_middle if i < middle => [middle]
        :from_middle if i > middle => [i]
        :mirrored if i < middle => [size - i]
        :wide if middle - width <= i < middle + width => List.filled_by(width, j => i + width + j)
        else => []
      },
    })
    .filter(stage => stage.outputs.size > 0)
}

data Layout { bands: [(Reach, Order); 3], is_mixed: Bool, counter_order: Order }

test "no layout of stream loops gets slow to add, in any order" (layout: Layout) {
  expect_modest_growth(size => {
    var stages = layout.bands.flat_map(((reach, order)) => order.arranged(reach.stages(size)))
    if layout.is_mixed { stages = Order.shuffled.arranged(stages) }
    counter_order = if layout.counter_order == :same { Order.rising } else { layout.counter_order }
    steps_to_add(stages, counter_order)
  })
}

test "a stream can have many producers and many readers" {
  expect_modest_growth(size => {
    var plan = Plan()
    made = plan.add_counter("made")
    done = plan.add_counter("done")
    input = batches(made, 3, shared_by: plan.add_sequencer("next"))
    steps_of(() => {
      for _ in 0..size {
        plan.add_task("source", [:advance(made, 1), :release(made)])
        plan.add_task("worker", [:stream(input, [:forward(done)])])
      }

      expect plan.run().values[done] == size
    })
  })
}

// Every worker has the same mistake, and waits for its own result before it has made it. It also
// waits for a neighbor, so each circle only stands apart once the one beside it has.
test "a row of workers that each wait for themselves is reported promptly" {
  expect_modest_growth(size => {
    var plan = Plan()
    borders = List.filled_by(size, _ => plan.add_counter("border"))
    idle = plan.add_counter("idle")
    plan.add_task("feeder", [:wait_all([at(idle, 1)]), :advance(idle, 1), :advance(borders[0], 1)])
    for i, border in borders {
      own = plan.add_counter("result")
      var script: List<Step> = [:wait_all([at(own, 1), at(border, 1)]), :advance(own, 1)]
      for neighbor in [i - 1, i + 1] {
        if borders.get(neighbor) is some(counter) { script.push(:advance(counter, 1)) }
      }

      plan.add_task("worker", script)
    }

    steps_of(() => { expect plan.run().circular_waits.size == size + 1 })
  })
}

// A row of like workers, each of which waits for two counters. `sources` has each counter's
// producers, by how far along the row they are. Past either end is a task that's running.
// Supervisors wait for all the counters, and also produce each worker's second one.
data Row { mode: Mode, sources: [List<Int>; 2], is_supervised: Bool }

fn Row.kernel(self, size: Int) -> Kernel {
  var kernel = Kernel(), all_inputs = List<Threshold>()
  outsider = kernel.add_task()
  first = kernel.add_task()
  workers = List.filled_by(size, _ => kernel.add_task())

  // The search meets one of these before a worker, and one after.
  supervisors: List<TaskId> = if @is_supervised { [first, kernel.add_task()] } else { [] }
  for i, worker in workers {
    inputs = @sources.map(offsets => Threshold {
      counter: kernel.add_counter(offsets.map(offset => workers.get(i + offset) else outsider)),
      count: 1,
    })

    for supervisor in supervisors { kernel.add_producer(supervisor, inputs[1].counter) }
    all_inputs.extend(inputs)
    _ = kernel.wait(worker, @mode, inputs)
  }

  for supervisor in supervisors { _ = kernel.wait(supervisor, :all_of, all_inputs) }
  kernel
}

fn Row.steps_per_worker(self, size: Int) -> Int {
  kernel = @kernel(size)
  steps_of(() => { _ = diagnosis.circular_waits(kernel) }) / size
}

const neighborhoods: List<List<Int>> = [[-1], [0], [1], [-1, 0], [-1, 1], [0, 1], [-1, 0, 1]]

// A worker's share may grow with the square root of the row's size, which is four times here.
test "no row of like workers takes quadratic time to search for circular waits" {
  row = Row {
    mode: each(Mode.all),
    sources: [each(neighborhoods), each(neighborhoods)],
    is_supervised: each(false, true),
  }

  expect row.steps_per_worker(800) <= 5 * row.steps_per_worker(50)
}

// Each task waits for two counters from the next. If an outsider also produces one of them, every
// task is searched from, but there's no pocket to find.
fn steps_for_ring(has_outsider: Bool) -> Int {
  var kernel = Kernel()
  outsider = kernel.add_task()
  ring = List.filled_by(large, _ => kernel.add_task())
  for i, task in ring {
    next = ring[(i + 1) % large]
    other = if has_outsider { outsider } else { next }
    counters = [kernel.add_counter([next]), kernel.add_counter([next, other])]
    _ = kernel.wait(task, :all_of, counters.map(counter => Threshold { counter, count: 1 }))
  }

  steps_of(() => {
    expect diagnosis.circular_waits(kernel).map(each => each.tasks) == [ring]
  })
}

test "fruitless searches for pockets cost no more than a pass or two" {
  expect steps_for_ring(has_outsider: true) <= 3 * steps_for_ring(has_outsider: false)
}
