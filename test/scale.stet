// Runs each part of the package on a million tasks, items or thresholds, checks the answer, and
// prints the time. At this size, anything that searched all the waiters would run for hours.
import eventcount { Options, Plan, Report, Step, Threshold, at, at_round, at_ticket, batches }
import random
import ../diagnosis
import ../kernel { Kernel }

const size = 1_000_000

// Eight stages, each of which may run four items ahead of the next.
fn pipeline() -> Bool {
  var plan = Plan()
  done = List.filled_by(8, i => plan.add_counter("done {i}"))
  for i, own in done {
    var goals = List<eventcount.Goal>()
    if done.get(i - 1) is some(before) { goals.push(at_round(before)) }
    if done.get(i + 1) is some(after) { goals.push(at_round(after, offset: -4)) }
    plan.add_task("stage {i}", [:repeat(size, [:wait_all(goals), :advance(own, 1)])])
  }

  run = plan.run(Options { steps_per_turn: 64, keeps_schedule: false })
  run.all_finished() and run.values.items.all(value => value == size)
}

// Every task waits on two counters, in a shuffled order, and each advance wakes just one of them.
fn crowded_queues() -> Bool {
  var kernel = Kernel(), rng = random.new(1)
  producer = kernel.add_task()
  near = kernel.add_counter([producer])
  far = kernel.add_counter([producer])
  var waiters = List.filled_by(size, _ => kernel.add_task())
  rng.shuffle(edit waiters)
  for task in waiters {
    sooner = Threshold { counter: near, count: Int(task) }
    later = Threshold { counter: far, count: 1 + rng.below(size) }
    if kernel.wait(task, :any_of, [sooner, later]) != :blocked { return false }
  }

  for count in 1..=size {
    [woken] = kernel.advance(producer, near) else return false
    if Int(woken) != count { return false }
  }

  kernel.exit(producer).is_empty()
}

fn one_wide_wait() -> Bool {
  var plan = Plan()
  parts = List.filled_by(size, _ => plan.add_counter("part"))
  plan.add_task("join", [:wait_all(parts.map(part => at(part, 1)))])
  plan.add_task("make", parts.map(part => Step.advance(part, 1)))
  run = plan.run()
  run.all_finished() and run.schedule.count(event => event.action is :woke) == 1
}

fn run_ticket_lock(first_holder_advances: Bool) -> Report {
  var plan = Plan()
  door = plan.add_sequencer("door")
  left = plan.add_counter("left")
  visit: List<Step> = [:take_ticket(door), :wait_all([at_ticket(left, door)]), :advance(left, 1)]
  plan.add_task("first", visit[..if first_holder_advances { 3 } else { 2 }])
  for _ in 0..size { plan.add_task("visitor", visit) }
  plan.run()
}

fn ticket_lock() -> Bool { run_ticket_lock(first_holder_advances: true).all_finished() }

fn jammed_ticket_lock() -> Bool {
  run = run_ticket_lock(first_holder_advances: false)
  run.circular_waits is [circle]
    and circle.tasks.size == size
    and run.explanation().size < 100 * size
}

// Each task waits for the next. The last waits for the first, or for a counter with no producer.
fn run_chain(is_ring: Bool) -> Report {
  var plan = Plan()
  done = List.filled_by(if is_ring { size } else { size + 1 }, _ => plan.add_counter("done"))
  for i in 0..size {
    plan.add_task("link", [:wait_all([at(done[(i + 1) % done.size], 1)]), :advance(done[i], 1)])
  }

  plan.run()
}

fn failing_chain() -> Bool {
  run = run_chain(is_ring: false)
  run.shortfalls.size == size and run.outcomes.items.all(outcome => outcome == :failed)
}

fn ring() -> Bool {
  run_chain(is_ring: true).circular_waits is [circle] and circle.cycle.size == size
}

// Each task waits for either of its neighbors, and the first only for itself. The others all have
// a way out, which would take a pass for each of them if it weren't followed along the chain.
fn chain_of_choices() -> Bool {
  var plan = Plan()
  done = List.filled_by(size, _ => plan.add_counter("done"))
  first = plan.add_task("first", [:wait_all([at(done[0], 1)]), :advance(done[0], 1)])
  for i in 1..size {
    neighbors = [i - 1, i + 1].filter(other => other < size).map(other => at(done[other], 1))
    plan.add_task("link", [:wait_any(neighbors), :advance(done[i], 1)])
  }

  plan.run().circular_waits is [circle] and circle.tasks == [first]
}

// Each task waits for itself, and for either of its neighbors. The first also has a neighbor that
// is running, so the circles come apart one at a time from that end.
fn row_of_circles() -> Bool {
  var kernel = Kernel()
  tasks = List.filled_by(size + 1, _ => kernel.add_task())
  for i in 1..=size {
    own = kernel.add_counter([tasks[i]])
    border = kernel.add_counter([tasks[i - 1], tasks[min(i + 1, size)]])
    _ = kernel.wait(tasks[i], :all_of, [own, border].map(counter => Threshold {
      counter,
      count: 1,
    }))
  }

  diagnosis.circular_waits(kernel).size == size
}

// Eight stages, whose batches don't line up with each other's or with the end.
fn stream_pipeline() -> Bool {
  var plan = Plan()
  done = List.filled_by(9, i => plan.add_counter("done {i}"))
  plan.add_task("source", [:repeat(size, [:advance(done[0], 1)])])
  for i in 1..=8 {
    plan.add_task("stage {i}", [:stream(batches(done[i - 1], i), [:forward(done[i])])])
  }

  run = plan.run(Options { steps_per_turn: 64, keeps_schedule: false })
  run.all_finished() and run.values.items.all(value => value == size)
}

fn shared_stream() -> Bool {
  var plan = Plan()
  made = plan.add_counter("made")
  done = plan.add_counter("done")
  input = batches(made, 3, shared_by: plan.add_sequencer("next"))
  for _ in 0..size / 2 {
    plan.add_task("source", [:advance(made, 1), :release(made)])
    plan.add_task("worker", [:stream(input, [:forward(done)])])
  }

  run = plan.run()
  run.all_finished() and run.values[done] == size / 2
}

// The stages are added last first, and a clean end travels down all of them.
fn chain_of_streams() -> Bool {
  var plan = Plan()
  done = List.filled_by(size + 1, _ => plan.add_counter("done"))
  for i in reverse 0..size {
    plan.add_task("link", [:stream(batches(done[i], 2), [:forward(done[i + 1])])])
  }

  plan.add_task("source", [:advance(done[0], 3)])
  plan.add_task("ring", [:stream(batches(done[size], 1), [:forward(done[0])])]) catch error {
    return error is :feeds_itself(_)
      and plan.run(Options { keeps_schedule: false }).values[done[size]] == 3
  }

  false
}

// Every holder fails during its turn, and its cleanup passes the turn on.
fn failing_ticket_lock() -> Bool {
  var plan = Plan()
  door = plan.add_sequencer("door")
  left = plan.add_counter("left")
  turn = Step.block([:wait_all([at(plan.add_counter("gate"), 1)])], [:advance(left, 1)])
  visit: List<Step> = [:take_ticket(door), :wait_all([at_ticket(left, door)]), turn]
  for _ in 0..size { plan.add_task("visitor", visit) }
  run = plan.run()
  run.values[left] == size and run.outcomes.items.all(outcome => outcome == :failed)
}

// One script has all the blocks, in nests of a thousand, and fails at the bottom of the last nest.
fn nested_blocks() -> Bool {
  var plan = Plan(), script = List<Step>()
  cleaned = plan.add_counter("cleaned")
  for later_nests in reverse 0..size / 1000 {
    var nest = Step.wait_all([at(plan.add_counter("gate"), 1 - later_nests)])
    for _ in 0..1000 { nest = :block([nest], [:advance(cleaned, 1)]) }
    script.push(nest)
  }

  task = plan.add_task("nester", script)
  run = plan.run()
  run.values[cleaned] == size and run.outcomes[task] == :failed
}

fn timed<E>(name: Str, is_right: fn() -> Bool fails E) fails E {
  start = Clock.monotonic()
  if not is_right() { panic("{name} gave a wrong answer") }
  Console.print("{name}: {(Clock.monotonic() - start).ms()} ms")
}

fn main() {
  timed("pipeline", pipeline)
  timed("crowded queues", crowded_queues)
  timed("one wide wait", one_wide_wait)
  timed("ticket lock", ticket_lock)
  timed("jammed ticket lock", jammed_ticket_lock)
  timed("failing chain", failing_chain)
  timed("ring", ring)
  timed("chain of choices", chain_of_choices)
  timed("row of circles", row_of_circles)
  timed("stream pipeline", stream_pipeline)
  timed("shared stream", shared_stream)
  timed("chain of streams", chain_of_streams)
  timed("failing ticket lock", failing_ticket_lock)
  timed("nested blocks", nested_blocks)
}
