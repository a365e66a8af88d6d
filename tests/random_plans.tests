// Runs random plans, and follows each schedule on the model, with the scripts' loops written out.
// A stream loop is written out a batch at a time.
import eventcount {
  Action, Base, Batches, CounterId, Event, Goal, Options, Outcome, Plan, Report, SequencerId,
  Shortfall, Step, TaskId, Threshold, at, at_round,
}
import random { Rng }
import ../kernel { Mode }
import ./helpers { doomed }
import ./model { Model, Wait }

const counter_count = 3
const sequencer_count = 2

// No task advances this one, so a wait for it fails.
const gate = CounterId(counter_count)

// Only cleanups advance this one, so that any block can have something to do.
const tidied = CounterId(counter_count + 1)

// After the plain sequencers, each counter has one that may share it out.
const all_sequencers = sequencer_count + counter_count

fn random_goals(edit rng: Rng, is_in_repeat: Bool) -> List<Goal> {
  size = 1 + rng.below(2)
  List.filled_by(size, _ => {
    base: Base = match rng.below(4) {
      0 => :ticket(SequencerId(rng.below(sequencer_count)))
      1 | 2 if is_in_repeat => :round
      else => :zero
    }

    Goal {
      counter: CounterId(rng.below(counter_count)),
      base,
      scale: rng.below(3),
      offset: rng.below(6) - 2,
    }
  })
}

fn random_steps(edit rng: Rng, depth: Int) -> List<Step> {
  var steps = List<Step>()
  for _ in 0..rng.below(5) {
    steps.push(match rng.below(9) {
      0 => :take_ticket(SequencerId(rng.below(sequencer_count)))
      1 => :wait_all(random_goals(edit rng, depth > 0))
      2 => :wait_any(random_goals(edit rng, depth > 0))
      3 | 4 if depth < 2 => :repeat(rng.below(4), random_steps(edit rng, depth + 1))
      else => :advance(CounterId(rng.below(counter_count)), rng.below(3))
    })
  }

  steps
}

// A body only advances later counters than the one that it reads, so no stream feeds itself.
fn random_stream(edit rng: Rng, shared_size: Int) -> Step {
  input = [0, 0, 1][rng.below(3)]
  counter = CounterId(input)
  batches = if rng.below(2) == 0 {
    Batches { counter, size: 1 + rng.below(3) }
  } else {
    Batches { counter, size: shared_size, shared_by: SequencerId(sequencer_count + input) }
  }

  steps = random_steps(edit rng, depth: 1)
  :stream(batches, into_body(edit rng, steps, batches))
}

fn into_body(edit rng: Rng, steps: [Step], batches: Batches) -> List<Step> {
  first_output = Int(batches.counter) + 1
  steps.map(step => match step {
    :advance(_, amount) => {
      output = CounterId(first_output + rng.below(counter_count - first_output))
      if rng.below(2) == 0 { Step.forward(output) } else { Step.advance(output, amount) }
    }
    :repeat(times, body) => Step.repeat(times, into_body(edit rng, body, batches))
    :wait_all([goal]) if batches.shared_by is some(sequencer) =>
      Step.wait_all([Goal { ..goal, base: :ticket(sequencer) }])
    else => step
  })
}

// Makes a script a source or a reader. It often loses its other steps, or few streams would close.
fn give_role(edit rng: Rng, edit script: List<Step>, is_source: Bool, shared_size: Int) {
  if rng.below(3) > 0 { script.clear() }
  for _ in 0..1 + rng.below(2) {
    step = if is_source {
      Step.repeat(1 + rng.below(3), [:advance(CounterId(0), 1 + rng.below(2))])
    } else {
      random_stream(edit rng, shared_size)
    }

    position = rng.below(script.size + 1)
    script.insert(position, step)
  }

  if rng.below(5) == 0 { script.push(doomed(gate)) }
}

// Releases some of the counters that a script advances, anywhere after their last advances.
fn add_releases(edit rng: Rng, edit script: List<Step>) {
  for i in 0..counter_count {
    last = script.find_last_where(step => has_advance([step], CounterId(i))) else continue
    if rng.below(3) > 0 { continue }
    position = last + 1 + rng.below(script.size - last)
    script.insert(position, :release(CounterId(i)))
  }
}

// Puts some runs of steps in blocks, at any depth, and keeps their order. Some bodies get a wait
// that fails, at once or in a later round.
fn with_blocks(edit rng: Rng, steps: [Step], is_in_loop: Bool) -> List<Step> {
  var script = steps.map(step => match step {
    :repeat(times, body) => Step.repeat(times, with_blocks(edit rng, body, is_in_loop: true))
    :stream(batches, body) => Step.stream(batches, with_blocks(edit rng, body, is_in_loop: true))
    else => step
  })

  for _ in 0..rng.below(4) {
    var end = rng.below(script.size + 1)
    if rng.below(2) == 0 {
      end = script.find_where(step => step is :release(_)) else script.size
    }

    start = rng.below(end + 1)
    var body = copy script[start..end], cleanup = List<Step>()
    while script.get(end) is some(:advance(_, _) | :forward(_) | :release(_)) and rng.below(5) > 0 {
      cleanup.push(script[end])
      end += 1
    }

    if rng.below(2) == 0 { cleanup.push(:advance(tidied, 1)) }
    if rng.below(6) == 0 {
      wait = if is_in_loop {
        Step.wait_all([at_round(gate, offset: -rng.below(3))])
      } else {
        doomed(gate)
      }

      position = rng.below(body.size + 1)
      body.insert(position, wait)
    }

    script.remove_range(start, end)
    script.insert(start, :block(body, cleanup))
  }

  script
}

// Writes a script out with no repeats, except in its stream loops.
fn unrolled(script: [Step]) -> List<Step> {
  var rounds = Map<Text, Int>()
  unroll(script, "", round: 0, edit rounds)
}

// `rounds` counts each loop's passes, by its path in the script.
fn unroll(steps: [Step], path: Str, round: Int, edit rounds: Map<Text, Int>) -> List<Step> {
  var flat = List<Step>()
  for i, step in steps {
    match step {
      :repeat(times, body) => for _ in 0..times {
        rounds.increment("{path}/{i}")
        inner_round = rounds["{path}/{i}"]
        flat.append(unroll(body, "{path}/{i}", inner_round, edit rounds))
      }
      :block(body, cleanup) =>
        flat.push(:block(unroll(body, "{path}/{i}", round, edit rounds), cleanup))
      :wait_all(goals) => flat.push(:wait_all(goals.map(goal => in_round(goal, round))))
      :wait_any(goals) => flat.push(:wait_any(goals.map(goal => in_round(goal, round))))
      :advance(_, _) | :release(_) | :take_ticket(_) | :stream(_, _) | :forward(_) =>
        flat.push(step)
    }
  }

  flat
}

fn in_round(goal: Goal, round: Int) -> Goal {
  if goal.base is not :round { return goal }
  Goal { ..goal, base: :zero, offset: round * goal.scale + goal.offset }
}

// How far a task has got with the stream loop that's next in its steps.
data Reading {
  rounds: Map<Text, Int> = Map(),
  has_ticket: Bool = false,
  awaited_batch: Int? = none,
}

// A block whose body a task is in, and the steps that come after the block.
data OpenBlock { cleanup: List<Step>, rest: Deque<Step> }

data Actor {
  steps: Deque<Step>,  // Inside a block, these are what's left of its body.
  blocks: List<OpenBlock> = [],
  reading: Reading = Reading {},
  tickets: [Int; all_sequencers] = [0; all_sequencers],
  last_wait: List<Threshold> = [],
  has_failed: Bool = false,
  broke: Set<CounterId> = Set(),  // The counters that it still produced when it failed.
}

// Enters and leaves blocks until it comes to a step.
fn Actor.next_step(edit self) -> Step? {
  loop {
    match @steps.pop_front() {
      some(:block(body, cleanup)) => {
        rest = replace(edit @steps, Deque.of(body))
        @blocks.push(OpenBlock { cleanup, rest })
      }
      some(step) => return step
      none => {
        block = try @blocks.pop()
        @steps = block.rest
        for step in reverse block.cleanup { @steps.push_front(step) }
      }
    }
  }
}

fn Actor.give_up(edit self) {
  @has_failed = true
  @steps = Deque.of(@blocks.reversed().flat_map(block => block.cleanup))
  @blocks.clear()
}

data Replay {
  events: Deque<Event>,
  actors: List<Actor>,
  ready: Deque<TaskId>,
  model: Model = Model {},
  next_tickets: [Int; all_sequencers] = [0; all_sequencers],
}

fn Replay.expect_next(edit self, task: TaskId, action: Action) {
  expect @events.pop_front() == Event { task, action }
}

fn Replay.step(edit self, task: TaskId) {
  step = @actors[Int(task)].next_step() else return @exit(task)
  match step {
    :advance(counter, amount) => {
      woken = @model.advance(counter, amount)
      @expect_next(task, :advanced(counter, @model.values[Int(counter)]))
      for waiter in woken {
        @expect_next(waiter, :woke)
        @begin_batch(waiter)
        @ready.push_back(waiter)
      }
    }
    :release(counter) => {
      @expect_next(task, :released(counter))
      @expect_failures(@model.release(task, counter))
    }
    :take_ticket(sequencer) => @take_ticket(task, sequencer)
    :wait_all(goals) => @wait(task, :all_of, goals)
    :wait_any(goals) => @wait(task, :any_of, goals)
    :stream(batches, _) => {
      @actors[Int(task)].steps.push_front(step)
      @read(task, batches)
    }
    :repeat(_, _) | :forward(_) => panic("loops were written out")
    :block(_, _) => panic("entering a block isn't a step")
  }
}

fn Replay.take_ticket(edit self, task: TaskId, sequencer: SequencerId) {
  ticket = @next_tickets[Int(sequencer)]
  @next_tickets[Int(sequencer)] += 1
  @actors[Int(task)].tickets[Int(sequencer)] = ticket
  @expect_next(task, :took_ticket(sequencer, ticket))
}

// Takes a round's ticket, or else waits for its batch.
fn Replay.read(edit self, task: TaskId, batches: Batches) {
  edit actor = @actors[Int(task)]
  if batches.shared_by is some(sequencer) and not actor.reading.has_ticket {
    actor.reading.has_ticket = true
    return @take_ticket(task, sequencer)
  }

  batch = match batches.shared_by {
    some(sequencer) => actor.tickets[Int(sequencer)]
    none => actor.reading.rounds.get("") else 0
  }

  actor.reading.awaited_batch = batch
  @wait(task, :all_of, [at(batches.counter, (batch + 1) * batches.size)])
}

// If a task was waiting for a batch, this writes out the body for those of its items that exist,
// and returns how many they are.
fn Replay.begin_batch(edit self, task: TaskId) -> ignorable Int? {
  edit actor = @actors[Int(task)]
  batch = try actor.reading.awaited_batch.take()
  some(:stream(batches, body)) = actor.steps.first() else panic("the loop is still to come")
  wanted = List.filled_by(batches.size, i => batch * batches.size + 1 + i)
  items = wanted.count(item => item <= @model.values[Int(batches.counter)])

  actor.reading.has_ticket = false
  actor.reading.rounds.increment("")
  round = actor.reading.rounds[""]
  pass = if items > 0 { unroll(body, "", round, edit actor.reading.rounds) } else { [] }
  if items < wanted.size {
    _ = actor.steps.pop_front()
    actor.reading = Reading {}
  }

  for step in reverse forwarding(items, pass) { actor.steps.push_front(step) }

  items
}

fn forwarding(items: Int, steps: [Step]) -> List<Step> {
  steps.map(step => match step {
    :forward(counter) => Step.advance(counter, items)
    :block(body, cleanup) => Step.block(forwarding(items, body), forwarding(items, cleanup))
    else => step
  })
}

// What the schedule should show for a wait that's out of reach: `failure`, or else a clean end.
fn Replay.settle(edit self, task: TaskId, failure: Action) -> Action {
  counter = @actors[Int(task)].last_wait[0].counter
  is_clean =
    @model.producers[Int(counter)].size > 0 and not @actors.any(actor => actor.broke.has(counter))
  if is_clean and @begin_batch(task) is some(items) { return :reached_end(counter, items) }
  @actors[Int(task)].give_up()
  for i in 0..counter_count {
    if @model.live_producers(CounterId(i)).has(task) { @actors[Int(task)].broke.add(CounterId(i)) }
  }

  failure
}

fn Replay.wait(edit self, task: TaskId, mode: Mode, goals: [Goal]) {
  edit actor = @actors[Int(task)]
  thresholds = goals.map(goal => {
    base = if goal.base is :ticket(sequencer) { actor.tickets[Int(sequencer)] } else { 0 }
    Threshold { counter: goal.counter, count: base * goal.scale + goal.offset }
  })

  verdict = @model.wait(Wait { task, mode, thresholds })
  actor.last_wait = thresholds
  var action = Action.waited(mode, thresholds, verdict)
  if verdict == :met { @begin_batch(task) }
  if verdict == :failed { action = @settle(task, action) }
  @expect_next(task, action)
}

fn Replay.exit(edit self, task: TaskId) {
  @expect_next(task, :exited)
  @expect_failures(@model.exit(task))
}

// The model says who fails, and the schedule says in what order.
fn Replay.expect_failures(edit self, waiters: [TaskId]) {
  var failed = Set.of(waiters)
  while not failed.is_empty() {
    event = @events.pop_front() else panic("the schedule ends early")
    expect failed.swap_remove(event.task)
    expect event.action == @settle(event.task, :wait_failed)
    @ready.push_back(event.task)
  }
}

fn total(script: [Step], counter: CounterId) -> Int {
  unrolled(script)
    .sum(step => if step is :advance(target, amount) and target == counter { amount } else { 0 })
}

fn without_blocks(steps: [Step]) -> List<Step> {
  steps.flat_map(step => match step {
    :block(body, cleanup) => without_blocks(body) + cleanup
    :repeat(times, body) => [Step.repeat(times, without_blocks(body))]
    else => [step]
  })
}

fn scripted_total(written: [List<Step>], counter: CounterId) -> Int? {
  scripts = written.map(script => without_blocks(script))
  streams = scripts.flat_map(script => script.filter(step => step is :stream(_, _)))
  if has_advance(streams, counter) { none } else { scripts.sum(script => total(script, counter)) }
}

// This looks at the script as it's written, since a loop that never runs still makes a producer.
fn has_advance(steps: [Step], counter: CounterId) -> Bool {
  steps.any(step => match step {
    :advance(target, _) | :forward(target) => target == counter
    :repeat(_, body) | :stream(_, body) => has_advance(body, counter)
    :block(body, cleanup) => has_advance(body + cleanup, counter)
    else => false
  })
}

fn replayed(scripts: [List<Step>], schedule: [Event], steps_per_turn: Int) -> Replay {
  tasks = List.filled_by(scripts.size, i => TaskId(i))
  actors = scripts.map(steps => Actor { steps: Deque.of(unrolled(steps)) })
  var replay = Replay { events: Deque.of(schedule), actors, ready: Deque.of(tasks) }
  for i in 0..=Int(tidied) {
    replay.model.add_counter(tasks.filter(task => has_advance(scripts[Int(task)], CounterId(i))))
  }

  while replay.ready.pop_front() is some(task) {
    for _ in 0..steps_per_turn {
      if replay.model.status(task) is :running { replay.step(task) }
    }

    if replay.model.status(task) is :running { replay.ready.push_back(task) }
  }

  expect replay.events.is_empty()
  replay
}

fn Replay.outcome(self, task: TaskId) -> Outcome {
  if @actors[Int(task)].has_failed { return :failed }
  if @model.exited.has(task) { :finished } else { :stuck }
}

fn Replay.expect_explained(self, run: Report) {
  for i, actor in @actors {
    task = TaskId(i)
    unmet = actor.last_wait.filter(each => not @model.is_met(each))
    explained = run.shortfalls.flat_map(shortfall => {
      own = shortfall.unreached.filter(each => each.task == task)
      own.map(each => Threshold { counter: shortfall.counter, count: each.count })
    })

    expect run.outcomes[task] == @outcome(task)
    expect explained.is_empty() == (@outcome(task) is :finished)
    expect explained.is_empty() or explained == unmet.sorted_by(each => Int(each.counter))
  }

  expect run.shortfalls.all(shortfall => shortfall.cause == @model.stall(shortfall.counter))
  expect run.circular_waits.is_empty() == @model.waits.is_empty()
  @model.expect_circular_waits(run.circular_waits)
  expect run.explanation().is_empty() == run.all_finished()
}

// How a closed counter's producer should be shown.
fn Replay.producer_text(self, task: TaskId, counter: CounterId, run: Report) -> Text {
  has_released = run.schedule.has(Event { task, action: :released(counter) })
  fate = match (@actors[Int(task)].broke.has(counter), has_released) {
    (true, true) => "failed, then released"
    (true, false) => "failed"
    (false, true) => "released"
    (false, false) => "finished"
  }

  "task {Int(task)} ({fate})"
}

fn Replay.need_text(self, task: TaskId, count: Int, shortfall: Shortfall) -> Text {
  need = "  task {Int(task)} ({@outcome(task).name}) needed {count}"
  if @actors[Int(task)].reading.awaited_batch is not none { return "{need}, or a clean end" }
  total = shortfall.scripted_total else return need
  has_producers = @model.producers[Int(shortfall.counter)].size > 0
  if has_producers and count > total {
    "{need}, but the scripts only add up to {total}"
  } else {
    need
  }
}

// Each shortfall has a line for its cause, and then one for each count.
fn Replay.expect_worded(self, run: Report) {
  explanation = run.explanation()
  var lines = Deque.of(explanation.lines().map(line => "{line}"))
  for shortfall in run.shortfalls {
    counter = shortfall.counter
    cause = lines.pop_front() else panic("the explanation ends early")
    producers = @model.producers[Int(counter)]
    if producers.size > 0 and @model.live_producers(counter).is_empty() {
      expect cause.cut(':').1
        == " " + producers.map(task => @producer_text(task, counter, run)).join(", ")
    }

    for each in shortfall.unreached {
      expect lines.pop_front() == @need_text(each.task, each.count, shortfall)
    }
  }
}

fn random_plan(seed: u64, has_blocks: Bool) -> (Plan, List<List<Step>>) {
  var rng = random.new(seed), plan = Plan(), scripts = List<List<Step>>()
  for i in 0..=Int(tidied) { _ = plan.add_counter("counter {i}") }
  opening =
    List.filled_by(sequencer_count, i => Step.take_ticket(plan.add_sequencer("sequencer {i}")))
  for i in 0..counter_count { _ = plan.add_sequencer("sharer {i}") }
  has_releases = rng.below(2) == 0
  has_streams = rng.below(3) > 0
  shared_size = 1 + rng.below(3)
  for i in 0..1 + rng.below(6) {
    var steps = random_steps(edit rng, depth: 0)
    is_source = i == 0 or rng.below(6) == 0
    if has_streams { give_role(edit rng, edit steps, is_source, shared_size) }
    steps = opening + steps
    if has_releases { add_releases(edit rng, edit steps) }
    if has_blocks { steps = with_blocks(edit rng, steps, is_in_loop: false) }
    plan.add_task("task {i}", steps)
    scripts.push(steps)
  }

  (plan, scripts)
}

test "a run follows its scripts, and explains every task that doesn't finish" (seed: u64) {
  (plan, scripts) = random_plan(seed, has_blocks: each(false, true))
  for steps_per_turn in [1, 2, 7] {
    run = plan.run(Options { steps_per_turn })
    replay = replayed(scripts, run.schedule, steps_per_turn)
    replay.expect_explained(run)
    expect run.values.items == replay.model.values
    for shortfall in run.shortfalls {
      expect shortfall.scripted_total == scripted_total(scripts, shortfall.counter)
    }
  }
}

test "an explanation shows who broke each counter, and who only needed a clean end" (seed: u64) {
  (plan, scripts) = random_plan(seed, has_blocks: each(false, true))
  for steps_per_turn in [1, 2, 7] {
    run = plan.run(Options { steps_per_turn })
    replayed(scripts, run.schedule, steps_per_turn).expect_worded(run)
  }
}

test "a run without a schedule reports all the rest just the same" (seed: u64) {
  (plan, _) = random_plan(seed, has_blocks: each(false, true))
  for steps_per_turn in [1, 2, 7] {
    kept = plan.run(Options { steps_per_turn })
    quiet = plan.run(Options { steps_per_turn, keeps_schedule: false })
    expect quiet == Report { ..kept, schedule: [] }
  }
}
