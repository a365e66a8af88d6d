// Runs random plans, and follows each schedule on the model, with the scripts' loops written out.
import eventcount {
  Action, Base, CounterId, Event, Goal, Options, Outcome, Plan, Report, SequencerId, Step, TaskId,
  Threshold,
}
import random { Rng }
import ../kernel { Mode }
import ./model { Model, Wait }

const counter_count = 3
const sequencer_count = 2

fn random_goals(edit rng: Rng, is_in_repeat: Bool) -> List<Goal> {
  size = 1 + rng.below(2)
  List.filled_by(size, _ => {
    base: Base = match rng.below(4) {
      0 => :ticket(SequencerId(rng.below(sequencer_count)))
      1 | 2 if is_in_repeat => :round
      else => :zero
    }

    Goal {
      counter: CounterId(rng.below(counter_count)),
      base,
      scale: rng.below(3),
      offset: rng.below(6) - 2,
    }
  })
}

fn random_steps(edit rng: Rng, depth: Int) -> List<Step> {
  var steps = List<Step>()
  for _ in 0..rng.below(5) {
    steps.push(match rng.below(9) {
      0 => :take_ticket(SequencerId(rng.below(sequencer_count)))
      1 => :wait_all(random_goals(edit rng, depth > 0))
      2 => :wait_any(random_goals(edit rng, depth > 0))
      3 | 4 if depth < 2 => :repeat(rng.below(4), random_steps(edit rng, depth + 1))
      else => :advance(CounterId(rng.below(counter_count)), rng.below(3))
    })
  }

  steps
}

// Releases some of the counters that a script advances, anywhere after their last advances.
fn add_releases(edit rng: Rng, edit script: List<Step>) {
  for i in 0..counter_count {
    last = script.find_last_where(step => has_advance([step], CounterId(i))) else continue
    if rng.below(3) > 0 { continue }
    position = last + 1 + rng.below(script.size - last)
    script.insert(position, :release(CounterId(i)))
  }
}

// Writes a script out with no loops.
fn unrolled(script: [Step]) -> List<Step> {
  var rounds = Map<Text, Int>()
  unroll(script, "", edit rounds)
}

// `rounds` counts each loop's passes, by its path in the script.
fn unroll(steps: [Step], path: Str, edit rounds: Map<Text, Int>) -> List<Step> {
  round = rounds.get(path) else 0
  var flat = List<Step>()
  for i, step in steps {
    match step {
      :repeat(times, body) => for _ in 0..times {
        rounds.increment("{path}/{i}")
        flat.append(unroll(body, "{path}/{i}", edit rounds))
      }
      :wait_all(goals) => flat.push(:wait_all(goals.map(goal => in_round(goal, round))))
      :wait_any(goals) => flat.push(:wait_any(goals.map(goal => in_round(goal, round))))
      else => flat.push(step)
    }
  }

  flat
}

fn in_round(goal: Goal, round: Int) -> Goal {
  if goal.base is not :round { return goal }
  Goal { ..goal, base: :zero, offset: round * goal.scale + goal.offset }
}

data Actor {
  steps: Deque<Step>,
  tickets: [Int; sequencer_count] = [0; sequencer_count],
  last_wait: List<Threshold> = [],
  has_failed: Bool = false,
}

data Replay {
  events: Deque<Event>,
  actors: List<Actor>,
  ready: Deque<TaskId>,
  model: Model = Model {},
  next_tickets: [Int; sequencer_count] = [0; sequencer_count],
}

fn Replay.expect_next(edit self, task: TaskId, action: Action) {
  expect @events.pop_front() == Event { task, action }
}

fn Replay.step(edit self, task: TaskId) {
  if @actors[Int(task)].has_failed { return @exit(task) }
  step = @actors[Int(task)].steps.pop_front() else return @exit(task)
  match step {
    :advance(counter, amount) => {
      woken = @model.advance(counter, amount)
      @expect_next(task, :advanced(counter, @model.values[Int(counter)]))
      for waiter in woken {
        @expect_next(waiter, :woke)
        @ready.push_back(waiter)
      }
    }
    :release(counter) => {
      @expect_next(task, :released(counter))
      @expect_failures(@model.release(task, counter))
    }
    :take_ticket(sequencer) => {
      ticket = @next_tickets[Int(sequencer)]
      @next_tickets[Int(sequencer)] += 1
      @actors[Int(task)].tickets[Int(sequencer)] = ticket
      @expect_next(task, :took_ticket(sequencer, ticket))
    }
    :wait_all(goals) => @wait(task, :all_of, goals)
    :wait_any(goals) => @wait(task, :any_of, goals)
    :repeat(_, _) => panic("loops were written out")
    :stream(_, _) | :forward(_) => panic("these plans have no streams")
  }
}

fn Replay.wait(edit self, task: TaskId, mode: Mode, goals: [Goal]) {
  edit actor = @actors[Int(task)]
  thresholds = goals.map(goal => {
    base = if goal.base is :ticket(sequencer) { actor.tickets[Int(sequencer)] } else { 0 }
    Threshold { counter: goal.counter, count: base * goal.scale + goal.offset }
  })

  verdict = @model.wait(Wait { task, mode, thresholds })
  actor.last_wait = thresholds
  actor.has_failed = verdict == :failed
  @expect_next(task, :waited(mode, thresholds, verdict))
}

fn Replay.exit(edit self, task: TaskId) {
  @expect_next(task, :exited)
  @expect_failures(@model.exit(task))
}

// The model says who fails, and the schedule says in what order.
fn Replay.expect_failures(edit self, waiters: [TaskId]) {
  var failed = Set.of(waiters)
  while not failed.is_empty() {
    event = @events.pop_front() else panic("the schedule ends early")
    expect event.action == :wait_failed and failed.swap_remove(event.task)
    @actors[Int(event.task)].has_failed = true
    @ready.push_back(event.task)
  }
}

fn total(script: [Step], counter: CounterId) -> Int {
  unrolled(script)
    .sum(step => if step is :advance(target, amount) and target == counter { amount } else { 0 })
}

// This looks at the script as it's written, since a loop that never runs still makes a producer.
fn has_advance(steps: [Step], counter: CounterId) -> Bool {
  steps.any(step => match step {
    :advance(target, _) => target == counter
    :repeat(_, body) => has_advance(body, counter)
    else => false
  })
}

fn replayed(scripts: [List<Step>], schedule: [Event], steps_per_turn: Int) -> Replay {
  tasks = List.filled_by(scripts.size, i => TaskId(i))
  actors = scripts.map(steps => Actor { steps: Deque.of(unrolled(steps)) })
  var replay = Replay { events: Deque.of(schedule), actors, ready: Deque.of(tasks) }
  for i in 0..counter_count {
    replay.model.add_counter(tasks.filter(task => has_advance(scripts[Int(task)], CounterId(i))))
  }

  while replay.ready.pop_front() is some(task) {
    for _ in 0..steps_per_turn {
      if replay.model.status(task) is :running { replay.step(task) }
    }

    if replay.model.status(task) is :running { replay.ready.push_back(task) }
  }

  expect replay.events.is_empty()
  replay
}

fn Replay.outcome(self, task: TaskId) -> Outcome {
  if @actors[Int(task)].has_failed { return :failed }
  if @model.exited.has(task) { :finished } else { :stuck }
}

fn Replay.expect_explained(self, run: Report) {
  for i, actor in @actors {
    task = TaskId(i)
    unmet = actor.last_wait.filter(each => not @model.is_met(each))
    explained = run.shortfalls.flat_map(shortfall => {
      own = shortfall.unreached.filter(each => each.task == task)
      own.map(each => Threshold { counter: shortfall.counter, count: each.count })
    })

    expect run.outcomes[task] == @outcome(task)
    expect explained.is_empty() == (@outcome(task) is :finished)
    expect explained.is_empty() or explained == unmet.sorted_by(each => Int(each.counter))
  }

  expect run.shortfalls.all(shortfall => shortfall.cause == @model.stall(shortfall.counter))
  expect run.circular_waits.is_empty() == @model.waits.is_empty()
  @model.expect_circular_waits(run.circular_waits)
  expect run.explanation().is_empty() == run.all_finished()
}

fn random_plan(seed: u64) -> (Plan, List<List<Step>>) {
  var rng = random.new(seed), plan = Plan(), scripts = List<List<Step>>()
  for i in 0..counter_count { _ = plan.add_counter("counter {i}") }
  opening =
    List.filled_by(sequencer_count, i => Step.take_ticket(plan.add_sequencer("sequencer {i}")))
  has_releases = rng.below(2) == 0
  for i in 0..1 + rng.below(6) {
    var steps = opening + random_steps(edit rng, depth: 0)
    if has_releases { add_releases(edit rng, edit steps) }
    plan.add_task("task {i}", steps)
    scripts.push(steps)
  }

  (plan, scripts)
}

test "a run follows its scripts, and explains every task that doesn't finish" (seed: u64) {
  (plan, scripts) = random_plan(seed)
  for steps_per_turn in [1, 2, 7] {
    run = plan.run(Options { steps_per_turn })
    replay = replayed(scripts, run.schedule, steps_per_turn)
    replay.expect_explained(run)
    expect run.values.items == replay.model.values
    for shortfall in run.shortfalls {
      expect shortfall.scripted_total == scripts.sum(script => total(script, shortfall.counter))
    }
  }
}

test "a run without a schedule reports all the rest just the same" (seed: u64) {
  (plan, _) = random_plan(seed)
  for steps_per_turn in [1, 2, 7] {
    kept = plan.run(Options { steps_per_turn })
    quiet = plan.run(Options { steps_per_turn, keeps_schedule: false })
    expect quiet == Report { ..kept, schedule: [] }
  }
}
