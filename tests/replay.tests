// Follows a drawn plan's schedule on the model, with the scripts' loops written out. A stream loop
// is written out a batch at a time.
import eventcount {
  Action, Batches, CounterId, Event, Goal, Outcome, SequencerId, Step, TaskId, Threshold, at,
}
import ../kernel { Mode }
import ./drawn_plans { all_sequencers, counter_count, tidied }
import ./model { Model, Wait }
import ./plain_scripts { forwarding, has_advance, unroll, unrolled }

// How far a task has got with the stream loop that's next in its steps.
pub data Reading {
  rounds: Map<Text, Int> = Map(),
  has_ticket: Bool = false,
  awaited_batch: Int? = none,
}

// A block whose body a task is in, and the steps that come after the block.
pub data OpenBlock { cleanup: List<Step>, rest: Deque<Step> }

pub data Actor {
  steps: Deque<Step>,  // Inside a block, these are what's left of its body.
  blocks: List<OpenBlock> = [],
  reading: Reading = Reading {},
  tickets: [Int; all_sequencers] = [0; all_sequencers],
  last_wait: List<Threshold> = [],
  has_failed: Bool = false,
  broke: Set<CounterId> = Set(),  // The counters that it still produced when it failed.
}

// Enters and leaves blocks until it comes to a step.
fn Actor.next_step(edit self) -> Step? {
  loop {
    match @steps.pop_front() {
      some(:block(body, cleanup)) => {
        rest = replace(edit @steps, Deque.of(body))
        @blocks.push(OpenBlock { cleanup, rest })
      }
      some(step) => return step
      none => {
        block = try @blocks.pop()
        @steps = block.rest
        for step in reverse block.cleanup { @steps.push_front(step) }
      }
    }
  }
}

fn Actor.give_up(edit self) {
  @has_failed = true
  @steps = Deque.of(@blocks.reversed().flat_map(block => block.cleanup))
  @blocks.clear()
}

pub data Replay {
  events: Deque<Event>,
  actors: List<Actor>,
  ready: Deque<TaskId>,
  model: Model = Model {},
  next_tickets: [Int; all_sequencers] = [0; all_sequencers],
}

fn Replay.expect_next(edit self, task: TaskId, action: Action) {
  expect @events.pop_front() == Event { task, action }
}

fn Replay.step(edit self, task: TaskId) {
  step = @actors[Int(task)].next_step() else return @exit(task)
  match step {
    :advance(counter, amount) => {
      woken = @model.advance(counter, amount)
      @expect_next(task, :advanced(counter, @model.values[Int(counter)]))
      for waiter in woken {
        @expect_next(waiter, :woke)
        @begin_batch(waiter)
        @ready.push_back(waiter)
      }
    }
    :release(counter) => {
      @expect_next(task, :released(counter))
      @expect_failures(@model.release(task, counter))
    }
    :take_ticket(sequencer) => @take_ticket(task, sequencer)
    :wait_all(goals) => @wait(task, :all_of, goals)
    :wait_any(goals) => @wait(task, :any_of, goals)
    :stream(batches, _) => {
      @actors[Int(task)].steps.push_front(step)
      @read(task, batches)
    }
    :repeat(_, _) | :forward(_) => panic("loops were written out")
    :block(_, _) => panic("entering a block isn't a step")
  }
}

fn Replay.take_ticket(edit self, task: TaskId, sequencer: SequencerId) {
  ticket = @next_tickets[Int(sequencer)]
  @next_tickets[Int(sequencer)] += 1
  @actors[Int(task)].tickets[Int(sequencer)] = ticket
  @expect_next(task, :took_ticket(sequencer, ticket))
}

// Takes a round's ticket, or else waits for its batch.
fn Replay.read(edit self, task: TaskId, batches: Batches) {
  edit actor = @actors[Int(task)]
  if batches.shared_by is some(sequencer) and not actor.reading.has_ticket {
    actor.reading.has_ticket = true
    return @take_ticket(task, sequencer)
  }

  batch = match batches.shared_by {
    some(sequencer) => actor.tickets[Int(sequencer)]
    none => actor.reading.rounds.get("") else 0
  }

  actor.reading.awaited_batch = batch
  @wait(task, :all_of, [at(batches.counter, (batch + 1) * batches.size)])
}

// If a task was waiting for a batch, this writes out the body for those of its items that exist,
// and returns how many they are.
fn Replay.begin_batch(edit self, task: TaskId) -> ignorable Int? {
  edit actor = @actors[Int(task)]
  batch = try actor.reading.awaited_batch.take()
  some(:stream(batches, body)) = actor.steps.first() else panic("the loop is still to come")
  wanted = List.filled_by(batches.size, i => batch * batches.size + 1 + i)
  items = wanted.count(item => item <= @model.values[Int(batches.counter)])

  actor.reading.has_ticket = false
  actor.reading.rounds.increment("")
  round = actor.reading.rounds[""]
  pass = if items > 0 { unroll(body, "", round, edit actor.reading.rounds) } else { [] }
  if items < wanted.size {
    _ = actor.steps.pop_front()
    actor.reading = Reading {}
  }

  for step in reverse forwarding(items, pass) { actor.steps.push_front(step) }

  items
}

// What the schedule should show for a wait that's out of reach: `failure`, or else a clean end.
fn Replay.settle(edit self, task: TaskId, failure: Action) -> Action {
  counter = @actors[Int(task)].last_wait[0].counter
  is_clean =
    @model.producers[Int(counter)].size > 0 and not @actors.any(actor => actor.broke.has(counter))
  if is_clean and @begin_batch(task) is some(items) { return :reached_end(counter, items) }
  @actors[Int(task)].give_up()
  for i in 0..counter_count {
    if @model.live_producers(CounterId(i)).has(task) { @actors[Int(task)].broke.add(CounterId(i)) }
  }

  failure
}

fn Replay.wait(edit self, task: TaskId, mode: Mode, goals: [Goal]) {
  edit actor = @actors[Int(task)]
  thresholds = goals.map(goal => {
    base = if goal.base is :ticket(sequencer) { actor.tickets[Int(sequencer)] } else { 0 }
    Threshold { counter: goal.counter, count: base * goal.scale + goal.offset }
  })

  verdict = @model.wait(Wait { task, mode, thresholds })
  actor.last_wait = thresholds
  var action = Action.waited(mode, thresholds, verdict)
  if verdict == :met { @begin_batch(task) }
  if verdict == :failed { action = @settle(task, action) }
  @expect_next(task, action)
}

fn Replay.exit(edit self, task: TaskId) {
  @expect_next(task, :exited)
  @expect_failures(@model.exit(task))
}

// The model says who fails, and the schedule says in what order.
fn Replay.expect_failures(edit self, waiters: [TaskId]) {
  var failed = Set.of(waiters)
  while not failed.is_empty() {
    event = @events.pop_front() else panic("the schedule ends early")
    expect failed.swap_remove(event.task)
    expect event.action == @settle(event.task, :wait_failed)
    @ready.push_back(event.task)
  }
}

pub fn Replay.outcome(self, task: TaskId) -> Outcome {
  if @actors[Int(task)].has_failed { return :failed }
  if @model.exited.has(task) { :finished } else { :stuck }
}

// Expects the schedule to be just what the scripts would do, and returns the state at its end.
pub fn replayed(scripts: [List<Step>], schedule: [Event], steps_per_turn: Int) -> Replay {
  tasks = List.filled_by(scripts.size, i => TaskId(i))
  actors = scripts.map(steps => Actor { steps: Deque.of(unrolled(steps)) })
  var replay = Replay { events: Deque.of(schedule), actors, ready: Deque.of(tasks) }
  for i in 0..=Int(tidied) {
    replay.model.add_counter(tasks.filter(task => has_advance(scripts[Int(task)], CounterId(i))))
  }

  while replay.ready.pop_front() is some(task) {
    for _ in 0..steps_per_turn {
      if replay.model.status(task) is :running { replay.step(task) }
    }

    if replay.model.status(task) is :running { replay.ready.push_back(task) }
  }

  expect replay.events.is_empty()
  replay
}
