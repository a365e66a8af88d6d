// Draws random plans, all of whose scripts are accepted.
import eventcount { Base, Batches, CounterId, Goal, Plan, SequencerId, Step, at_round }
import random { Rng }
import ./drawn_blocks { Enclosure, with_blocks }
import ./helpers { doomed }
import ./plain_scripts { has_advance }

pub const counter_count = 3
const sequencer_count = 2

// No task advances this one, so a wait for it fails.
const gate = CounterId(counter_count)

// Only cleanups advance this one, so that any block can have something to do.
pub const tidied = CounterId(counter_count + 1)

// After the plain sequencers, each counter has one that may share it out.
pub const all_sequencers = sequencer_count + counter_count

fn random_goals(edit rng: Rng, is_in_repeat: Bool) -> List<Goal> {
  size = 1 + rng.below(2)
  List.filled_by(size, _ => {
    base: Base = match rng.below(4) {
      0 => :ticket(SequencerId(rng.below(sequencer_count)))
      1 | 2 if is_in_repeat => :round
      else => :zero
    }

    Goal {
      counter: CounterId(rng.below(counter_count)),
      base,
      scale: rng.below(3),
      offset: rng.below(6) - 2,
    }
  })
}

fn random_steps(edit rng: Rng, depth: Int) -> List<Step> {
  var steps = List<Step>()
  for _ in 0..rng.below(5) {
    steps.push(match rng.below(9) {
      0 => :take_ticket(SequencerId(rng.below(sequencer_count)))
      1 => :wait_all(random_goals(edit rng, depth > 0))
      2 => :wait_any(random_goals(edit rng, depth > 0))
      3 | 4 if depth < 2 => :repeat(rng.below(4), random_steps(edit rng, depth + 1))
      else => :advance(CounterId(rng.below(counter_count)), rng.below(3))
    })
  }

  steps
}

// A body only advances later counters than the one that it reads, so no stream feeds itself.
fn random_stream(edit rng: Rng, shared_size: Int) -> Step {
  input = [0, 0, 1][rng.below(3)]
  counter = CounterId(input)
  batches = if rng.below(2) == 0 {
    Batches { counter, size: 1 + rng.below(3) }
  } else {
    Batches { counter, size: shared_size, shared_by: SequencerId(sequencer_count + input) }
  }

  steps = random_steps(edit rng, depth: 1)
  :stream(batches, into_body(edit rng, steps, batches))
}

fn into_body(edit rng: Rng, steps: [Step], batches: Batches) -> List<Step> {
  first_output = Int(batches.counter) + 1
  steps.map(step => match step {
    :advance(_, amount) => {
      output = CounterId(first_output + rng.below(counter_count - first_output))
      if rng.below(2) == 0 { Step.forward(output) } else { Step.advance(output, amount) }
    }
    :repeat(times, body) => Step.repeat(times, into_body(edit rng, body, batches))
    :wait_all([goal]) if batches.shared_by is some(sequencer) =>
      Step.wait_all([Goal { ..goal, base: :ticket(sequencer) }])
    else => step
  })
}

// Makes a script a source or a reader. It often loses its other steps, or few streams would close.
fn give_role(edit rng: Rng, edit script: List<Step>, is_source: Bool, shared_size: Int) {
  if rng.below(3) > 0 { script.clear() }
  for _ in 0..1 + rng.below(2) {
    step = if is_source {
      Step.repeat(1 + rng.below(3), [:advance(CounterId(0), 1 + rng.below(2))])
    } else {
      random_stream(edit rng, shared_size)
    }

    position = rng.below(script.size + 1)
    script.insert(position, step)
  }

  if rng.below(5) == 0 { script.push(doomed(gate)) }
}

// Releases some of the counters that a script advances, anywhere after their last advances.
fn add_releases(edit rng: Rng, edit script: List<Step>) {
  for i in 0..counter_count {
    last = script.find_last_where(step => has_advance([step], CounterId(i))) else continue
    if rng.below(3) > 0 { continue }
    position = last + 1 + rng.below(script.size - last)
    script.insert(position, :release(CounterId(i)))
  }
}

// The block keeps its steps' order, and often has a release in its cleanup. Some bodies get a wait
// that fails, at once or in a later round.
fn runnable_block(edit rng: Rng, script: [Step], is_in_loop: Bool) -> Enclosure {
  var end = rng.below(script.size + 1)
  if rng.below(2) == 0 {
    end = script.find_where(step => step is :release(_)) else script.size
  }

  start = rng.below(end + 1)
  var body = copy script[start..end], cleanup = List<Step>()
  while script.get(end) is some(:advance(_, _) | :forward(_) | :release(_)) and rng.below(5) > 0 {
    cleanup.push(script[end])
    end += 1
  }

  if rng.below(2) == 0 { cleanup.push(:advance(tidied, 1)) }
  if rng.below(6) == 0 {
    wait = if is_in_loop {
      Step.wait_all([at_round(gate, offset: -rng.below(3))])
    } else {
      doomed(gate)
    }

    position = rng.below(body.size + 1)
    body.insert(position, wait)
  }

  Enclosure { start, end, block: :block(body, cleanup) }
}

// Returns the plan, and its tasks' scripts.
pub fn random_plan(seed: u64, has_blocks: Bool) -> (Plan, List<List<Step>>) {
  var rng = random.new(seed), plan = Plan(), scripts = List<List<Step>>()
  for i in 0..=Int(tidied) { _ = plan.add_counter("counter {i}") }
  opening =
    List.filled_by(sequencer_count, i => Step.take_ticket(plan.add_sequencer("sequencer {i}")))
  for i in 0..counter_count { _ = plan.add_sequencer("sharer {i}") }
  has_releases = rng.below(2) == 0
  has_streams = rng.below(3) > 0
  shared_size = 1 + rng.below(3)
  for i in 0..1 + rng.below(6) {
    var steps = random_steps(edit rng, depth: 0)
    is_source = i == 0 or rng.below(6) == 0
    if has_streams { give_role(edit rng, edit steps, is_source, shared_size) }
    steps = opening + steps
    if has_releases { add_releases(edit rng, edit steps) }
    if has_blocks {
      steps = with_blocks(edit rng, steps, most: 3, runnable_block)
    }

    plan.add_task("task {i}", steps)
    scripts.push(steps)
  }

  (plan, scripts)
}
