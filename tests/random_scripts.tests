// Offers a plan random scripts, and checks that it refuses just those that the rules do, and that
// whatever it accepts runs to an end.
import eventcount { Batches, CounterId, Options, Plan, SequencerId, Step }
import random { Rng }
import ./drawn_blocks { Enclosure, with_blocks }

const counter_count = 4
const sequencer_count = 3

// Most steps are in a place where they could be allowed, so that the rarer rules get their turn.
fn random_steps(edit rng: Rng, depth: Int, is_in_stream: Bool) -> List<Step> {
  var steps = List<Step>()
  for _ in 0..rng.below(4) {
    counter = CounterId(rng.below(counter_count))
    sequencer = SequencerId(rng.below(sequencer_count))
    is_careless = rng.below(10) == 0
    steps.push(match rng.below(12) {
      0 => :take_ticket(sequencer)
      1 | 2 if depth < 2 => :repeat(rng.below(3), random_steps(edit rng, depth + 1, is_in_stream))
      3..=6 if depth == 0 or is_careless => {
        shared_by = if rng.below(2) == 0 { sequencer } else { none }
        size = 1 + rng.below(2)
        :stream(Batches { counter, size, shared_by }, random_steps(edit rng, depth + 1, true))
      }
      3..=7 if is_in_stream or is_careless => :forward(counter)
      8 if depth == 0 or is_careless => :release(counter)
      else => :advance(counter, rng.below(3))
    })

    if depth == 0 and rng.below(6) == 0 { steps.push(:release(counter)) }
  }

  steps
}

// The block keeps its steps' order. Most cleanups stop short of a step that they can't hold.
fn careless_block(edit rng: Rng, script: [Step], _is_in_loop: Bool) -> Enclosure {
  start = rng.below(script.size + 1)
  middle = start + rng.below(script.size - start + 1)
  var end = middle
  while script.get(end) is some(step) and (suits_cleanup(step) or rng.below(10) == 0) { end += 1 }
  Enclosure { start, end, block: :block(script[start..middle], script[middle..end]) }
}

fn suits_cleanup(step: Step) -> Bool { step is :advance(_, _) | :forward(_) | :release(_) }

// A step, with the loops around it.
data Placed { step: Step, is_in_loop: Bool, reads: CounterId? }

fn flattened(steps: [Step], is_in_loop: Bool = false, reads: CounterId? = none) -> List<Placed> {
  var flat = List<Placed>()
  for step in steps {
    flat.push(Placed { step, is_in_loop, reads })
    if step is :repeat(_, body) { flat.append(flattened(body, true, reads)) }
    if step is :stream(batches, body) { flat.append(flattened(body, true, batches.counter)) }
    if step is :block(body, cleanup) { flat.append(flattened(body + cleanup, is_in_loop, reads)) }
  }

  flat
}

fn Placed.output(self) -> CounterId? {
  if @step is :advance(counter, _) | :forward(counter) { counter } else { none }
}

fn is_misplaced(script: [Placed], position: Int) -> Bool {
  placed = script[position]
  match placed.step {
    :release(counter) => placed.is_in_loop
      or script.count(other => other.step == placed.step) > 1
      or not script[..position].any(other => other.output() == counter)
      or script[position..].any(other => other.output() == counter)
    :stream(_, _) => placed.is_in_loop
    :forward(_) => placed.reads is none
    :block(_, cleanup) => not cleanup.all(suits_cleanup)
    else => false
  }
}

// A chain of feeds that's longer than the list of counters has gone in a circle.
fn has_endless_feed(plan: [Placed]) -> Bool {
  var fed = List.filled_by(counter_count, i => CounterId(i))
  for _ in 0..counter_count {
    fed = plan
      .filter(each => each.reads is some(input) and fed.has(input))
      .filter_map(each => each.output())
  }

  fed.size > 0
}

fn has_misused_sequencer(plan: [Placed]) -> Bool {
  plan.any(
    one => one.step is :stream(batches, _)
      and batches.shared_by is some(sequencer)
      and plan.any(other => match other.step {
        :take_ticket(plain) => plain == sequencer
        :stream(rival, _) => rival.shared_by == sequencer and rival != batches
        else => false
      })
  )
}

fn empty_plan() -> Plan {
  var plan = Plan()
  for _ in 0..counter_count { _ = plan.add_counter("counter") }
  for _ in 0..sequencer_count { _ = plan.add_sequencer("sequencer") }
  plan
}

test "a script is refused exactly when it breaks a rule, and the rest run to an end" (seed: u64) {
  var rng = random.new(seed), plan = empty_plan(), accepted = List<Placed>()
  has_blocks = each(false, true)
  for _ in 0..12 {
    var script = random_steps(edit rng, depth: 0, is_in_stream: false)
    if has_blocks {
      script = with_blocks(edit rng, script, most: 2, careless_block)
    }

    own = flattened(script)
    whole = accepted + own
    if List.filled_by(own.size, i => is_misplaced(own, i)).has(true)
        or has_endless_feed(whole)
        or has_misused_sequencer(whole) {
      expect plan.add_task("refused", script) fails _
    } else {
      plan.add_task("accepted", script)
      accepted = whole
    }
  }

  run = plan.run(Options { keeps_schedule: false })
  expect run.explanation().is_empty() == run.all_finished()
}
