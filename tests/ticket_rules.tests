// Checks what must hold of every goal that uses a ticket, on scripts that take theirs anywhere.
import eventcount { CounterId, Options, Plan, SequencerId, Step, TaskId, at_ticket, batches }
import random { Rng }

// Each sequencer has a counter of the same number, whose goals show the ticket that they used.
const sequencer_count = 3
const sharer = SequencerId(2)
const made = CounterId(sequencer_count)

// No ticket is this high, so every goal is met at once.
const head_start = 1_000_000

fn random_steps(edit rng: Rng, depth: Int, is_in_loop: Bool) -> List<Step> {
  size = 1 + rng.below(3)
  List.filled_by(size, _ => match rng.below(10) {
    0 | 1 if depth < 3 => Step.repeat(rng.below(3), random_steps(edit rng, depth + 1, true))
    2 if depth < 3 => Step.block(random_steps(edit rng, depth + 1, is_in_loop), [])
    3..=5 if not is_in_loop => {
      input = batches(made, 1, shared_by: if rng.below(2) == 0 { sharer } else { none })
      Step.stream(input, random_steps(edit rng, depth + 1, true))
    }
    6 | 7 => {
      number = rng.below(sequencer_count)
      goal = at_ticket(CounterId(number), SequencerId(number), offset: -head_start)
      if rng.below(2) == 0 { Step.wait_all([goal]) } else { Step.wait_any([goal]) }
    }
    else => Step.take_ticket(SequencerId(rng.below(Int(sharer))))
  })
}

// Offers many scripts to a plan whose stream is too short for all to get a batch. Returns it, and
// each script with whether it was accepted.
fn random_plan(seed: u64) -> (Plan, List<(List<Step>, Bool)>) {
  var rng = random.new(seed), plan = Plan()
  for _ in 0..=Int(made) { _ = plan.add_counter("counter") }
  for _ in 0..sequencer_count { _ = plan.add_sequencer("sequencer") }
  plan.add_task("source", [:advance(made, rng.below(3))])
  offers = List.filled_by(30, _ => {
    script = random_steps(edit rng, depth: 0, is_in_loop: false)
    plan.add_task("task", script) catch error {
      expect error is :ticket_not_taken(_)
      return (script, false)
    }

    (script, true)
  })

  (plan, offers)
}

test "a goal only ever uses the latest ticket that its own task took" (seed: u64) {
  (plan, _) = random_plan(seed)
  run = plan.run(Options { steps_per_turn: each(1, 7) })
  var held = Map<(TaskId, Int), Int>()
  for event in run.schedule {
    if event.action is :took_ticket(sequencer, ticket) {
      held[(event.task, Int(sequencer))] = ticket
    }

    if event.action is :waited(_, [goal], _) and goal.counter != made {
      expect held.get((event.task, Int(goal.counter))) == goal.count + head_start
    }
  }

  expect run.all_finished()
}

// A step, with the positions of the loops around it that may never run.
data Placed { step: Step, doubts: List<Int> }

fn place(steps: [Step], doubts: [Int], edit flat: List<Placed>) {
  for step in steps {
    position = flat.size
    flat.push(Placed { step, doubts })
    match step {
      :repeat(0, body) | :stream(_, body) => place(body, doubts + [position], edit flat)
      :repeat(_, body) | :block(body, _) => place(body, doubts, edit flat)
      else => {}
    }
  }
}

// Whether a task that comes to a later step is sure to have taken a ticket at this one.
fn Placed.provides(self, sequencer: SequencerId, later: Placed) -> Bool {
  takes = @step == :take_ticket(sequencer)
    or (@step is :stream(input, _) and input.shared_by == sequencer)
  takes and @doubts.all(position => later.doubts.has(position))
}

fn is_sure_of_its_tickets(script: [Step]) -> Bool {
  var flat = List<Placed>()
  place(script, [], edit flat)
  for i, placed in flat {
    if placed.step is :wait_all([goal]) | :wait_any([goal])
        and goal.base is :ticket(sequencer)
        and not flat[..i].any(earlier => earlier.provides(sequencer, placed)) {
      return false
    }
  }

  true
}

test "a script is accepted exactly when each goal is sure to have its ticket" (seed: u64) {
  (_, offers) = random_plan(seed)
  for (script, is_accepted) in offers { expect is_accepted == is_sure_of_its_tickets(script) }
}
