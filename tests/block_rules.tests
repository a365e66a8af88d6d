// Checks what must hold of every block, from the outside and with no model of a run.
import eventcount { Action, CounterId, Options, Plan, Step, TaskId, at, at_round, batches }
import random { Rng }
import ./helpers { done, doomed, made, usual_plan }

// Every task produces this one, and may be stuck on it.
const work = done

// A block's body begins by advancing `entered`, and its cleanup advances `cleaned` twice.
data Tally { task: TaskId, entered: CounterId, cleaned: CounterId }

data Builder {
  rng: Rng,
  plan: Plan = usual_plan(),
  task: TaskId = TaskId(0),
  tallies: List<Tally> = [],
}

fn Builder.steps(edit self, depth: Int, is_in_loop: Bool) -> List<Step> {
  size = @rng.below(4)
  List.filled_by(size, _ => match @rng.below(10) {
    0..=3 if depth < 4 => @block(depth, is_in_loop)
    4 if depth < 4 => Step.repeat(@rng.below(4), @steps(depth + 1, is_in_loop: true))
    5 if not is_in_loop => Step.stream(batches(made, 2), @steps(depth + 1, is_in_loop: true))
    6 | 7 => Step.wait_all([if is_in_loop { at_round(made) } else { at(made, @rng.below(8)) }])
    8 => Step.wait_any([at(work, @rng.below(3))])
    else => Step.advance(work, 1)
  })
}

fn Builder.block(edit self, depth: Int, is_in_loop: Bool) -> Step {
  entered = @plan.add_counter("entered")
  cleaned = @plan.add_counter("cleaned")
  @tallies.push(Tally { task: @task, entered, cleaned })
  var body = @steps(depth + 1, is_in_loop)
  body.insert(0, :advance(entered, 1))
  :block(body, [:advance(cleaned, 1), :advance(cleaned, 1)])
}

// The source comes last. It advances `made` and exits, so a wait for that may be met or fail, at
// once or later. It may also break its stream by failing.
fn random_plan(seed: u64) -> (Plan, List<Tally>) {
  var builder = Builder { rng: random.new(seed) }
  for i in 0..3 {
    builder.task = TaskId(i)
    script = [builder.block(depth: 0, is_in_loop: false), Step.advance(work, 1)]
    builder.plan.add_task("task {i}", script)
  }

  var source: List<Step> = [:repeat(builder.rng.below(6), [:advance(made, 1)])]
  if builder.rng.below(2) == 0 { source.push(doomed()) }
  builder.plan.add_task("source", source)
  (builder.plan, builder.tallies)
}

test "a task that has exited ran each cleanup once for each time that it entered the block" (
  seed: u64,
) {
  (plan, tallies) = random_plan(seed)
  run = plan.run(Options { steps_per_turn: each(1, 2, 7) })
  for tally in tallies.filter(each => run.outcomes[each.task] != :stuck) {
    expect run.values[tally.cleaned] == 2 * run.values[tally.entered]
  }
}

fn is_failure(action: Action) -> Bool { action is :wait_failed | :waited(_, _, :failed) }

test "after a failed wait, a task runs nothing but cleanups, innermost first" (seed: u64) {
  (plan, tallies) = random_plan(seed)
  run = plan.run(Options { steps_per_turn: each(1, 2, 7) })
  for i, outcome in run.outcomes.items {
    actions = run.schedule.filter(event => Int(event.task) == i).map(event => event.action)
    failure = actions.find_where(is_failure)
    expect (failure is not none) == (outcome == :failed)
    position = failure else continue
    expect actions.last() == :exited

    // An inner block's counters were added after those of the blocks around it.
    var later = List<Int>()
    for action in actions[position + 1..actions.size - 1] {
      expect action is :advanced(counter, _) and tallies.any(tally => tally.cleaned == counter)
      if action is :advanced(counter, _) { later.push(Int(counter)) }
    }

    expect later.reversed().is_sorted()
  }
}
