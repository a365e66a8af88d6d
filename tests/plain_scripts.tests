// What a script says, worked out slowly and obviously, by writing its loops out.
import eventcount { CounterId, Goal, Step }

// Writes a script out with no repeats, except in its stream loops.
pub fn unrolled(script: [Step]) -> List<Step> {
  var rounds = Map<Text, Int>()
  unroll(script, "", round: 0, edit rounds)
}

// `rounds` counts each loop's passes, by its path in the script.
pub fn unroll(steps: [Step], path: Str, round: Int, edit rounds: Map<Text, Int>) -> List<Step> {
  var flat = List<Step>()
  for i, step in steps {
    match step {
      :repeat(times, body) => for _ in 0..times {
        rounds.increment("{path}/{i}")
        inner_round = rounds["{path}/{i}"]
        flat.append(unroll(body, "{path}/{i}", inner_round, edit rounds))
      }
      :block(body, cleanup) =>
        flat.push(:block(unroll(body, "{path}/{i}", round, edit rounds), cleanup))
      :wait_all(goals) => flat.push(:wait_all(goals.map(goal => in_round(goal, round))))
      :wait_any(goals) => flat.push(:wait_any(goals.map(goal => in_round(goal, round))))
      :advance(_, _) | :release(_) | :take_ticket(_) | :stream(_, _) | :forward(_) =>
        flat.push(step)
    }
  }

  flat
}

fn in_round(goal: Goal, round: Int) -> Goal {
  if goal.base is not :round { return goal }
  Goal { ..goal, base: :zero, offset: round * goal.scale + goal.offset }
}

pub fn forwarding(items: Int, steps: [Step]) -> List<Step> {
  steps.map(step => match step {
    :forward(counter) => Step.advance(counter, items)
    :block(body, cleanup) => Step.block(forwarding(items, body), forwarding(items, cleanup))
    else => step
  })
}

fn total(script: [Step], counter: CounterId) -> Int {
  unrolled(script)
    .sum(step => if step is :advance(target, amount) and target == counter { amount } else { 0 })
}

fn without_blocks(steps: [Step]) -> List<Step> {
  steps.flat_map(step => match step {
    :block(body, cleanup) => without_blocks(body) + cleanup
    :repeat(times, body) => [Step.repeat(times, without_blocks(body))]
    else => [step]
  })
}

pub fn scripted_total(written: [List<Step>], counter: CounterId) -> Int? {
  scripts = written.map(script => without_blocks(script))
  streams = scripts.flat_map(script => script.filter(step => step is :stream(_, _)))
  if has_advance(streams, counter) { none } else { scripts.sum(script => total(script, counter)) }
}

// This looks at the script as it's written, since a loop that never runs still makes a producer.
pub fn has_advance(steps: [Step], counter: CounterId) -> Bool {
  steps.any(step => match step {
    :advance(target, _) | :forward(target) => target == counter
    :repeat(_, body) | :stream(_, body) => has_advance(body, counter)
    :block(body, cleanup) => has_advance(body + cleanup, counter)
    else => false
  })
}
