// Adds large plans of stream loops in order, in reverse and shuffled, checks what's accepted and
// refused, and prints the time that adding them took.
import eventcount { CounterId, Options, Plan, Report, Step, TurnLength, batches }
import random

type Order = in_order | reversed | shuffled

fn Order.arrange<T>(self, edit items: [T]) {
  var rng = random.new(1)
  if self == :reversed { items.reverse() }
  if self == :shuffled { rng.shuffle(edit items) }
}

// The counters are added in the trial's order too, or they'd give away the order of the stages.
data Trial { name: Text, order: Order, plan: Plan = Plan() }

fn Trial.add_counters(edit self, count: Int) -> List<CounterId> {
  var counters = List.filled_by(count, _ => @plan.add_counter("counter"))
  @order.arrange(edit counters)
  counters
}

fn Trial.add_stages(edit self, take stages: List<Step>) {
  @order.arrange(edit stages)
  start = Clock.monotonic()
  for step in stages { @plan.add_task("stage", [step]) }
  Console.print("{@name}, {@order.name}: {(Clock.monotonic() - start).ms()} ms")
}

fn Trial.accepts(edit self, input: CounterId, output: CounterId) -> Bool {
  @plan.add_task("one more", [stage(input, [output])]) catch error {
    if error != :feeds_itself(input) { panic("{@name} was refused for the wrong reason") }
    return false
  }

  true
}

fn Trial.runs(self) -> List<Report> {
  turns: List<TurnLength> = [1, 7, Int.max_value()]
  turns.map(steps_per_turn => @plan.run(Options { steps_per_turn, keeps_schedule: false }))
}

fn stage(input: CounterId, outputs: [CounterId]) -> Step {
  :stream(batches(input, 1), outputs.map(output => Step.forward(output)))
}

// Five stages of 250 workers, each sending to all of the next stage. The middle one comes last.
fn wide_rows(edit trial: Trial) -> Bool {
  counters = trial.add_counters(6 * 250)
  rows = List.filled_by(6, i => copy counters[i * 250..(i + 1) * 250])
  trial.plan.add_task("source", rows[0].map(counter => Step.advance(counter, 250)))
  trial.add_stages([0, 1, 3, 4, 2].flat_map(i => {
    body = rows[i + 1].map(counter => Step.advance(counter, 1))
    rows[i].map(own => Step.stream(batches(own, 250), body))
  }))

  trial.runs().all(run => run.all_finished() and rows[5].all(counter => run.values[counter] == 250))
    and not trial.accepts(rows[5][7], rows[0][9])
}

fn bypasses(edit trial: Trial) -> Bool {
  line = trial.add_counters(20_001)
  trial.add_stages([1, 2].flat_map(hop => List.filled_by(line.size - hop, i => stage(line[i], [
    line[i + hop],
  ]))))
  not trial.accepts(line[20_000], line[0]) and trial.accepts(line[0], line[20_000])
}

fn monitored_log(edit trial: Trial) -> Bool {
  counters = trial.add_counters(40_002)
  log = counters[0]
  seen = counters[1..20_001]
  line = counters[20_001..]
  trial.add_stages(
    seen.map(own => stage(log, [own]))
      + List.filled_by(20_000, i => stage(line[i], [line[i + 1], log]))
  )
  trial.plan.add_task("source", [:advance(line[0], 0)])
  trial.runs().all(run => run.all_finished())
    and not trial.accepts(seen[0], line[19_999])
    and trial.accepts(seen[0], line[20_000])
}

// 300 layers of 30 stages. Each feeds the one below it, and two others of that layer.
fn layers(edit trial: Trial) -> Bool {
  var rng = random.new(2)
  counters = trial.add_counters(301 * 30)
  trial.add_stages(List.filled_by(300 * 30, i => {
    below = counters[(i / 30 + 1) * 30..]
    stage(counters[i], [below[i % 30], below[rng.below(30)], below[rng.below(30)]])
  }))

  not trial.accepts(counters[300 * 30], counters[0])
}

fn chain(edit trial: Trial) -> Bool {
  line = trial.add_counters(1_000_001)
  trial.add_stages(List.filled_by(1_000_000, i => stage(line[i], [line[i + 1]])))
  not trial.accepts(line[1_000_000], line[0])
}

fn in_each_order<E>(name: Str, is_right: fn(edit Trial) -> Bool fails E) fails E {
  for order in Order.all {
    var trial = Trial { name, order }
    if not is_right(edit trial) { panic("{name}, {order.name}, gave a wrong answer") }
  }
}

fn main() {
  in_each_order("wide rows", wide_rows)
  in_each_order("bypasses", bypasses)
  in_each_order("monitored log", monitored_log)
  in_each_order("layers", layers)
  in_each_order("chain", chain)
}
