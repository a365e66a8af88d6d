// Schedules, turns, repeats and overflows. tests/ has a file for each other topic.
import ./tests/helpers { run_in_any_turns, usual_plan }

test "the schedule has every step and every wake, in order" {
  var plan = Plan()
  parsed = plan.add_counter("parsed")
  plan.add_task("store", [:wait_all([at(parsed, 50)]), :wait_any([at(parsed, 7), at(parsed, 99)])])
  plan.add_task("parse", [:advance(parsed, 49), :advance(parsed, 1)])
  run = plan.run()
  expect run.all_finished() and run.values[parsed] == 50
  expect run.schedule_text() == """
    store waits for parsed >= 50
    parse advances parsed to 49
    parse advances parsed to 50
    store wakes
    store already has parsed >= 7 or parsed >= 99
    parse exits
    store exits
    """
}

test "a wait_all of no goals is met at once" {
  var plan = usual_plan()
  plan.add_task("t", [:wait_all([])])
  expect run_in_any_turns(plan).schedule_text() == "t already has all of nothing\nt exits"
}

test "a failed wait ends its task, and so fails the next stage" {
  var plan = Plan()
  parsed = plan.add_counter("parsed")
  stored = plan.add_counter("stored")
  plan.add_task("index", [:wait_all([at(parsed, 1), at(stored, 2)])])
  plan.add_task("parse", [:advance(parsed, 49)])
  plan.add_task("store", [:advance(stored, 1), :wait_all([at(parsed, 50)]), :advance(stored, 1)])
  run = plan.run()
  expect run.outcomes.items == [:failed, :finished, :failed] and not run.all_finished()
  expect run.schedule_text() == """
    index waits for parsed >= 1 and stored >= 2
    parse advances parsed to 49
    store advances stored to 1
    parse exits
    store fails to get parsed >= 50
    store exits
    index fails
    index exits
    """
}

test "the options set a turn's length, and whether there's a schedule" {
  var plan = Plan()
  made = plan.add_counter("made")
  for name in ["a", "b"] { plan.add_task(name, [:advance(made, 1), :advance(made, 1)]) }
  run = plan.run(Options { steps_per_turn: 2 })
  expect run.schedule.map(event => Int(event.task)) == [0, 0, 1, 1, 0, 1]
  quiet = plan.run(Options { keeps_schedule: false })
  expect quiet.schedule.is_empty() and quiet.values[made] == 4
}

test "a failed wait ends its task, with or without a schedule" {
  var plan = Plan()
  made = plan.add_counter("made")
  used = plan.add_counter("used")
  plan.add_task("fails later", [:wait_all([at(made, 2)]), :advance(used, 1)])
  plan.add_task("make", [:advance(made, 1)])
  plan.add_task("fails at once", [:wait_all([]), :wait_all([at(made, 2)]), :advance(used, 1)])
  run = plan.run(Options { keeps_schedule: each(true, false) })
  expect run.outcomes.items == [:failed, :finished, :failed] and run.values.items == [1, 0]
}

test "a ring of three slots is never overrun or read too early" {
  var plan = Plan()
  written = plan.add_counter("written")
  taken = plan.add_counter("taken")
  plan.add_task("reader", [:repeat(50, [:wait_all([at_round(written)]), :advance(taken, 1)])])
  plan.add_task("writer", [
    :repeat(50, [:wait_all([at_round(taken, offset: -3)]), :advance(written, 1)]),
  ])
  run = plan.run(Options { steps_per_turn: each(1, 2, 3, Int.max_value()) })
  expect run.all_finished() and run.values.items == [50, 50]

  var in_ring = 0
  for event in run.schedule {
    if event.action is :advanced(counter, _) {
      in_ring += if counter == written { 1 } else { -1 }
    }

    expect 0 <= in_ring <= 3
  }
}

fn counts_waited_for(run: Report) -> List<Int> {
  run.schedule.filter_map(event => if event.action is :waited(_, [only], _) {
    only.count
  } else {
    none
  })
}

test "an inner loop's round carries on, and the outer loop keeps its own" {
  var plan = Plan()
  made = plan.add_counter("made")
  inner = Step.repeat(3, [:wait_all([at_round(made)])])
  plan.add_task("a", [
    :advance(made, 99),
    :repeat(2, [inner, :wait_all([at_round(made, offset: 1, scale: 10)])]),
  ])
  expect counts_waited_for(plan.run()) == [1, 2, 3, 11, 4, 5, 6, 21]
}

test "a loop with nothing to do takes no time" {
  var plan = Plan()
  made = plan.add_counter("made")
  plan.add_task("a", [:repeat(Int.max_value(), [:repeat(0, [:advance(made, 1)])])])
  expect plan.run().schedule_text() == "a exits"
}

// The task and the counter have different numbers, and neither is the first or the last.
test "a count that doesn't fit fails the run, and names its task and its counter" {
  var plan = Plan()
  counters = List.filled_by(4, i => plan.add_counter("counter {i}"))
  made = counters[2]
  huge = Int.max_value()
  step = each(
    Step.advance(made, 1),
    Step.wait_all([at(counters[1], 0), at_round(made, scale: huge), at(counters[3], 0)]),
    Step.wait_any([at(counters[1], 0), at_round(made, scale: -huge), at(counters[3], 0)]),
  )
  plan.add_task("before", [])
  culprit = plan.add_task("culprit", [:advance(made, huge), :repeat(2, [step])])
  plan.add_task("after", [])
  options = Options { keeps_schedule: each(true, false) }
  expect plan.run(options) fails overflow and overflow == Overflow { task: culprit, counter: made }
}

test "a goal only has to fit once its offset is added" {
  var plan = Plan()
  made = plan.add_counter("made")
  huge = Int.max_value()
  plan.add_task("a", [
    :advance(made, huge),
    :repeat(2, [:wait_all([at_round(made, offset: -huge, scale: huge)])]),
  ])
  expect counts_waited_for(plan.run()) == [0, huge]
}

test "an overflow's words name its task and its counter" {
  expect "{Overflow { task: TaskId(1), counter: CounterId(2) }}"
    == "task 1 needs a count of counter 2 that doesn't fit in an Int"
}
