test "the schedule has every step and every wake, in order" {
  var plan = Plan()
  parsed = plan.add_counter("parsed")
  plan.add_task("store", [:wait_all([at(parsed, 50)]), :wait_any([at(parsed, 7), at(parsed, 99)])])
  plan.add_task("parse", [:advance(parsed, 49), :advance(parsed, 1)])
  run = plan.run()
  expect run.all_finished() and run.values[parsed] == 50
  expect run.schedule_text() == """
    store waits for parsed >= 50
    parse advances parsed to 49
    parse advances parsed to 50
    store wakes
    store already has parsed >= 7 or parsed >= 99
    parse exits
    store exits
    """
}

test "a failed wait ends its task, and so fails the next stage" {
  var plan = Plan()
  parsed = plan.add_counter("parsed")
  stored = plan.add_counter("stored")
  plan.add_task("index", [:wait_all([at(parsed, 1), at(stored, 2)])])
  plan.add_task("parse", [:advance(parsed, 49)])
  plan.add_task("store", [:advance(stored, 1), :wait_all([at(parsed, 50)]), :advance(stored, 1)])
  run = plan.run()
  expect run.outcomes.items == [:failed, :finished, :failed] and not run.all_finished()
  expect run.schedule_text() == """
    index waits for parsed >= 1 and stored >= 2
    parse advances parsed to 49
    store advances stored to 1
    parse exits
    store fails to get parsed >= 50
    store exits
    index fails
    index exits
    """
}

test "the options set a turn's length, and whether there's a schedule" {
  var plan = Plan()
  made = plan.add_counter("made")
  for name in ["a", "b"] { plan.add_task(name, [:advance(made, 1), :advance(made, 1)]) }
  run = plan.run(Options { steps_per_turn: 2 })
  expect run.schedule.map(event => Int(event.task)) == [0, 0, 1, 1, 0, 1]
  quiet = plan.run(Options { keeps_schedule: false })
  expect quiet.schedule.is_empty() and quiet.values[made] == 4
}

test "a script that can't be run is refused" {
  var plan = Plan()
  expect plan.add_task("a", [:advance(CounterId(0), 1)]) fails :unknown_counter(_)
  expect plan.add_task("a", [:wait_all([at(CounterId(0), 1)])]) fails :unknown_counter(_)
  expect plan.add_task("a", [:wait_any([])]) fails :no_choices
  expect plan.run().outcomes.is_empty()
}
