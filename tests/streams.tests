// Streams that end cleanly. broken_streams.tests has those that break, or never end.
import eventcount { Options, Plan, Step, at, at_round, batches }
import ./helpers { run_in_any_turns }

test "a stage handles every item, however full its last batch is" {
  (items, box_count) = each((48, 10), (50, 10), (0, 0))
  var plan = Plan()
  made = plan.add_counter("made")
  packed = plan.add_counter("packed")
  boxes = plan.add_counter("boxes")
  plan.add_task("source", [:repeat(items, [:advance(made, 1)])])
  plan.add_task("pack", [:stream(batches(made, 5), [:forward(packed), :advance(boxes, 1)])])
  run = run_in_any_turns(plan)
  expect run.all_finished() and run.explanation() == ""
  expect run.values.items == [items, items, box_count]
}

test "the schedule shows each clean end, whether or not its task was waiting" {
  var plan = Plan()
  made = plan.add_counter("made")
  packed = plan.add_counter("packed")
  plan.add_task("early", [:stream(batches(made, 5), [:forward(packed)]), :advance(packed, 10)])
  plan.add_task("source", [:advance(made, 3), :release(made)])
  plan.add_task("late", [:stream(batches(made, 2), []), :stream(batches(made, 3), [])])
  expect plan.run(Options { steps_per_turn: 9 }).schedule_text() == """
    early waits for made >= 5
    source advances made to 3
    source releases made
    early reaches the end of made, with 3 items left
    source exits
    late already has made >= 2
    late reaches the end of made, with 1 item left
    late already has made >= 3
    late reaches the end of made, with 0 items left
    late exits
    early advances packed to 3
    early advances packed to 13
    early exits
    """
}

test "a boss that releases its jobs can wait for them to be done" {
  var plan = Plan()
  jobs = plan.add_counter("jobs")
  done = plan.add_counter("done")
  plan.add_task("boss", [:advance(jobs, 7), :release(jobs), :wait_all([at(done, 7)])])
  plan.add_task("worker", [:stream(batches(jobs, 5), [:forward(done)])])
  run = run_in_any_turns(plan)
  expect run.all_finished() and run.values.items == [7, 7]
}

test "a body has its own round, and may forward inside a repeat" {
  var plan = Plan()
  made = plan.add_counter("made")
  copies = plan.add_counter("copies")
  plan.add_task("source", [:advance(made, 7)])
  twice = Step.repeat(2, [:forward(copies), :wait_all([at_round(copies)])])
  plan.add_task("copy", [
    :stream(batches(made, 5), [twice, :wait_all([at_round(copies, scale: -1)])]),
  ])
  run = run_in_any_turns(plan)
  counts = run.schedule.filter_map(event => {
    if event.action is :waited(_, [only], _) and only.counter == copies { only.count } else { none }
  })

  expect run.all_finished() and run.values[copies] == 14 and counts == [1, 2, -1, 3, 4, -2]
}

test "a batch can be as large as an Int, but its last item has to fit in one" {
  var plan = Plan()
  made = plan.add_counter("made")
  packed = plan.add_counter("packed")
  huge = Int.max_value()
  plan.add_task("source", [:advance(made, huge - 1)])
  plan.add_task("whole", [:stream(batches(made, huge), [:forward(packed)])])
  expect plan.run().values[packed] == huge - 1
  culprit = plan.add_task("culprit", [:stream(batches(made, huge - 1), [])])
  expect plan.run() fails overflow and overflow.task == culprit and overflow.counter == made
}

test "three workers share a stream, and each takes one ticket that isn't a full batch" {
  (size, batch_count, tickets) = each((1, 100, 103), (8, 13, 15))
  var plan = Plan()
  made = plan.add_counter("made")
  done = plan.add_counter("done")
  handled = plan.add_counter("batches")
  input = batches(made, size, shared_by: plan.add_sequencer("next"))
  plan.add_task("source", [:repeat(100, [:advance(made, 1)])])
  for _ in 0..3 {
    plan.add_task("worker", [:stream(input, [:forward(done), :advance(handled, 1)])])
  }

  plan.add_task("sink", [:wait_all([at(done, 100)])])
  run = run_in_any_turns(plan)
  expect run.all_finished() and run.values.items == [100, 100, batch_count]
  expect run.schedule.count(event => event.action is :took_ticket(_, _)) == tickets
}
