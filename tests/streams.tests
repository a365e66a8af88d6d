import eventcount { Options, Plan, Step, at, at_round, batches }
import ./helpers { doomed, gated_plan, run_in_any_turns }

fn packing(items: Int?) -> Plan {
  var plan = Plan()
  made = plan.add_counter("made")
  packed = plan.add_counter("packed")
  boxes = plan.add_counter("boxes")
  if items is some(times) {
    plan.add_task("source", [:repeat(times, [:advance(made, 1)])])
  }

  plan.add_task("pack", [:stream(batches(made, 5), [:forward(packed), :advance(boxes, 1)])])
  plan
}

test "a stage handles every item, however full its last batch is" {
  (items, boxes) = each((48, 10), (50, 10), (0, 0))
  run = run_in_any_turns(packing(items))
  expect run.all_finished() and run.explanation() == ""
  expect run.values.items == [items, items, boxes]
}

test "a stream with no producer is broken" {
  expect run_in_any_turns(packing(none)).explanation() == """
    made stopped at 0, because no task advances it
      pack (failed) needed 5, or a clean end
    """
}

test "the schedule shows each clean end, whether or not its task was waiting" {
  var plan = Plan()
  made = plan.add_counter("made")
  packed = plan.add_counter("packed")
  plan.add_task("early", [:stream(batches(made, 5), [:forward(packed)]), :advance(packed, 10)])
  plan.add_task("source", [:advance(made, 3), :release(made)])
  plan.add_task("late", [:stream(batches(made, 2), []), :stream(batches(made, 3), [])])
  expect plan.run(Options { steps_per_turn: 9 }).schedule_text() == """
    early waits for made >= 5
    source advances made to 3
    source releases made
    early reaches the end of made, with 3 items left
    source exits
    late already has made >= 2
    late reaches the end of made, with 1 item left
    late already has made >= 3
    late reaches the end of made, with 0 items left
    late exits
    early advances packed to 3
    early advances packed to 13
    early exits
    """
}

fn boss_and_worker(releases: Bool) -> Plan {
  var plan = Plan()
  jobs = plan.add_counter("jobs")
  done = plan.add_counter("done")
  var script: List<Step> = [:advance(jobs, 7), :wait_all([at(done, 7)])]
  if releases { script.insert(1, :release(jobs)) }
  plan.add_task("boss", script)
  plan.add_task("worker", [:stream(batches(jobs, 5), [:forward(done)])])
  plan
}

test "a boss that releases its jobs can wait for them to be done" {
  run = run_in_any_turns(boss_and_worker(releases: true))
  expect run.all_finished() and run.values.items == [7, 7]
}

test "a wait for a batch can be circular" {
  run = run_in_any_turns(boss_and_worker(releases: false))
  expect run.outcomes.items == [:stuck, :stuck] and run.values.items == [7, 5]
  expect run.explanation() == """
    jobs stopped at 7, because its remaining producers are stuck: boss
      worker (stuck) needed 10, or a clean end
    done stopped at 5, because its remaining producers are stuck: worker
      boss (stuck) needed 7
    circular wait: boss, worker
      boss waits for done >= 7 from worker
      worker waits for jobs >= 10 from boss
    """
}

fn failing_source(releases: Bool) -> Plan {
  var plan = gated_plan()
  raw = plan.add_counter("raw")
  parsed = plan.add_counter("parsed")
  stored = plan.add_counter("stored")
  var script: List<Step> = [:advance(raw, 7), doomed()]
  if releases { script.insert(1, :release(raw)) }
  plan.add_task("source", script)
  plan.add_task("parse", [:stream(batches(raw, 5), [:forward(parsed)])])
  plan.add_task("store", [:stream(batches(parsed, 2), [:forward(stored)])])
  plan
}

test "a broken stream has its full batches handled, and then breaks the next" {
  run = run_in_any_turns(failing_source(releases: false))
  expect run.outcomes.items == [:failed, :failed, :failed] and run.values.items == [0, 7, 5, 4]
  expect run.explanation() == """
    gate stopped at 0, because no task advances it
      source (failed) needed 1
    raw stopped at 7, because its producers have all exited: source (failed)
      parse (failed) needed 10, or a clean end
    parsed stopped at 5, because its producers have all exited: parse (failed)
      store (failed) needed 6, or a clean end
    """
}

test "a producer that fails after its release doesn't break the stream" {
  run = run_in_any_turns(failing_source(releases: true))
  expect run.outcomes.items == [:failed, :finished, :finished] and run.values.items == [0, 7, 7, 7]
}

test "one failed producer breaks a stream, even if another closes it after a full batch" {
  var plan = gated_plan()
  made = plan.add_counter("made")
  plan.add_task("bad", [doomed(), :advance(made, 1)])
  plan.add_task("good", [:repeat(10, [:advance(made, 1)]), :release(made)])
  plan.add_task("reader", [:stream(batches(made, 5), [])])
  expect run_in_any_turns(plan).explanation() == """
    gate stopped at 0, because no task advances it
      bad (failed) needed 1
    made stopped at 10, because its producers are done with it: bad (failed), good (released)
      reader (failed) needed 15, or a clean end
    """
}

test "a body has its own round, and may forward inside a repeat" {
  var plan = Plan()
  made = plan.add_counter("made")
  copies = plan.add_counter("copies")
  plan.add_task("source", [:advance(made, 7)])
  twice = Step.repeat(2, [:forward(copies), :wait_all([at_round(copies)])])
  plan.add_task("copy", [
    :stream(batches(made, 5), [twice, :wait_all([at_round(copies, scale: -1)])]),
  ])
  run = run_in_any_turns(plan)
  counts = run.schedule.filter_map(event => {
    if event.action is :waited(_, [only], _) and only.counter == copies { only.count } else { none }
  })

  expect run.all_finished() and run.values[copies] == 14 and counts == [1, 2, -1, 3, 4, -2]
}

test "a batch can be as large as an Int, but its last item has to fit in one" {
  var plan = Plan()
  made = plan.add_counter("made")
  packed = plan.add_counter("packed")
  huge = Int.max_value()
  plan.add_task("source", [:advance(made, huge - 1)])
  plan.add_task("whole", [:stream(batches(made, huge), [:forward(packed)])])
  expect plan.run().values[packed] == huge - 1
  culprit = plan.add_task("culprit", [:stream(batches(made, huge - 1), [])])
  expect plan.run() fails overflow and overflow.task == culprit and overflow.counter == made
}

test "three workers share a stream, and each takes one ticket that isn't a full batch" {
  (size, batch_count, tickets) = each((1, 100, 103), (8, 13, 15))
  var plan = Plan()
  made = plan.add_counter("made")
  done = plan.add_counter("done")
  handled = plan.add_counter("batches")
  input = batches(made, size, shared_by: plan.add_sequencer("next"))
  plan.add_task("source", [:repeat(100, [:advance(made, 1)])])
  for _ in 0..3 {
    plan.add_task("worker", [:stream(input, [:forward(done), :advance(handled, 1)])])
  }

  plan.add_task("sink", [:wait_all([at(done, 100)])])
  run = run_in_any_turns(plan)
  expect run.all_finished() and run.values.items == [100, 100, batch_count]
  expect run.schedule.count(event => event.action is :took_ticket(_, _)) == tickets
}
