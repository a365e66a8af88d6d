// Blocks, and when their cleanups run.
import eventcount { Plan, Step, at, at_round, at_ticket, batches }
import ./helpers { doomed, gate, gated_plan, run_in_any_turns }

test "a task that fails during its turn still passes the turn on" {
  var plan = gated_plan()
  door = plan.add_sequencer("door")
  left = plan.add_counter("left")
  work = plan.add_counter("work")
  for name in ["ann", "bob", "cy"] {
    var body: List<Step> = [:advance(work, 1)]
    if name == "bob" { body.insert(0, doomed()) }
    plan.add_task(name, [
      :take_ticket(door),
      :wait_all([at_ticket(left, door)]),
      :block(body, [:advance(left, 1)]),
    ])
  }

  run = run_in_any_turns(plan)
  expect run.outcomes.items == [:finished, :failed, :finished]
  expect run.values[left] == 3 and run.values[work] == 2
  expect run.explanation() == """
    gate stopped at 0, because no task advances it
      bob (failed) needed 1
    """
}

test "a failed wait runs each cleanup around it, innermost first, and nothing else" {
  var plan = gated_plan()
  [x, a, b] = ["x", "a", "b"].map(name => plan.add_counter(name)) else panic("there are three")
  inner = Step.block([doomed(), :advance(x, 1)], [:advance(a, 1)])
  t = plan.add_task("t", [
    :block([inner, :advance(x, 1)], [:advance(b, 1), :advance(b, 2)]),
    :advance(x, 1),
  ])
  run = run_in_any_turns(plan)
  expect run.outcomes[t] == :failed and run.values[x] == 0
  expect run.schedule_text() == """
    t fails to get gate >= 1
    t advances a to 1
    t advances b to 1
    t advances b to 3
    t exits
    """
}

test "a wait that fails before a block or after it doesn't run its cleanup" {
  var plan = gated_plan()
  x = plan.add_counter("x")
  block = Step.block([], [:advance(x, 1)])
  (script, value) = each(([doomed(), block], 0), ([block, doomed()], 1))
  t = plan.add_task("t", script)
  run = run_in_any_turns(plan)
  expect run.outcomes[t] == :failed and run.values[x] == value
}

test "a block in a repeat uses its round, and its cleanup counts for every pass" {
  var plan = Plan()
  made = plan.add_counter("made")
  tries = plan.add_counter("tries")
  plan.add_task("source", [:advance(made, 1)])
  plan.add_task("stage", [
    :repeat(3, [:block([:wait_all([at_round(made)])], [:advance(tries, 1)])]),
  ])
  plan.add_task("audit", [:wait_all([at(tries, 5)])])
  expect run_in_any_turns(plan).explanation() == """
    made stopped at 1, because its producers have all exited: source (finished)
      stage (failed) needed 2, but the scripts only add up to 1
    tries stopped at 2, because its producers have all exited: stage (failed)
      audit (failed) needed 5, but the scripts only add up to 3
    """
}

test "a task that's stuck in a body doesn't run the cleanup" {
  var plan = Plan()
  x = plan.add_counter("x")
  y = plan.add_counter("y")
  a = plan.add_task("a", [:block([:wait_all([at(y, 1)])], [:advance(x, 1)])])
  b = plan.add_task("b", [:wait_all([at(x, 1)]), :advance(y, 1)])
  run = run_in_any_turns(plan)
  expect run.outcomes.items == [:stuck, :stuck] and run.values[x] == 0
  expect run.circular_waits is [circle] and circle.tasks == [a, b]
}

test "a cleanup can release a stream, and a body can read one" {
  var plan = Plan()
  jobs = plan.add_counter("jobs")
  done = plan.add_counter("done")
  gone = plan.add_counter("gone")
  plan.add_task("boss", [:block([:advance(jobs, 7)], [:release(jobs)]), :wait_all([at(done, 7)])])
  plan.add_task("worker", [
    :block([:stream(batches(jobs, 5), [:forward(done)])], [:advance(gone, 1)]),
  ])
  run = run_in_any_turns(plan)
  expect run.all_finished() and run.values[done] == 7 and run.values[gone] == 1
}

test "a cleanup forwards the batch that its task failed in" {
  var plan = Plan()
  made = plan.add_counter("made")
  ok = plan.add_counter("ok")
  seen = plan.add_counter("seen")
  plan.add_task("source", [:advance(made, 7), :advance(ok, 1)])
  plan.add_task("stage", [
    :stream(batches(made, 5), [:block([:wait_all([at_round(ok)])], [:forward(seen)])]),
  ])
  run = run_in_any_turns(plan)
  expect run.values[seen] == 7
  expect run.explanation() == """
    ok stopped at 1, because its producers have all exited: source (finished)
      stage (failed) needed 2, but the scripts only add up to 1
    """
}

test "a broken stream runs the cleanups around its loop, and not those in the loop's body" {
  var plan = gated_plan()
  jobs = plan.add_counter("jobs")
  done = plan.add_counter("done")
  gone = plan.add_counter("gone")
  plan.add_task("boss", [:block([:advance(jobs, 7), doomed()], [:release(jobs)])])
  plan.add_task("worker", [
    :block([:stream(batches(jobs, 5), [:block([], [:forward(done)])])], [:advance(gone, 1)]),
  ])
  run = run_in_any_turns(plan)
  expect run.outcomes.items == [:failed, :failed]
    and run.values[done] == 5
    and run.values[gone] == 1
  expect run.shortfalls.last()?.unreached is some([batch]) and batch.count == 10 and batch.is_batch
}

test "a goal of a failed wait that its own cleanup meets isn't explained" {
  var plan = gated_plan()
  x = plan.add_counter("x")
  plan.add_task("t", [:block([:wait_all([at(x, 1), at(gate, 1)])], [:advance(x, 1)])])
  expect run_in_any_turns(plan).shortfalls.map(each => each.counter) == [gate]
}

test "a block in a loop that never runs has no part in a later wait" {
  var plan = gated_plan()
  x = plan.add_counter("x")
  plan.add_task("t", [:repeat(0, [:block([doomed()], [:advance(x, 1)])]), doomed(), :advance(x, 2)])
  expect run_in_any_turns(plan).schedule_text() == "t fails to get gate >= 1\nt exits"
}

test "a loop of empty blocks takes no time" {
  var plan = Plan()
  plan.add_task("a", [:repeat(Int.max_value(), [:block([:block([], [])], [])])])
  expect plan.run().schedule_text() == "a exits"
}
