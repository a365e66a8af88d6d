// Streams that break or never end, and what an explanation says of them.
import eventcount { Plan, Step, Unreached, at, batches }
import ./helpers { done, doomed, gated_plan, made, run_in_any_turns, usual_plan }

fn failing_source(releases: Bool) -> Plan {
  var plan = gated_plan()
  raw = plan.add_counter("raw")
  parsed = plan.add_counter("parsed")
  stored = plan.add_counter("stored")
  var script: List<Step> = [:advance(raw, 7), doomed()]
  if releases { script.insert(1, :release(raw)) }
  plan.add_task("source", script)
  plan.add_task("parse", [:stream(batches(raw, 5), [:forward(parsed)])])
  plan.add_task("store", [:stream(batches(parsed, 2), [:forward(stored)])])
  plan
}

test "a broken stream has its full batches handled, and then breaks the next" {
  run = run_in_any_turns(failing_source(releases: false))
  expect run.outcomes.items == [:failed, :failed, :failed] and run.values.items == [0, 7, 5, 4]
  expect run.explanation() == """
    gate stopped at 0, because no task advances it
      source (failed) needed 1
    raw stopped at 7, because its producers have all exited: source (failed)
      parse (failed) needed 10, or a clean end
    parsed stopped at 5, because its producers have all exited: parse (failed)
      store (failed) needed 6, or a clean end
    """
}

test "a producer that fails after its release doesn't break the stream" {
  run = run_in_any_turns(failing_source(releases: true))
  expect run.outcomes.items == [:failed, :finished, :finished] and run.values.items == [0, 7, 7, 7]
}

test "one failed producer breaks a stream, even if another closes it after a full batch" {
  var plan = usual_plan()
  plan.add_task("bad", [doomed(), :advance(made, 1)])
  plan.add_task("good", [:repeat(10, [:advance(made, 1)]), :release(made)])
  plan.add_task("reader", [:stream(batches(made, 5), [])])
  expect run_in_any_turns(plan).explanation() == """
    gate stopped at 0, because no task advances it
      bad (failed) needed 1
    made stopped at 10, because its producers are done with it: bad (failed), good (released)
      reader (failed) needed 15, or a clean end
    """
}

fn fails_and_releases(amount: Int) -> Step {
  :block([:advance(made, amount), doomed()], [:release(made)])
}

test "a source that fails before its release is shown as failed" {
  var plan = usual_plan()
  plan.add_task("source", [fails_and_releases(7)])
  plan.add_task("reader", [:stream(batches(made, 5), [:forward(done)])])
  run = run_in_any_turns(plan)
  expect run.outcomes.items == [:failed, :failed] and run.values[done] == 5
  expect run.explanation() == """
    gate stopped at 0, because no task advances it
      source (failed) needed 1
    made stopped at 7, because its producers are done with it: source (failed, then released)
      reader (failed) needed 10, or a clean end
    """
}

test "each producer is shown by whether it failed or released first" {
  var plan = usual_plan()
  plan.add_task("early", [:advance(made, 3), :release(made), doomed()])
  plan.add_task("late", [fails_and_releases(2)])
  plan.add_task("never", [:advance(made, 2), doomed()])
  plan.add_task("reader", [:stream(batches(made, 5), [])])
  plan.add_task("audit", [:wait_all([at(made, 10)])])
  expect run_in_any_turns(plan).explanation() == """
    gate stopped at 0, because no task advances it
      early (failed) needed 1
      late (failed) needed 1
      never (failed) needed 1
    made stopped at 7, because its producers are done with it: early (released), late (failed, then released), never (failed)
      reader (failed) needed 10, or a clean end
      audit (failed) needed 10, but the scripts only add up to 7
    """
}

test "a task may release one counter before it fails, and another after" {
  var plan = usual_plan()
  plan.add_task("source", [:advance(done, 1), :release(done), fails_and_releases(1)])
  plan.add_task("audit", [:wait_any([at(made, 2), at(done, 2)])])
  expect run_in_any_turns(plan).explanation() == """
    gate stopped at 0, because no task advances it
      source (failed) needed 1
    made stopped at 1, because its producers are done with it: source (failed, then released)
      audit (failed) needed 2, but the scripts only add up to 1
    done stopped at 1, because its producers are done with it: source (released)
      audit (failed) needed 2, but the scripts only add up to 1
    """
}

test "a reader that's stuck needed its batch or a clean end, and a circular wait only the batch" {
  var plan = usual_plan()
  plan.add_task("boss", [:advance(made, 7), :wait_all([at(done, 7)])])
  plan.add_task("worker", [:stream(batches(made, 5), [:forward(done)])])
  run = run_in_any_turns(plan)
  expect run.outcomes.items == [:stuck, :stuck] and run.values.items == [0, 7, 5]
  expect run.explanation() == """
    made stopped at 7, because its remaining producers are stuck: boss
      worker (stuck) needed 10, or a clean end
    done stopped at 5, because its remaining producers are stuck: worker
      boss (stuck) needed 7
    circular wait: boss, worker
      boss waits for done >= 7 from worker
      worker waits for made >= 10 from boss
    """
}

test "a reader of a counter with no producer needed its batch or a clean end" {
  var plan = usual_plan()
  plan.add_task("worker", [:stream(batches(made, 5), [:forward(done)])])
  expect run_in_any_turns(plan).explanation() == """
    made stopped at 0, because no task advances it
      worker (failed) needed 5, or a clean end
    """
}

test "a wait in a loop's body isn't a wait for a batch, even for the same count" {
  var plan = usual_plan()
  plan.add_task("source", [:advance(made, 7)])
  plan.add_task("reader", [:stream(batches(made, 5), [:wait_all([at(made, 10)])])])
  expect run_in_any_turns(plan).explanation() == """
    made stopped at 7, because its producers have all exited: source (finished)
      reader (failed) needed 10, but the scripts only add up to 7
    """
}

test "an open counter is explained by its stuck producers, though it lists one that has failed" {
  var plan = usual_plan()
  late = plan.add_task("late", [fails_and_releases(7)])
  boss = plan.add_task("boss", [:advance(made, 1), :wait_all([at(done, 8)])])
  reader = plan.add_task("reader", [:stream(batches(made, 5), [:forward(done)])])
  run = run_in_any_turns(plan)
  expect run.explanation() == """
    gate stopped at 0, because no task advances it
      late (failed) needed 1
    made stopped at 8, because its remaining producers are stuck: boss
      reader (stuck) needed 10, or a clean end
    done stopped at 5, because its remaining producers are stuck: reader
      boss (stuck) needed 8
    circular wait: boss, reader
      boss waits for done >= 8 from reader
      reader waits for made >= 10 from boss
    """

  [_, of_made, of_done] = run.shortfalls else panic("three counters are explained")
  expect of_made.failed_then_released == [late] and of_made.scripted_total == 8
  expect of_made.unreached == [Unreached { task: reader, count: 10, is_batch: true }]
  expect of_done.failed_then_released == [] and of_done.scripted_total is none
  expect of_done.unreached == [Unreached { task: boss, count: 8, is_batch: false }]
}

test "a task that's added after a run can break a stream in the next, by a step that never runs" {
  var plan = usual_plan()
  plan.add_task("source", [:advance(made, 7)])
  plan.add_task("reader", [:stream(batches(made, 5), [:forward(done)])])
  first = run_in_any_turns(plan)
  expect first.all_finished() and first.values[done] == 7

  plan.add_task("idle", [doomed(), :repeat(0, [:advance(made, 1)])])
  second = run_in_any_turns(plan)
  expect second.values[made] == 7 and second.values[done] == 5
  expect second.explanation() == """
    gate stopped at 0, because no task advances it
      idle (failed) needed 1
    made stopped at 7, because its producers have all exited: source (finished), idle (failed)
      reader (failed) needed 10, or a clean end
    """
}
