// What an explanation says of a stream that broke, or that never ended.
import eventcount { Step, at, batches }
import ./helpers { done, doomed, made, run_in_any_turns, usual_plan }

fn fails_and_releases(amount: Int) -> Step {
  :block([:advance(made, amount), doomed()], [:release(made)])
}

test "a source that fails before its release is shown as failed" {
  var plan = usual_plan()
  plan.add_task("source", [fails_and_releases(7)])
  plan.add_task("reader", [:stream(batches(made, 5), [:forward(done)])])
  run = run_in_any_turns(plan)
  expect run.outcomes.items == [:failed, :failed] and run.values[done] == 5
  expect run.explanation() == """
    gate stopped at 0, because no task advances it
      source (failed) needed 1
    made stopped at 7, because its producers are done with it: source (failed, then released)
      reader (failed) needed 10, or a clean end
    """
}

test "each producer is shown by whether it failed or released first" {
  var plan = usual_plan()
  plan.add_task("early", [:advance(made, 3), :release(made), doomed()])
  plan.add_task("late", [fails_and_releases(2)])
  plan.add_task("never", [:advance(made, 2), doomed()])
  plan.add_task("reader", [:stream(batches(made, 5), [])])
  plan.add_task("audit", [:wait_all([at(made, 10)])])
  expect run_in_any_turns(plan).explanation() == """
    gate stopped at 0, because no task advances it
      early (failed) needed 1
      late (failed) needed 1
      never (failed) needed 1
    made stopped at 7, because its producers are done with it: early (released), late (failed, then released), never (failed)
      reader (failed) needed 10, or a clean end
      audit (failed) needed 10, but the scripts only add up to 7
    """
}

test "a task may release one counter before it fails, and another after" {
  var plan = usual_plan()
  plan.add_task("source", [:advance(done, 1), :release(done), fails_and_releases(1)])
  plan.add_task("audit", [:wait_any([at(made, 2), at(done, 2)])])
  expect run_in_any_turns(plan).explanation() == """
    gate stopped at 0, because no task advances it
      source (failed) needed 1
    made stopped at 1, because its producers are done with it: source (failed, then released)
      audit (failed) needed 2, but the scripts only add up to 1
    done stopped at 1, because its producers are done with it: source (released)
      audit (failed) needed 2, but the scripts only add up to 1
    """
}

test "a reader that's stuck needed its batch or a clean end, and a circular wait only the batch" {
  var plan = usual_plan()
  plan.add_task("boss", [:advance(made, 7), :wait_all([at(done, 7)])])
  plan.add_task("worker", [:stream(batches(made, 5), [:forward(done)])])
  expect run_in_any_turns(plan).explanation() == """
    made stopped at 7, because its remaining producers are stuck: boss
      worker (stuck) needed 10, or a clean end
    done stopped at 5, because its remaining producers are stuck: worker
      boss (stuck) needed 7
    circular wait: boss, worker
      boss waits for done >= 7 from worker
      worker waits for made >= 10 from boss
    """
}

test "a reader of a counter with no producer needed its batch or a clean end" {
  var plan = usual_plan()
  plan.add_task("worker", [:stream(batches(made, 5), [:forward(done)])])
  expect run_in_any_turns(plan).explanation() == """
    made stopped at 0, because no task advances it
      worker (failed) needed 5, or a clean end
    """
}

test "a wait in a loop's body isn't a wait for a batch, even for the same count" {
  var plan = usual_plan()
  plan.add_task("source", [:advance(made, 7)])
  plan.add_task("reader", [:stream(batches(made, 5), [:wait_all([at(made, 10)])])])
  expect run_in_any_turns(plan).explanation() == """
    made stopped at 7, because its producers have all exited: source (finished)
      reader (failed) needed 10, but the scripts only add up to 7
    """
}
