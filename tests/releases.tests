// Releasing a counter, and carrying on.
import eventcount { Options, Plan, at }

test "a release closes a counter while its task carries on" {
  var plan = Plan()
  jobs = plan.add_counter("jobs")
  done = plan.add_counter("done")
  plan.add_task("worker", [:advance(done, 1), :wait_all([at(jobs, 8)])])
  plan.add_task("boss", [:advance(jobs, 7), :release(jobs), :wait_all([at(done, 1)])])
  expect plan.run().schedule_text() == """
    worker advances done to 1
    boss advances jobs to 7
    worker waits for jobs >= 8
    boss releases jobs
    worker fails
    worker exits
    boss already has done >= 1
    boss exits
    """
}

test "a producer that has released a counter is explained as such, and is in no circle" {
  var plan = Plan()
  x = plan.add_counter("x")
  y = plan.add_counter("y")
  plan.add_task("a", [:advance(x, 1), :release(x), :wait_all([at(y, 1)])])
  plan.add_task("b", [:wait_all([at(x, 3)]), :advance(y, 1)])
  plan.add_task("c", [:advance(x, 1)])
  run = plan.run(Options { steps_per_turn: each(1, 2, 3, 100) })
  expect run.outcomes.items == [:failed, :failed, :finished] and run.circular_waits.is_empty()
  expect run.explanation() == """
    x stopped at 2, because its producers are done with it: a (released), c (finished)
      b (failed) needed 3, but the scripts only add up to 2
    y stopped at 0, because its producers have all exited: b (failed)
      a (failed) needed 1
    """
}
