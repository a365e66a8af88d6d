// Runs random plans, and checks each schedule and report against the replay.
import eventcount { Options, Report, TaskId, Threshold }
import ./drawn_plans { random_plan }
import ./plain_scripts { scripted_total }
import ./replay { Replay, replayed }

fn expect_explained(state: Replay, run: Report) {
  for i, actor in state.actors {
    task = TaskId(i)
    unmet = actor.last_wait.filter(each => not state.model.is_met(each))
    explained = run.shortfalls.flat_map(shortfall => {
      own = shortfall.unreached.filter(each => each.task == task)
      own.map(each => Threshold { counter: shortfall.counter, count: each.count })
    })

    expect run.outcomes[task] == state.outcome(task)
    expect explained.is_empty() == (state.outcome(task) is :finished)
    expect explained.is_empty() or explained == unmet.sorted_by(each => Int(each.counter))
  }

  expect run.shortfalls.all(shortfall => shortfall.cause == state.model.stall(shortfall.counter))
  expect run.circular_waits.is_empty() == state.model.waits.is_empty()
  state.model.expect_circular_waits(run.circular_waits)
  expect run.explanation().is_empty() == run.all_finished()
}

test "a run follows its scripts, and explains every task that doesn't finish" (seed: u64) {
  (plan, scripts) = random_plan(seed, has_blocks: each(false, true))
  for steps_per_turn in [1, 2, 7] {
    run = plan.run(Options { steps_per_turn })
    state = replayed(scripts, run.schedule, steps_per_turn)
    expect_explained(state, run)
    expect run.values.items == state.model.values
    for shortfall in run.shortfalls {
      expect shortfall.scripted_total == scripted_total(scripts, shortfall.counter)
    }
  }
}

test "a run without a schedule reports all the rest just the same" (seed: u64) {
  (plan, _) = random_plan(seed, has_blocks: each(false, true))
  for steps_per_turn in [1, 2, 7] {
    kept = plan.run(Options { steps_per_turn })
    quiet = plan.run(Options { steps_per_turn, keeps_schedule: false })
    expect quiet == Report { ..kept, schedule: [] }
  }
}
