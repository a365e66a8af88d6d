// Runs random plans, and checks the words of each explanation against the replay.
import eventcount { CounterId, Event, Options, Report, Shortfall, TaskId }
import ./drawn_plans { random_plan }
import ./replay { Replay, replayed }

// How a closed counter's producer should be shown.
fn producer_text(state: Replay, task: TaskId, counter: CounterId, run: Report) -> Text {
  has_released = run.schedule.has(Event { task, action: :released(counter) })
  fate = match (state.actors[Int(task)].broke.has(counter), has_released) {
    (true, true) => "failed, then released"
    (true, false) => "failed"
    (false, true) => "released"
    (false, false) => "finished"
  }

  "task {Int(task)} ({fate})"
}

fn need_text(state: Replay, task: TaskId, count: Int, shortfall: Shortfall) -> Text {
  need = "  task {Int(task)} ({state.outcome(task).name}) needed {count}"
  if state.actors[Int(task)].reading.awaited_batch is not none { return "{need}, or a clean end" }
  total = shortfall.scripted_total else return need
  has_producers = state.model.producers[Int(shortfall.counter)].size > 0
  if has_producers and count > total {
    "{need}, but the scripts only add up to {total}"
  } else {
    need
  }
}

// Each shortfall has a line for its cause, and then one for each count.
fn expect_worded(state: Replay, run: Report) {
  explanation = run.explanation()
  var lines = Deque.of(explanation.lines().map(line => "{line}"))
  for shortfall in run.shortfalls {
    counter = shortfall.counter
    cause = lines.pop_front() else panic("the explanation ends early")
    producers = state.model.producers[Int(counter)]
    if producers.size > 0 and state.model.live_producers(counter).is_empty() {
      expect cause.cut(':').1
        == " " + producers.map(task => producer_text(state, task, counter, run)).join(", ")
    }

    for each in shortfall.unreached {
      expect lines.pop_front() == need_text(state, each.task, each.count, shortfall)
    }
  }
}

test "an explanation shows who broke each counter, and who only needed a clean end" (seed: u64) {
  (plan, scripts) = random_plan(seed, has_blocks: each(false, true))
  for steps_per_turn in [1, 2, 7] {
    run = plan.run(Options { steps_per_turn })
    expect_worded(replayed(scripts, run.schedule, steps_per_turn), run)
  }
}
