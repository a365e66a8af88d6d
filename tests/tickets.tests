// Taking tickets, and which of them a goal may use.
import eventcount { Options, Plan, SequencerId, Step, TaskId, at_round, at_ticket, batches }
import ./helpers { done, door, expect_refused, made, run_in_any_turns, usual_plan }

test "a ticket lock lets five tasks in one at a time, in order of their tickets" {
  var plan = usual_plan()
  entered = plan.add_counter("entered")
  left = plan.add_counter("left")
  visit: List<Step> = [
    :take_ticket(door),
    :wait_all([at_ticket(left, door)]),
    :advance(entered, 1),
    :advance(left, 1),
  ]
  for i in 1..=5 { plan.add_task("visitor {i}", [:repeat(i, visit)]) }
  run = plan.run(Options { steps_per_turn: each(1, 2, 3, 5) })

  var line = List<TaskId>(), inside: TaskId? = none
  for event in run.schedule {
    if event.action is :took_ticket(_, ticket) {
      expect ticket == line.size
      line.push(event.task)
    } else if event.action is :advanced(counter, value) {
      expect line[value - 1] == event.task and (inside is none) == (counter == entered)
      inside = if counter == entered { event.task } else { none }
    }
  }

  expect run.all_finished() and line.size == 15
}

test "a task holds a ticket from each sequencer" {
  var plan = usual_plan()
  red = plan.add_sequencer("red")
  blue = plan.add_sequencer("blue")
  goals = [at_ticket(made, red, offset: 1, scale: 10), at_ticket(made, blue)]
  plan.add_task("a", [:repeat(2, [:take_ticket(red)]), :take_ticket(blue), :wait_any(goals)])
  expect plan.run().schedule_text() == """
    a takes ticket 0 from red
    a takes ticket 1 from red
    a takes ticket 0 from blue
    a already has made >= 11 or made >= 0
    a exits
    """
}

test "a script can't use a ticket that it hasn't taken" {
  var plan = usual_plan()
  wait = Step.wait_all([at_ticket(done, door)])
  plan.add_task("another", [:take_ticket(door)])
  expect_refused(edit plan, [
    ([wait, :take_ticket(door)], :ticket_not_taken(door)),
    ([:repeat(0, [:take_ticket(door)]), wait], :ticket_not_taken(door)),
  ])
}

test "a loop that never runs forgets the tickets that it would take, and no others" {
  var plan = Plan()
  left = plan.add_counter("left")
  doors = List.filled_by(4, _ => plan.add_sequencer("door"))
  take_all = doors.map(each => Step.take_ticket(each))
  use_all = Step.wait_all(doors.map(each => at_ticket(left, each)))
  used = doors[each(0..4)]
  script: List<Step> = [
    :take_ticket(doors[2]),
    :take_ticket(doors[0]),
    :repeat(0, take_all + [use_all]),
    :wait_all([at_ticket(left, used)]),
  ]
  if used == doors[0] or used == doors[2] {
    expect plan.add_task("a", script) succeeds
  } else {
    expect_refused(edit plan, [(script, :ticket_not_taken(used))])
  }
}

const next = SequencerId(1)

fn plan_with_source(items: Int) -> Plan {
  var plan = usual_plan()
  _ = plan.add_sequencer("next")
  plan.add_task("source", [:advance(made, items)])
  plan
}

test "a goal after a stream loop can't rely on a ticket from its body" {
  var plan = plan_with_source(0)
  turn: List<Step> = [:wait_all([at_ticket(done, door)]), :advance(done, 1)]
  plan.add_task("ann", [Step.take_ticket(door)] + turn)
  reading = Step.stream(batches(made, 1, shared_by: each(none, next)), [:take_ticket(door)])
  later: List<Step> = each(turn, [:stream(batches(made, 1), turn)])
  expect_refused(edit plan, [([reading] + later, :ticket_not_taken(door))])
  run = run_in_any_turns(plan)
  expect run.outcomes.items == [:finished, :finished] and run.values[done] == 1
}

test "a task that also took a ticket before its stream loop uses its latest" {
  items = each(2, 0)
  var plan = plan_with_source(items)
  t = plan.add_task("t", [
    :take_ticket(door),
    :stream(batches(made, 1), [:take_ticket(door)]),
    :wait_all([at_ticket(made, door)]),
  ])
  run = run_in_any_turns(plan)
  last_wait = run.schedule.last_where(event => event.task == t and event.action is :waited(_, _, _))
  expect run.all_finished()
  expect last_wait?.action is some(:waited(_, [goal], _))
    and goal.counter == made
    and goal.count == items
}

test "a ticket from a stream loop's body serves in that body, and one may be taken again after it" {
  var plan = plan_with_source(2)
  visit: List<Step> = [:take_ticket(door), :wait_all([at_ticket(made, door)])]
  expect plan.add_task("inside", [:stream(batches(made, 1), visit)]) succeeds
  expect plan.add_task(
    "after",
    [Step.stream(batches(made, 1), [:take_ticket(door)])] + visit,
  ) succeeds
}

test "a goal can only use a stream loop's ticket once the loop has begun" {
  var plan = usual_plan()
  share = Step.stream(batches(made, 2, shared_by: door), [])
  wait = Step.wait_all([at_ticket(made, door)])
  expect_refused(edit plan, [([wait, share], :ticket_not_taken(door))])
  plan.add_task("a", [:advance(made, 3), :release(made), share, wait])
  expect plan.run().schedule_text() == """
    a advances made to 3
    a releases made
    a takes ticket 0 from door
    a already has made >= 2
    a takes ticket 1 from door
    a reaches the end of made, with 1 item left
    a already has made >= 1
    a exits
    """
}

test "workers can use their tickets to write their batches in order" {
  var plan = usual_plan()
  written = plan.add_counter("written")
  plan.add_task("source", [
    :repeat(23, [:wait_all([at_round(written, offset: -8)]), :advance(made, 1)]),
  ])
  body: List<Step> = [:wait_all([at_ticket(written, door, scale: 4)]), :forward(written)]
  for _ in 0..2 {
    plan.add_task("worker", [:stream(batches(made, 4, shared_by: door), body)])
  }

  run = run_in_any_turns(plan)
  rises = run.schedule.filter_map(event => {
    if event.action is :advanced(counter, value) and counter == written { value } else { none }
  })

  expect run.all_finished() and rises == [4, 8, 12, 16, 20, 23]
}

test "after a shared stream loop, a goal uses its last ticket, even if that had no batch" {
  var plan = usual_plan()
  plan.add_task("source", [:advance(made, 8)])
  plan.add_task("t", [
    :stream(batches(made, 4, shared_by: door), [:forward(done)]),
    :wait_all([at_ticket(made, door, scale: 5)]),
  ])
  run = run_in_any_turns(plan)
  last_ticket = run.schedule.last_where(event => event.action is :took_ticket(_, _))
  expect last_ticket?.action == :took_ticket(door, 2) and run.values[done] == 8
  expect run.explanation() == """
    made stopped at 8, because its producers have all exited: source (finished)
      t (failed) needed 10, but the scripts only add up to 8
    """
}
