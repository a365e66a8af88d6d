// Which goals may use a ticket that's taken in a stream loop's body.
import eventcount { Plan, SequencerId, Step, at_ticket, batches }
import ./helpers { done, door, made, run_in_any_turns, usual_plan }

const next = SequencerId(1)

fn plan_with_source(items: Int) -> Plan {
  var plan = usual_plan()
  _ = plan.add_sequencer("next")
  plan.add_task("source", [:advance(made, items)])
  plan
}

test "a goal after a stream loop can't rely on a ticket from its body" {
  var plan = plan_with_source(0)
  turn: List<Step> = [:wait_all([at_ticket(done, door)]), :advance(done, 1)]
  plan.add_task("ann", [Step.take_ticket(door)] + turn)
  reading = Step.stream(batches(made, 1, shared_by: each(none, next)), [:take_ticket(door)])
  later: List<Step> = each(turn, [:stream(batches(made, 1), turn)])
  expect plan.add_task("bob", [reading] + later) fails error and error == :ticket_not_taken(door)
  run = run_in_any_turns(plan)
  expect run.outcomes.items == [:finished, :finished] and run.values[done] == 1
}

test "a task that also took a ticket before its stream loop uses its latest" {
  items = each(2, 0)
  var plan = plan_with_source(items)
  t = plan.add_task("t", [
    :take_ticket(door),
    :stream(batches(made, 1), [:take_ticket(door)]),
    :wait_all([at_ticket(made, door)]),
  ])
  run = run_in_any_turns(plan)
  last_wait = run.schedule.last_where(event => event.task == t and event.action is :waited(_, _, _))
  expect run.all_finished()
  expect last_wait?.action is some(:waited(_, [goal], _))
    and goal.counter == made
    and goal.count == items
}

test "a ticket from a stream loop's body serves in that body, and one may be taken again after it" {
  var plan = plan_with_source(2)
  visit: List<Step> = [:take_ticket(door), :wait_all([at_ticket(made, door)])]
  expect plan.add_task("inside", [:stream(batches(made, 1), visit)]) succeeds
  expect plan.add_task(
    "after",
    [Step.stream(batches(made, 1), [:take_ticket(door)])] + visit,
  ) succeeds
}
