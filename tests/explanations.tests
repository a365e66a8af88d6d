// What a report says of failed and stuck tasks. broken_streams.tests has what it says of streams.
import eventcount { Plan, at, at_round, at_ticket }
import ./helpers { done, gate, made, run_in_any_turns, usual_plan }

test "a short first stage is told apart from the stages that it starves" {
  var plan = Plan()
  parsed = plan.add_counter("parsed")
  stored = plan.add_counter("stored")
  plan.add_task("index", [:wait_all([at(parsed, 49), at(stored, 50)])])
  plan.add_task("parse", [:repeat(7, [:repeat(3, [:advance(parsed, 2)]), :advance(parsed, 1)])])
  plan.add_task("store", [:repeat(50, [:wait_all([at_round(parsed)]), :advance(stored, 1)])])
  expect plan.run().explanation() == """
    parsed stopped at 49, because its producers have all exited: parse (finished)
      store (failed) needed 50, but the scripts only add up to 49
    stored stopped at 49, because its producers have all exited: store (failed)
      index (failed) needed 50
    """
}

test "each choice of a failed wait_any is explained" {
  var plan = Plan()
  orphan = plan.add_counter("orphan")
  empty = plan.add_counter("empty")
  plan.add_task("a", [:wait_any([at(orphan, 1), at(empty, 2)])])
  plan.add_task("b", [:repeat(0, [:advance(empty, 5)])])
  expect plan.run().explanation() == """
    orphan stopped at 0, because no task advances it
      a (failed) needed 1
    empty stopped at 0, because its producers have all exited: b (finished)
      a (failed) needed 2, but the scripts only add up to 0
    """
}

test "a circular wait is named, and a bystander is only explained" {
  var plan = Plan()
  eggs = plan.add_counter("eggs")
  hens = plan.add_counter("hens")
  plan.add_task("cook", [:wait_all([at(eggs, 2)])])
  plan.add_task("lay", [:wait_all([at(hens, 1)]), :advance(eggs, 1)])
  plan.add_task("hatch", [:wait_all([at(eggs, 1)]), :advance(hens, 1)])
  expect plan.run().explanation() == """
    eggs stopped at 0, because its remaining producers are stuck: lay
      cook (stuck) needed 2, but the scripts only add up to 1
      hatch (stuck) needed 1
    hens stopped at 0, because its remaining producers are stuck: hatch
      lay (stuck) needed 1
    circular wait: lay, hatch
      lay waits for hens >= 1 from hatch
      hatch waits for eggs >= 1 from lay
    """
}

// In a circle of one or two, the next task is also the previous one.
test "every circular wait is named, with each count and the task that would supply it" {
  var plan = Plan()
  ore = plan.add_counter("ore")
  iron = plan.add_counter("iron")
  picks = plan.add_counter("picks")
  asked = plan.add_counter("asked")
  told = plan.add_counter("told")
  plan.add_task("mine", [:wait_all([at(picks, 1), at(picks, 2)]), :advance(ore, 9)])
  plan.add_task("ask", [:wait_any([at(told, 5)]), :advance(asked, 9)])
  plan.add_task("smelt", [:wait_all([at(ore, 3)]), :advance(iron, 9)])
  plan.add_task("tell", [:wait_all([at(asked, 6)]), :advance(told, 9)])
  plan.add_task("forge", [:advance(picks, 1), :wait_all([at(iron, 4)]), :advance(picks, 9)])
  expect plan.run().explanation() == """
    ore stopped at 0, because its remaining producers are stuck: mine
      smelt (stuck) needed 3
    iron stopped at 0, because its remaining producers are stuck: smelt
      forge (stuck) needed 4
    picks stopped at 1, because its remaining producers are stuck: forge
      mine (stuck) needed 2
    asked stopped at 0, because its remaining producers are stuck: ask
      tell (stuck) needed 6
    told stopped at 0, because its remaining producers are stuck: tell
      ask (stuck) needed 5
    circular wait: mine, smelt, forge
      mine waits for picks >= 2 from forge
      forge waits for iron >= 4 from smelt
      smelt waits for ore >= 3 from mine
    circular wait: ask, tell
      ask waits for told >= 5 from tell
      tell waits for asked >= 6 from ask
    """
}

test "a task that walks off with its ticket leaves the next one waiting for itself" {
  var plan = Plan()
  door = plan.add_sequencer("door")
  left = plan.add_counter("left")
  plan.add_task("rude", [:take_ticket(door)])
  plan.add_task("polite", [
    :take_ticket(door),
    :wait_all([at_ticket(left, door)]),
    :advance(left, 1),
  ])
  expect plan.run().explanation() == """
    left stopped at 0, because its remaining producers are stuck: polite
      polite (stuck) needed 1
    circular wait: polite
      polite waits for left >= 1 from polite
    """
}

test "a circle that a failed wait broke isn't named" {
  var plan = usual_plan()
  plan.add_task("ann", [:wait_all([at(done, 1), at(gate, 1)]), :advance(made, 1)])
  plan.add_task("bob", [:wait_all([at(made, 1)]), :advance(done, 1)])
  plan.add_task("keeper", [:advance(gate, 0)])
  run = run_in_any_turns(plan)
  expect run.circular_waits.is_empty()
  expect run.explanation() == """
    gate stopped at 0, because its producers have all exited: keeper (finished)
      ann (failed) needed 1, but the scripts only add up to 0
    made stopped at 0, because its producers have all exited: ann (failed)
      bob (failed) needed 1
    done stopped at 0, because its producers have all exited: bob (failed)
      ann (failed) needed 1
    """
}

test "a stage with no end of its own runs until its input closes" {
  var plan = usual_plan()
  bytes = plan.add_counter("bytes")
  plan.add_task("make", [:advance(made, 3)])
  plan.add_task("send", [
    :repeat(Int.max_value(), [:wait_all([at_round(made)]), :advance(bytes, 512)]),
  ])
  plan.add_task("bill", [:wait_all([at(bytes, Int.max_value())])])
  run = plan.run()
  expect run.values[bytes] == 3 * 512
  expect run.shortfalls.map(each => each.scripted_total) == [3, Int.max_value()]
}
