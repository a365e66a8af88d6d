// Which scripts are refused, and why. tickets.tests has the goals that lack their tickets.
import eventcount {
  CounterId, Plan, ScriptError, SequencerId, Step, at, at_round, at_ticket, batches,
}
import ./helpers { done, door, expect_refused, made, usual_plan }

test "a script that can't be run is refused" {
  var plan = Plan()
  first = CounterId(0)
  expect_refused(edit plan, [
    ([:advance(first, 1)], :unknown_counter(first)),
    ([:wait_all([at(first, 1)])], :unknown_counter(first)),
    ([:take_ticket(SequencerId(0))], :unknown_sequencer(SequencerId(0))),
    ([:wait_any([])], :no_choices),
  ])
  counter = plan.add_counter("counter")
  expect_refused(edit plan, [
    ([:repeat(1, []), :wait_all([at_round(counter)])], :round_outside_repeat),
  ])
  expect plan.run().outcomes.is_empty()
}

test "a script's error names the counter or the sequencer at fault" {
  var plan = usual_plan()
  other = plan.add_sequencer("other")
  stray = CounterId(7)
  (step, expected) = each(
    (Step.advance(stray, 1), ScriptError.unknown_counter(stray)),
    (Step.wait_any([at(made, 1), at(stray, 1)]), ScriptError.unknown_counter(stray)),
    (Step.take_ticket(SequencerId(2)), ScriptError.unknown_sequencer(SequencerId(2))),
    (Step.wait_all([at_ticket(made, other)]), ScriptError.ticket_not_taken(other)),
  )
  expect_refused(edit plan, [([:take_ticket(door), :repeat(each(0, 1), [step])], expected)])
}

test "a release has to come once, outside any loop, and after all of its advances" {
  var plan = usual_plan()
  advance = Step.advance(made, 1)
  release = Step.release(made)
  times = each(0, 1, 2)
  cases: List<(List<Step>, ScriptError)> = [
    ([:release(CounterId(3))], :unknown_counter(CounterId(3))),
    ([advance, :repeat(times, [release])], :release_in_loop(made)),
    ([advance, release, release], :released_twice(made)),
    ([:advance(done, 1), release], :release_before_advance(made)),
    ([release, advance], :release_before_advance(made)),
    ([advance, release, advance], :advance_after_release(made)),
    ([advance, release, :repeat(times, [:repeat(1, [advance])])], :advance_after_release(made)),
  ]
  plan.add_task("accepted", [:repeat(times, [advance]), release, :advance(done, 1)])
  expect_refused(edit plan, cases)
  expect plan.run().all_finished()
}

test "a stream loop is outside every loop, and a forward inside a stream loop" {
  var plan = usual_plan()
  stray = CounterId(3)
  input = batches(made, 2)
  pack = Step.stream(input, [:forward(done)])
  times = each(0, 1)
  cases: List<(List<Step>, ScriptError)> = [
    ([:stream(batches(stray, 1), [])], :unknown_counter(stray)),
    ([:stream(input, [:forward(stray)])], :unknown_counter(stray)),
    ([:stream(batches(made, 2, SequencerId(1)), [])], :unknown_sequencer(SequencerId(1))),
    ([:repeat(times, [pack])], :stream_in_loop(made)),
    ([:stream(batches(done, 1), [pack])], :stream_in_loop(made)),
    ([pack, :forward(done)], :forward_outside_stream(done)),
    ([:repeat(times, [:forward(done)])], :forward_outside_stream(done)),
    ([pack, :wait_all([at_round(made)])], :round_outside_repeat),
    ([:advance(done, 1), :stream(input, [:release(done)])], :release_in_loop(done)),
    ([pack, :release(done), pack], :advance_after_release(done)),
  ]
  plan.add_task("accepted", [pack, :release(done)])
  expect_refused(edit plan, cases)
}

fn stage(input: CounterId, output: CounterId) -> Step {
  :stream(batches(input, 1), [:forward(output)])
}

test "a stream can't feed itself, directly or through any other loops" {
  var plan = Plan()
  [a, b, c, d] = List.filled_by(4, _ => plan.add_counter("stream")) else panic("there are four")
  plan.add_task("first", [:advance(a, 3), :release(a), stage(a, b)])
  plan.add_task("second", [stage(b, c)])
  cases: List<(List<Step>, ScriptError)> = [
    ([stage(d, d)], :feeds_itself(d)),
    ([:stream(batches(d, 1), [:repeat(0, [:advance(d, 0)])])], :feeds_itself(d)),
    ([stage(c, a)], :feeds_itself(c)),
    ([stage(c, d), stage(d, a)], :feeds_itself(d)),
    ([stage(d, a), stage(c, d)], :feeds_itself(c)),
  ]
  expect_refused(edit plan, cases)

  // The refused scripts left no feed behind, two ways to one counter aren't a circle, and an
  // advance outside the body feeds nothing.
  plan.add_task("third", [stage(a, d), stage(d, c), :advance(a, 1)])
  expect plan.run().outcomes.items == [:stuck, :stuck, :stuck]
}

test "a refused script leaves a plan with a shared stream as it was" {
  var plan = Plan()
  [x, y, z] = ["x", "y", "z"].map(name => plan.add_counter(name)) else panic("there are three")
  s = plan.add_sequencer("s")
  plan.add_task("reader", [:stream(batches(x, 2, shared_by: s), [:forward(y)])])
  cases: List<(List<Step>, ScriptError)> = [
    ([:stream(batches(y, 1), [:advance(x, 1)])], :feeds_itself(y)),
    ([stage(z, z)], :feeds_itself(z)),
    ([:stream(batches(x, 3, shared_by: s), [])], :sequencer_misused(s)),
    ([:take_ticket(s)], :sequencer_misused(s)),
    ([:advance(z, 1), :release(z), :advance(z, 1)], :advance_after_release(z)),
    ([:repeat(2, [:forward(z)])], :forward_outside_stream(z)),
  ]
  expect_refused(edit plan, cases)

  expect plan.add_task("accepted", [
    :stream(batches(y, 1), [:wait_all([at(x, 1)]), :forward(z)]),
  ]) succeeds
}

test "a sequencer that shares out a stream has no other use, whichever comes first" {
  var plan = Plan()
  x = plan.add_counter("x")
  y = plan.add_counter("y")
  _ = plan.add_sequencer("unused")
  s = plan.add_sequencer("s")
  share = Step.stream(batches(x, 2, shared_by: s), [])
  other = each(
    Step.stream(batches(y, 2, shared_by: s), []),
    Step.stream(batches(x, 3, shared_by: s), []),
    Step.take_ticket(s),
    Step.repeat(0, [:take_ticket(s)]),
    Step.stream(batches(y, 1), [:take_ticket(s)]),
  )
  (first, second) = each((share, other), (other, share))
  expect_refused(edit plan, [([first, second], :sequencer_misused(s))])
  plan.add_task("first", [first, first])
  plan.add_task("again", [first])
  expect_refused(edit plan, [([second], :sequencer_misused(s))])
}

test "a cleanup only advances, forwards and releases, and a block hides nothing from the rules" {
  var plan = Plan()
  y = plan.add_counter("y")
  z = plan.add_counter("z")
  s = plan.add_sequencer("s")
  input = batches(y, 2, shared_by: s)
  advance = Step.advance(z, 1)
  cases: List<(List<Step>, ScriptError)> = [
    ([:block([], [advance, :wait_all([])])], :wait_in_cleanup),
    ([:block([], [:wait_any([at(y, 1)])])], :wait_in_cleanup),
    ([:block([], [:take_ticket(s)])], :ticket_in_cleanup),
    ([:block([], [:repeat(0, [])])], :loop_in_cleanup),
    ([:block([], [:stream(input, [])])], :loop_in_cleanup),
    ([:repeat(0, [:block([], [:block([], [])])])], :block_in_cleanup),
    ([:repeat(2, [:block([advance], [:release(z)])])], :release_in_loop(z)),
    ([:block([advance, :release(z)], [advance])], :advance_after_release(z)),
    ([:block([:stream(input, [])], [:forward(z)])], :forward_outside_stream(z)),
    ([:block([advance, :release(z)], [:release(z)])], :released_twice(z)),
    ([:block([], [:release(z)]), advance], :release_before_advance(z)),
    ([:block([], [:advance(CounterId(2), 1)])], :unknown_counter(CounterId(2))),
    ([:block([:wait_all([at_round(y)])], [])], :round_outside_repeat),
    ([:block([:stream(input, [:block([], [:forward(y)])])], [])], :feeds_itself(y)),
    ([:take_ticket(s), :block([:stream(input, [])], [])], :sequencer_misused(s)),
  ]
  plan.add_task("accepted", [:block([advance], [advance, :release(z)])])
  expect_refused(edit plan, cases)
}

test "a script with several faults is refused for the one that ranks first" {
  var plan = usual_plan()
  plan.add_task("holder", [:take_ticket(door)])
  stray = CounterId(9)
  steps: List<Step> = [
    stage(done, done),
    :release(made),
    :advance(stray, 1),
    :stream(batches(made, 1, shared_by: door), []),
  ]
  cases: List<(List<Step>, ScriptError)> = [
    (steps, :sequencer_misused(door)),
    (steps[..3], :unknown_counter(stray)),
    (steps[..2], :release_before_advance(made)),
    (steps[..1], :feeds_itself(done)),
  ]
  expect_refused(edit plan, cases)
  expect_refused(edit plan, cases.map(((script, error)) => ([Step.block(script, [])], error)))
  expect_refused(edit plan, [
    ([:block([], [:advance(stray, 1), :wait_all([])])], :wait_in_cleanup),
    ([:block([:advance(stray, 1)], [:wait_all([])])], :unknown_counter(stray)),
  ])
}

test "a refused counter, sequencer or goal says why in words" {
  sequencer = SequencerId(3)
  expect "{ScriptError.unknown_counter(CounterId(2))}" == "the plan has no counter 2"
  expect "{ScriptError.unknown_sequencer(sequencer)}" == "the plan has no sequencer 3"
  expect "{ScriptError.no_choices}" == "a wait_any has no goals, so it could never be met"
  expect "{ScriptError.round_outside_repeat}" == "a goal uses the round, but isn't inside a repeat"
  expect "{ScriptError.ticket_not_taken(sequencer)}"
    == "a goal uses a ticket from sequencer 3 before one is taken"
}

test "a refused release says why in words" {
  counter = CounterId(2)
  expect "{ScriptError.release_in_loop(counter)}" == "counter 2 is released inside a loop"
  expect "{ScriptError.released_twice(counter)}" == "counter 2 is released twice"
  expect "{ScriptError.release_before_advance(counter)}"
    == "counter 2 is released, but no earlier step advances it"
  expect "{ScriptError.advance_after_release(counter)}"
    == "counter 2 is advanced after it's released"
}

test "a refused stream says why in words" {
  counter = CounterId(2)
  expect "{ScriptError.sequencer_misused(SequencerId(3))}"
    == "sequencer 3 would share out a stream, and also be used for another counter, "
      + "another batch size or a plain ticket"
  expect "{ScriptError.feeds_itself(counter)}" == "the stream of counter 2 would feed itself"
  expect "{ScriptError.stream_in_loop(counter)}"
    == "the stream loop that reads counter 2 is inside another loop"
  expect "{ScriptError.forward_outside_stream(counter)}"
    == "a forward to counter 2 isn't inside a stream loop"
}

test "a refused cleanup says why in words" {
  expect "{ScriptError.wait_in_cleanup}" == "a block's cleanup waits"
  expect "{ScriptError.ticket_in_cleanup}" == "a block's cleanup takes a ticket"
  expect "{ScriptError.loop_in_cleanup}" == "a block's cleanup has a loop"
  expect "{ScriptError.block_in_cleanup}" == "a block's cleanup has another block"
}
