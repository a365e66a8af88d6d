import eventcount { CounterId, Options, Plan, Report, ScriptError, Step, at, at_round, batches }

fn run_in_any_turns(plan: Plan) -> Report {
  plan.run(Options { steps_per_turn: each(1, 2, 3, 7, Int.max_value()) })
}

fn packing(items: Int?) -> Plan {
  var plan = Plan()
  made = plan.add_counter("made")
  packed = plan.add_counter("packed")
  boxes = plan.add_counter("boxes")
  if items is some(times) {
    plan.add_task("source", [:repeat(times, [:advance(made, 1)])])
  }

  plan.add_task("pack", [:stream(batches(made, 5), [:forward(packed), :advance(boxes, 1)])])
  plan
}

test "a stage handles every item, however full its last batch is" {
  (items, boxes) = each((48, 10), (50, 10), (0, 0))
  run = run_in_any_turns(packing(items))
  expect run.all_finished() and run.explanation() == ""
  expect run.values.items == [items, items, boxes]
}

test "a stream with no producer is broken" {
  expect run_in_any_turns(packing(none)).explanation() == """
    made stopped at 0, because no task advances it
      pack (failed) needed 5
    """
}

test "the schedule shows each clean end, whether or not its task was waiting" {
  var plan = Plan()
  made = plan.add_counter("made")
  packed = plan.add_counter("packed")
  plan.add_task("early", [:stream(batches(made, 5), [:forward(packed)]), :advance(packed, 10)])
  plan.add_task("source", [:advance(made, 3), :release(made)])
  plan.add_task("late", [:stream(batches(made, 2), []), :stream(batches(made, 3), [])])
  expect plan.run(Options { steps_per_turn: 9 }).schedule_text() == """
    early waits for made >= 5
    source advances made to 3
    source releases made
    early reaches the end of made, with 3 items left
    source exits
    late already has made >= 2
    late reaches the end of made, with 1 item left
    late already has made >= 3
    late reaches the end of made, with 0 items left
    late exits
    early advances packed to 3
    early advances packed to 13
    early exits
    """
}

fn boss_and_worker(releases: Bool) -> Plan {
  var plan = Plan()
  jobs = plan.add_counter("jobs")
  done = plan.add_counter("done")
  var script: List<Step> = [:advance(jobs, 7), :wait_all([at(done, 7)])]
  if releases { script.insert(1, :release(jobs)) }
  plan.add_task("boss", script)
  plan.add_task("worker", [:stream(batches(jobs, 5), [:forward(done)])])
  plan
}

test "a boss that releases its jobs can wait for them to be done" {
  run = run_in_any_turns(boss_and_worker(releases: true))
  expect run.all_finished() and run.values.items == [7, 7]
}

test "a wait for a batch can be circular" {
  run = run_in_any_turns(boss_and_worker(releases: false))
  expect run.outcomes.items == [:stuck, :stuck] and run.values.items == [7, 5]
  expect run.explanation() == """
    jobs stopped at 7, because its remaining producers are stuck: boss
      worker (stuck) needed 10, but the scripts only add up to 7
    done stopped at 5, because its remaining producers are stuck: worker
      boss (stuck) needed 7
    circular wait: boss, worker
      boss waits for done >= 7 from worker
      worker waits for jobs >= 10 from boss
    """
}

fn failing_source(releases: Bool) -> Plan {
  var plan = Plan()
  gate = plan.add_counter("gate")
  raw = plan.add_counter("raw")
  parsed = plan.add_counter("parsed")
  stored = plan.add_counter("stored")
  var script: List<Step> = [:advance(raw, 7), :wait_all([at(gate, 1)])]
  if releases { script.insert(1, :release(raw)) }
  plan.add_task("source", script)
  plan.add_task("parse", [:stream(batches(raw, 5), [:forward(parsed)])])
  plan.add_task("store", [:stream(batches(parsed, 2), [:forward(stored)])])
  plan
}

test "a broken stream has its full batches handled, and then breaks the next" {
  run = run_in_any_turns(failing_source(releases: false))
  expect run.outcomes.items == [:failed, :failed, :failed] and run.values.items == [0, 7, 5, 4]
  expect run.explanation() == """
    gate stopped at 0, because no task advances it
      source (failed) needed 1
    raw stopped at 7, because its producers have all exited: source (failed)
      parse (failed) needed 10, but the scripts only add up to 7
    parsed stopped at 5, because its producers have all exited: parse (failed)
      store (failed) needed 6
    """
}

test "a producer that fails after its release doesn't break the stream" {
  run = run_in_any_turns(failing_source(releases: true))
  expect run.outcomes.items == [:failed, :finished, :finished] and run.values.items == [0, 7, 7, 7]
}

test "one failed producer breaks a stream, even if another closes it after a full batch" {
  var plan = Plan()
  gate = plan.add_counter("gate")
  made = plan.add_counter("made")
  plan.add_task("bad", [:wait_all([at(gate, 1)]), :advance(made, 1)])
  plan.add_task("good", [:repeat(10, [:advance(made, 1)]), :release(made)])
  plan.add_task("reader", [:stream(batches(made, 5), [])])
  expect run_in_any_turns(plan).explanation() == """
    gate stopped at 0, because no task advances it
      bad (failed) needed 1
    made stopped at 10, because its producers are done with it: bad (failed), good (released)
      reader (failed) needed 15, but the scripts only add up to 11
    """
}

test "a body has its own round, and may forward inside a repeat" {
  var plan = Plan()
  made = plan.add_counter("made")
  copies = plan.add_counter("copies")
  plan.add_task("source", [:advance(made, 7)])
  twice = Step.repeat(2, [:forward(copies), :wait_all([at_round(copies)])])
  plan.add_task("copy", [
    :stream(batches(made, 5), [twice, :wait_all([at_round(copies, scale: -1)])]),
  ])
  run = run_in_any_turns(plan)
  counts = run.schedule.filter_map(event => {
    if event.action is :waited(_, [only], _) and only.counter == copies { only.count } else { none }
  })

  expect run.all_finished() and run.values[copies] == 14 and counts == [1, 2, -1, 3, 4, -2]
}

test "a batch can be as large as an Int, but its last item has to fit in one" {
  var plan = Plan()
  made = plan.add_counter("made")
  packed = plan.add_counter("packed")
  huge = Int.max_value()
  plan.add_task("source", [:advance(made, huge - 1)])
  plan.add_task("whole", [:stream(batches(made, huge), [:forward(packed)])])
  expect plan.run().values[packed] == huge - 1
  culprit = plan.add_task("culprit", [:stream(batches(made, huge - 1), [])])
  expect plan.run() fails overflow and overflow.task == culprit and overflow.counter == made
}

test "a stream loop is outside every loop, and a forward inside a stream loop" {
  var plan = Plan()
  made = plan.add_counter("made")
  packed = plan.add_counter("packed")
  stray = CounterId(2)
  input = batches(made, 2)
  pack = Step.stream(input, [:forward(packed)])
  times = each(0, 1)
  cases: List<(List<Step>, ScriptError)> = [
    ([:stream(batches(stray, 1), [])], :unknown_counter(stray)),
    ([:stream(input, [:forward(stray)])], :unknown_counter(stray)),
    ([:repeat(times, [pack])], :stream_in_loop(made)),
    ([:stream(batches(packed, 1), [pack])], :stream_in_loop(made)),
    ([pack, :forward(packed)], :forward_outside_stream(packed)),
    ([:repeat(times, [:forward(packed)])], :forward_outside_stream(packed)),
    ([pack, :wait_all([at_round(made)])], :round_outside_repeat),
    ([:advance(packed, 1), :stream(input, [:release(packed)])], :release_in_loop(packed)),
    ([pack, :release(packed), pack], :advance_after_release(packed)),
  ]
  plan.add_task("accepted", [pack, :release(packed)])
  before = plan.run()
  for (script, expected) in cases {
    expect plan.add_task("refused", script) fails error and error == expected
  }

  expect plan.run() == before
}

fn stage(input: CounterId, output: CounterId) -> Step {
  :stream(batches(input, 1), [:forward(output)])
}

test "a stream can't feed itself, directly or through any other loops" {
  var plan = Plan()
  [a, b, c, d] = List.filled_by(4, _ => plan.add_counter("stream")) else panic("there are four")
  plan.add_task("first", [:advance(a, 3), :release(a), stage(a, b)])
  plan.add_task("second", [stage(b, c)])
  cases: List<(List<Step>, CounterId)> = [
    ([stage(d, d)], d),
    ([:stream(batches(d, 1), [:repeat(0, [:advance(d, 0)])])], d),
    ([stage(c, a)], c),
    ([stage(c, d), stage(d, a)], d),
    ([stage(d, a), stage(c, d)], c),
  ]
  before = plan.run()
  for (script, counter) in cases {
    expect plan.add_task("refused", script) fails error and error == :feeds_itself(counter)
  }

  expect plan.run() == before

  // The refused scripts left no feed behind, two ways to one counter aren't a circle, and an
  // advance outside the body feeds nothing.
  plan.add_task("third", [stage(a, d), stage(d, c), :advance(a, 1)])
  expect plan.run().outcomes.items == [:stuck, :stuck, :stuck]
}

test "a refused stream says why in words" {
  made = CounterId(2)
  expect "{ScriptError.feeds_itself(made)}" == "the stream of counter 2 would feed itself"
  expect "{ScriptError.stream_in_loop(made)}"
    == "the stream loop that reads counter 2 is inside another loop"
  expect "{ScriptError.forward_outside_stream(made)}"
    == "a forward to counter 2 isn't inside a stream loop"
}
