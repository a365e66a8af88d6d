// What the tests of plans have in common.
import eventcount { CounterId, Options, Plan, Report, ScriptError, SequencerId, Step, at }

pub const gate = CounterId(0)  // So long as no task advances it, a wait for it fails.
pub const made = CounterId(1)
pub const done = CounterId(2)
pub const door = SequencerId(0)

// A plan with no tasks, and just `gate`.
pub fn gated_plan() -> Plan {
  var plan = Plan()
  _ = plan.add_counter("gate")
  plan
}

// A plan with no tasks, the counters `gate`, `made` and `done`, and the sequencer `door`.
pub fn usual_plan() -> Plan {
  var plan = gated_plan()
  for name in ["made", "done"] { _ = plan.add_counter(name) }
  _ = plan.add_sequencer("door")
  plan
}

// A wait that always fails, given a counter that no task advances.
pub fn doomed(unproduced: CounterId = gate) -> Step { :wait_all([at(unproduced, 1)]) }

// The rest of the test is run once for each length of turn.
pub fn run_in_any_turns(plan: Plan) -> Report {
  plan.run(Options { steps_per_turn: each(1, 2, 3, 7, Int.max_value()) })
}

// Each script is refused for the reason beside it, and leaves the plan as it was.
pub fn expect_refused(edit plan: Plan, cases: [(List<Step>, ScriptError)]) {
  before = plan.run()
  for (script, expected) in cases {
    expect plan.add_task("refused", script) fails error and error == expected
    expect plan.run() == before
  }
}
