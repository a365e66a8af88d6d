// Decides whether a plan refuses a script, and why. Nothing here changes the plan.

import ./code { Code, SequencerUse }
import ./feeds { Changes, Draft, Feeds }
import ./kernel { CounterId, SequencerId }
import ./script { Batches, ScriptError, Step }

// Returns how the script would change the feeds. The order of these checks decides which reason is
// given for a script with several faults.
pub fn check_script(script: [Step], code: Code, feeds: Feeds) -> Changes fails ScriptError {
  var checker = Checker { code }
  checker.check_shares(script)
  checker.check_steps(script, :top)
  if checker.has_release { check_releases(script) }
  if checker.has_stream { check_feeds(script, feeds) } else { Changes() }
}

// A script's steps that are in no loop, in order. A block counts as its body followed by its
// cleanup.
fn steps_outside_loops(script: [Step]) -> OuterSteps { OuterSteps { rest: script } }

// `later` has what's left after each block that it has entered, with the soonest last.
type OuterSteps { rest: [Step], later: List<[Step]> = [] }

OuterSteps is Iterator {
  fn next(edit self) -> read Step? {
    loop {
      while @rest.is_empty() { @rest = try @later.pop() }
      step = @rest[0]
      @rest = @rest[1..]
      :block(body, cleanup) = step else return step
      if @rest.size > 0 { @later.push(@rest) }
      @later.push(cleanup)
      @rest = body
    }
  }
}

// The sequencers that a task is sure to have a ticket from. It's used as a stack: a Set keeps its
// keys in the order that they were added, so long as only the last is ever removed.
type HeldTickets { sequencers: Set<SequencerId> = Set() }

fn HeldTickets.add(edit self, sequencer: SequencerId) { @sequencers.add(sequencer) }

fn HeldTickets.has(self, sequencer: SequencerId) -> Bool { @sequencers.has(sequencer) }

fn HeldTickets.mark(self) -> Size { @sequencers.size }

// Forgets the sequencers that have only been taken from since the mark.
fn HeldTickets.forget_since(edit self, mark: Size) {
  for i in reverse mark..@sequencers.size { @sequencers.swap_remove(@sequencers.key_at(i)) }
}

// The outermost loop that a step is in.
type Nesting = top | in_repeat | in_stream

// What's known of one script so far.
type Checker {
  code: read Code,
  shares: Map<SequencerId, Batches> = Map(),  // What its stream loops share out.
  held: HeldTickets = HeldTickets {},
  has_release: Bool = false,
  has_stream: Bool = false,
}

// A sequencer can't share out a stream if it has another use in the plan, or in an earlier loop.
fn Checker.check_shares(edit self, script: [Step]) fails ScriptError {
  for step in steps_outside_loops(script) {
    :stream(batches, _) = step else continue
    sequencer = batches.shared_by else continue
    use = @use_of(sequencer)
    is_free = use == :unused or use == :shares_out(batches)
    if not is_free or @shares.get_or_insert(sequencer, batches) != batches {
      fail :sequencer_misused(sequencer)
    }
  }
}

fn Checker.check_steps(edit self, steps: [Step], nesting: Nesting) fails ScriptError {
  for step in steps {
    match step {
      :advance(counter, _) => @check_counter(counter)
      :release(counter) => {
        @check_counter(counter)
        if nesting is not :top { fail :release_in_loop(counter) }
        @has_release = true
      }
      :take_ticket(sequencer) => {
        if @use_of(sequencer) is :shares_out(_) or @shares.has(sequencer) {
          fail :sequencer_misused(sequencer)
        }

        @held.add(sequencer)
      }
      :wait_any([]) => fail :no_choices
      :wait_all(goals) | :wait_any(goals) => for goal in goals {
        @check_counter(goal.counter)
        if goal.base is :round and nesting is :top { fail :round_outside_repeat }
        if goal.base is :ticket(source) and not @held.has(source) { fail :ticket_not_taken(source) }
      }
      :repeat(times, body) => {
        mark = @held.mark()
        @check_steps(body, if nesting is :top { :in_repeat } else { nesting })
        if times == 0 { @held.forget_since(mark) }
      }
      :stream(batches, body) => {
        @check_counter(batches.counter)
        if nesting is not :top { fail :stream_in_loop(batches.counter) }
        @has_stream = true
        if batches.shared_by is some(sequencer) { @held.add(sequencer) }

        // A shared loop takes its own ticket even if there's no batch, but the body may never run.
        mark = @held.mark()
        @check_steps(body, :in_stream)
        @held.forget_since(mark)
      }
      :forward(counter) => {
        @check_counter(counter)
        if nesting is not :in_stream { fail :forward_outside_stream(counter) }
      }
      :block(body, cleanup) => {
        @check_steps(body, nesting)
        check_cleanup(cleanup)
        @check_steps(cleanup, nesting)
      }
    }
  }
}

fn Checker.check_counter(self, counter: CounterId) fails ScriptError {
  if @code.supplies.get(counter) is none { fail :unknown_counter(counter) }
}

fn Checker.use_of(self, sequencer: SequencerId) -> SequencerUse fails ScriptError {
  @code.sequencers.get(sequencer) else fail :unknown_sequencer(sequencer)
}

fn check_cleanup(cleanup: [Step]) fails ScriptError {
  for step in cleanup {
    match step {
      :advance(_, _) | :forward(_) | :release(_) => {}
      :wait_all(_) | :wait_any(_) => fail :wait_in_cleanup
      :take_ticket(_) => fail :ticket_in_cleanup
      :repeat(_, _) | :stream(_, _) => fail :loop_in_cleanup
      :block(_, _) => fail :block_in_cleanup
    }
  }
}

// Each release has to come once, and after all of its counter's advances. None is inside a loop.
fn check_releases(script: [Step]) fails ScriptError {
  var advanced = Set<CounterId>(), released = Set<CounterId>()
  for step in steps_outside_loops(script) {
    if step is :release(counter) {
      if not advanced.has(counter) { fail :release_before_advance(counter) }
      if not released.add(counter) { fail :released_twice(counter) }
    }

    for counter in outputs_of(step) {
      if released.has(counter) { fail :advance_after_release(counter) }
      advanced.add(counter)
    }
  }
}

fn check_feeds(script: [Step], feeds: Feeds) -> Changes fails ScriptError {
  var draft = Draft(feeds)
  for step in steps_outside_loops(script) {
    :stream(batches, _) = step else continue
    draft.add_loop(batches.counter, outputs_of(step)) catch _ {
      fail :feeds_itself(batches.counter)
    }
  }

  draft.into_changes()
}

// The counters that a step advances, even in a loop that never runs.
fn outputs_of(step: Step) -> List<CounterId> {
  var outputs = List<CounterId>()
  add_outputs(step, edit outputs)
  outputs
}

fn add_outputs(step: Step, edit outputs: List<CounterId>) {
  match step {
    :advance(counter, _) | :forward(counter) => outputs.push(counter)
    :repeat(_, body) | :stream(_, body) => for inner in body { add_outputs(inner, edit outputs) }
    :block(body, cleanup) => {
      for inner in body { add_outputs(inner, edit outputs) }
      for inner in cleanup { add_outputs(inner, edit outputs) }
    }
    :release(_) | :take_ticket(_) | :wait_all(_) | :wait_any(_) => {}
  }
}
