// Compiles a script that has passed its checks. It's a part of code.stet so that nothing else can
// write to a Code.

part of code

pub fn Code.add_task(edit self, script: [Step]) -> TaskId {
  task = TaskId(@starts.items.size)
  @starts.push(u32(@ops.size))
  var scope = Scope { task }
  @compile(script, edit scope)
  @ops.push(:exit)
  task
}

// What a step can refer to.
type Scope {
  task: TaskId,
  rounds: Register? = none,
  stream: StreamId? = none,
  cleanup: CleanupId = no_cleanup,
  passes: Count = 1,  // How many times the repeats around the step run it, up to the largest Int.
  tickets: Map<SequencerId, Register> = Map(),
}

fn Scope.register_of(self, base: Base) -> Register? {
  match base {
    :zero => zero_register
    :round => @rounds
    :ticket(sequencer) => @tickets.get(sequencer)
  }
}

fn Code.compile(edit self, steps: [Step], edit scope: Scope) {
  for step in steps {
    match step {
      :advance(counter, amount) => {
        @supplies[counter].add(
          scope.task,
          if scope.stream is none { amount.saturating_mul(scope.passes) } else { none },
        )
        @ops.push(:advance(counter, amount))
      }
      :release(counter) => @ops.push(:release(counter))
      :take_ticket(sequencer) => {
        @sequencers[sequencer] = :plain_tickets
        @compile_ticket(sequencer, edit scope)
      }
      :wait_all(goals) => @ops.push(:wait(@compile_wait(:all_of, goals, scope)))
      :wait_any(goals) => @ops.push(:wait(@compile_wait(:any_of, goals, scope)))
      :repeat(times, body) => @compile_repeat(times, body, edit scope)
      :stream(batches, body) => @compile_stream(batches, body, edit scope)
      :forward(counter) => {
        @supplies[counter].add(scope.task, none)
        @ops.push(:forward(counter, scope.stream else panic("the script was checked")))
      }
      // An `end_cleanup` would keep a `repeat` with nothing to do from being left out.
      :block(body, []) => @compile(body, edit scope)
      :block(body, cleanup) => {
        @compile_block_body(body, edit scope)
        @compile(cleanup, edit scope)
        @ops.push(:end_cleanup(scope.cleanup))
      }
    }
  }
}

// The amount is none if it depends on the length of a stream.
fn Supply.add(edit self, task: TaskId, amount: Count?) {
  if @producers.last() != task { @producers.push(task) }
  @total = if @total is some(total) and amount is some(more) {
    total.saturating_add(more)
  } else {
    none
  }
}

fn Code.compile_ticket(edit self, sequencer: SequencerId, edit scope: Scope) {
  register = scope.tickets.get_or_insert_by(sequencer, () => @add_register())
  @ops.push(:take_ticket(sequencer, register))
}

fn Code.compile_wait(edit self, mode: Mode, goals: [Goal], scope: Scope) -> WaitOp {
  first = u32(@goals.size)
  for goal in goals {
    register = scope.register_of(goal.base) else panic("the script was checked")
    @goals.push(BoundGoal { goal, register })
  }

  // A wait in a `repeat` of 0 is left out, and a later one may take its place.
  if scope.cleanup != no_cleanup and scope.passes > 0 {
    @wait_cleanups[u32(@ops.size)] = scope.cleanup
  }

  WaitOp { mode, first, end: u32(@goals.size) }
}

fn Code.compile_repeat(edit self, times: Count, body: [Step], edit scope: Scope) {
  start = u32(@ops.size)
  rounds = @add_register()
  outer_rounds = replace(edit scope.rounds, rounds)
  outer_passes = replace(edit scope.passes, scope.passes.saturating_mul(times))
  @compile(body, edit scope)
  scope.rounds = outer_rounds
  scope.passes = outer_passes

  // A body that never runs was still compiled, since its advances make the task a producer.
  if times == 0 { @ops.truncate(start) }
  if @ops.size > start { @ops.push(:end_repeat(RepeatOp { times, start, rounds })) }
}

fn Code.compile_stream(edit self, batches: Batches, body: [Step], edit scope: Scope) {
  stream = StreamId(@streams.size)
  start = u32(@ops.size)
  rounds = @add_register()
  scope.rounds = rounds
  scope.stream = stream

  if batches.shared_by is some(sequencer) {
    @sequencers[sequencer] = :shares_out(batches)
    @compile_ticket(sequencer, edit scope)
  }

  @ops.push(:wait(WaitOp { ..@compile_wait(:all_of, [last_item(batches)], scope), stream }))
  @compile(body, edit scope)
  @ops.push(:end_batch(stream))

  scope.rounds = none
  scope.stream = none
  missing = @add_register()
  @streams.push(StreamLoop { size: batches.size, start, end: u32(@ops.size), rounds, missing })
}

// Compiles the body of a block whose cleanup will come next. Its waits refer to that cleanup before
// it's known where that begins.
fn Code.compile_block_body(edit self, body: [Step], edit scope: Scope) {
  cleanup = CleanupId(@cleanups.size)
  @cleanups.push(0)
  outer = replace(edit scope.cleanup, cleanup)
  @compile(body, edit scope)
  scope.cleanup = outer
  @cleanups[cleanup] = u32(@ops.size)
}

// Tickets count from 0, and rounds from 1.
fn last_item(batches: Batches) -> Goal {
  match batches.shared_by {
    some(sequencer) => Goal {
      counter: batches.counter,
      base: :ticket(sequencer),
      scale: batches.size,
      offset: batches.size,
    }
    none => Goal { counter: batches.counter, base: :round, scale: batches.size, offset: 0 }
  }
}

fn Code.add_register(edit self) -> Register {
  @register_count += 1
  @register_count - 1
}
