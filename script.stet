// What a scripted task can do, and the flat code that scripts are compiled to.

import ./kernel { Count, CounterId, Mode, TaskId }

pub type Step = advance(CounterId, Count) | wait_all(List<Goal>) | wait_any(List<Goal>)

// A count that a script waits for.
pub data Goal { counter: CounterId, count: Int }

pub type ScriptError = unknown_counter(CounterId) | no_choices

ScriptError is Shown {
  fn text(self) -> Text {
    match self {
      :unknown_counter(counter) => "the plan has no counter {Int(counter)}"
      :no_choices => "a wait_any has no goals, so it could never be met"
    }
  }
}

// A wait's goals are `Code.goals[first..end]`.
pub data WaitOp { mode: Mode, first: u32, end: u32 }

pub type Op = advance(CounterId, Count) | wait(WaitOp) | exit

// Every task's script, end to end. Each ends with `exit`.
pub type Code {
  pub readonly ops: List<Op> = [],
  pub readonly goals: List<Goal> = [],
  pub readonly starts: SideTable<TaskId, u32> = SideTable.new(),
  pub readonly producers: SideTable<CounterId, List<TaskId>> = SideTable.new(),
}

pub fn Code.new() -> Code { Code {} }

pub fn Code.add_counter(edit self) -> CounterId {
  @producers.push([])
  CounterId(@producers.items.size - 1)
}

// The whole script is checked first, so one that's refused leaves nothing behind.
pub fn Code.add_task(edit self, script: [Step]) -> TaskId fails ScriptError {
  @check(script)
  task = TaskId(@starts.items.size)
  @starts.push(u32(@ops.size))
  @compile(task, script)
  @ops.push(:exit)
  task
}

fn Code.check(self, steps: [Step]) fails ScriptError {
  for step in steps {
    match step {
      :advance(counter, _) => @check_counter(counter)
      :wait_any([]) => fail :no_choices
      :wait_all(goals) | :wait_any(goals) => for goal in goals { @check_counter(goal.counter) }
    }
  }
}

fn Code.check_counter(self, counter: CounterId) fails ScriptError {
  if @producers.get(counter) is none { fail :unknown_counter(counter) }
}

fn Code.compile(edit self, task: TaskId, steps: [Step]) {
  for step in steps {
    match step {
      :advance(counter, amount) => {
        if @producers[counter].last() != task { @producers[counter].push(task) }
        @ops.push(:advance(counter, amount))
      }
      :wait_all(goals) => @compile_wait(:all_of, goals)
      :wait_any(goals) => @compile_wait(:any_of, goals)
    }
  }
}

fn Code.compile_wait(edit self, mode: Mode, goals: [Goal]) {
  first = u32(@goals.size)
  @goals.extend(goals)
  @ops.push(:wait(WaitOp { mode, first, end: u32(@goals.size) }))
}
