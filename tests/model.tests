// A slow and obvious kernel, written from the spec's words. It has no queues: after each change, it
// looks at every wait again. It shares only plain types with the real one.
import ../kernel { CounterId, Mode, Status, TaskId, Threshold, Verdict }

pub data Wait { task: TaskId, mode: Mode, thresholds: List<Threshold> }

pub data Model {
  values: List<Int> = [],
  producers: List<List<TaskId>> = [],
  exited: List<TaskId> = [],
  waits: List<Wait> = [],  // In the order that they began.
}

pub fn Model.status(self, task: TaskId) -> Status {
  if @exited.has(task) { return :exited }
  wait = @waits.first_where(each => each.task == task) else return :running
  :waiting(wait.mode)
}

pub fn Model.live_producers(self, counter: CounterId) -> List<TaskId> {
  @producers[Int(counter)].filter(task => not @exited.has(task))
}

pub fn Model.is_met(self, threshold: Threshold) -> Bool {
  threshold.count <= @values[Int(threshold.counter)]
}

pub fn Model.is_undecided(self, threshold: Threshold) -> Bool {
  not @is_met(threshold) and @live_producers(threshold.counter).size > 0
}

pub fn Wait.holds(self, passes: fn(Threshold) -> Bool) -> Bool {
  match @mode {
    :all_of => @thresholds.all(passes)
    :any_of => @thresholds.any(passes)
  }
}

fn Model.verdict(self, wait: Wait) -> Verdict {
  if wait.holds(each => @is_met(each)) { return :met }
  if wait.holds(each => @is_met(each) or @is_undecided(each)) { :blocked } else { :failed }
}

pub fn Model.add_counter(edit self, producers: [TaskId]) {
  @values.push(0)
  @producers.push(producers)
}

pub fn Model.wait(edit self, wait: Wait) -> Verdict {
  verdict = @verdict(wait)
  if verdict == :blocked { @waits.push(wait) }
  verdict
}

// It goes up by one at a time, which wakes tasks in the order that the real kernel promises.
pub fn Model.advance(edit self, counter: CounterId, amount: Int) -> List<TaskId> {
  var woken = List<TaskId>()
  for _ in 0..amount {
    @values[Int(counter)] += 1
    woken.append(@end_waits(:met))
  }

  woken
}

pub fn Model.exit(edit self, task: TaskId) -> List<TaskId> {
  @exited.push(task)
  @waits.retain(wait => wait.task != task)
  @end_waits(:failed)
}

fn Model.end_waits(edit self, verdict: Verdict) -> List<TaskId> {
  ended = @waits.filter(wait => @verdict(wait) == verdict).map(wait => wait.task)
  @waits.retain(wait => not ended.has(wait.task))
  ended
}
