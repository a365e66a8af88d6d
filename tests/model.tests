// A slow and obvious kernel, written from the spec's words. It has no queues: after each change, it
// looks at every wait again. It shares only plain types with the real one.
import ../diagnosis { CircularWait, FormerProducer, Stall }
import ../kernel { CounterId, Mode, Status, TaskId, Threshold, Verdict }

pub data Wait { task: TaskId, mode: Mode, thresholds: List<Threshold> }

pub data Model {
  values: List<Int> = [],
  producers: List<List<TaskId>> = [],
  exited: List<TaskId> = [],
  released: List<(TaskId, CounterId)> = [],
  waits: List<Wait> = [],  // In the order that they began.
}

pub fn Model.status(self, task: TaskId) -> Status {
  if @exited.has(task) { return :exited }
  wait = @waits.first_where(each => each.task == task) else return :running
  :waiting(wait.mode)
}

pub fn Model.live_producers(self, counter: CounterId) -> List<TaskId> {
  @producers[Int(counter)].filter(
    task => not @exited.has(task) and not @released.has((task, counter))
  )
}

pub fn Model.is_met(self, threshold: Threshold) -> Bool {
  threshold.count <= @values[Int(threshold.counter)]
}

pub fn Model.is_undecided(self, threshold: Threshold) -> Bool {
  not @is_met(threshold) and @live_producers(threshold.counter).size > 0
}

pub fn Wait.holds(self, passes: fn(Threshold) -> Bool) -> Bool {
  match @mode {
    :all_of => @thresholds.all(passes)
    :any_of => @thresholds.any(passes)
  }
}

fn Model.verdict(self, wait: Wait) -> Verdict {
  if wait.holds(each => @is_met(each)) { return :met }
  if wait.holds(each => @is_met(each) or @is_undecided(each)) { :blocked } else { :failed }
}

pub fn Model.add_counter(edit self, producers: [TaskId]) {
  @values.push(0)
  @producers.push(producers)
}

pub fn Model.wait(edit self, wait: Wait) -> Verdict {
  verdict = @verdict(wait)
  if verdict == :blocked { @waits.push(wait) }
  verdict
}

// It goes up by one at a time, which wakes tasks in the order that the real kernel promises.
pub fn Model.advance(edit self, counter: CounterId, amount: Int) -> List<TaskId> {
  var woken = List<TaskId>()
  for _ in 0..amount {
    @values[Int(counter)] += 1
    woken.append(@end_waits(:met))
  }

  woken
}

pub fn Model.release(edit self, task: TaskId, counter: CounterId) -> List<TaskId> {
  @released.push((task, counter))
  @end_waits(:failed)
}

pub fn Model.exit(edit self, task: TaskId) -> List<TaskId> {
  @exited.push(task)
  @waits.retain(wait => wait.task != task)
  @end_waits(:failed)
}

fn Model.end_waits(edit self, verdict: Verdict) -> List<TaskId> {
  ended = @waits.filter(wait => @verdict(wait) == verdict).map(wait => wait.task)
  @waits.retain(wait => not ended.has(wait.task))
  ended
}

pub fn Model.stall(self, counter: CounterId) -> Stall? {
  live = Set.of(@live_producers(counter)).keys()
  if live.any(task => @status(task) is :running) { return none }
  if live.size > 0 { return :producers_waiting(live) }

  producers = Set.of(@producers[Int(counter)]).keys()
  former =
    producers.map(task => FormerProducer { task, has_released: @released.has((task, counter)) })
  if former.any(each => each.has_released) { return :producers_done(former) }
  if producers.size > 0 { :producers_exited(producers) } else { :no_producer }
}

// The groups are those of the definition, and each cycle is a loop of real waits within its group.
pub fn Model.expect_circular_waits(self, found: [CircularWait]) {
  expect found.map(circle => circle.tasks) == @circular_groups()
  for circle in found {
    expect circle.cycle.size > 0
    for i, need in circle.cycle {
      next = circle.cycle[(i + 1) % circle.cycle.size].task
      producers = @live_producers(need.threshold.counter)
      expect circle.tasks.has(need.task) and circle.cycle.count(each => each.task == need.task) == 1
      expect @awaited(need.task).has(need.threshold)
      expect producers.has(next) and producers.all(task => circle.tasks.has(task))
    }
  }
}

pub fn Model.awaited(self, task: TaskId) -> List<Threshold> {
  asked = @waits.filter(wait => wait.task == task).flat_map(wait => wait.thresholds)
  asked.filter(each => @is_undecided(each))
}

// Tries the definition of a circular wait on every set of waiting tasks.
fn Model.circular_groups(self) -> List<List<TaskId>> {
  waiting = @waits.map(wait => wait.task).sorted()
  sets = List.filled_by(
    1 << waiting.size,
    bits => waiting.filter(task => ((bits >> waiting.count(other => other < task)) & 1) == 1),
  )
  circular = sets.filter(set => set.size > 0 and set.all(task => @is_held_by_all(task, set)))
  circular
    .filter(set => not circular.any(other => other != set and set.all(task => other.has(task))))
    .sorted()
}

fn Model.is_held_by_all(self, task: TaskId, set: [TaskId]) -> Bool {
  var reached = @holders(task, set)
  for _ in set {
    for next in reached.flat_map(other => @holders(other, set)) { reached.push_unique(next) }
  }

  set.all(other => reached.has(other))
}

// Who in the set would a task still be waiting for, if all the other tasks did all that they could?
fn Model.holders(self, task: TaskId, set: [TaskId]) -> List<TaskId> {
  awaited = @awaited(task)
  unmet = awaited.filter(each => @live_producers(each.counter).all(producer => set.has(producer)))
  if @status(task) is :waiting(:any_of) and unmet.size < awaited.size { return [] }
  unmet.flat_map(each => @live_producers(each.counter))
}
