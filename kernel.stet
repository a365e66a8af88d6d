// A kernel whose only synchronization is eventcounts, which are counters that only rise, and
// sequencers, which hand out consecutive tickets.
//
// It runs no code and blocks no thread. Its caller says what each task does, and is told which
// tasks can run again.

pub module

part proofs/producers, proofs/waits

import ./wait_queues { Request, WaitQueues, are_same_but_for }

// An id is only good for the kernel or the plan that gave it out. Each kind counts up from 0.
pub type TaskId = index of Kernel.tasks
pub type CounterId = index of Kernel.counters
pub type SequencerId = index of Kernel.next_tickets

pub type Count = Int where it >= 0

// A threshold is met once its counter is at least `count`, so one of 0 or less always is.
pub data Threshold { counter: CounterId, count: Int }

// Whether a wait needs all of its thresholds, or any one of them.
pub type Mode = all_of | any_of

// How a wait begins. The task is only waiting if it's `blocked`.
pub type Verdict = met | failed | blocked

pub type Status = running | waiting(Mode) | exited

// Why a call was refused. A refused call changes nothing.
pub type Refusal =
  | not_running(TaskId)
  | not_a_producer(TaskId, CounterId)
  | released(TaskId, CounterId)
  | closed(CounterId)
  | overflow(CounterId)

Refusal is Shown {
  fn text(self) -> Text {
    match self {
      :not_running(task) => "task {Int(task)} isn't running"
      :not_a_producer(task, counter) => "task {Int(task)} doesn't produce counter {Int(counter)}"
      :released(task, counter) => "task {Int(task)} has released counter {Int(counter)}"
      :closed(counter) => "counter {Int(counter)} has reached its final value"
      :overflow(counter) => "counter {Int(counter)} would pass the largest Int"
    }
  }
}

type Task {
  status: Status = :running,
  queued: Size = 0,  // While it waits, how many of its thresholds are still in a queue.
  products: Set<CounterId> = Set(),
  asked: ProofOnly<List<Threshold>> = proof_only([]),  // All that it last blocked for.
}

type Counter {
  value: Count = 0,
  live_producers: Size = 0,  // How many have neither released it nor exited.
  producers: List<TaskId> = [],
  live: ProofOnly<SpecSet<TaskId>> = proof_only(SpecSet<TaskId>()),
}

fn Counter.is_undecided(self, count: Int) -> Bool { @value < count and @live_producers > 0 }

// One set for the whole kernel costs nothing to the tasks and counters that have no release.
type Releases = Set<(TaskId, CounterId)>

fn is_released(releases: Releases, task: TaskId, counter: CounterId) -> Bool {
  // Every advance and exit asks this, and even an empty set takes a call to search.
  releases.size > 0 and releases.has((task, counter))
}

pub type Kernel {
  tasks: List<Task> = [],
  counters: List<Counter> = [],
  next_tickets: List<Count> = [],
  queues: WaitQueues = WaitQueues.new(),
  releases: Releases = Set(),
}
  // No task is ever left waiting for what has already happened, or for what never can.
  claim every task in @tasks {
    if task.status is :waiting(mode) {
      not is_satisfied(@counters, mode, task.asked) and not is_hopeless(@counters, mode, task.asked)
    }
  }
  // The queues, the counts and the lists of producers all agree. proofs/ says how.
  claim are_tallied(@tasks, @queues.requests) and are_queued(@tasks, @counters, @queues.requests)
  claim @queues.counter_count() == @counters.size
  claim are_enlisted(@tasks, @counters) and are_counted(@tasks, @counters, @releases)
  claim are_of_products(@releases, @tasks)
  // What each call leaves alone.
  claim every pub method except [add_producer] {
    every i, counter in old @counters { @counters[i].producers == counter.producers }
  }
  claim every pub method except [wait] {
    every i, task in old @tasks { @tasks[i].asked == task.asked }
  }
  claim every pub method except [wait, advance, release, exit] {
    every i, task in old @tasks { @tasks[i].status == task.status }
  }
  claim every pub method except [advance] {
    every i, counter in old @counters { @counters[i].value == counter.value }
  }
  claim every pub method except [release] { identical(@releases, old @releases) }
  // Counters and tickets never go back.
  claim every pub method { counters_only_rose(old @counters, @counters) }
  claim every pub method except [take_ticket] {
    @next_tickets.size >= old @next_tickets.size
      and every i, ticket in old @next_tickets { @next_tickets[i] == ticket }
  }

pub fn Kernel.new() -> Kernel { Kernel {} }

pub fn Kernel.task_count(self) -> Size { @tasks.size }

pub fn Kernel.counter_count(self) -> Size { @counters.size }

// Adds a task, which is running.
pub fn Kernel.add_task(edit self) -> TaskId {
  claim Int(result) == old @tasks.size and @status(result) is :running

  task = TaskId(@tasks.size)
  @tasks.push(Task {})
  @queues.add_task()
  task
}

pub fn Kernel.status(self, task: TaskId) -> Status { @tasks[task].status }

// Adds a counter at 0, which only its producers may advance. If it has none, or they've all
// exited, it's closed from the start.
pub fn Kernel.add_counter(edit self, producers: [TaskId]) -> CounterId {
  claim Int(result) == old @counters.size and @value(result) == 0
  claim every task: TaskId { @producers(result).has(task) == producers.has(task) }

  counter = CounterId(@counters.size)
  @counters.push(Counter {})
  @queues.add_counter()
  for task in producers { @enlist(task, counter) }
  counter
}

// Gives a counter another producer. A closed counter can't be reopened, since waits may already
// have failed on its final value. Nor can a task take back its release.
pub fn Kernel.add_producer(edit self, task: TaskId, counter: CounterId) fails Refusal {
  claim fails == ((old self).is_closed(counter) or (old self).has_released(task, counter))
  claim if succeeds { has_enlisted(old @counters, @counters, task, counter) }
  claim if fails { identical(self, old self) }

  if @is_closed(counter) { fail :closed(counter) }
  if @has_released(task, counter) { fail :released(task, counter) }
  @enlist(task, counter)
}

fn Kernel.enlist(edit self, task: TaskId, counter: CounterId) {
  proved require Int(counter) < @counters.size
  proved require @counters[counter].live_producers > 0 or is_unasked(@tasks, counter)
  claim has_enlisted(old @counters, @counters, task, counter)

  if not @tasks[task].products.add(counter) { return }
  edit product = @counters[counter]
  product.producers.push(task)
  if @tasks[task].status is not :exited {
    product.live_producers += 1
    product.live = proof_only(product.live.with_key(task))
  }
}

// All of a counter's producers, including those that have released it or exited, in the order that
// they were added.
pub fn Kernel.producers(self, counter: CounterId) -> [TaskId] {
  claim result == @counters[counter].producers and has_no_repeats(result)

  @counters[counter].producers
}

pub fn Kernel.is_producer(self, task: TaskId, counter: CounterId) -> Bool {
  claim result == (Int(counter) < @counters.size and @producers(counter).has(task))

  @tasks[task].products.has(counter)
}

pub fn Kernel.has_released(self, task: TaskId, counter: CounterId) -> Bool {
  claim result == @releases.has((task, counter))

  is_released(@releases, task, counter)
}

pub fn Kernel.value(self, counter: CounterId) -> Count { @counters[counter].value }

// Whether all of a counter's producers have released it or exited, so that its value is final.
pub fn Kernel.is_closed(self, counter: CounterId) -> Bool {
  claim result == every task in @producers(counter) {
    @has_released(task, counter) or @status(task) is :exited
  }

  @counters[counter].live_producers == 0
}

pub fn Kernel.is_met(self, threshold: Threshold) -> Bool {
  claim result == has_reached(@counters, threshold)

  @value(threshold.counter) >= threshold.count
}

// Whether a threshold is beyond its counter's final value.
pub fn Kernel.is_out_of_reach(self, threshold: Threshold) -> Bool {
  claim result == has_ended_short(@counters, threshold)

  @is_closed(threshold.counter) and not @is_met(threshold)
}

// Has a running task wait for all or any of some thresholds. If it's blocked, the `advance`,
// `release` or `exit` that ends the wait will return it. All of no thresholds are met, and any of
// none fails.
pub fn Kernel.wait(edit self, task: TaskId, mode: Mode, thresholds: [Threshold]) -> Verdict
    fails Refusal {
  claim succeeds == ((old self).status(task) is :running)
  claim if succeeds {
    (result == :met) == is_satisfied(old @counters, mode, thresholds)
  }

  claim if succeeds {
    (result == :failed) == is_hopeless(old @counters, mode, thresholds)
  }

  claim if succeeds and result == :blocked {
    @status(task) == :waiting(mode) and @tasks[task].asked == thresholds
  } else {
    identical(self, old self)
  }

  claim every i, other in old @tasks { i == Int(task) or @tasks[i] == other }

  if @status(task) is not :running { fail :not_running(task) }
  verdict = @judge(mode, thresholds)
  if verdict == :blocked { @block(task, mode, thresholds) }
  verdict
}

fn Kernel.judge(self, mode: Mode, thresholds: [Threshold]) -> Verdict {
  match mode {
    :all_of if thresholds.all(each => @is_met(each)) => :met
    :any_of if thresholds.any(each => @is_met(each)) => :met
    :all_of if thresholds.any(each => @is_out_of_reach(each)) => :failed
    :any_of if thresholds.all(each => @is_out_of_reach(each)) => :failed
    :all_of | :any_of => :blocked
  }
}

fn Kernel.block(edit self, task: TaskId, mode: Mode, thresholds: [Threshold]) {
  proved require Int(task) < @tasks.size and @tasks[task].status is :running
  proved require not is_satisfied(@counters, mode, thresholds)
  proved require not is_hopeless(@counters, mode, thresholds)

  var queued = 0
  for done, threshold in thresholds {
    invariant are_same_but_for(task, old @queues.requests, @queues.requests)
    invariant every each in thresholds[..done] { Int(each.counter) < @counters.size }
    invariant is_queued_for(thresholds[..done], @counters, @queues.requests[Int(task)])
    invariant queued == @queues.requests[Int(task)].count(request => request.is_queued)

    if not @counters[threshold.counter].is_undecided(threshold.count) { continue }
    @queues.enqueue(task, threshold)
    queued += 1
  }

  @tasks[task].status = :waiting(mode)
  @tasks[task].queued = queued
  @tasks[task].asked = proof_only(thresholds)
}

// The thresholds of a task's wait that are still undecided. There are none unless it's waiting.
pub fn Kernel.awaited(self, task: TaskId) -> List<Threshold> {
  claim every threshold: Threshold {
    result.has(threshold)
      == (@status(task) is :waiting(_)
        and @tasks[task].asked.has(threshold)
        and is_undecided(@counters, threshold))
  }

  @queues.queued_for(task)
}

// Raises a counter on behalf of one of its producers, and returns the tasks whose waits that
// completes, which are now running. They're in order of the counts that woke them, and then of
// when they began to wait.
pub fn Kernel.advance(
  edit self,
  task: TaskId,
  counter: CounterId,
  amount: Count = 1,
) -> List<TaskId> fails Refusal {
  require Int(task) < @tasks.size
  claim never panics
  claim terminates
  claim succeeds
    == ((old self).status(task) is :running
      and (old self).is_producer(task, counter)
      and not (old self).has_released(task, counter)
      and (old self).value(counter) + amount <= Int.max_value())

  claim if succeeds { @value(counter) == (old self).value(counter) + amount }
  claim every i, other in old @counters { i == Int(counter) or @counters[i] == other }
  claim if succeeds { woke_once_each(old @tasks, @tasks, result) }

  // It wakes exactly the waiting tasks whose conditions now hold.
  claim if succeeds {
    every i, waiter in old @tasks {
      is_among(i, result)
        == (waiter.status is :waiting(mode) and is_satisfied(@counters, mode, waiter.asked))
    }
  }

  claim if fails { identical(self, old self) }

  @check_running_producer(task, counter)
  value = @value(counter).checked_add(amount) else fail :overflow(counter)
  @counters[counter].value = value
  drain(
    edit @tasks,
    edit @queues,
    counter,
    limit: value,
    decisive_for: :any_of,
    proof_only(old @counters),
    proof_only(@counters),
  )
}

fn Kernel.check_running_producer(self, task: TaskId, counter: CounterId) fails Refusal {
  if @status(task) is not :running { fail :not_running(task) }
  if not @is_producer(task, counter) { fail :not_a_producer(task, counter) }
  if @has_released(task, counter) { fail :released(task, counter) }
}

// Takes the thresholds up to `limit` out of a counter's queue, and returns the tasks whose waits
// that ends. One threshold is enough for a wait whose mode is `decisive_for`, and any other wait
// ends when it has none left. `before` and `after` are the counters on either side of the change
// that calls for this.
fn drain(
  edit tasks: List<Task>,
  edit queues: WaitQueues,
  counter: CounterId,
  limit: Int,
  decisive_for: Mode,
  before: ProofOnly<List<Counter>>,
  after: ProofOnly<List<Counter>>,
) -> List<TaskId> {
  spec sweep = Sweep { counter, limit, decisive_for }
  proved require sweep.follows(before, after) and Int(counter) < queues.counter_count()
  proved require are_tallied(tasks, queues.requests) and are_queued(tasks, before, queues.requests)
  claim never panics
  claim queues.counter_count() == (old queues).counter_count()
  claim are_tallied(tasks, queues.requests) and are_queued(tasks, after, queues.requests)
  claim woke_once_each(old tasks, tasks, result)
  claim every id in result { (old tasks)[Int(id)].status is :waiting(_) }
  claim every i, task in old tasks { is_among(i, result) == sweep.settles(task, after) }

  var woken = List<TaskId>()
  while queues.pop_up_to(counter, limit) is some(id) {
    invariant woke_once_each(old tasks, tasks, woken)
    invariant are_tallied(tasks, queues.requests)
    invariant sweep.has_begun(old tasks, old queues.requests, queues.requests, woken)
    decreases tasks.sum(task => task.queued)

    edit task = tasks[Int(id)]
    :waiting(mode) = task.status else panic("only a waiting task is in a queue")
    task.queued -= 1
    if mode == decisive_for or task.queued == 0 {
      task.status = :running
      queues.withdraw(id)
      woken.push(id)
    }
  }

  prove every i, task in old tasks {
    if task.status is :waiting(mode) {
      is_among(i, woken) == sweep.settles(task, after)
        and (is_among(i, woken) or is_blocked(mode, task.asked, after, queues.requests[i]))
    }
  } by {
    own = (old queues.requests)[i]
    ends_what_it_settles(sweep, task, own, before, after)
    if not is_among(i, woken) {
      stays_blocked(sweep, task, own, queues.requests[i], before, after)
    }
  }

  woken
}

// Lets a running producer give up one counter for good, and carry on. For that counter, this counts
// as its exit. Returns the tasks whose waits can no longer be met, as `exit` does.
pub fn Kernel.release(edit self, task: TaskId, counter: CounterId) -> List<TaskId> fails Refusal {
  require Int(task) < @tasks.size
  claim never panics
  claim terminates
  claim succeeds
    == ((old self).status(task) is :running
      and (old self).is_producer(task, counter)
      and not (old self).has_released(task, counter))

  // It adds this release, and neither adds nor takes back any other.
  claim if succeeds {
    every other: TaskId {
      every product: CounterId {
        @releases.has((other, product))
          == ((old @releases).has((other, product)) or (other == task and product == counter))
      }
    }
  }

  claim every i, other in old @counters { i == Int(counter) or @counters[i] == other }
  claim if succeeds { woke_once_each(old @tasks, @tasks, result) }

  // It fails exactly the waits that are now out of reach.
  claim if succeeds {
    every i, waiter in old @tasks {
      is_among(i, result)
        == (waiter.status is :waiting(mode) and is_hopeless(@counters, mode, waiter.asked))
    }
  }

  claim if fails { identical(self, old self) }

  @check_running_producer(task, counter)
  @releases.add((task, counter))
  retire(edit @tasks, edit @counters, edit @queues, task, counter)
}

// Takes a task out of a counter's live producers. If that closes the counter, it returns the tasks
// whose waits fail.
fn retire(
  edit tasks: List<Task>,
  edit counters: List<Counter>,
  edit queues: WaitQueues,
  task: TaskId,
  counter: CounterId,
) -> List<TaskId> {
  proved require Int(counter) < counters.size and queues.counter_count() == counters.size
  proved require counters[Int(counter)].live_producers > 0
  proved require are_tallied(tasks, queues.requests)
    and are_queued(tasks, counters, queues.requests)

  spec before = counters
  edit product = counters[Int(counter)]
  product.live_producers -= 1
  product.live = proof_only(product.live.without(task))
  if product.live_producers > 0 { return [] }

  // Whatever is still queued is beyond the final value, since advances took out the rest.
  drain(
    edit tasks,
    edit queues,
    counter,
    limit: Int.max_value(),
    decisive_for: :all_of,
    proof_only(before),
    proof_only(counters),
  )
}

// Ends a task, even one that's waiting, and closes each counter whose last producer it was. Returns
// the tasks whose waits can no longer be met. Those waits have failed, and their tasks are running.
pub fn Kernel.exit(edit self, task: TaskId) -> List<TaskId> fails Refusal {
  require Int(task) < @tasks.size
  claim never panics
  claim terminates
  claim fails == ((old self).status(task) is :exited)
  claim if succeeds { @status(task) is :exited } else { identical(self, old self) }
  claim if succeeds {
    failed_just_the_hopeless(old @tasks, @tasks, @counters, task, result)
  }

  if @status(task) is :exited { fail :not_running(task) }
  @tasks[task].status = :exited
  @queues.withdraw(task)

  var failed = List<TaskId>()
  for i in 0..@tasks[task].products.size {
    // A wait that one closed counter left hopeless stays so as more of them close.
    invariant failed_just_the_hopeless(old @tasks, @tasks, @counters, task, failed)
    invariant are_tallied(@tasks, @queues.requests)
    invariant are_queued(@tasks, @counters, @queues.requests)
    invariant are_enlisted(@tasks, @counters) and are_of_products(@releases, @tasks)
    invariant are_counted_but_for(
      @tasks,
      @counters,
      @releases,
      task,
      (old @tasks)[Int(task)].products.keys()[i..],
    )

    counter = @tasks[task].products.key_at(i)
    if is_released(@releases, task, counter) { continue }
    lost = retire(edit @tasks, edit @counters, edit @queues, task, counter)
    proof no_repeats_join(failed, lost)
    failed.append(lost)
  }

  failed
}

pub fn Kernel.add_sequencer(edit self) -> SequencerId {
  claim Int(result) == old @next_tickets.size and @tickets_taken(result) == 0

  sequencer = SequencerId(@next_tickets.size)
  @next_tickets.push(0)
  sequencer
}

// Returns the next ticket. The first is 0, so a ticket is also the count to wait for, on a counter
// that each holder advances when it's done.
pub fn Kernel.take_ticket(edit self, sequencer: SequencerId) -> Count {
  claim result == (old self).tickets_taken(sequencer)
  claim @next_tickets.size == old @next_tickets.size
  claim every i, ticket in old @next_tickets {
    @next_tickets[i] == if i == Int(sequencer) { ticket + 1 } else { ticket }
  }

  ticket = @next_tickets[sequencer]
  @next_tickets[sequencer] += 1
  ticket
}

pub fn Kernel.tickets_taken(self, sequencer: SequencerId) -> Count { @next_tickets[sequencer] }

// No counter fell, and each that was closed is still closed, at the same value.
spec fn counters_only_rose(before: [Counter], after: [Counter]) -> Bool {
  after.size >= before.size and every i, counter in before {
    if counter.live_producers == 0 {
      after[i].live_producers == 0 and after[i].value == counter.value
    } else {
      after[i].value >= counter.value
    }
  }
}

// The task is one of the counter's producers, and there are no other new ones.
spec fn has_enlisted(
  before: [Counter],
  after: [Counter],
  task: TaskId,
  counter: CounterId,
) -> Bool {
  after.size == before.size and every i, was in before {
    is_new = i == Int(counter) and not was.producers.has(task)
    after[i].value == was.value
      and after[i].producers == if is_new { was.producers + [task] } else { was.producers }
  }
}

spec fn has_no_repeats(ids: [TaskId]) -> Bool {
  every j, id in ids {
    every i in 0..j { ids[i] != id }
  }
}

// `woken` has no repeats, its tasks went from waiting to running, and no other status changed.
spec fn woke_once_each(before: [Task], after: [Task], woken: [TaskId]) -> Bool {
  after.size == before.size
    and has_no_repeats(woken)
    and (every id in woken { Int(id) < before.size })
    and every i, task in before {
      after[i].asked == task.asked
        and if is_among(i, woken) {
          task.status is :waiting(_) and after[i].status is :running
        } else {
          after[i].status == task.status
        }
    }
}

// Apart from the task that exited, `failed` has each one whose wait is now hopeless, once. Those
// are running, and every other task is as it was.
spec fn failed_just_the_hopeless(
  before: [Task],
  after: [Task],
  counters: [Counter],
  exited: TaskId,
  failed: [TaskId],
) -> Bool {
  after.size == before.size
    and has_no_repeats(failed)
    and (every id in failed { Int(id) < before.size })
    and every i, task in before {
      is_lost = i != Int(exited)
        and task.status is :waiting(mode)
        and is_hopeless(counters, mode, task.asked)
      is_among(i, failed) == is_lost
        and after[i].status
          == if i == Int(exited) { :exited } else if is_lost { :running } else { task.status }
    }
}

spec fn is_among(task: Int, ids: [TaskId]) -> Bool {
  any id in ids { Int(id) == task }
}

spec fn is_satisfied(counters: [Counter], mode: Mode, thresholds: [Threshold]) -> Bool {
  match mode {
    :all_of => every threshold in thresholds { has_reached(counters, threshold) }
    :any_of => any threshold in thresholds { has_reached(counters, threshold) }
  }
}

spec fn is_hopeless(counters: [Counter], mode: Mode, thresholds: [Threshold]) -> Bool {
  match mode {
    :all_of => any threshold in thresholds { has_ended_short(counters, threshold) }
    :any_of => every threshold in thresholds { has_ended_short(counters, threshold) }
  }
}

spec fn has_reached(counters: [Counter], threshold: Threshold) -> Bool {
  counters.get(Int(threshold.counter)) is some(counter) and threshold.count <= counter.value
}

spec fn has_ended_short(counters: [Counter], threshold: Threshold) -> Bool {
  counters.get(Int(threshold.counter)) is some(counter)
    and counter.live_producers == 0
    and counter.value < threshold.count
}

spec fn is_undecided(counters: [Counter], threshold: Threshold) -> Bool {
  not has_reached(counters, threshold) and not has_ended_short(counters, threshold)
}
