// Explains why a kernel's counters can't rise, and finds its circular waits. It can be asked at any
// time, even while other tasks are running.

pub module

import graph { Graph }
import ./kernel { CounterId, Kernel, TaskId, Threshold }

// Why a counter can't rise.
pub type Stall =
  | no_producer
  | producers_exited(List<TaskId>)        // It's closed, and none of them released it.
  | producers_done(List<FormerProducer>)  // It's closed, and at least one of them released it.
  | producers_waiting(List<TaskId>)       // This leaves out those that have released it or exited.

// One that didn't release its counter has exited.
pub data FormerProducer { task: TaskId, has_released: Bool }

// Returns none if one of the counter's producers is running, and hasn't released it.
pub fn stall(kernel: Kernel, counter: CounterId) -> Stall? {
  spec producers = kernel.producers(counter)
  claim match result {
    none => any task in producers {
      kernel.status(task) is :running and not kernel.has_released(task, counter)
    }
    some(:no_producer) => producers.is_empty()
    some(:producers_exited(tasks)) => tasks.size > 0
      and tasks == producers
      and every task in tasks {
        kernel.status(task) is :exited and not kernel.has_released(task, counter)
      }
    some(:producers_done(former)) => former.size == producers.size
      and (any each in former { each.has_released })
      and every i, each in former {
        each.task == producers[i]
          and each.has_released == kernel.has_released(each.task, counter)
          and (each.has_released or kernel.status(each.task) is :exited)
      }
    some(:producers_waiting(tasks)) => tasks.size > 0
      and (every task in tasks {
        producers.has(task)
          and kernel.status(task) is :waiting(_)
          and not kernel.has_released(task, counter)
      })
      and every task in producers {
        tasks.has(task) or kernel.status(task) is :exited or kernel.has_released(task, counter)
      }
  }

  if kernel.producers(counter).is_empty() { return :no_producer }
  if kernel.is_closed(counter) { return why_closed(kernel, counter) }
  live = live_producers(kernel, counter)
  if live.any(task => kernel.status(task) is :running) { none } else { :producers_waiting(live) }
}

fn why_closed(kernel: Kernel, counter: CounterId) -> Stall {
  producers = kernel.producers(counter)
  if not producers.any(task => kernel.has_released(task, counter)) {
    return :producers_exited(producers)
  }

  :producers_done(producers.map(task => FormerProducer {
    task,
    has_released: kernel.has_released(task, counter),
  }))
}

fn live_producers(kernel: Kernel, counter: CounterId) -> List<TaskId> {
  kernel.producers(counter)
    .filter(task => kernel.status(task) is not :exited and not kernel.has_released(task, counter))
}

// A task, and one of the thresholds that it waits for.
pub data Need { task: TaskId, threshold: Threshold }

// Tasks that all wait on each other, and whose waits can't be met by any task outside the group.
pub data CircularWait {
  tasks: List<TaskId>,  // In rising order.

  // One loop within the group. Each counter is produced by the next task, and the last by the
  // first.
  cycle: List<Need>,
}

// Returns the largest such groups, in order of their first tasks. A task that only waits behind a
// group isn't part of it.
//
// A cycle of waits isn't enough, since another producer or another choice in an `any_of` may break
// it. So this drops whatever has a way out of its cycles, and looks again until nothing does.
// That usually takes linear time, and for n thresholds and producers, at worst n times the square
// root of n.
pub fn circular_waits(kernel: Kernel) -> List<CircularWait> {
  var waits = WaitGraph(kernel)
  while waits.drop_escapes() { waits.regroup() }

  var members = Map<Int, List<TaskId>>()
  for node, group in waits.groups[..kernel.task_count()] {
    if group is some(label) { members.get_or_insert(label, []).push(TaskId(node)) }
  }

  members.map((_, tasks) => CircularWait { tasks, cycle: waits.cycle_from(kernel, tasks[0]) })
}

// The nodes are the tasks, and then the counters. A task leads to the counters that it waits for,
// and a counter to its live producers. Edges from task to task would take quadratic space when many
// tasks share a counter, as they do in a ticket lock.
type WaitGraph {
  edges: Graph,
  back_edges: Graph,
  needs_all: List<Bool>,  // For any other node, one successor is enough to let it go on.
  groups: List<Int?>,  // Nodes that are on cycles together share a label. The rest are dropped.
  edges_inside: List<Int> = [],  // During a pass, how many of a node's edges stay in its group.
}

fn counter_node(kernel: Kernel, counter: CounterId) -> Int { kernel.task_count() + Int(counter) }

fn WaitGraph.new(kernel: Kernel) -> WaitGraph {
  var edges = Graph(), needs_all = List<Bool>()
  for i in 0..kernel.task_count() {
    for threshold in kernel.awaited(TaskId(i)) {
      edges.add(counter_node(kernel, threshold.counter))
    }

    edges.end_node()
    needs_all.push(kernel.status(TaskId(i)) is :waiting(:all_of))
  }

  for i in 0..kernel.counter_count() {
    for task in live_producers(kernel, CounterId(i)) { edges.add(Int(task)) }
    edges.end_node()
    needs_all.push(false)
  }

  back_edges = edges.reversed()
  groups = edges.cycles()
  WaitGraph { edges, back_edges, needs_all, groups }
}

fn WaitGraph.are_together(self, a: Int, b: Int) -> Bool {
  @groups[a] is not none and @groups[a] == @groups[b]
}

// Whether a node could go on if everything outside its group did.
fn WaitGraph.can_escape(self, node: Int) -> Bool {
  needed_inside = if @needs_all[node] { 1 } else { @edges.successors(node).size }
  @groups[node] is not none and @edges_inside[node] < needed_inside
}

// Drops each node that can escape, and then those that could follow it. Returns whether there were
// any.
//
// A drop can cut off a pocket of its group, which is then a way out for the rest. `regroup` would
// find that too, but it would take a pass for each pocket in a row of them.
fn WaitGraph.drop_escapes(edit self) -> Bool {
  @edges_inside = List.filled_by(
    @groups.size,
    node => @edges.successors(node).count(next => @are_together(node, next)),
  )
  var suspects = List.filled_by(@groups.size, node => node).filter(node => @can_escape(node))
  if suspects.is_empty() { return false }

  var allowance = @edges.targets.size, unused_label = @groups.size
  while suspects.pop() is some(node) {
    if @can_escape(node) {
      @move([node], to: none, edit suspects)
    } else if @groups[node] is not none and @small_pocket(node, edit allowance) is some(pocket) {
      @move(pocket, to: unused_label, edit suspects)
      unused_label += 1
    }
  }

  true
}

// All that a node leads to within its group, or none if that's too much to search. A search follows
// at most the square root of the graph's edges, and takes them out of its pass's allowance. So a
// pass leaves a pocket to the next one only if it's large or many edges were cut, and neither can
// happen often.
fn WaitGraph.small_pocket(self, start: Int, edit allowance: Int) -> List<Int>? {
  floor = max(allowance - @edges.targets.size.isqrt(), 0)
  var pocket = Set.of([start]), searched = 0
  while searched < pocket.size {
    for next in @edges.successors(pocket.key_at(searched)) {
      if allowance == floor { return none }
      allowance -= 1
      if @are_together(start, next) { pocket.add(next) }
    }

    searched += 1
  }

  pocket.into_list()
}

// Takes some nodes out of the group that they share. Those that are left and led to them become
// suspects.
fn WaitGraph.move(edit self, nodes: [Int], to: Int?, edit suspects: List<Int>) {
  from = @groups[nodes[0]]
  for node in nodes { @groups[node] = to }
  for node in nodes {
    for previous in @back_edges.successors(node) {
      if @groups[previous] != from { continue }
      @edges_inside[previous] -= 1
      suspects.push(previous)
    }
  }
}

// Dropping nodes can split a group.
fn WaitGraph.regroup(edit self) {
  @groups = @edges.filter_edges((from, edge) => @are_together(from, edge.target)).cycles()
}

// Follows waits within a group until it comes to a task for the second time.
fn WaitGraph.cycle_from(self, kernel: Kernel, start: TaskId) -> List<Need> {
  var path = List<Need>(), positions = Map<TaskId, Int>(), task = start
  loop {
    if positions.get(task) is some(position) { return path.split_off(position) }
    positions[task] = path.size

    awaited = kernel.awaited(task)
    threshold = awaited.first_where(
      each => @are_together(Int(task), counter_node(kernel, each.counter))
    ) else panic("a task in a group waits for a counter in it")
    path.push(Need { task, threshold })
    task = TaskId(@edges.successors(counter_node(kernel, threshold.counter))[0])
  }
}
