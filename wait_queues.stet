// The thresholds that tasks are waiting for, in one ordered queue for each counter.
//
// A queue is a heap, ordered by count and then by arrival, so an advance looks at the entries that
// it satisfies and at one more. Each entry also has a link, which knows where the entry is now. A
// task's links are chained together, so a wait that ends can leave its other queues with no search.

part proofs/wait_queues

import ./kernel { CounterId, TaskId, Threshold }

// Four children to a node make a heap half as deep as two do, and they're side by side in memory.
const arity = 4

type LinkId = u32

type Entry { count: Int, arrival: Int, task: TaskId, link: LinkId }

type Link {
  counter: CounterId,
  position: u32?,  // This is none once the entry has left its queue.
  next: LinkId?,   // The task's previous link, or for a spare link, the next spare one.
}

pub type WaitQueues {
  heaps: SideTable<CounterId, List<Entry>> = SideTable.new(),
  chains: SideTable<TaskId, LinkId?> = SideTable.new(),
  links: List<Link> = [],
  first_spare: LinkId? = none,
  arrivals: Int = 0,
}
  claim every heap in @heaps.items { is_ordered(heap) }

pub fn WaitQueues.new() -> WaitQueues { WaitQueues {} }

pub fn WaitQueues.add_counter(edit self) { @heaps.push([]) }

pub fn WaitQueues.add_task(edit self) { @chains.push(none) }

pub fn WaitQueues.enqueue(edit self, task: TaskId, threshold: Threshold) {
  link = @store_link(Link { counter: threshold.counter, position: none, next: @chains[task] })
  @chains[task] = link
  entry = Entry { count: threshold.count, arrival: @arrivals, task, link }
  @arrivals += 1

  edit heap = @heaps[threshold.counter]
  heap.push(entry)
  sift_up(edit heap, edit @links, heap.size - 1, entry)
}

fn WaitQueues.store_link(edit self, link: Link) -> LinkId {
  spare = @first_spare else {
    @links.push(link)
    return u32(@links.size - 1)
  }

  @first_spare = @links[spare].next
  @links[spare] = link
  spare
}

// Removes the first entry of a counter's queue if its count is at most `limit`, and returns its
// task.
pub fn WaitQueues.pop_up_to(edit self, counter: CounterId, limit: Int) -> TaskId? {
  spec before = (old @heaps)[counter]
  claim (result is none) == every entry in before { entry.count > limit }
  claim if result is some(task) {
    before[0].task == task and every entry in before { is_no_later(before[0], entry) }
  }

  edit heap = @heaps[counter]
  prove every position, entry in heap { is_no_later(heap[0], entry) } by {
    top_is_first(heap, position)
  }

  if heap.is_empty() or heap[0].count > limit { return none }
  task = heap[0].task
  remove(edit heap, edit @links, 0)
  task
}

// Takes a task out of every queue that it's still in. Call it whenever a wait ends, since it also
// frees the links of the entries that were popped.
pub fn WaitQueues.withdraw(edit self, task: TaskId) {
  var next = @chains[task].take()
  while next is some(id) {
    link = @links[id]
    if link.position is some(position) { remove(edit @heaps[link.counter], edit @links, position) }
    next = link.next
    @links[id].next = @first_spare
    @first_spare = id
  }
}

// The thresholds that a task is still queued for, in the order that they were given.
pub fn WaitQueues.queued_for(self, task: TaskId) -> List<Threshold> {
  var thresholds = List<Threshold>(), next = @chains[task]
  while next is some(id) {
    link = @links[id]
    if link.position is some(position) {
      thresholds.push(Threshold {
        counter: link.counter,
        count: @heaps[link.counter][position].count,
      })
    }

    next = link.next
  }

  thresholds.reverse()
  thresholds
}

fn Entry.is_before(self, other: Entry) -> Bool {
  @count < other.count or (@count == other.count and @arrival < other.arrival)
}

fn remove(edit heap: List<Entry>, edit links: List<Link>, position: Int) {
  proved require is_ordered(heap)
  claim is_ordered(heap)

  links[heap[position].link].position = none
  last = heap.pop() else panic("the heap has an entry at this position")
  if position == heap.size { return }

  // The last entry nearly always belongs at the bottom, so the hole goes all the way down first.
  // That also covers an entry that belongs above `position`.
  hole = sink_hole(edit heap, edit links, position)
  sift_up(edit heap, edit links, hole, last)
}

// Moves the earliest child into a hole until the hole has no children, and returns where it is.
fn sink_hole(edit heap: [Entry], edit links: List<Link>, start: Int) -> Int {
  proved require is_ordered_around(heap, start)
  claim is_ordered_around(heap, result) and result * arity + 1 >= heap.size

  var hole = start
  while hole * arity + 1 < heap.size {
    invariant is_ordered_around(heap, hole)

    first_child = hole * arity + 1
    var earliest = first_child
    for child in first_child + 1..min(first_child + arity, heap.size) {
      invariant first_child <= earliest < child
      invariant every other in first_child..child { is_no_later(heap[earliest], heap[other]) }

      if heap[child].is_before(heap[earliest]) { earliest = child }
    }

    place(edit heap, edit links, hole, heap[earliest])
    hole = earliest
  }

  hole
}

// Puts an entry in a hole, or as far above it as it belongs.
fn sift_up(edit heap: [Entry], edit links: List<Link>, start: Int, entry: Entry) {
  proved require is_ordered_around(heap, start) and may_fill(heap, start, entry)
  claim is_ordered(heap)

  var hole = start
  while hole > 0 {
    invariant is_ordered_around(heap, hole) and may_fill(heap, hole, entry)

    parent = (hole - 1) / arity
    if not entry.is_before(heap[parent]) { break }
    place(edit heap, edit links, hole, heap[parent])
    hole = parent
  }

  place(edit heap, edit links, hole, entry)
}

fn place(edit heap: [Entry], edit links: List<Link>, position: Int, entry: Entry) {
  heap[position] = entry
  links[entry.link].position = u32(position)
}
