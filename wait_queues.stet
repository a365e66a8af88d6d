// The thresholds that tasks are waiting for, in one ordered queue for each counter.
//
// A queue is a heap, ordered by count and then by arrival, so an advance looks at the entries that
// it satisfies and at one more. Each entry also has a link, which knows where the entry is now. A
// task's links are chained together, so a wait that ends can leave its other queues with no search.

part proofs/wait_queues

import ./kernel { CounterId, TaskId, Threshold }

// Four children to a node make a heap half as deep as two do, and they're side by side in memory.
const arity = 4

type LinkId = u32

type Entry { count: Int, arrival: Int, task: TaskId, link: LinkId }

// `peak` is the heap's largest size since it was last trimmed, which stands for the room that it
// has.
type Queue { heap: List<Entry> = [], peak: Size = 0 }

// A queue this short keeps its room, so that a few waiters can come and go without allocating.
const untrimmed_size = 8

// Gives back a queue's spare room once three quarters of it are empty. A counter lasts as long as
// its kernel, and would otherwise keep room for its largest crowd.
fn Queue.trim(edit self) {
  claim @heap == old @heap

  if @peak <= untrimmed_size or @heap.size > @peak / 4 { return }
  @heap.shrink_to_fit()
  @peak = @heap.size
}

type Link {
  counter: CounterId,
  position: u32?,  // This is none once the entry has left its queue.
  next: LinkId?,   // The task's previous link, or for a spare link, the next spare one.
  role: ProofOnly<Role>,
}

// What proofs know of a threshold that was enqueued. It's no longer queued once it's been popped.
pub spec data Request { threshold: Threshold, arrival: Int, is_queued: Bool, link: Int }

pub spec fn Request.is_due(self, counter: CounterId, limit: Int) -> Bool {
  @is_queued and @threshold.counter == counter and @threshold.count <= limit
}

pub type WaitQueues {
  queues: SideTable<CounterId, Queue> = SideTable.new(),
  chains: SideTable<TaskId, LinkId?> = SideTable.new(),
  links: List<Link> = [],
  first_spare: LinkId? = none,
  arrivals: Int = 0,

  // Each task's requests since it last withdrew, in order. The claims are all in terms of these.
  pub readonly requests: ProofOnly<List<List<Request>>> = proof_only([]),
  spares: ProofOnly<List<Int>> = proof_only([]),
}
  claim every queue in @queues.items { is_ordered(queue.heap) }
  claim are_indexed(@queues.items, @links)
  claim are_requested(@links, @requests)
  claim are_chained(@chains.items, @links, @requests)
  claim are_spare(@first_spare, @links, @spares)
  claim every own in @requests {
    every request in own { request.arrival < @arrivals }
  }

pub spec fn WaitQueues.counter_count(self) -> Int { @queues.items.size }

pub fn WaitQueues.new() -> WaitQueues {
  claim result.requests.size == 0

  WaitQueues {}
}

pub fn WaitQueues.add_counter(edit self) {
  claim @requests == old @requests and @counter_count() == (old self).counter_count() + 1

  @queues.push(Queue {})
}

pub fn WaitQueues.add_task(edit self) {
  claim @requests == old @requests + [[]]

  @chains.push(none)
  @requests = proof_only(@requests + [[]])
}

pub fn WaitQueues.enqueue(edit self, task: TaskId, threshold: Threshold) {
  claim are_same_but_for(task, old @requests, @requests)
  claim @requests[Int(task)].last() is some(added)
    and @requests[Int(task)] == (old @requests)[Int(task)] + [added]
    and added.threshold == threshold
    and added.is_queued
    and every own in old @requests {
      every other in own { other.arrival < added.arrival }
    }

  link = @store_link(Link {
    counter: threshold.counter,
    position: none,
    next: @chains[task],
    role: proof_only(
      Role { task, rank: @requests[Int(task)].size, count: threshold.count, arrival: @arrivals }
    ),
  })

  @chains[task] = link
  spec request = Request { threshold, arrival: @arrivals, is_queued: true, link }
  @requests = proof_only(@requests.with_item_at(Int(task), @requests[Int(task)] + [request]))
  entry = Entry { count: threshold.count, arrival: @arrivals, task, link }
  @arrivals += 1

  edit queue = @queues[threshold.counter]
  queue.heap.push(entry)
  queue.peak = max(queue.peak, queue.heap.size)
  sift_up(edit queue.heap, edit @links, queue.heap.size - 1, entry)
}

fn WaitQueues.store_link(edit self, link: Link) -> LinkId {
  proved require link.position is none and not link.role.is_spare
  claim result == old @links.size or (old @links)[result].role.is_spare
  claim @links
    == if result == old @links.size {
      old @links + [link]
    } else {
      (old @links).with_item_at(result, link)
    }

  spare = @first_spare else {
    @links.push(link)
    return u32(@links.size - 1)
  }

  @first_spare = @links[spare].next
  @links[spare] = link
  @spares = proof_only(@spares[..@spares.size - 1])
  spare
}

// Removes the first entry of a counter's queue if its count is at most `limit`, and returns its
// task.
pub fn WaitQueues.pop_up_to(edit self, counter: CounterId, limit: Int) -> TaskId? {
  proved require Int(counter) < @counter_count()
  claim never panics
  claim if result is some(task) {
    are_same_but_for(task, old @requests, @requests)
      and any rank, request in (old @requests)[Int(task)] {
        request.is_due(counter, limit)
          and is_first_in_line(old @requests, request)
          and @requests[Int(task)] == popped((old @requests)[Int(task)], rank)
      }
  } else {
    @requests == old @requests and every own in @requests {
      every request in own { not request.is_due(counter, limit) }
    }
  }

  edit heap = @queues[counter].heap
  prove every position, entry in heap { is_no_later(heap[0], entry) } by {
    top_is_first(heap, position)
  }

  if heap.is_empty() or heap[0].count > limit { return none }
  task = heap[0].task
  spec rank = @links[heap[0].link].role.rank
  remove(edit heap, edit @links, 0)
  @queues[counter].trim()
  @requests = proof_only(@requests.with_item_at(Int(task), popped(@requests[Int(task)], rank)))
  task
}

// Takes a task out of every queue that it's still in. Call it whenever a wait ends, since it also
// frees the links of the entries that were popped.
pub fn WaitQueues.withdraw(edit self, task: TaskId) {
  proved require Int(task) < @requests.size
  claim never panics
  claim are_same_but_for(task, old @requests, @requests) and @requests[Int(task)].size == 0

  var next = @chains[task].take()
  while next is some(id) {
    invariant are_indexed(@queues.items, @links)
    invariant are_requested(@links, @requests)
    invariant are_chained(@chains.items.with_item_at(Int(task), next), @links, @requests)
    invariant are_spare(@first_spare, @links, @spares)
    decreases @requests[Int(task)].size

    link = @links[id]
    if link.position is some(position) {
      remove(edit @queues[link.counter].heap, edit @links, position)
      @queues[link.counter].trim()
    }

    next = link.next
    @links[id].next = @first_spare
    @links[id].role = proof_only(Role { ..link.role, rank: @spares.size, is_spare: true })
    @first_spare = id
    @spares = proof_only(@spares + [Int(id)])
    spec own = @requests[Int(task)]
    @requests = proof_only(@requests.with_item_at(Int(task), own[..own.size - 1]))
  }
}

// The thresholds that a task is still queued for, in the order that they were given.
pub fn WaitQueues.queued_for(self, task: TaskId) -> List<Threshold> {
  spec own = @requests[Int(task)]
  claim result == still_queued(own)

  var thresholds = List<Threshold>(), next = @chains[task]
  spec var rank = own.size
  while next is some(id) {
    invariant 0 <= rank <= own.size and leads_to(next, own, rank)
    invariant still_queued(own) == still_queued(own[..rank]) + thresholds.reversed()

    link = @links[id]
    if link.position is some(position) {
      thresholds.push(Threshold {
        counter: link.counter,
        count: @queues[link.counter].heap[position].count,
      })
    }

    next = link.next
    spec rank -= 1
  }

  thresholds.reverse()
  thresholds
}

fn Entry.is_before(self, other: Entry) -> Bool {
  @count < other.count or (@count == other.count and @arrival < other.arrival)
}

fn remove(edit heap: List<Entry>, edit links: List<Link>, position: Int) {
  spec id = (old heap)[position].link
  spec counter = Int((old links)[id].counter)
  proved require 0 <= position < heap.size and id < links.size
  proved require is_ordered(heap) and is_indexed(heap, links, counter)
  claim never panics
  claim is_ordered(heap) and is_indexed(heap, links, counter)
  claim have_only_moved(old links, links, counter, id) and links[id].position is none

  // So every position fits in a link.
  prove links[heap[heap.size - 1].link].position is some(at) and at == heap.size - 1
  links[heap[position].link].position = none
  last = heap.pop() else panic("the heap has an entry at this position")
  if position == heap.size { return }

  // The last entry nearly always belongs at the bottom, so the hole goes all the way down first.
  // That also covers an entry that belongs above `position`.
  hole = sink_hole(edit heap, edit links, position, proof_only(last.link))
  sift_up(edit heap, edit links, hole, last)
}

// Moves the earliest child into a hole until the hole has no children, and returns where it is.
// `loose` is the link of the entry that will fill it.
fn sink_hole(
  edit heap: [Entry],
  edit links: List<Link>,
  start: Int,
  loose: ProofOnly<LinkId>,
) -> Int {
  spec counter = Int((old links)[loose].counter)
  proved require is_ordered_around(heap, start) and loose < links.size
  proved require is_indexed_around(heap, links, counter, start, loose)
  claim is_indexed_around(heap, links, counter, result, loose)
  claim have_only_moved(old links, links, counter, loose)
  claim is_ordered_around(heap, result) and result * arity + 1 >= heap.size

  var hole = start
  while hole * arity + 1 < heap.size {
    // The earliest child is no later than its siblings, so it can be their parent.
    invariant is_ordered_around(heap, hole)
    invariant is_indexed_around(heap, links, counter, hole, loose)

    first_child = hole * arity + 1
    var earliest = first_child
    for child in first_child + 1..min(first_child + arity, heap.size) {
      invariant first_child <= earliest < child
      invariant every other in first_child..child { is_no_later(heap[earliest], heap[other]) }

      if heap[child].is_before(heap[earliest]) { earliest = child }
    }

    place(edit heap, edit links, hole, heap[earliest])
    hole = earliest
  }

  hole
}

// Puts an entry in a hole, or as far above it as it belongs.
fn sift_up(edit heap: [Entry], edit links: List<Link>, start: Int, entry: Entry) {
  spec counter = Int((old links)[entry.link].counter)
  proved require is_ordered_around(heap, start) and may_fill(heap, start, entry)
  proved require entry.link < links.size and describes(links[entry.link], entry)
  proved require is_indexed_around(heap, links, counter, start, entry.link)
  claim is_ordered(heap) and is_indexed(heap, links, counter)
  claim have_only_moved(old links, links, counter, entry.link)
  claim links[entry.link].position is not none

  var hole = start
  while hole > 0 {
    invariant is_ordered_around(heap, hole) and may_fill(heap, hole, entry)
    invariant is_indexed_around(heap, links, counter, hole, entry.link)
    invariant have_only_moved(old links, links, counter, entry.link)

    parent = (hole - 1) / arity
    if not entry.is_before(heap[parent]) { break }
    place(edit heap, edit links, hole, heap[parent])
    hole = parent
  }

  place(edit heap, edit links, hole, entry)
}

fn place(edit heap: [Entry], edit links: List<Link>, position: Int, entry: Entry) {
  heap[position] = entry
  links[entry.link].position = u32(position)
}

// Only this task's requests may differ.
pub spec fn are_same_but_for(
  task: TaskId,
  before: [List<Request>],
  after: [List<Request>],
) -> Bool {
  Int(task) < before.size
    and after.size == before.size
    and every other, own in before { other == Int(task) or after[other] == own }
}

pub spec fn still_queued(own: [Request]) -> [Threshold] {
  own.filter(request => request.is_queued).map(request => request.threshold)
}

pub spec fn popped(own: [Request], rank: Int) -> [Request] {
  require 0 <= rank < own.size

  own.with_item_at(rank, Request { ..own[rank], is_queued: false })
}

// Nothing in its counter's queue has a lower count, or has the same count and arrived earlier.
pub spec fn is_first_in_line(requests: [List<Request>], first: Request) -> Bool {
  every own in requests {
    every other in own {
      if other.is_queued and other.threshold.counter == first.threshold.counter {
        (first.threshold.count, first.arrival) <= (other.threshold.count, other.arrival)
      }
    }
  }
}
