// What the queues' claims mean, and the lemmas that their proofs use.
part of wait_queues

// The order of a queue. It's written apart from `is_before`, so that a slip in that is caught.
spec fn is_no_later(a: Entry, b: Entry) -> Bool { (a.count, a.arrival) <= (b.count, b.arrival) }

spec fn is_child(child: Int, parent: Int) -> Bool {
  parent * arity < child <= parent * arity + arity
}

spec fn is_ordered(heap: [Entry]) -> Bool {
  every parent, above in heap {
    every child, below in heap {
      if is_child(child, parent) { is_no_later(above, below) }
    }
  }
}

// The heap is in order apart from a hole, whose parent is no later than its children.
spec fn is_ordered_around(heap: [Entry], hole: Int) -> Bool {
  0 <= hole < heap.size and every parent, above in heap {
    every child, below in heap {
      if parent != hole
          and child != hole
          and (is_child(child, parent) or (is_child(child, hole) and is_child(hole, parent))) {
        is_no_later(above, below)
      }
    }
  }
}

// The entry is no later than the hole's children.
spec fn may_fill(heap: [Entry], hole: Int, entry: Entry) -> Bool {
  every child, below in heap {
    if is_child(child, hole) { is_no_later(entry, below) }
  }
}

proof fn top_is_first(heap: [Entry], position: Int) {
  require is_ordered(heap), 0 <= position < heap.size
  decreases position
  claim is_no_later(heap[0], heap[position])

  if position > 0 { top_is_first(heap, (position - 1) / arity) }
}

// What a link stands for. Its rank is its place among its task's requests, or among the spares.
spec data Role { task: TaskId, rank: Int, count: Int, arrival: Int, is_spare: Bool = false }

spec fn describes(link: Link, entry: Entry) -> Bool {
  link.role.task == entry.task
    and link.role.count == entry.count
    and link.role.arrival == entry.arrival
}

// A counter's entries and its links point at each other, apart from a hole in the heap and the
// loose link of the entry that will fill it.
spec fn is_indexed_around(
  heap: [Entry],
  links: [Link],
  counter: Int,
  hole: Int,
  loose: Int,
) -> Bool {
  (every position, entry in heap {
    if position != hole {
      entry.link != loose
        and entry.link < links.size
        and Int(links[entry.link].counter) == counter
        and links[entry.link].position is some(at)
        and at == position
        and describes(links[entry.link], entry)
    }
  })
    and every id, link in links {
      if id != loose and Int(link.counter) == counter and link.position is some(position) {
        position != hole and position < heap.size and heap[position].link == id
      }
    }
}

spec fn is_indexed(heap: [Entry], links: [Link], counter: Int) -> Bool {
  is_indexed_around(heap, links, counter, hole: -1, loose: -1)
}

spec fn are_indexed(queues: [Queue], links: [Link]) -> Bool {
  (every counter, queue in queues { is_indexed(queue.heap, links, counter) })
    and every link in links { link.position is none or Int(link.counter) < queues.size }
}

// Only the positions in one counter's queue changed, and only the loose link joined it or left it.
spec fn have_only_moved(before: [Link], after: [Link], counter: Int, loose: Int) -> Bool {
  after.size == before.size and every id, link in before {
    after[id].counter == link.counter
      and after[id].next == link.next
      and after[id].role == link.role
      and (Int(link.counter) == counter or after[id].position == link.position)
      and (id == loose or (after[id].position is none) == (link.position is none))
  }
}

// Each request has a link that stands for it, and each link that's in a queue has a request.
spec fn are_requested(links: [Link], requests: [List<Request>]) -> Bool {
  (every task, own in requests {
    every rank, request in own {
      0 <= request.link < links.size and stands_for(links[request.link], task, rank, request)
    }
  })
    and every id, link in links {
      if link.position is not none {
        Int(link.role.task) < requests.size
          and 0 <= link.role.rank < requests[Int(link.role.task)].size
          and requests[Int(link.role.task)][link.role.rank].link == id
      }
    }
}

spec fn stands_for(link: Link, task: Int, rank: Int, request: Request) -> Bool {
  not link.role.is_spare
    and Int(link.role.task) == task
    and link.role.rank == rank
    and link.counter == request.threshold.counter
    and link.role.count == request.threshold.count
    and link.role.arrival == request.arrival
    and (link.position is not none) == request.is_queued
}

// Each task's chain goes through the links of its requests, from the last to the first.
spec fn are_chained(chains: [LinkId?], links: [Link], requests: [List<Request>]) -> Bool {
  chains.size == requests.size and every task, own in requests {
    leads_to(chains[task], own, own.size) and every rank, request in own {
      0 <= request.link < links.size and leads_to(links[request.link].next, own, rank)
    }
  }
}

// `next` is the link of the request before the one with this rank.
spec fn leads_to(next: LinkId?, own: [Request], rank: Int) -> Bool {
  if next is some(id) { 0 < rank <= own.size and own[rank - 1].link == id } else { rank == 0 }
}

// The spare links are chained in the same way, and none is in a queue.
spec fn are_spare(first: LinkId?, links: [Link], spares: [Int]) -> Bool {
  leads_to_spare(first, spares, spares.size) and every rank, id in spares {
    0 <= id < links.size
      and links[id].role.is_spare
      and links[id].role.rank == rank
      and links[id].position is none
      and leads_to_spare(links[id].next, spares, rank)
  }
}

spec fn leads_to_spare(next: LinkId?, spares: [Int], rank: Int) -> Bool {
  if next is some(id) { 0 < rank <= spares.size and spares[rank - 1] == id } else { rank == 0 }
}
