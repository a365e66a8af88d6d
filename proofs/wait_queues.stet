// What the queues' claims mean, and the lemmas that their proofs use.
part of wait_queues

// The order of a queue. It's written apart from `is_before`, so that a slip in that is caught.
spec fn is_no_later(a: Entry, b: Entry) -> Bool { (a.count, a.arrival) <= (b.count, b.arrival) }

spec fn is_child(child: Int, parent: Int) -> Bool {
  parent * arity < child <= parent * arity + arity
}

spec fn is_ordered(heap: [Entry]) -> Bool {
  every parent, above in heap {
    every child, below in heap {
      if is_child(child, parent) { is_no_later(above, below) }
    }
  }
}

// The heap is in order apart from a hole, whose parent is no later than its children.
spec fn is_ordered_around(heap: [Entry], hole: Int) -> Bool {
  0 <= hole < heap.size and every parent, above in heap {
    every child, below in heap {
      if parent != hole
          and child != hole
          and (is_child(child, parent) or (is_child(child, hole) and is_child(hole, parent))) {
        is_no_later(above, below)
      }
    }
  }
}

// The entry is no later than the hole's children.
spec fn may_fill(heap: [Entry], hole: Int, entry: Entry) -> Bool {
  every child, below in heap {
    if is_child(child, hole) { is_no_later(entry, below) }
  }
}

proof fn top_is_first(heap: [Entry], position: Int) {
  require is_ordered(heap), 0 <= position < heap.size
  decreases position
  claim is_no_later(heap[0], heap[position])

  if position > 0 { top_is_first(heap, (position - 1) / arity) }
}
