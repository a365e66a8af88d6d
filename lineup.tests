import random

fn Draft.counters(self) -> List<CounterId> {
  var counters = List<CounterId>(), previous: CounterId? = none
  while @place(previous).next is some(counter) {
    expect @place(counter).previous == previous
    expect previous is not some(earlier) or @rank(earlier) < @rank(counter)
    counters.push(counter)
    previous = counter
  }

  expect @place(none).previous == previous
  counters
}

// Most moves go to one spot, so that its gap runs out again and again.
test "a line has the same order as a plain list, and only keeps the moves that are accepted" (
  seed: u64,
) {
  var rng = random.new(seed), feeds = Feeds(), settled = List<CounterId>()
  spot = rng.below(4)
  for _ in 0..20 {
    feeds.add_counter()
    settled.push(CounterId(settled.size))
    var draft = Draft(feeds), line = copy settled
    for _ in 0..rng.below(60) {
      var moved = List<CounterId>()
      for _ in 0..min(rng.below(4), line.size) { moved.push(line.remove(rng.below(line.size))) }
      position = if rng.below(20) == 0 { rng.below(line.size + 1) } else { min(spot, line.size) }
      if rng.below(2) == 0 {
        draft.put_after(moved, line.get(position - 1))
      } else {
        draft.put_before(moved, line.get(position))
      }

      for counter in reverse moved { line.insert(position, counter) }
      expect draft.counters() == line
    }

    if rng.below(4) > 0 {
      feeds.accept(draft.into_changes())
      settled = line
    }

    expect Draft(feeds).counters() == settled
  }
}
