import random

fn Moves.counters(self, lineup: Lineup) -> List<CounterId> {
  var counters = List<CounterId>(), previous: CounterId? = none
  while @place(lineup, previous).next is some(counter) {
    expect @place(lineup, counter).previous == previous
    expect previous is not some(earlier) or @rank(lineup, earlier) < @rank(lineup, counter)
    counters.push(counter)
    previous = counter
  }

  expect @place(lineup, none).previous == previous
  counters
}

// Most moves go to one spot, so that its gap runs out again and again.
test "a line has the same order as a plain list, and only keeps the moves that are applied" (
  seed: u64,
) {
  var rng = random.new(seed), lineup = Lineup(), settled = List<CounterId>()
  spot = rng.below(4)
  for _ in 0..20 {
    lineup.add_counter()
    settled.push(CounterId(settled.size))
    var moves = Moves(), line = copy settled
    for _ in 0..rng.below(60) {
      var moved = List<CounterId>()
      for _ in 0..min(rng.below(4), line.size) { moved.push(line.remove(rng.below(line.size))) }
      position = if rng.below(20) == 0 { rng.below(line.size + 1) } else { min(spot, line.size) }
      if rng.below(2) == 0 {
        moves.put_after(lineup, moved, line.get(position - 1))
      } else {
        moves.put_before(lineup, moved, line.get(position))
      }

      for counter in reverse moved { line.insert(position, counter) }
      expect moves.counters(lineup) == line
    }

    if rng.below(4) > 0 {
      lineup.apply(moves)
      settled = line
    }

    expect Moves().counters(lineup) == settled
  }
}
