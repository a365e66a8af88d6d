import random

// Whether some feeds lead from one counter to another, found by going over them until none adds
// any.
fn is_fed_by(pairs: [(CounterId, CounterId)], fed: CounterId, source: CounterId) -> Bool {
  var reached = Set.of([source])
  for _ in pairs {
    for (input, output) in pairs {
      if reached.has(input) { reached.add(output) }
    }
  }

  reached.has(fed)
}

test "a circle is found exactly when the output already feeds the input" (seed: u64) {
  var rng = random.new(seed), feeds = Feeds(), pending = Feeds()
  var pairs = List<(CounterId, CounterId)>()
  counters = 1 + rng.below(20)
  for _ in 0..60 {
    input = CounterId(rng.below(counters))
    output = CounterId(rng.below(counters))
    is_circle = is_fed_by(pairs, input, source: output)
    expect feeds.would_circle(pending, input, output) == is_circle
    if is_circle { continue }

    pairs.push((input, output))
    if rng.below(3) == 0 { pending.add(input, output) } else { feeds.add(input, output) }
  }
}
