import random

// Whether some feeds lead from one counter to another, found by going over them until none adds
// any.
fn is_fed_by(pairs: [(CounterId, CounterId)], fed: CounterId, source: CounterId) -> Bool {
  var reached = Set.of([source])
  for _ in pairs {
    for (input, output) in pairs {
      if reached.has(input) { reached.add(output) }
    }
  }

  reached.has(fed)
}

// Each draft has a few loops, and some drafts are dropped, as a refused script's is.
test "a circle is found exactly when an output already feeds the input" (seed: u64) {
  var rng = random.new(seed), feeds = Feeds(), accepted = List<(CounterId, CounterId)>()
  most_counters = 1 + rng.below(20)
  var counters = 0
  for _ in 0..30 {
    for _ in 0..min(1 + rng.below(4), most_counters - counters) {
      feeds.add_counter()
      counters += 1
    }

    var draft = Draft(feeds), pairs = copy accepted
    for _ in 0..1 + rng.below(4) {
      input = CounterId(rng.below(counters))
      size = rng.below(3)
      outputs = List.filled_by(size, _ => CounterId(rng.below(counters)))
      if outputs.any(output => is_fed_by(pairs, input, source: output)) {
        expect draft.add_loop(input, outputs) fails Circle {}
      } else {
        expect draft.add_loop(input, outputs) succeeds
        pairs.append(outputs.map(output => (input, output)))
      }

      expect pairs.all(((from, to)) => draft.rank(from) < draft.rank(to))
    }

    if rng.below(3) > 0 {
      feeds.accept(draft.into_changes())
      accepted = pairs
    }
  }
}
