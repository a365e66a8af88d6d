// Which counters feed which. One feeds another if a stream loop reads the first, and its body
// advances the second. Every run ends so long as no counter feeds itself, even through others.

import ./kernel { CounterId }

type Links = Map<CounterId, Set<CounterId>>

pub type Feeds { downstream: Links = Map(), upstream: Links = Map() }

pub fn Feeds.new() -> Feeds { Feeds {} }

pub fn Feeds.add(edit self, input: CounterId, output: CounterId) {
  @downstream.get_or_insert(input, Set()).add(output)
  @upstream.get_or_insert(output, Set()).add(input)
}

fn Feeds.has(self, input: CounterId, output: CounterId) -> Bool {
  @downstream.get(input) is some(outputs) and outputs.has(output)
}

// Whether one more feed would close a circle, together with these and the `pending` ones, which
// have none.
//
// Searching one way would take quadratic time for a pipeline that's built from its other end. So
// this searches both ways, further each time, until either search is done.
pub fn Feeds.would_circle(self, pending: Feeds, input: CounterId, output: CounterId) -> Bool {
  if input == output { return true }
  if @has(input, output) or pending.has(input, output) { return false }

  var allowance = 1
  loop {
    answer = leads_to(@downstream, pending.downstream, output, input, allowance)
      else leads_to(@upstream, pending.upstream, input, output, allowance)
    if answer is some(is_circle) { return is_circle }
    allowance *= 2
  }
}

// Returns none if it would have to follow more than `allowance` links to tell.
fn leads_to(
  links: Links,
  more_links: Links,
  start: CounterId,
  goal: CounterId,
  allowance: Int,
) -> Bool? {
  var reached = Set.of([start]), searched = 0, followed = 0
  while searched < reached.size {
    counter = reached.key_at(searched)
    for found in [links.get(counter), more_links.get(counter)] {
      neighbors = found else continue
      for next in neighbors {
        if next == goal { return true }
        if followed == allowance { return none }
        followed += 1
        reached.add(next)
      }
    }

    searched += 1
  }

  false
}
