// Which counters feed which. One feeds another if a stream loop reads the first, and its body
// advances the second. Every run ends so long as no counter feeds itself, even through others.
//
// The counters are kept in a line, each before all that it feeds. So a new feed that goes along the
// line can't close a circle, and only one that goes against it needs a search.

import ./kernel { CounterId }
import ./lineup { Lineup, Moves, Rank }

type Direction = downstream | upstream

type Links {
  downstream: Map<CounterId, Set<CounterId>> = Map(),
  upstream: Map<CounterId, Set<CounterId>> = Map(),
}

fn Links.add(edit self, input: CounterId, output: CounterId) {
  @downstream.get_or_insert(input, Set()).add(output)
  @upstream.get_or_insert(output, Set()).add(input)
}

fn Links.neighbors(self, counter: CounterId, direction: Direction) -> read Set<CounterId>? {
  if direction == :downstream { @downstream.get(counter) } else { @upstream.get(counter) }
}

pub type Feeds { links: Links = Links {}, lineup: Lineup = Lineup() }

// What one script would add to a plan's feeds, if it's accepted.
pub type Draft { links: Links = Links {}, moves: Moves = Moves() }

pub fn Feeds.new() -> Feeds { Feeds {} }

pub fn Draft.new() -> Draft { Draft {} }

pub fn Feeds.add_counter(edit self) { @lineup.add_counter() }

// The feeds must not have changed since the draft was begun.
pub fn Feeds.accept(edit self, draft: Draft) {
  @lineup.apply(draft.moves)
  for input, outputs in draft.links.downstream {
    for output in outputs { @links.add(input, output) }
  }
}

// Adds a stream loop's feeds to the draft. Returns false instead if they'd close a circle.
pub fn Draft.add_loop(edit self, feeds: Feeds, input: CounterId, outputs: [CounterId]) -> Bool {
  if outputs.has(input) { return false }
  input_rank = @rank(feeds, input)
  early = outputs.filter(output => @rank(feeds, output) < input_rank)
  if early.size > 0 and not @reorder(feeds, input, early) { return false }
  for output in outputs { @links.add(input, output) }
  true
}

fn Draft.rank(self, feeds: Feeds, counter: CounterId) -> Rank { @moves.rank(feeds.lineup, counter) }

// Moves counters until the input is before the outputs, or returns false if one of them feeds it.
//
// It searches downstream from the outputs and upstream from the input, each in the line's order,
// until the two meet, pass each other, or one runs out. The side that will have followed fewer
// links goes next. So a search that follows n links puts about n² pairs of links on a common path
// for the first time, and all the searches for m links follow at most about m√m. This is the
// two-way search of Haeupler, Kavitha, Mathew, Sen and Tarjan.
fn Draft.reorder(edit self, feeds: Feeds, input: CounterId, outputs: [CounterId]) -> Bool {
  var down = Search { direction: :downstream }, up = Search { direction: :upstream }
  for output in outputs { down.reach(feeds, self, output) }
  up.reach(feeds, self, input)
  while down.next() is some(low)
      and up.next() is some(high)
      and @rank(feeds, low) < @rank(feeds, high) {
    has_met = if down.cost_with(feeds, self, low) <= up.cost_with(feeds, self, high) {
      down.visit_next(feeds, self, other: up)
    } else {
      up.visit_next(feeds, self, other: down)
    }

    if has_met { return false }
  }

  // Each side goes as far as it can, which makes it less likely to be in a later feed's way.
  @moves.put_after(feeds.lineup, up.visited.reversed(), up.next())
  @moves.put_before(feeds.lineup, down.visited, down.next())
  true
}

// One side of a search.
type Search {
  direction: Direction,
  reached: Set<CounterId> = Set(),
  frontier: Heap<Reached> = Heap(),  // Those that are reached, but not yet visited.
  visited: List<CounterId> = [],
  cost: Int = 0,  // How many counters it has visited, and links it has followed.
}

// The distance rises in the search's direction.
type Reached { counter: CounterId, distance: Rank }

fn is_nearer(a: Reached, b: Reached) -> Bool { a.distance < b.distance }

fn Search.next(self) -> CounterId? { @frontier.peek()?.counter }

fn Search.reach(edit self, feeds: Feeds, draft: Draft, counter: CounterId) {
  if not @reached.add(counter) { return }
  rank = draft.rank(feeds, counter)
  @frontier.push(
    Reached { counter, distance: if @direction == :downstream { rank } else { -rank } },
    is_nearer,
  )
}

fn Search.cost_with(self, feeds: Feeds, draft: Draft, counter: CounterId) -> Int {
  settled = feeds.links.neighbors(counter, @direction)?.size else 0
  drafted = draft.links.neighbors(counter, @direction)?.size else 0
  @cost + 1 + settled + drafted
}

// Returns whether it met the other side.
fn Search.visit_next(edit self, feeds: Feeds, draft: Draft, other: Search) -> Bool {
  counter = @frontier.pop(is_nearer)?.counter else panic("the search hasn't run out")
  @cost = @cost_with(feeds, draft, counter)
  @visited.push(counter)
  @follow(feeds.links, counter, feeds, draft, other)
    or @follow(draft.links, counter, feeds, draft, other)
}

fn Search.follow(
  edit self,
  links: Links,
  counter: CounterId,
  feeds: Feeds,
  draft: Draft,
  other: Search,
) -> Bool {
  neighbors = links.neighbors(counter, @direction) else return false
  for neighbor in neighbors {
    if other.reached.has(neighbor) { return true }
    @reach(feeds, draft, neighbor)
  }

  false
}
