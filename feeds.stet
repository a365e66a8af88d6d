// Which counters feed which. One feeds another if a stream loop reads the first, and its body
// advances the second. Every run ends so long as no counter feeds itself, even through others.
//
// The counters are kept in a line, each before all that it feeds. So a new feed that goes along the
// line can't close a circle, and only one that goes against it needs a search.

part lineup

import ./kernel { CounterId }

type Direction = downstream | upstream

type Links {
  downstream: Map<CounterId, Set<CounterId>> = Map(),
  upstream: Map<CounterId, Set<CounterId>> = Map(),
}

fn Links.add(edit self, input: CounterId, output: CounterId) {
  @downstream.get_or_insert(input, Set()).add(output)
  @upstream.get_or_insert(output, Set()).add(input)
}

fn Links.neighbors(self, counter: CounterId, direction: Direction) -> read Set<CounterId>? {
  if direction == :downstream { @downstream.get(counter) } else { @upstream.get(counter) }
}

// The feeds of the scripts that a plan has accepted.
pub type Feeds { links: Links = Links {}, lineup: Lineup = Lineup {} }

// The links that one script would add, and the new places of the counters that it would move.
pub type Changes { links: Links = Links {}, places: Map<CounterId?, Place> = Map() }

// The feeds as they would be with one more script. A draft only reads what's settled, so a script
// that's refused changes nothing.
pub type Draft { settled: read Feeds, changes: Changes = Changes {} }

// Some feeds would lead from a counter back to itself.
pub data Circle {}

pub fn Feeds.new() -> Feeds { Feeds {} }

pub fn Feeds.add_counter(edit self) { @lineup.add_counter() }

// The feeds must not have changed since the changes were drafted.
pub fn Feeds.accept(edit self, changes: Changes) {
  for counter, place in changes.places { @lineup.place(counter) = place }
  for input, outputs in changes.links.downstream {
    for output in outputs { @links.add(input, output) }
  }
}

pub fn Changes.new() -> Changes { Changes {} }

pub fn Draft.new(settled: Feeds) -> Draft { Draft { settled } }

pub fn Draft.into_changes(take self) -> Changes { take @changes }

// Adds a stream loop's feeds. If they'd close a circle, the draft is left as it was.
pub fn Draft.add_loop(edit self, input: CounterId, outputs: [CounterId]) fails Circle {
  if outputs.has(input) { fail Circle {} }
  input_rank = @rank(input)
  early = outputs.filter(output => @rank(output) < input_rank)
  if early.size > 0 { @reorder(input, early) }
  for output in outputs { @changes.links.add(input, output) }
}

fn Draft.neighbor_count(self, counter: CounterId, direction: Direction) -> Int {
  settled = @settled.links.neighbors(counter, direction)?.size else 0
  added = @changes.links.neighbors(counter, direction)?.size else 0
  settled + added
}

fn Draft.for_each_neighbor<E>(
  self,
  counter: CounterId,
  direction: Direction,
  visit: fn(CounterId) fails E,
) fails E {
  if @settled.links.neighbors(counter, direction) is some(settled) {
    for neighbor in settled { visit(neighbor) }
  }

  if @changes.links.neighbors(counter, direction) is some(added) {
    for neighbor in added { visit(neighbor) }
  }
}

// Moves counters until the input is before the outputs, or fails if one of them feeds it.
//
// It searches downstream from the outputs and upstream from the input, each in the line's order,
// until the two meet, pass each other, or one runs out. The side that will have followed fewer
// links goes next. So a search that follows n links puts about n² pairs of links on a common path
// for the first time, and all the searches for m links follow at most about m√m. This is the
// two-way search of Haeupler, Kavitha, Mathew, Sen and Tarjan.
fn Draft.reorder(edit self, input: CounterId, outputs: [CounterId]) fails Circle {
  var down = Search { direction: :downstream }, up = Search { direction: :upstream }
  for output in outputs { down.reach(self, output) }
  up.reach(self, input)
  while down.next() is some(low) and up.next() is some(high) and @rank(low) < @rank(high) {
    if down.cost_with(self, low) <= up.cost_with(self, high) {
      down.visit_next(self, other: up)
    } else {
      up.visit_next(self, other: down)
    }
  }

  // Each side goes as far as it can, which makes it less likely to be in a later feed's way.
  @put_after(up.visited.reversed(), up.next())
  @put_before(down.visited, down.next())
}

// One side of a search.
type Search {
  direction: Direction,
  reached: Set<CounterId> = Set(),
  frontier: Heap<Reached> = Heap(),  // Those that are reached, but not yet visited.
  visited: List<CounterId> = [],
  cost: Int = 0,  // How many counters it has visited, and links it has followed.
}

// The distance rises in the search's direction.
type Reached { counter: CounterId, distance: Rank }

fn is_nearer(a: Reached, b: Reached) -> Bool { a.distance < b.distance }

fn Search.next(self) -> CounterId? { @frontier.peek()?.counter }

fn Search.reach(edit self, draft: Draft, counter: CounterId) {
  if not @reached.add(counter) { return }
  rank = draft.rank(counter)
  @frontier.push(
    Reached { counter, distance: if @direction == :downstream { rank } else { -rank } },
    is_nearer,
  )
}

// What its cost would be once it had visited a counter.
fn Search.cost_with(self, draft: Draft, counter: CounterId) -> Int {
  @cost + 1 + draft.neighbor_count(counter, @direction)
}

// Fails if it meets the other side.
fn Search.visit_next(edit self, draft: Draft, other: Search) fails Circle {
  counter = @frontier.pop(is_nearer)?.counter else panic("the search hasn't run out")
  @visited.push(counter)
  @cost += 1
  draft.for_each_neighbor(counter, @direction, neighbor => {
    if other.reached.has(neighbor) { fail Circle {} }
    @reach(draft, neighbor)
    @cost += 1
  })
}
