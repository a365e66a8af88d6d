// A plan's counters in a line, where they can be moved about, and where their ranks say at once
// which of two comes first. It's Dietz and Sleator's order-maintenance list, so a move takes
// logarithmic time on average.

import ./kernel { CounterId }

// Ranks rise along the line, and leave gaps for counters that are moved between them.
pub type Rank = i128

// The gap that's left at either end of the line.
const stride: Rank = 1 << 64

// The line is a ring, in which none stands for what's before the first counter and after the last.
type Place { rank: Rank = 0, previous: CounterId? = none, next: CounterId? = none }

pub type Lineup { places: SideTable<CounterId, Place> = SideTable.new(), ends: Place = Place {} }

// The places that some moves would change. They're kept apart from the line until they're applied,
// so that a script that's refused changes nothing.
pub type Moves { places: Map<CounterId?, Place> = Map() }

pub fn Lineup.new() -> Lineup { Lineup {} }

pub fn Moves.new() -> Moves { Moves {} }

// Puts the plan's next counter at the back.
pub fn Lineup.add_counter(edit self) {
  counter = CounterId(@places.items.size)
  last = @ends.previous
  @places.push(Place { rank: @place(last).rank + stride, previous: last })
  @place(last).next = counter
  @ends.previous = counter
}

pub fn Lineup.apply(edit self, moves: Moves) {
  for counter, place in moves.places { @place(counter) = place }
}

fn Lineup.place(self, counter: CounterId?) -> edit Place {
  if counter is some(id) { @places[id] } else { @ends }
}

fn Moves.place(self, lineup: Lineup, counter: CounterId?) -> Place {
  @places.get(counter) else lineup.place(counter)
}

pub fn Moves.rank(self, lineup: Lineup, counter: CounterId) -> Rank { @place(lineup, counter).rank }

// Moves some counters to just after another one, or with none to the front, in the order given.
pub fn Moves.put_after(edit self, lineup: Lineup, counters: [CounterId], anchor: CounterId?) {
  for counter in counters { @remove(lineup, counter) }
  @insert(lineup, counters, after: anchor)
}

// Moves some counters to just before another one, or with none to the back, in the order given.
pub fn Moves.put_before(edit self, lineup: Lineup, counters: [CounterId], anchor: CounterId?) {
  for counter in counters { @remove(lineup, counter) }
  @insert(lineup, counters, after: @place(lineup, anchor).previous)
}

fn Moves.remove(edit self, lineup: Lineup, counter: CounterId) {
  place = @place(lineup, counter)
  @link(lineup, place.previous, place.next)
}

fn Moves.link(edit self, lineup: Lineup, previous: CounterId?, next: CounterId?) {
  @places.get_or_insert(previous, lineup.place(previous)).next = next
  @places.get_or_insert(next, lineup.place(next)).previous = previous
}

// If the gap is too small, the counters that follow it are spread out along with the new ones, as
// far as it takes for n of them to be at least n apart.
fn Moves.insert(edit self, lineup: Lineup, counters: [CounterId], after: CounterId?) {
  if counters.is_empty() { return }
  var run = copy counters, next = @place(lineup, after).next
  var rank = @place(lineup, after).rank, gap = stride
  if after is none { rank = @place(lineup, next).rank - stride * (run.size + 1) }
  while next is some(counter) {
    place = @place(lineup, counter)
    if place.rank - rank >= Rank(run.size + 1) * (run.size + 1) {
      gap = (place.rank - rank) / (run.size + 1)
      break
    }

    run.push(counter)
    next = place.next
  }

  @link(lineup, after, run[0])
  for i, counter in run {
    rank += gap
    @places[counter] = Place {
      rank,
      previous: run.get(i - 1) else after,
      next: run.get(i + 1) else next,
    }
  }

  @link(lineup, run.last(), next)
}
