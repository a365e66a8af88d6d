// A plan's counters in a line, where they can be moved about, and where their ranks say at once
// which of two comes first. It's Dietz and Sleator's order-maintenance list, so a move takes
// logarithmic time on average.

part of feeds

// Ranks rise along the line, and leave gaps for counters that are moved between them.
type Rank = i128

// The gap that's left at either end of the line.
const stride: Rank = 1 << 64

// The line is a ring, in which none stands for what's before the first counter and after the last.
type Place { rank: Rank = 0, previous: CounterId? = none, next: CounterId? = none }

type Lineup { places: SideTable<CounterId, Place> = SideTable.new(), ends: Place = Place {} }

// Puts the plan's next counter at the back.
fn Lineup.add_counter(edit self) {
  counter = CounterId(@places.items.size)
  last = @ends.previous
  @places.push(Place { rank: @place(last).rank + stride, previous: last })
  @place(last).next = counter
  @ends.previous = counter
}

fn Lineup.place(self, counter: CounterId?) -> edit Place {
  if counter is some(id) { @places[id] } else { @ends }
}

fn Draft.place(self, counter: CounterId?) -> Place {
  @changes.places.get(counter) else @settled.lineup.place(counter)
}

fn Draft.rank(self, counter: CounterId) -> Rank { @place(counter).rank }

// Moves some counters to just after another one, or with none to the front, in the order given.
fn Draft.put_after(edit self, counters: [CounterId], anchor: CounterId?) {
  for counter in counters { @remove(counter) }
  @insert(counters, after: anchor)
}

// Moves some counters to just before another one, or with none to the back, in the order given.
fn Draft.put_before(edit self, counters: [CounterId], anchor: CounterId?) {
  for counter in counters { @remove(counter) }
  @insert(counters, after: @place(anchor).previous)
}

fn Draft.remove(edit self, counter: CounterId) {
  place = @place(counter)
  @link(place.previous, place.next)
}

fn Draft.link(edit self, previous: CounterId?, next: CounterId?) {
  @changes.places.get_or_insert(previous, @settled.lineup.place(previous)).next = next
  @changes.places.get_or_insert(next, @settled.lineup.place(next)).previous = previous
}

// If the gap is too small, the counters that follow it are spread out along with the new ones, as
// far as it takes for n of them to be at least n apart.
fn Draft.insert(edit self, counters: [CounterId], after: CounterId?) {
  if counters.is_empty() { return }
  var run = copy counters, next = @place(after).next
  var rank = @place(after).rank, gap = stride
  if after is none { rank = @place(next).rank - stride * (run.size + 1) }
  while next is some(counter) {
    place = @place(counter)
    if place.rank - rank >= Rank(run.size + 1) * (run.size + 1) {
      gap = (place.rank - rank) / (run.size + 1)
      break
    }

    run.push(counter)
    next = place.next
  }

  @link(after, run[0])
  for i, counter in run {
    rank += gap
    @changes.places[counter] = Place {
      rank,
      previous: run.get(i - 1) else after,
      next: run.get(i + 1) else next,
    }
  }

  @link(run.last(), next)
}
