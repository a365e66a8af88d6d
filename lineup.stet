// A plan's counters in a line, where they can be moved about, and where their ranks say at once
// which of two comes first. It's Dietz and Sleator's order-maintenance list, so a move takes
// logarithmic time on average. Only a draft moves them.

part of feeds

// Ranks rise along the line, and leave gaps for counters that are moved between them.
//
// A rank can't overflow. It either lies between two others, or goes past an end of the line by one
// stride for each counter that's being placed. So it would take some 2^62 placings, which is
// centuries of work, for the difference between two ranks not to fit.
type Rank = i128

// The gap that's left at either end of the line.
const stride: Rank = 1 << 64

// The line is a ring, in which none stands for what's before the first counter and after the last.
type Place { rank: Rank = 0, previous: CounterId? = none, next: CounterId? = none }

type Lineup { places: SideTable<CounterId, Place> = SideTable.new(), ends: Place = Place {} }

// Puts the plan's next counter at the back.
fn Lineup.add_counter(edit self) {
  counter = CounterId(@places.items.size)
  last = @ends.previous
  @places.push(Place { rank: @place(last).rank + stride, previous: last })
  @place(last).next = counter
  @ends.previous = counter
}

fn Lineup.place(self, counter: CounterId?) -> edit Place {
  if counter is some(id) { @places[id] } else { @ends }
}

fn Draft.place(self, counter: CounterId?) -> Place {
  @changes.places.get(counter) else @settled.lineup.place(counter)
}

fn Draft.rank(self, counter: CounterId) -> Rank { @place(counter).rank }

// Moves some counters to just after another one, or with none to the front, in the order given.
fn Draft.put_after(edit self, counters: [CounterId], anchor: CounterId?) {
  for counter in counters { @remove(counter) }
  @insert(counters, after: anchor)
}

// Moves some counters to just before another one, or with none to the back, in the order given.
fn Draft.put_before(edit self, counters: [CounterId], anchor: CounterId?) {
  for counter in counters { @remove(counter) }
  @insert(counters, after: @place(anchor).previous)
}

fn Draft.remove(edit self, counter: CounterId) {
  place = @place(counter)
  @link(place.previous, place.next)
}

fn Draft.link(edit self, previous: CounterId?, next: CounterId?) {
  @changes.places.get_or_insert(previous, @settled.lineup.place(previous)).next = next
  @changes.places.get_or_insert(next, @settled.lineup.place(next)).previous = previous
}

fn Draft.insert(edit self, counters: [CounterId], after: CounterId?) {
  if counters.is_empty() { return }
  stretch = @find_room(counters, after)
  @link(stretch.previous, stretch.counters.first())
  @spread(stretch)
  @link(stretch.counters.last(), stretch.next)
}

// Some counters that are to lie between two others. Their ranks rise from `floor`, `gap` at a time.
type Stretch {
  counters: List<CounterId>,
  previous: CounterId?,
  next: CounterId?,
  floor: Rank,
  gap: Rank,
}

// If there's too little room for the new counters, the stretch takes in those that follow them, as
// far as it takes for n of them to be at least n apart. At either end of the line, there's always
// room.
fn Draft.find_room(self, counters: [CounterId], after: CounterId?) -> Stretch {
  var run = copy counters, next = @place(after).next, gap = stride
  floor = if after is none {
    @place(next).rank - stride * (run.size + 1)
  } else {
    @place(after).rank
  }

  while next is some(counter) {
    place = @place(counter)
    gaps = Rank(run.size + 1)
    if place.rank - floor >= gaps * gaps {
      gap = (place.rank - floor) / gaps
      break
    }

    run.push(counter)
    next = place.next
  }

  Stretch { counters: run, previous: after, next, floor, gap }
}

// Gives each of a stretch's counters its new place.
fn Draft.spread(edit self, stretch: Stretch) {
  var rank = stretch.floor
  for i, counter in stretch.counters {
    rank += stretch.gap
    @changes.places[counter] = Place {
      rank,
      previous: stretch.counters.get(i - 1) else stretch.previous,
      next: stretch.counters.get(i + 1) else stretch.next,
    }
  }
}
