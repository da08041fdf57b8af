// Rearrangements of the positions 0, 1, 2 and so on, which is how moves and targets are given.
import ./mapping {
  commute, compose, composed, composing_is_associative, is_in_range, identity, is_one_to_one,
  repeated,
}

part proofs/turning

// The item at position i goes to `destinations[i]`, and position i gets the item at `sources[i]`.
pub type Permutation { pub readonly destinations: List<Int>, pub readonly sources: List<Int> }
  claim is_in_range(@destinations, @destinations.size) and is_in_range(@sources, @destinations.size)
  claim every from, to in @destinations { @sources[to] == from }
  claim every to, from in @sources { @destinations[from] == to }

Permutation is Equal

// Each case holds the position that's at fault.
pub type NotAPermutation = out_of_range(Int) | repeated(Int)

NotAPermutation is Shown {
  fn text(self) -> Text {
    match self {
      :out_of_range(position) => "there is no position {position}"
      :repeated(position) => "position {position} is given twice"
    }
  }
}

// Leaves everything where it is.
pub fn Permutation.identity(size: Size) -> Permutation {
  Permutation { destinations: identity(size), sources: identity(size) }
}

// Sends the item at position i to `destinations[i]`.
pub fn Permutation.from_destinations(destinations: [Int]) -> Permutation fails NotAPermutation {
  claim succeeds == (is_in_range(destinations, destinations.size) and is_one_to_one(destinations))
  claim if succeeds { result.destinations == destinations }

  var sources = List.filled(destinations.size, -1)
  for from, to in destinations {
    invariant every position, source in sources {
      source == -1 or (0 <= source < from and destinations[source] == position)
    }

    if not 0 <= to < destinations.size { fail :out_of_range(to) }
    if sources[to] >= 0 { fail :repeated(to) }
    sources[to] = from
  }

  proof pigeonhole_in_range(destinations, to => to, 0, destinations.size)
  Permutation { destinations, sources }
}

// Brings the item at `sources[i]` to position i. So if you number the items by where they start,
// `sources` is the order that they end in.
pub fn Permutation.from_sources(sources: [Int]) -> Permutation fails NotAPermutation {
  claim succeeds == (is_in_range(sources, sources.size) and is_one_to_one(sources))
  claim if succeeds { result.sources == sources }

  Permutation.from_destinations(sources).inverse()
}

// Sends the item at each position of a cycle to the next, and the last one to the first. The other
// items stay where they are. No position may appear twice.
pub fn Permutation.from_cycles(size: Size, cycles: [List<Int>]) -> Permutation
    fails NotAPermutation {
  var destinations = identity(size), is_given = List.filled(size, false)
  for cycle in cycles {
    for at, position in cycle {
      if not 0 <= position < size { fail :out_of_range(position) }
      if is_given[position] { fail :repeated(position) }
      is_given[position] = true
      destinations[position] = cycle[(at + 1) % cycle.size]
    }
  }

  Permutation.from_destinations(destinations)
}

// The number of positions.
pub fn Permutation.size(self) -> Size { @destinations.size }

// The permutation that undoes this one.
pub fn Permutation.inverse(self) -> Permutation {
  claim result.destinations == @sources and result.sources == @destinations

  Permutation { destinations: @sources, sources: @destinations }
}

// Does this permutation first, and `next` afterward.
pub fn Permutation.then(self, next: Permutation) -> Permutation {
  require next.size() == @size()
  claim result.destinations == composed(@destinations, next.destinations)

  Permutation {
    destinations: compose(@destinations, next.destinations),
    sources: compose(next.sources, @sources),
  }
}

// Returns the items in their new order.
pub fn Permutation.apply<T: Copy>(self, items: [T]) -> List<T> {
  require items.size == @size()
  claim result.size == items.size
  claim every from, to in @destinations { identical(result[to], items[from]) }

  @sources.map(from => items[from])
}

// What doing this `turns` times comes to, or undoing it if that's negative.
pub spec fn Permutation.turned(self, turns: Int) -> [Int] {
  claim is_in_range(result, @destinations.size)

  if turns >= 0 { repeated(@destinations, turns) } else { repeated(@sources, -turns) }
}
