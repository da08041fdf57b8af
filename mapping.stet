// A mapping is a permutation as a bare list: the item at position i goes to position mapping[i].
// The inner loops work on these, since they can be changed in place.

// Whether the mapping has `size` positions, and sends each of them to one of those.
pub spec fn fits(mapping: [Int], size: Int) -> Bool {
  mapping.size == size and every position in mapping { 0 <= position < size }
}

// Whether no two items go to the same position.
pub spec fn is_one_to_one(mapping: [Int]) -> Bool {
  every a in 0..mapping.size {
    every b in 0..mapping.size { mapping[a] != mapping[b] or a == b }
  }
}

// What doing `first` and then `second` comes to.
pub spec fn composed(first: [Int], second: [Int]) -> [Int] {
  first.map(position => second.get(position) else position)
}

pub fn has_size(mapping: [Int], size: Size) -> Bool {
  claim result == fits(mapping, size)

  mapping.size == size and mapping.all(position => 0 <= position < size)
}

pub fn identity(size: Size) -> List<Int> {
  claim result == range_list(0, size)

  List.filled_by(size, position => position)
}

pub fn is_identity(mapping: [Int]) -> Bool {
  claim result == (mapping == range_list(0, mapping.size))

  for from, to in mapping {
    if from != to { return false }
  }

  true
}

pub fn inverted(mapping: [Int]) -> List<Int> {
  var inverse = List.filled(mapping.size, 0)
  for from, to in mapping { inverse[to] = from }
  inverse
}

// Changes `mapping` so that it also does `next` afterward.
pub fn follow(edit mapping: [Int], next: [Int]) {
  claim mapping == composed(old mapping, next)

  for edit position in mapping { position = next[position] }
}

pub fn compose(first: [Int], second: [Int]) -> List<Int> {
  claim result == composed(first, second)

  var both = copy first
  follow(edit both, second)
  both
}

// One of the cycles of a mapping, with the lowest position on it.
pub data Cycle { start: Int, length: Int }

// The cycles that move something.
pub fn cycles_of(mapping: [Int]) -> List<Cycle> {
  var cycles = List<Cycle>(), is_seen = List.filled(mapping.size, false)
  for start in 0..mapping.size {
    var position = start, length = 0
    while not is_seen[position] {
      decreases is_seen.count(seen => not seen)

      is_seen[position] = true
      position = mapping[position]
      length += 1
    }

    if length > 1 { cycles.push(Cycle { start, length }) }
  }

  cycles
}

// How many steps it takes for all these cycles to come around together, unless that's over `limit`.
pub fn period(cycles: [Cycle], limit: Int) -> Int? {
  var steps = 1
  for cycle in cycles {
    steps = try (steps / steps.gcd(cycle.length)).checked_mul(cycle.length)
    if steps > limit { return none }
  }

  steps
}
