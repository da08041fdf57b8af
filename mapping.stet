// A mapping is a permutation as a bare list: the item at position i goes to position mapping[i].
// The inner loops work on these, since they can be changed in place.

part proofs/composing

// Whether the mapping has `size` positions, and sends each of them to one of those.
pub spec fn is_in_range(mapping: [Int], size: Int) -> Bool {
  mapping.size == size and every position in mapping { 0 <= position < size }
}

// Whether no two items go to the same position.
pub spec fn is_one_to_one(mapping: [Int]) -> Bool {
  every a in 0..mapping.size {
    every b in 0..mapping.size { mapping[a] != mapping[b] or a == b }
  }
}

// What doing `first` and then `second` comes to.
pub spec fn composed(first: [Int], second: [Int]) -> [Int] {
  first.map(position => second.get(position) else position)
}

// The row once the mapping has moved its items.
pub spec fn arranged(row: [Int], mapping: [Int]) -> [Int] {
  opaque

  claim result.size == mapping.size
  claim if is_in_range(row, mapping.size) { is_in_range(result, mapping.size) }

  composed(opposite(mapping), row)
}

// The mapping that undoes this one.
pub spec fn opposite(mapping: [Int]) -> [Int] {
  opaque

  claim is_in_range(result, mapping.size)

  range_list(0, mapping.size).map(to => mapping.find(to) else to)
}

pub spec fn is_shuffle(mapping: [Int], size: Int) -> Bool {
  is_in_range(mapping, size) and is_one_to_one(mapping)
}

// Whether each of the two undoes the other.
pub spec fn are_opposite(a: [Int], b: [Int]) -> Bool {
  is_in_range(a, a.size)
    and is_in_range(b, a.size)
    and (every from, to in a { b[to] == from })
    and every to, from in b { a[from] == to }
}

// Whether the order of the two makes no difference.
pub spec fn commute(a: [Int], b: [Int]) -> Bool { composed(a, b) == composed(b, a) }

// What doing the mapping `times` times comes to.
pub spec fn repeated(mapping: [Int], times: Int) -> [Int] {
  claim result.size == mapping.size
  claim if is_in_range(mapping, mapping.size) { is_in_range(result, mapping.size) }

  if times <= 0 { return range_list(0, mapping.size) }
  composed(repeated(mapping, times - 1), mapping)
}

// Whether doing the mapping `times` times brings the item at `position` back there.
pub spec fn comes_back(mapping: [Int], times: Int, position: Int) -> Bool {
  repeated(mapping, times).get(position) == position
}

// Tests `is_in_range` at run time.
pub fn check_range(mapping: [Int], size: Size) -> Bool {
  claim result == is_in_range(mapping, size)

  mapping.size == size and mapping.all(position => 0 <= position < size)
}

pub fn identity(size: Size) -> List<Int> {
  claim result == range_list(0, size)

  List.filled_by(size, position => position)
}

pub fn is_identity(mapping: [Int]) -> Bool {
  claim result == (mapping == range_list(0, mapping.size))

  for from, to in mapping {
    if from != to { return false }
  }

  true
}

pub fn inverted(mapping: [Int]) -> List<Int> {
  claim result.size == mapping.size
  claim if is_one_to_one(mapping) {
    every from, to in mapping { result[to] == from }
  }

  var inverse = List.filled(mapping.size, 0)
  for from, to in mapping { inverse[to] = from }
  inverse
}

// Changes `mapping` so that it also does `next` afterward.
pub fn follow(edit mapping: [Int], next: [Int]) {
  claim mapping == composed(old mapping, next)

  for edit position in mapping { position = next[position] }
}

pub fn compose(first: [Int], second: [Int]) -> List<Int> {
  claim result == composed(first, second)

  var both = copy first
  follow(edit both, second)
  both
}

// Moves the row's items by the mapping, and writes the new row over `moved`.
pub fn arrange(row: [Int], mapping: [Int], edit moved: [Int]) {
  require moved.size == row.size and check_range(mapping, row.size)
  claim never panics
  claim if is_shuffle(mapping, row.size) { moved == arranged(row, mapping) }

  for from, to in mapping { moved[to] = row[from] }
  prove if is_shuffle(mapping, row.size) { moved == arranged(row, mapping) } by {
    opposite_undoes(mapping, row.size)
  }
}

// One of the cycles of a mapping, with the lowest position on it.
pub data Cycle { start: Int, length: Int }

// The cycles that move something.
pub fn cycles_of(mapping: [Int]) -> List<Cycle> {
  spec is_permutation = is_in_range(mapping, mapping.size) and is_one_to_one(mapping)

  claim every cycle in result { cycle.length > 1 }
  claim if is_permutation {
    every position in 0..mapping.size { is_accounted_for(mapping, result, position) }
  }

  var cycles = List<Cycle>(), is_seen = List.filled(mapping.size, false)
  for start in 0..mapping.size {
    // What has been seen is made of whole cycles.
    invariant if is_permutation {
      every from, to in mapping { is_seen[from] == is_seen[to] }
    }

    invariant if is_permutation {
      every other in 0..mapping.size {
        if is_seen[other] { is_accounted_for(mapping, cycles, other) }
      }
    }

    spec was_seen = is_seen
    var position = start, length = 0
    while not is_seen[position] {
      decreases is_seen.count(seen => not seen)
      invariant length >= 0 and position == repeated(mapping, length)[start]

      invariant every other in 0..mapping.size {
        if is_seen[other] { was_seen[other] or is_passed(mapping, start, length, other) }
      }

      // The path so far begins at `start`, and leads to `position`.
      invariant if is_permutation {
        every from, to in mapping {
          Int(is_seen[from]) + Int(to == start) == Int(is_seen[to]) + Int(to == position)
        }
      }

      is_seen[position] = true
      position = mapping[position]
      length += 1
    }

    if length > 1 { cycles.push(Cycle { start, length }) }
    prove if is_permutation {
      every other in 0..mapping.size {
        if is_seen[other] { is_accounted_for(mapping, cycles, other) }
      }
    } by {
      whole_cycle_comes_back(mapping, start, length)
    }
  }

  cycles
}

// Whether the item at `position` stays there, or is back after the length of one of the cycles.
pub spec fn is_accounted_for(mapping: [Int], cycles: [Cycle], position: Int) -> Bool {
  comes_back(mapping, 1, position)
    or any cycle in cycles { comes_back(mapping, cycle.length, position) }
}

// How many steps it takes for all these cycles to come around together, unless that's over `limit`.
pub fn period(cycles: [Cycle], limit: Int) -> Int? {
  proved require every cycle in cycles { cycle.length > 0 }
  claim if result is some(steps) {
    steps > 0 and every cycle in cycles { divides(cycle.length, steps) }
  }

  var steps = 1
  for cycle in cycles {
    steps = try (steps / steps.gcd(cycle.length)).checked_mul(cycle.length)
    if steps > limit { return none }
  }

  steps
}

pub spec fn divides(divisor: Int, whole: Int) -> Bool {
  opaque
  divisor > 0 and whole % divisor == 0
}
