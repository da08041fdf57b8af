// Proves that between undoing some moves and making them, a trick acts on the positions to which
// those moves take the ones that it disturbs.
part of search

spec fn disturbed_by(trick: [Int]) -> [Int] {
  claim every from, to in trick { from == to or result.has(from) }

  range_list(0, trick.size).filter(position => trick.get(position) != position)
}

// Whether `setup` takes the positions that the trick disturbs to `sources`, and those where it
// sends their items to `destinations`.
spec fn is_carried(trick: [Int], setup: [Int], sources: [Int], destinations: [Int]) -> Bool {
  opaque
  fits(trick, trick.size)
    and fits(setup, trick.size)
    and sources == composed(disturbed_by(trick), setup)
    and destinations == composed(composed(disturbed_by(trick), trick), setup)
}

proof fn nothing_is_carried_yet(trick: [Int], sources: [Int], destinations: [Int]) {
  require fits(trick, trick.size),
    sources == disturbed_by(trick),
    destinations == composed(sources, trick)
  claim is_carried(trick, range_list(0, trick.size), sources, destinations)
}

proof fn carrying_on(trick: [Int], setup: [Int], sources: [Int], destinations: [Int], next: [Int]) {
  require is_carried(trick, setup, sources, destinations), fits(next, trick.size)
  claim is_carried(
    trick,
    composed(setup, next),
    composed(sources, next),
    composed(destinations, next),
  )
}

proof fn setup_carries_the_trick(
  undoing: [Int],
  trick: [Int],
  setup: [Int],
  sources: [Int],
  destinations: [Int],
  whole: [Int],
) {
  require are_opposite(setup, undoing), is_carried(trick, setup, sources, destinations)
  require whole == composed(composed(undoing, trick), setup)
  claim destinations.size == sources.size
    and every at, source in sources { whole.get(source) == destinations[at] }
  claim every from, to in whole { from == to or sources.has(from) } by {
    prove 0 <= undoing[from] < trick.size and setup[undoing[from]] == from
    if disturbed_by(trick).find(undoing[from]) is some(at) { prove sources[at] == from }
  }
}
