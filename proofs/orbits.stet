// Proves what a group contains, and that its orbits account for all of that.
part of group

proof fn outcome_is_covered(levels: [Level], puzzle: Puzzle, steps: [Step]) {
  require is_closed(levels, puzzle.size), covers_moves(levels, puzzle)
  claim covers(levels, 0, puzzle.outcome(steps))
  decreases steps.size

  if steps.size > 0 { outcome_is_covered(levels, puzzle, steps[..steps.size - 1]) }
}

pub proof fn contains_outcome(group: Group, steps: [Step]) {
  claim group.contains(group.puzzle.outcome(steps))

  // The chain covers each move, and with them, their products.
  outcome_is_covered(group.levels, group.puzzle, steps)
}

pub proof fn contains_inverse(group: Group, member: Permutation) {
  require group.contains(member.destinations)
  claim group.contains(member.sources) and member.destinations.size == group.puzzle.size
}

pub proof fn covers_opposite_outcome(group: Group, steps: [Step]) {
  claim covers(group.levels, 0, opposite(group.puzzle.outcome(steps)))

  outcome = group.puzzle.outcome(steps)
  outcome_is_covered(group.levels, group.puzzle, steps)
  opposite_undoes(outcome, group.puzzle.size)
  prove composed(opposite(outcome), outcome) == range_list(0, group.puzzle.size)
}

// `orbits` are those of the levels above `depth`. A mapping that leaves their bases alone is left
// for the deeper levels as it is.
spec fn is_sifted_to(levels: [Level], depth: Int, orbits: [Orbit], mapping: [Int]) -> Bool {
  opaque
  stays_in(orbits, mapping)
    and (if fixes(orbits, orbits.size, mapping) { covers(levels, depth, mapping) })
}

proof fn one_level_deeper(
  levels: [Level],
  depth: Int,
  orbits: [Orbit],
  orbit: Orbit,
  mapping: [Int],
) {
  require 0 <= depth < levels.size, is_indexed(levels[depth], levels[depth].coset_at.size)
  require is_sifted_to(levels, depth, orbits, mapping), orbit.base == levels[depth].base
  require orbit.positions.size == levels[depth].cosets.size
  require every at, coset in levels[depth].cosets {
    coset.outward.get(orbit.base) == orbit.positions[at]
  }

  claim is_sifted_to(levels, depth + 1, orbits + [orbit], mapping)
  claim orbit.positions.size > 1 or is_sifted_to(levels, depth + 1, orbits, mapping)
}
