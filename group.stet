// The arrangements that a puzzle's moves can reach.
import big
import ./audit { can_search, is_closed, is_indexed, passes_audit }
import ./chain { Level, build_chain, covers, sifts }
import ./mapping { composed, is_in_range, opposite, opposite_undoes }
import ./permutation { Permutation }
import ./puzzle { Puzzle, Step }

part proofs/orbits

pub type Group { pub readonly puzzle: Puzzle, pub readonly levels: List<Level> }
  claim is_closed(@levels, @puzzle.size) and covers_moves(@levels, @puzzle)
  claim can_search(@levels, @puzzle.size)

// The positions whose items can be brought to `base` without disturbing any earlier base. They
// include `base` itself.
pub data Orbit { base: Int, positions: List<Int> }

// `order` has each position once, in the order that they're to be put right.
pub fn Group.new(take puzzle: Puzzle, order: [Int]) -> Group {
  claim result.puzzle == old puzzle

  levels = build_chain(order, puzzle.moves.map(move => move.effect.destinations))
  has_moves = puzzle.moves.all(move => {
    sifts(levels, 0, move.effect.destinations) and sifts(levels, 0, move.effect.sources)
  })

  if not has_moves or not passes_audit(levels, puzzle.size) { panic("the chain is incomplete") }
  Group { puzzle, levels }
}

pub fn Group.has(self, target: Permutation) -> Bool {
  require target.size() == @puzzle.size
  claim result == @contains(target.destinations)
  claim if not result {
    every steps: List<Step> { @puzzle.outcome(steps) != target.destinations }
  }

  prove every steps: List<Step> { covers(@levels, 0, @puzzle.outcome(steps)) } by {
    outcome_is_covered(@levels, @puzzle, steps)
  }

  sifts(@levels, 0, target.destinations)
}

// The number of arrangements, including the one at the start.
pub fn Group.count(self) -> big.Nat {
  var count = big.Nat.from_u64(1)
  for level in @levels { count = count.mul(big.Nat.from_u64(u64(level.cosets.size))) }
  count
}

// An orbit for each position that has to be put right. The others come right by themselves.
pub fn Group.orbits(self) -> List<Orbit> {
  claim every orbit in result { is_inside(orbit, @puzzle.size) }
  claim every mapping: List<Int> {
    if @contains(mapping) { is_placed_by(result, mapping) }
  }

  var orbits = List<Orbit>()
  for depth, level in @levels {
    // The orbits so far account for all that the levels above this one do.
    invariant every mapping: List<Int> {
      if @contains(mapping) { is_sifted_to(@levels, depth, orbits, mapping) }
    }

    positions = level.cosets.map(coset => coset.outward[level.base])
    prove every mapping: List<Int> {
      if @contains(mapping) {
        is_sifted_to(
          @levels,
          depth + 1,
          if positions.size > 1 {
            orbits + [Orbit { base: level.base, positions }]
          } else {
            orbits
          },
          mapping,
        )
      }
    } by {
      one_level_deeper(@levels, depth, orbits, Orbit { base: level.base, positions }, mapping)
    }

    if positions.size > 1 { orbits.push(Orbit { base: level.base, positions }) }
  }

  orbits
}

pub spec fn Group.contains(self, mapping: [Int]) -> Bool {
  opaque
  is_in_range(mapping, @puzzle.size) and covers(@levels, 0, mapping)
}

pub spec fn is_inside(orbit: Orbit, size: Int) -> Bool {
  0 <= orbit.base < size and every position in orbit.positions { 0 <= position < size }
}

// Whether each base's item stays in its orbit as long as the earlier bases are left alone, and
// nothing moves at all if every base is.
pub spec fn is_placed_by(orbits: [Orbit], mapping: [Int]) -> Bool {
  stays_in(orbits, mapping)
    and (if fixes(orbits, orbits.size, mapping) { mapping == range_list(0, mapping.size) })
}

pub spec fn stays_in(orbits: [Orbit], mapping: [Int]) -> Bool {
  every at, orbit in orbits {
    if fixes(orbits, at, mapping) {
      mapping.get(orbit.base) is some(to) and orbit.positions.has(to)
    }
  }
}

// Whether the mapping leaves the first `count` bases alone.
pub spec fn fixes(orbits: [Orbit], count: Int, mapping: [Int]) -> Bool {
  every at, orbit in orbits { at >= count or mapping.get(orbit.base) == orbit.base }
}

spec fn covers_moves(levels: [Level], puzzle: Puzzle) -> Bool {
  every move in puzzle.moves {
    covers(levels, 0, move.effect.destinations) and covers(levels, 0, move.effect.sources)
  }
}
