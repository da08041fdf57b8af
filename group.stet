// The arrangements that a puzzle's moves can reach.
import big
import ./audit { is_closed, passes_audit }
import ./chain { Level, build_chain, covers, sifts }
import ./permutation { Permutation }
import ./puzzle { Puzzle, Step }

pub type Group { pub readonly puzzle: Puzzle, levels: List<Level> }
  claim is_closed(@levels, @puzzle.size) and covers_moves(@levels, @puzzle)

// The positions whose items can be brought to `base` without disturbing any earlier base. They
// include `base` itself.
pub data Orbit { base: Int, positions: List<Int> }

// `order` has each position once, in the order that they're to be put right.
pub fn Group.new(take puzzle: Puzzle, order: [Int]) -> Group {
  claim result.puzzle == old puzzle

  levels = build_chain(order, puzzle.moves.map(move => move.effect.destinations))
  has_moves = puzzle.moves.all(move => {
    sifts(levels, 0, move.effect.destinations) and sifts(levels, 0, move.effect.sources)
  })

  if not has_moves or not passes_audit(levels, puzzle.size) { panic("the chain is incomplete") }
  Group { puzzle, levels }
}

pub fn Group.has(self, target: Permutation) -> Bool {
  require target.size() == @puzzle.size
  claim if not result {
    every steps: List<Step> { @puzzle.outcome(steps) != target.destinations }
  }

  prove every steps: List<Step> { covers(@levels, 0, @puzzle.outcome(steps)) } by {
    outcome_is_covered(@levels, @puzzle, steps)
  }

  sifts(@levels, 0, target.destinations)
}

// The number of arrangements, including the one at the start.
pub fn Group.count(self) -> big.Nat {
  var count = big.Nat.from_u64(1)
  for level in @levels { count = count.mul(big.Nat.from_u64(u64(level.cosets.size))) }
  count
}

// An orbit for each position that has to be put right. The others come right by themselves.
pub fn Group.orbits(self) -> List<Orbit> {
  var orbits = List<Orbit>()
  for level in @levels {
    positions = level.cosets.map(coset => coset.outward[level.base])
    if positions.size > 1 { orbits.push(Orbit { base: level.base, positions }) }
  }

  orbits
}

spec fn covers_moves(levels: [Level], puzzle: Puzzle) -> Bool {
  every move in puzzle.moves {
    covers(levels, 0, move.effect.destinations) and covers(levels, 0, move.effect.sources)
  }
}

proof fn outcome_is_covered(levels: [Level], puzzle: Puzzle, steps: [Step]) {
  require is_closed(levels, puzzle.size), covers_moves(levels, puzzle)
  claim covers(levels, 0, puzzle.outcome(steps))
  decreases steps.size

  if steps.size > 0 { outcome_is_covered(levels, puzzle, steps[..steps.size - 1]) }
}
