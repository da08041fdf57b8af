// One-way carousels with geared wheels, and other shuffles with a swap.
import rearrange { Move, Options, Permutation, Puzzle, Solver }
import ./samples { cycles, gears, puzzle_of }

// The cups come first in `rings`. The arm swaps position 0 with position `gap`.
fn geared(rings: [Int], gap: Int = 1) -> Puzzle {
  puzzle_of([
    Move { name: "turn", effect: gears(rings) },
    Move { name: "swap", effect: cycles(rings.sum(), [[0, gap]]) },
  ])
}

// Solves the target, and checks the moves.
fn cost_of(solver: Solver, target: Permutation) -> i128 {
  :solved(solution) = solver.solve(target) else panic("it wasn't solved")
  expect solver.puzzle().effect_of(solution.steps) == target
  expect solver.puzzle().cost_of(solution.steps) == solution.cost
  solution.cost
}

test "a carousel of 52 cups with wheels of 7, 9 and 11 is built" {
  set_time_limit(60s)
  solver = Solver.new(geared([52, 7, 9, 11]))

  // This is 52! times 693.
  expect solver.arrangement_count().decimal()
    == "55896115393464107850160821341487810513875627270532111532032000000000000"
  _ = cost_of(solver, cycles(79, [[52, 53, 54, 55, 56, 57, 58]]))
  expect solver.solve(cycles(79, [[52, 53]])) == :unreachable
}

test "a carousel of 52 cups with wheels of 5, 7 and 9 is built, whatever the seed" {
  set_time_limit(60s)
  expect Solver.new(geared([52, 5, 7, 9]), Options { seed: each(0..4) }).is_complete()
}

// The last card never moves.
test "a one-way shuffle of 100 cards with a swap is built" {
  set_time_limit(60s)
  expect Solver.new(geared([73, 15, 9, 2, 1], 44)).is_complete()
}
