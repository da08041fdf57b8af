import sim
import tasks

fn carousel() -> Puzzle {
  Puzzle.new(4, [
    Move {
      name: "turn",
      effect: Permutation.from_cycles(4, [[0, 1, 2, 3]]),
      cost: 2,
      reverse_cost: 5,
    },
    Move { name: "swap", effect: Permutation.from_cycles(4, [[0, 1]]), cost: 3 },
  ])
}

test "steps are made from first to last, and each is paid for" {
  puzzle = carousel()
  steps = [Step { move: 0 }, Step { move: 1 }, Step { move: 0, is_reversed: true }]
  expect puzzle.effect_of(steps[..2]).apply(["a", "b", "c", "d"]) == ["a", "d", "b", "c"]
  expect puzzle.effect_of(steps).apply(["a", "b", "c", "d"]) == ["d", "b", "c", "a"]
  expect puzzle.cost_of(steps) == 10
  expect puzzle.describe(steps) == "turn swap turn'"
}

test "a step that names no move can't be described" {
  sim.allow_panics(1)
  steps = [Step { move: 0 }, Step { move: 2 }]
  expect tasks.isolated(() => carousel().describe(steps)) fails tasks.StopReport { .. }
}

test "no steps do nothing, for free" {
  puzzle = carousel()
  expect puzzle.effect_of([]) == Permutation.identity(4)
  expect puzzle.cost_of([]) == 0 and puzzle.describe([]) == ""
}

test "only a move with a reverse cost is permitted in reverse" {
  puzzle = carousel()
  expect puzzle.permits(Step { move: 0, is_reversed: true }) and puzzle.permits(Step { move: 1 })
  expect not puzzle.permits(Step { move: 1, is_reversed: true })
  expect not puzzle.permits(Step { move: 2 })
}

test "a move of the wrong size, or with a negative cost, is refused" {
  free = Move { name: "wait", effect: Permutation.identity(2), cost: 0, reverse_cost: 0 }
  expect Puzzle.new(2, [free]) succeeds
  expect Puzzle.new(3, [free]) fails :wrong_size(0)
  expect Puzzle.new(2, [free, Move { ..free, cost: -1 }]) fails :negative_cost(1)
  expect Puzzle.new(2, [Move { ..free, reverse_cost: -1 }]) fails :negative_cost(0)
}

test "a track is named by its lowest position" {
  turn = Move { name: "turn", effect: Permutation.from_cycles(6, [[0, 2, 4], [1, 3, 5]]) }
  expect tracks(Puzzle.new(6, [turn])) == [0, 1, 0, 1, 0, 1]
}
