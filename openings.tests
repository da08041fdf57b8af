import ./puzzle { Move }
import ./tests/samples { cheapest_costs, cycles, puzzle_of, rotation, small_puzzle }

test "the openings are the cheapest effects, each at its least cost" (seed: Int) {
  puzzle = small_puzzle(seed)
  count = each(0, 4, 200)
  least = cheapest_costs(puzzle)
  openings = find_openings(puzzle, Alphabet.new(puzzle, 100), count)
  expect Set.of(openings.map(opening => opening.effect)).size == openings.size

  wanted = least.values().sorted().first_items(count + 1).map(cost => i128(cost))
  expect openings.first_items(count + 1).map(opening => opening.word.cost) == wanted
}

test "beyond their count, the openings only have the single moves" {
  puzzle = puzzle_of([
    Move { name: "turn", effect: rotation(12) },
    Move { name: "swap", effect: cycles(12, [[0, 5]]), cost: 500 },
  ])

  alphabet = Alphabet.new(puzzle, 100)
  spelled =
    find_openings(puzzle, alphabet, 2).map(opening => puzzle.describe(alphabet.steps(opening.word)))
  expect spelled == ["", "turn", "turn turn", "swap"]
}
