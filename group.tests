import random
import ./bench/puzzles { riffles }
import ./mapping { identity }
import ./openings { find_openings }
import ./order { choose_order }
import ./word { Alphabet }
import ./tests/samples {
  all_permutations, cheapest_costs, cycles, puzzle_of, shuffled, small_puzzle, two_way,
}

test "a group has just what a full search reaches, in any order of positions" (seed: Int) {
  var rng = random.new(seed)
  puzzle = small_puzzle(seed)
  group = Group.new(puzzle, shuffled(puzzle.size, edit rng).destinations)
  reached = cheapest_costs(puzzle)
  expect group.count().decimal() == "{reached.size}"
  for mapping in all_permutations(puzzle.size) {
    expect group.has(Permutation.from_destinations(mapping)) == reached.has(mapping)
  }
}

test "perfect shuffles put 52 cards in 2^26 * 26! orders" {
  expect Group.new(riffles(52), identity(52)).count().decimal()
    == "27064431817106664380040216576000000"
}

test "a position that comes right by itself has no orbit" {
  puzzle = puzzle_of([two_way("turn", cycles(5, [[1, 2, 3]]))])
  expect Group.new(puzzle, [0, 2, 1, 3, 4]).orbits() == [Orbit { base: 2, positions: [2, 3, 1] }]
}

// Each level takes memory for every position.
test "in the chosen order, no level is spent on a position that never moves" (seed: Int) {
  puzzle = small_puzzle(seed)
  alphabet = Alphabet.new(puzzle, 100)
  openings = find_openings(puzzle, alphabet, each(0, 50))
  for level in Group.new(puzzle, choose_order(puzzle, alphabet, openings)).levels {
    expect puzzle.moves.any(move => move.effect.destinations[level.base] != level.base)
  }
}
