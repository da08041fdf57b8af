import ./bench/puzzles { riffles }
import ./tests/samples {
  all_permutations, chain_of, cheapest_costs, cycles, rubiks_cube, small_puzzle,
}

fn count(levels: [Level]) -> i128 {
  var product: i128 = 1
  for level in levels { product *= level.cosets.size }
  product
}

test "a chain covers just what a full search reaches" (seed: Int) {
  puzzle = small_puzzle(seed)
  levels = chain_of(puzzle)
  reached = cheapest_costs(puzzle)
  expect count(levels) == reached.size
  for mapping in all_permutations(puzzle.size) {
    expect sifts(levels, 0, mapping) == reached.has(mapping)
  }
}

test "a Rubik's Cube has its known number of arrangements, and no edge flips alone" {
  levels = chain_of(rubiks_cube())
  expect count(levels) == 43_252_003_274_489_856_000
  expect not sifts(levels, 0, cycles(48, [[6, 17]]).destinations)
  expect sifts(levels, 0, cycles(48, [[6, 17], [4, 25]]).destinations)
}

// These are from Diaconis, Graham and Kantor, "The mathematics of perfect shuffles" (1983).
test "perfect shuffles reach their known numbers of orders" {
  expect count(chain_of(riffles(12))) == 7_680
  expect count(chain_of(riffles(24))) == 194_641_920
  expect count(chain_of(riffles(32))) == 160
}
