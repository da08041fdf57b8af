import random
import ./bench/puzzles { gears, with_arm }
import ./group { Group }
import ./puzzle { Move }
import ./sequence { capped }
import ./tests/samples { cycles, puzzle_of, rotation, shuffled, small_puzzle }

fn empty_tables(puzzle: Puzzle) -> Tables {
  Tables.new(puzzle.size, Group.new(puzzle, identity(puzzle.size)).orbits())
}

fn search_for(puzzle: Puzzle, limit: Int, seed: Int) -> Search {
  Search.new(puzzle, Frozen.of(Alphabet.new(puzzle, capped(limit))), capped(limit), seed)
}

test "the search fills the tables with entries that do and cost what they say" (seed: Int) {
  puzzle = small_puzzle(seed)
  var tables = empty_tables(puzzle), search = search_for(puzzle, 1000, seed)
  for _ in 0..12 { search.run_round(edit tables) }

  expect tables.missing() == 0
  for each_table in tables.list {
    for entry in each_table.entries.filter_map(entry => entry) {
      steps = search.alphabet.steps(entry.word)
      expect puzzle.effect_of(steps).destinations == entry.effect
      expect puzzle.cost_of(steps) == entry.word.cost
    }
  }
}

test "no entry is longer than the limit" (seed: Int) {
  puzzle = small_puzzle(seed)
  var tables = empty_tables(puzzle), search = search_for(puzzle, 2, seed)
  for _ in 0..4 { search.run_round(edit tables) }
  expect tables.list.all(
    each_table => each_table.entries.all(entry => (entry?.word.length else 0) <= 2)
  )
}

test "an entry's inverse is held to the limit too, where undoing a move takes several" (seed: Int) {
  puzzle = with_arm(rotation(6), 0, 1)
  var tables = empty_tables(puzzle), search = search_for(puzzle, 6, seed)
  for _ in 0..4 {
    search.run_round(edit tables)
    for each_table in tables.list {
      for entry in each_table.entries.filter_map(entry => entry) {
        expect search.alphabet.steps(entry.word).size <= 6
      }
    }
  }
}

// Random words are too short to get into the deep tables of gears, so those have to grow from one
// or two entries. If that took anything like 20 rounds, building would give up.
test "tables that start with few entries are soon full" (seed: Int) {
  var rng = random.new(seed)
  sizes = List.filled_by(2, _ => 2 + rng.below(150))
  reverse_cost = if rng.chance(0.7) { some(1) } else { none }
  puzzle = puzzle_of([Move { name: "crank", effect: gears(sizes), reverse_cost }])
  var tables = empty_tables(puzzle), search = search_for(puzzle, 100_000, seed)
  search.reach = search.max_entry_moves
  for _ in 0..3 { search.run_round(edit tables) }
  expect tables.missing() == 0
}

test "however many moves there are, none would fill or beat an entry after a round" (seed: Int) {
  var rng = random.new(seed)
  size = 2 + rng.below(7)
  puzzle = puzzle_of(List.filled_by(1 + rng.below(100), number => {
    Move { name: "m{number}", effect: shuffled(size, edit rng), cost: rng.below(20) }
  }))

  var tables = empty_tables(puzzle), search = search_for(puzzle, each(1, 1000), seed)
  search.run_round(edit tables)
  for move in puzzle.moves {
    word = Word { cost: move.cost }
    expect not tables.offer(Sequence { word, effect: move.effect.destinations })
  }
}

const primes: List<Int> = [2, 3, 5, 7, 11, 13, 17, 19, 23, 29, 31, 37, 41, 43, 47, 53, 59]

// It's the time limit that fails this if some part of the search makes the turns one by one.
test "a round's work doesn't grow with the turns in a run" (seed: Int) {
  var rng = random.new(seed)
  sizes = rng.sample(primes[..9], 7 + rng.below(3))
  reverse_cost = if rng.chance(0.5) { some(1) } else { none }
  puzzle =
    puzzle_of([Move { name: "crank", effect: gears(sizes), cost: rng.below(2), reverse_cost }])
  var tables = empty_tables(puzzle), search = search_for(puzzle, 1_000_000_000, seed)
  search.reach = search.max_entry_moves
  for _ in 0..5 { search.run_round(edit tables) }
  expect tables.missing() == 0
}

test "whatever the limit and the costs, the totals fit" (seed: Int, limit: Int) {
  var rng = random.new(seed)
  costs = [0, 1, Int.max_value()]
  effect = gears(rng.sample(primes, 14 + rng.below(4)))
  reverse_cost = if rng.chance(0.5) { rng.choice(costs) } else { none }
  puzzle = puzzle_of([Move { name: "crank", effect, cost: costs[rng.below(3)], reverse_cost }])
  var tables = empty_tables(puzzle)
  var search = search_for(puzzle, if limit >= 1 { limit } else { Int.max_value() }, seed)
  search.reach = search.max_entry_moves
  search.run_round(edit tables)
  expect tables.cost_bound() >= 0
}
