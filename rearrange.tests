import random
import ./bench/puzzles { gears, riffles }
import ./tests/replay { solution_for }
import ./tests/samples {
  all_permutations, cheapest_costs, completed, cycles, puzzle_of, rotation, rubiks_cube, scramble,
  shuffled, small_puzzle, two_way,
}

// Builds a solver, and returns the most that any of ten scrambles costs.
fn dearest_of_ten(game: Puzzle) -> i128 {
  solver = Solver.new(game)
  var rng = random.new(1), dearest: i128 = 0
  for _ in 0..10 {
    dearest = max(dearest, solution_for(solver, scramble(game, edit rng)).cost)
  }

  dearest
}

test "every target is solved or unreachable, just as a full search finds" (seed: Int) {
  game = small_puzzle(seed)
  openings = each(0, 5, 1000)
  solver = Solver.new(game, Options { seed, openings })
  reached = cheapest_costs(game)
  expect solver.is_complete() and solver.arrangement_count().decimal() == "{reached.size}"
  for destinations in all_permutations(game.size) {
    target = Permutation.from_destinations(destinations)
    if reached.get(destinations) is some(least) {
      cost = solution_for(solver, target).cost
      is_an_opening = reached.count((_, other) => other <= least) <= openings + 1
      expect cost == least or (cost > least and not is_an_opening)
    } else {
      expect solver.solve(target) == :unreachable
    }
  }
}

test "a puzzle too large to search, with uneven costs and one-way moves, is solved" (seed: Int) {
  var rng = random.new(seed)
  size = 6 + rng.below(8)
  prices = [0, 1, 1, 3, 100]
  game = puzzle_of(List.filled_by(1 + rng.below(4), number => {
    positions = rng.sample(List.filled_by(size, at => at), 2 + rng.below(size - 1))
    effect = cycles(size, positions.chunks(2 + rng.below(size)).map(cycle => copy cycle))
    reverse_cost = if rng.chance(0.5) { rng.choice(prices) } else { none }
    Move { name: "m{number}", effect, cost: prices[rng.below(prices.size)], reverse_cost }
  }))

  solver = completed(game, Options { seed, openings: 20 })
  for _ in 0..3 { _ = solution_for(solver, scramble(game, edit rng)) }
}

test "a Rubik's Cube is solved" { expect dearest_of_ten(rubiks_cube()) <= 80 }

test "a single move is never answered with something dearer" {
  game = puzzle_of([
    Move { name: "turn", effect: rotation(12) },
    Move { name: "swap", effect: cycles(12, [[0, 5]]), cost: 500 },
  ])
  solver = Solver.new(game, Options { openings: each(0, 3) })
  for move in game.moves { expect solution_for(solver, move.effect).cost == move.cost }
}

test "a cube that's three turns from home is solved in three" {
  game = rubiks_cube()
  target = game.effect_of([Step { move: 3 }, Step { move: 0, is_reversed: true }, Step { move: 2 }])
  solver = Solver.new(game, Options { openings: 1200 })
  expect game.describe(solution_for(solver, target.inverse()).steps) == "F' U R'"
}

test "a deck is put in order by shuffles that only go forward" {
  expect dearest_of_ten(riffles(24)) <= 100
}

// With products of entries alone, the deep entries would have millions of moves.
test "two shuffles with no pattern are solved in few moves" {
  var rng = random.new(1)
  shuffler = puzzle_of(["a", "b"].map(name => two_way(name, shuffled(40, edit rng))))
  expect dearest_of_ten(shuffler) <= 4000
}

// Two shuffles, each of which has cycles of these lengths on random cards.
fn shuffles_with(lengths: [Int], reverse_cost: Int?, edit rng: random.Rng) -> Puzzle {
  puzzle_of(["a", "b"].map(name => {
    cards = shuffled(lengths.sum(), edit rng)
    Move { name, effect: cards.inverse().then(gears(lengths)).then(cards), reverse_cost }
  }))
}

test "a deck is solved by one-way shuffles that take 180,180 turns to come around" {
  var rng = random.new(2)
  solver = completed(shuffles_with([3, 4, 5, 7, 9, 11, 13], none, edit rng))
  _ = solution_for(solver, scramble(solver.puzzle(), edit rng))
}

// The circles take 4,620 turns. A reverse at that price is dearer than going around.
test "shuffles are solved when going around them is too long, or nearly" {
  seed = each(0..16)
  var rng = random.new(seed)
  reverse_cost = if rng.chance(0.5) { some(1_000_000) } else { none }
  game = shuffles_with([3, 4, 5, 7, 11], reverse_cost, edit rng)
  max_entry_moves = 4500 + rng.below(300)
  solver = completed(game, Options { seed, max_entry_moves, openings: 20 })
  _ = solution_for(solver, scramble(game, edit rng))
}

test "nothing is called unreachable until the tables are complete" {
  var solver = Solver.start(rubiks_cube())
  flipped_edge = cycles(48, [[6, 17]])
  expect solver.solve(flipped_edge) == :undecided and solver.cost_bound() is none
  expect solver.solve(cycles(48, [[6, 17], [4, 25]])) == :undecided
  expect solution_for(solver, Permutation.identity(48)).steps.is_empty()

  solver.complete()
  expect solver.solve(flipped_edge) == :unreachable and solver.missing_entries() == 0
}

test "whatever the limit, no answer is wrong while the tables fill" (seed: Int) {
  game = small_puzzle(seed)
  reached = cheapest_costs(game)
  var solver =
    Solver.start(game, Options { seed, openings: 0, max_entry_moves: each(1, 3, Int.max_value()) })
  for _ in 0..3 {
    for destinations in all_permutations(game.size) {
      target = Permutation.from_destinations(destinations)
      match solver.solve(target) {
        :solved(_) => _ = solution_for(solver, target)
        :unreachable => expect solver.is_complete() and not reached.has(destinations)
        :undecided => expect not solver.is_complete()
      }
    }

    solver.improve(1)
  }
}

test "empty tables solve just the openings, and miss an entry for each choice" {
  game = puzzle_of([
    Move { name: "turn", effect: rotation(5) },
    Move { name: "swap", effect: cycles(5, [[0, 1]]), cost: 9 },
  ])

  openings = each(2, 3)
  solver = Solver.start(game, Options { openings })
  expect solver.missing_entries() == 4 + 3 + 2 + 1
  three_turns = game.effect_of(List.filled(3, Step { move: 0 }))
  expect (solver.solve(three_turns) == :undecided) == (openings == 2)
}

test "a limit that's too tight is reported, and what was found can still be used" {
  carousel = puzzle_of([Move { name: "turn", effect: rotation(10) }])
  options = Options { max_entry_moves: 6 }
  expect Solver.new(carousel, options) fails GaveUp { missing_entries: 3, max_entry_moves: 6 }

  var solver = Solver.start(carousel, options)
  expect solver.complete() fails GaveUp { .. }
  expect solution_for(solver, rotation(10)).cost == 1
  expect solver.solve(cycles(10, [[0, 1]])) == :undecided
}

// These limits are so tight that the last entries turn up slowly, and some never do.
test "building gives up only after 20 rounds in a row that find nothing" {
  carousel = puzzle_of([two_way("turn", rotation(9)), two_way("swap", cycles(9, [[0, 1]]))])
  game = if each(true, false) { carousel } else { rubiks_cube() }
  var solver = Solver.start(game, Options { max_entry_moves: each(11, 12), seed: each(0..9) })
  var by_hand = copy solver
  var history: List<Int> = [by_hand.missing_entries()]
  while not by_hand.is_complete() and history.count(missing => missing == history.last()) <= 20 {
    by_hand.improve(1)
    history.push(by_hand.missing_entries())
  }

  solver.complete() catch e { expect e.missing_entries == by_hand.missing_entries() }
  expect solver.missing_entries() == by_hand.missing_entries()
}

test "two large gears on one crank are solved" {
  game = puzzle_of([two_way("crank", gears([100, 101]))])
  solver = Solver.new(game, Options { max_entry_moves: 5050, seed: 20 })
  expect solution_for(solver, game.effect_of(List.filled(5000, Step { move: 0 }))).cost == 5000
}

test "a dial that can jump to any place is solved with one move for each entry" {
  game = puzzle_of(List.filled_by(99, at => {
    effect = Permutation.from_destinations(List.filled_by(100, from => (from + at + 1) % 100))
    Move { name: "jump {at + 1}", effect }
  }))

  expect Solver.new(game, Options { max_entry_moves: 1, seed: each(0..4) }).cost_bound() == 1
}

test "gears that take millions of turns to come around are built quickly" {
  game = puzzle_of([Move { name: "crank", effect: gears([2, 3, 5, 7, 11, 13, 17, 19, 23]) }])
  solver = Solver.new(game, Options { max_entry_moves: 1_000_000_000 })
  expect solver.is_complete() and solution_for(solver, game.moves[0].effect).cost == 1
}

test "improving the tables lowers their bound, and never raises it" {
  var solver = completed(riffles(24)), bounds = List<i128>()
  for _ in 0..20 {
    bounds.push(solver.cost_bound() else panic("they're complete"))
    solver.improve(1)
  }

  expect bounds.reversed().is_sorted() and bounds[19] < bounds[0]
}

test "a short, dear entry gives way to a much longer one that's cheaper" {
  jumps = [5, 10, 20, 40].map(places => {
    effect = Permutation.from_destinations(List.filled_by(80, at => (at + places) % 80))
    Move { name: "jump {places}", effect, cost: 1000 }
  })

  game = puzzle_of(jumps + [Move { name: "turn", effect: rotation(80) }])
  solver = Solver.new(game, Options { openings: 0 })
  expect solution_for(solver, rotation(80).inverse()).cost == 79 and solver.cost_bound() == 79
}

test "a target of another size is refused" {
  solver = Solver.new(riffles(4))
  expect solver.solve(rotation(5)) fails WrongSize { target: 5, puzzle: 4 }
}

test "costs that add up past 64 bits are exact" {
  solver =
    Solver.new(puzzle_of([Move { name: "turn", effect: rotation(4), cost: Int.max_value() }]))
  expect solver.solve(rotation(4).inverse()) is :solved(solution)
    and solution.cost == 3 * i128(Int.max_value())
}

test "the same puzzle and seed give the same answer" {
  var rng = random.new(1)
  target = scramble(riffles(24), edit rng)
  expect Solver.new(riffles(24)).solve(target) == Solver.new(riffles(24)).solve(target)
}

// On a smaller puzzle, different tables often share the best route to a target.
test "another seed gives another search, and so another answer" {
  var rng = random.new(1)
  target = scramble(rubiks_cube(), edit rng)
  answers = [0, 1, -1].map(seed => {
    solver = completed(rubiks_cube(), Options { seed })
    solution_for(solver, target)
  })

  expect answers[0] != answers[1] and answers[0] != answers[2] and answers[1] != answers[2]
}

test "a small carousel among 10,000 positions that never move is built quickly" {
  game = puzzle_of([
    two_way("turn", cycles(10_000, [[0, 1, 2, 3, 4, 5]])),
    two_way("swap", cycles(10_000, [[0, 1]])),
  ])

  solver = Solver.new(game)
  expect solver.arrangement_count().decimal() == "720"
  expect solver.solve(cycles(10_000, [[0, 9999]])) == :unreachable
}

test "a puzzle with no moves reaches only its start" {
  solver = Solver.new(Puzzle.new(3, []))
  expect solver.solve(Permutation.identity(3)) == :solved(Solution { steps: [], cost: 0 })
  expect solver.solve(rotation(3)) == :unreachable
}

test "a move whose circle is too long for 64 bits is reported as too long" {
  var lists = List<List<Int>>(), size = 0
  for prime in [2, 3, 5, 7, 11, 13, 17, 19, 23, 29, 31, 37, 41, 43, 47, 53] {
    lists.push(List.filled_by(prime, at => size + at))
    size += prime
  }

  gears = puzzle_of([
    Move { name: "turn", effect: cycles(size, lists), reverse_cost: each(none, some(1)) },
  ])
  var solver = Solver.start(gears, Options { max_entry_moves: 20, openings: 5 })
  expect solver.arrangement_count().decimal() == "32589158477190044730"
  expect solver.complete() fails GaveUp { .. }
  expect solution_for(solver, gears.moves[0].effect).cost == 1
}

test "the largest limit doesn't make a count of moves overflow" {
  teeth = [2, 3, 5, 7, 11, 13, 17, 19, 23, 29, 31, 37, 41, 43, 47, 53]
  game = puzzle_of([two_way("crank", gears(teeth))])
  options = Options { max_entry_moves: Int.max_value(), openings: 5 }
  expect Solver.new(game, options) fails GaveUp { max_entry_moves: 2_000_000_000, .. }
}

expect Options {}
  == Options { max_entry_moves: 100_000, openings: 1000, seed: 0, max_work: 1_000_000_000 }

test "each failure says what's wrong" {
  expect "{NotAPermutation.out_of_range(7)}" == "there is no position 7"
  expect "{NotAPermutation.repeated(2)}" == "position 2 is given twice"
  expect "{BadMove.wrong_size(1)}" == "move 1 doesn't have as many positions as the puzzle"
  expect "{BadMove.negative_cost(3)}" == "move 3 has a negative cost"
  (wrong_size, gave_up) =
    (WrongSize { target: 5, puzzle: 4 }, GaveUp { missing_entries: 3, max_entry_moves: 6 })
  expect "{wrong_size}" == "the target has 5 positions, but the puzzle has 4"
  expect "{gave_up}"
    == "no sequence within max_entry_moves (6) was found for 3 of the table entries"
}
