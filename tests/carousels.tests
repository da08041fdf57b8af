// One-way carousels with geared wheels, and other shuffles with a swap.
import random
import rearrange { Move, Options, Permutation, Puzzle, Solution, Solver, Step }
import ../bench/puzzles { geared_carousel, gears }
import ./replay { fit_for, solution_for }
import ./samples {
  cheapest_costs, completed, cycles, pattern, puzzle_of, renumbered, row, shuffled,
}

// How many moves a person takes to send each cup to its place in `order`, and then make `turns`
// turns. They line the cups up in steps of `gap`, swap those that are out of order as they pass the
// arm, and turn on until the wheels are right.
fn by_hand(rings: [Int], gap: Int, order: [Int], turns: Int) -> Int {
  cups = rings[0]
  var circle = 1
  for ring in rings { circle = circle * ring / circle.gcd(ring) }

  line = List.filled_by(cups, at => at * gap % cups)
  var ranks = line.map(cup => line.find(order[cup]) else panic("every cup is in the line"))
  var made = 0, swaps = 0
  while not ranks.is_sorted() {
    at = line.find((-made).floor_mod(cups)) else panic("every cup is in the line")
    if at + 1 < cups and ranks[at] > ranks[at + 1] {
      ranks.swap(at, at + 1)
      swaps += 1
    } else {
      made += 1
    }
  }

  swaps + made + (turns - made).floor_mod(circle)
}

fn backward(cups: Size) -> List<Int> { List.filled_by(cups, at => cups - 1 - at) }

// Sends each cup to its place in `order`, and leaves the wheels as they were.
fn sorting(order: [Int], size: Size) -> Permutation {
  destinations = List.filled_by(size, at => order.get(at) else at)
  Permutation.from_destinations(destinations) catch e { panic("{e}") }
}

fn reversing(solver: Solver, cups: Size) -> Solution {
  solution_for(solver, sorting(backward(cups), solver.puzzle().size))
}

test "the model takes as many moves as a person does" {
  (rings, gap, moves): (List<Int>, Int, Int) = each(
    ([52, 7, 9, 11], 1, 37_362),
    ([52, 5, 7, 9], 1, 17_706),
    ([20, 7, 9, 11], 1, 14_050),
    ([30, 5, 7, 9], 1, 1695),
    ([73, 15, 9, 2, 1], 44, 8922),
  )

  expect by_hand(rings, gap, backward(rings[0]), 0) == moves
}

// Some cups, and up to three wheels.
fn random_rings(edit rng: random.Rng) -> List<Int> {
  [2 + rng.below(15)] + List.filled_by(rng.below(4), _ => 2 + rng.below(10))
}

test "a carousel is built if sorting by hand takes under half the limit" (seed: Int) {
  var rng = random.new(seed)
  rings = random_rings(edit rng)

  // Going back by one turn takes the most turning on.
  longest = max(
    by_hand(rings, 1, backward(rings[0]), 0),
    by_hand(rings, 1, backward(rings[0]).reversed(), -1),
  )

  game = renumbered(geared_carousel(rings), shuffled(rings.sum(), edit rng))
  solver = completed(game, Options { seed, max_entry_moves: 2 * longest + 1, openings: 20 })
  expect solver.is_complete()
}

test "a far target costs no more than twice what it does by hand" (seed: Int) {
  var rng = random.new(seed)
  rings = random_rings(edit rng)
  gaps = List.filled_by(rings[0], at => at).filter(gap => gap.gcd(rings[0]) == 1)
  gap = gaps[rng.below(gaps.size)]
  (game, numbering) = (geared_carousel(rings, gap), shuffled(rings.sum(), edit rng))
  solver = completed(renumbered(game, numbering), Options { seed, openings: 20 })

  (order, turns) = (shuffled(rings[0], edit rng).destinations, rng.below(1000))
  target = sorting(order, game.size).then(game.effect_of(List.filled(turns, Step { move: 0 })))
  cost = solution_for(solver, numbering.inverse().then(target).then(numbering)).cost
  expect cost <= 2 * by_hand(rings, gap, order, turns)
}

// Reversing these cups takes 9,537 moves by hand, and the random search alone gives up.
test "a large carousel is built under a tight limit" {
  solver = completed(geared_carousel([66, 7, 11, 16]), Options { max_entry_moves: 20_000 })
  expect solver.is_complete()
}

test "a carousel of 52 cups with wheels of 7, 9 and 11 is built, and reversed cheaply" {
  set_time_limit(60s)
  solver = Solver.new(geared_carousel([52, 7, 9, 11]))

  // This is 52! times 693.
  expect solver.arrangement_count().decimal()
    == "55896115393464107850160821341487810513875627270532111532032000000000000"
  expect reversing(solver, 52).cost <= 75_000
  _ = solution_for(solver, cycles(79, [[52, 53, 54, 55, 56, 57, 58]]))
  expect solver.solve(cycles(79, [[52, 53]])) == :unreachable
}

test "a carousel of 52 cups with wheels of 5, 7 and 9 is reversed cheaply, whatever the seed" {
  set_time_limit(60s)
  solver = Solver.new(geared_carousel([52, 5, 7, 9]), Options { seed: each(0..4) })
  expect reversing(solver, 52).cost <= 36_000
}

test "smaller carousels are reversed cheaply" {
  expect reversing(Solver.new(geared_carousel([20, 7, 9, 11])), 20).cost <= 29_000
  expect reversing(Solver.new(geared_carousel([30, 5, 7, 9])), 30).cost <= 3400
}

test "a geared carousel is built, and solved cheaply, with an arm that's no single swap" {
  set_time_limit(60s)
  turn = Move { name: "turn", effect: gears([31, 5, 7, 9]) }
  solver = Solver.new(puzzle_of([turn, Move { name: "arm", effect: cycles(52, [[0, 1, 2, 3]]) }]))
  expect reversing(solver, 31).cost <= 5000
}

// The last card never moves.
test "a one-way shuffle of 100 cards with a swap is built, and reversed cheaply" {
  set_time_limit(60s)
  expect reversing(Solver.new(geared_carousel([73, 15, 9, 2, 1], 44)), 73).cost <= 18_000
}

test "labels are placed on a geared carousel, whose wheel may be left open" {
  solver = Solver.new(geared_carousel([4, 3]))
  expect fit_for(solver, row("AABBXYY"), pattern("ABABXYY")).cost == 4
  expect fit_for(solver, row("AABBXYY"), pattern("ABAB???")).cost == 2
  expect solver.solve_labels(row("AABBXYY"), pattern("XABBAYY")) == :unreachable
}

test "an arm between two rings reaches every order, and an opening gives the cheapest way" {
  game = geared_carousel([3, 4], gap: 3)
  solver = Solver.new(game, Options { openings: 5039 })
  expect solver.arrangement_count().decimal() == "5040"
  expect reversing(solver, 7).cost == 15 and cheapest_costs(game).get(backward(7)) == 15
}

fn thirty_cups() -> Puzzle { geared_carousel([30, 5, 7, 9]) }

test "nothing is sorted by hand before the first round" {
  var solver = Solver.start(thirty_cups())
  expect solver.missing_entries() == 453
  solver.improve(0)
  expect solver.missing_entries() == 453

  wheel_swap = cycles(51, [[30, 31]])
  expect solver.solve(sorting(backward(30), 51)) == :undecided
  expect solver.solve(wheel_swap) == :undecided

  solver.complete()
  expect reversing(solver, 30).cost == 841 and solver.solve(wheel_swap) == :unreachable
}

test "completing complete tables, and improving them for no rounds, changes nothing" {
  var solver = Solver.new(thirty_cups())
  (bound, steps) = (solver.cost_bound(), reversing(solver, 30).steps)
  solver.complete()
  solver.improve(0)
  expect solver.cost_bound() == bound and reversing(solver, 30).steps == steps
}

test "a carousel that's dear to turn forward is sorted in reverse" {
  [turn, swap] = thirty_cups().moves else panic("it has two moves")
  solver = Solver.new(puzzle_of([Move { ..turn, cost: 1000, reverse_cost: 1 }, swap]))
  solution = reversing(solver, 30)
  expect solution.cost == 841
  expect solution.steps.all(step => step.move != 0 or step.is_reversed)
}

test "a carousel is sorted by hand at the highest costs" {
  game = puzzle_of(thirty_cups().moves.map(move => Move { ..move, cost: Int.max_value() }))
  solution = reversing(Solver.new(game), 30)
  expect solution.steps.size == 841 and solution.cost == 7_756_855_882_994_866_453_687
}

test "a turn is as good as one-way if undoing it costs more than a turn for each position" {
  [turn, swap] = geared_carousel([30]).moves else panic("it has two moves")
  solver = Solver.new(puzzle_of([Move { ..turn, reverse_cost: each(none, some(31)) }, swap]))
  solution = reversing(solver, 30)
  expect solution.cost == 615 and solution.steps.all(step => not step.is_reversed)
}
