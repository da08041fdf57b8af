// Requests by labels, as a user of the package makes them.
import random
import rearrange {
  Fit, LabelAnswer, Move, Options, Permutation, Puzzle, Solver, TooFew, WrongLength,
}
import ../bench/puzzles { carousel, riffles }
import ./replay { answer_for, exactly, fit_for, solution_for }
import ./samples {
  cheapest_costs, cheapest_fit, completed, cycles, pattern, puzzle_of, random_rows, rotation, row,
  scramble, shuffled, six_cups, small_puzzle, two_way,
}

test "a carousel spells words with letters that repeat" {
  solver = Solver.new(six_cups())
  fit = fit_for(solver, row("BANANA"), pattern("NABANA"))
  expect six_cups().describe(fit.steps) == "turn turn" and fit.cost == 2
  expect fit.rearrangement.destinations == [2, 3, 4, 5, 0, 1]
  expect fit_for(solver, row("BANANA"), pattern("AAABNN")).cost == 15
  expect fit_for(solver, row("BANANA"), pattern("NN????")).cost == 9
}

test "a start that already fits gets no moves, even from empty tables with no work allowed" {
  var solver = Solver.start(six_cups(), each(Options {}, Options { openings: 0, max_work: 0 }))
  if each(true, false) { solver.complete() }
  expect solver.solve_labels(row("BANANA"), pattern(each("B?N???", "??????", "BANANA")))
    == :solved(Fit { steps: [], cost: 0, rearrangement: Permutation.identity(6) })
}

test "too many of a label, or a row of the wrong length, is refused" {
  solver = Solver.new(six_cups())
  expect solver.solve_labels(row("BANANA"), pattern("BB????")) fails TooFew {
    label: "B",
    position: 0,
    wanted: 2,
    available: 1,
  }

  expect solver.solve_labels(row("BANANA"), pattern("Z?????")) fails TooFew {
    label: "Z",
    position: 0,
    wanted: 1,
    available: 0,
  }

  expect solver.solve_labels(row("BANAN"), pattern("??????")) fails WrongLength {
    row: :starting,
    length: 5,
    puzzle: 6,
  }

  expect solver.solve_labels(row("BANANA"), pattern("?????")) fails WrongLength {
    row: :wanted,
    length: 5,
    puzzle: 6,
  }
}

test "like items change places to allow what would be an odd permutation" {
  solver = Solver.new(puzzle_of([
    Move { name: "left", effect: cycles(4, [[0, 1, 2]]) },
    Move { name: "right", effect: cycles(4, [[1, 2, 3]]) },
  ]))

  fit = fit_for(solver, row("AABC"), pattern("AACB"))
  expect fit.cost == 2 and fit.rearrangement.destinations == [1, 0, 3, 2]
  expect solver.solve_labels(row("ABCD"), pattern("ABDC")) == :unreachable
}

test "a one-way ring reaches only its rotations, and empty tables don't say so" {
  ring = puzzle_of([Move { name: "turn", effect: rotation(4) }])
  solver = Solver.new(ring)
  expect fit_for(solver, row("AABB"), pattern("BAAB")).cost == 1
  expect fit_for(solver, row("AABB"), pattern("ABBA")).cost == 3
  expect solver.solve_labels(row("AABB"), pattern("ABAB")) == :unreachable
  expect Solver.start(ring).solve_labels(row("AABB"), pattern("ABAB")) == :undecided
}

test "riffles bring one card to the top" {
  solver = Solver.new(riffles(52))
  for (position, cost) in [(26, 1), (30, 5), (51, 6)] {
    deck = List.filled_by(52, at => if at == position { "X" } else { "Y" })
    expect fit_for(solver, row(deck.join("")), pattern("X" + "?".repeat(51))).cost == cost
  }
}

test "every request is solved or unreachable, just as a full search finds" (seed: Int) {
  var rng = random.new(seed)
  game = small_puzzle(seed)
  openings = each(0, 5, 1000)
  solver = Solver.new(game, Options { seed, openings })
  costs = cheapest_costs(game)
  for _ in 0..20 {
    (start, wanted) = random_rows(game.size, edit rng)
    if cheapest_fit(costs, start, wanted) is some(least) {
      cost = fit_for(solver, start, wanted).cost
      is_an_opening = costs.count((_, other) => other <= least) <= openings + 1
      expect cost == least or (cost > least and not is_an_opening)
    } else {
      expect solver.solve_labels(start, wanted) == :unreachable
    }
  }
}

test "whatever the limit on work, no answer is wrong while the tables fill" (seed: Int) {
  var rng = random.new(seed)
  game = small_puzzle(seed)
  costs = cheapest_costs(game)
  max_work = each(0, 10, 40, 1_000_000)
  var solver = Solver.start(game, Options { seed, openings: 0, max_work })
  for _ in 0..3 {
    for _ in 0..10 {
      (start, wanted) = random_rows(game.size, edit rng)
      match answer_for(solver, start, wanted) {
        :solved(_) => {}
        :unreachable => expect solver.is_complete() and cheapest_fit(costs, start, wanted) is none
        :undecided => expect not solver.is_complete()
        :too_hard => expect max_work < 1_000_000
      }
    }

    solver.improve(1)
  }
}

test "labels that all differ, with nothing open, are answered as that exact target" (seed: Int) {
  var rng = random.new(seed)
  game = small_puzzle(seed)
  var solver = Solver.start(game, Options { seed, openings: each(0, 5), max_work: 0 })
  if each(true, false) { solver.complete() }
  for _ in 0..10 {
    start = shuffled(game.size, edit rng).sources.map(label => 7 * label - 9)
    target = shuffled(game.size, edit rng)
    answer = solver.solve_labels(start, target.apply(start).map(label => some(label)))
    match solver.solve(target) {
      :solved(exact) => expect answer
        == :solved(Fit { steps: exact.steps, cost: exact.cost, rearrangement: target })
      :unreachable => expect answer == :unreachable
      :undecided => expect answer == :undecided
    }
  }
}

test "a puzzle with no positions fits the empty row" {
  expect fit_for(Solver.new(Puzzle.new(0, [])), row(""), pattern("")).cost == 0
}

test "labels can be written as text, as characters or as numbers" {
  solver = Solver.new(puzzle_of([Move { name: "turn", effect: rotation(3) }]))
  answer = solver.solve_labels(["red", "red", "blue"], ["blue", none, none])
  expect answer is :solved(fit) and fit.cost == 1
  expect solver.solve_labels("rrb".char_list(), ['b', none, none]) == answer
  expect solver.solve_labels([7, 7, -1], [-1, none, none]) == answer
}

test "placing three of 100 cups averages under a fifth of the cost of an exact target" {
  set_time_limit(120s)
  solver = Solver.new(carousel(100, 2))
  cups = List.filled_by(100, at => at)
  var rng = random.new(1), three: i128 = 0, exact: i128 = 0
  for _ in 0..20 {
    var wanted = List<Int?>.filled(100, none)
    positions = rng.sample(cups, 3)
    for at, cup in rng.sample(cups, 3) { wanted[positions[at]] = cup }
    three += fit_for(solver, cups, wanted).cost
    exact += solution_for(solver, shuffled(100, edit rng)).cost
  }

  expect 5 * three < exact
}

test "one order of 50 A's and 50 B's becomes another, with no row twice and no earlier fit" {
  set_time_limit(120s)
  solver = completed(carousel(100, 2))
  var rng = random.new(1)
  for _ in 0..3 {
    orders = [0, 1].map(_ => shuffled(100, edit rng).apply(row("AB".repeat(50))).join(""))
    _ = fit_for(solver, row(orders[0]), pattern(orders[1]))
  }
}

test "a move that's too dear to be among the cheapest sequences is still a fit to fall back on" {
  game = puzzle_of([
    Move { name: "turn", effect: rotation(12) },
    Move { name: "swap", effect: cycles(12, [[0, 5]]), cost: 500 },
  ])

  solver = Solver.new(game, Options { openings: 2, max_work: each(0, 1_000_000) })
  expect fit_for(solver, row("XYYYYYYYYYYY"), pattern("?????X??????")).cost <= 500
}

test "a dear move that fits by itself doesn't end the search for a cheaper fit" {
  jump = Permutation.from_destinations(List.filled_by(12, at => (at + 7) % 12))
  game = puzzle_of([
    Move { name: "turn", effect: rotation(12) },
    Move { name: "jump", effect: jump, cost: 500 },
  ])

  solver = Solver.new(game, Options { openings: 0 })
  expect fit_for(solver, row("XYYYXYYYXYYY"), pattern("???X????????")).cost == 3
}

test "when the work runs out after a fit is known, that fit is the answer" {
  game = carousel(12, 2)
  (start, wanted) = (row("AAAAAABBBBBB"), pattern("ABABABABABAB"))
  costs = [1000, 1_000_000].map(max_work => {
    fit_for(Solver.new(game, Options { max_work, openings: 50 }), start, wanted).cost
  })

  expect costs[0] > costs[1]
}

test "an opening that fits gives the cheapest answer, with no work allowed" {
  solver = Solver.new(six_cups(), Options { max_work: 0 })
  expect fit_for(solver, row("BANANA"), pattern("AAABNN")).cost == 15
}

// Riffles keep each card opposite its partner. Every pair in the wanted row has both colors, and
// two at the start don't, which counting the colors doesn't show.
test "a deck of two colors is unreachable, or too hard with little work allowed" {
  (cards, max_work, answer) = each(
    (12, 2_000_000, LabelAnswer.unreachable),
    (52, 2_000_000, LabelAnswer.unreachable),
    (52, 20_000, LabelAnswer.too_hard),
  )

  solver = completed(riffles(cards), Options { max_work })
  wanted = "R".repeat(cards / 2) + "B".repeat(cards / 2)
  start = cycles(cards, [[0, cards - 2]]).apply(row(wanted))
  expect solver.solve_labels(start, pattern(wanted)) == answer
}

// Eight moves flip one bit of a position's number, one flips bit 0 where bit 1 is set, and one
// rotates the bits.
fn bit_puzzle() -> Puzzle {
  var effects = List.filled_by(8, bit => List.filled_by(256, at => at ^ (1 << bit)))
  effects.push(List.filled_by(256, at => at ^ ((at >> 1) & 1)))
  effects.push(List.filled_by(256, at => 2 * at % 256 + at / 128))
  puzzle_of(effects.map(destinations => {
    two_way("move", Permutation.from_destinations(destinations) catch e { panic("{e}") })
  }))
}

// The default limit takes too long for a test, and only makes the same thing rarer.
test "a scramble that's too hard by its labels can still be undone as an exact target" {
  set_time_limit(120s)
  game = bit_puzzle()
  solver = completed(game, Options { max_work: 20_000_000 })
  labels = List.filled_by(256, at => 6 * at / 256)
  var rng = random.new(1), too_hard = 0
  for _ in 0..10 {
    mixing = scramble(game, edit rng)
    answer = answer_for(solver, mixing.apply(labels), exactly(labels))
    expect answer is :solved(_) | :too_hard
    if answer is :too_hard { too_hard += 1 }
    _ = solution_for(solver, mixing.inverse())
  }

  expect 0 < too_hard < 10
}

test "text labels are alike only if they're exactly equal, with their accents and case" {
  solver = Solver.new(six_cups())
  fit = fit_for(solver, row("éeéeée"), pattern("eé????"))
  expect six_cups().describe(fit.steps) == "turn" and fit.cost == 1
  expect solver.solve_labels(row("éeéeée"), pattern("E?????")) fails TooFew {
    label: "E",
    position: 0,
    wanted: 1,
    available: 0,
  }
}
